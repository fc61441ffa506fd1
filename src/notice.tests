import ./picture { Picture }
import ./roster { Roster, Shift }
import ./samples { one_long_swap, random_roster, request, tight_shift, with_awkward_names }

test "a name is on one arrow for each trade, and in the panel if an offer is left over" {
  for seed in 0..100 {
    roster = random_roster(seed, most_shifts: 12, most_volunteers: 30)
    plan = Plan(roster)
    image = draw(plan)
    for id, volunteer in roster.volunteers {
      trades = plan.moves().count(move => move.volunteer == id)
      expect image.count("{svg.white}\">{volunteer.name}<") == trades
      expect image.count("{svg.ink}\">{volunteer.name}<") == Int(trades < volunteer.offers.size)
    }
  }
}

test "an empty roster still makes a notice" {
  image = draw(Plan(Roster { shifts: [], volunteers: [] }))
  expect image.contains(">Nobody has offered a shift.<") and image.contains(">There are none.<")
}

test "when nobody can trade, the panel says why" {
  wed = Shift { name: "Wed", places: 1, staffed: 0, minimum: 0 }
  shifts: List<Shift> = [tight_shift("Mon"), tight_shift("Tue"), wed]
  image = draw(Plan(Roster { shifts, volunteers: [request("Ann", [0], [1, 2])] }))
  for line in [
    "No trade is possible this time.",
    "keeps Mon",
    "Tue is full.",
    "Wed has room, but Mon can&#39;t spare anyone.",
  ] {
    expect image.contains(">{line}<")
  }
}

fn expect_readable(roster: Roster) { expect Picture(draw(Plan(roster))).flaws() == [] }

test "a mixed notice can be read" {
  seed = each(0..100)
  roster = random_roster(seed, most_shifts: 12, most_volunteers: 30)
  expect_readable(roster)
  expect_readable(with_awkward_names(roster, seed))
}

test "a ring or chain of any length can be read" {
  people = each(2, 3, 4, 5, 6, 7, 8, 9, 10, 11, 12, 13, 17, 30)
  roster = one_long_swap(people, is_ring: each(true, false))
  expect_readable(roster)
  expect_readable(with_awkward_names(roster, people))
}
