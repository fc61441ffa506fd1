import ./overlaps
import ./roster { Shift }
import ./samples { random_roster, request, tight_shift, with_clashes }

test "each shift that wasn't received has its reason" {
  roster = Roster {
    shifts: [
      tight_shift("Mon"),
      Shift { name: "Van", places: 2, staffed: 1, minimum: 1, needs: ["lifting", "driving"] },
      tight_shift("Wed"),
      Shift { name: "Thu", places: 2, staffed: 1, minimum: 1 },
    ],
    volunteers: [
      request("Idle", [], [3]),
      Volunteer { name: "Ann", skills: ["lifting"], offers: [0], accepts: [1, 2, 3] },
    ],
  }

  expect requests(Plan(roster)) == [
    Unmet {
      volunteer: 1,
      kept: [0],
      refusals: [
        Refusal { wanted: 1, obstacle: :lacks_skills(["driving"]) },
        Refusal { wanted: 2, obstacle: :full },
        Refusal { wanted: 3, obstacle: :cannot_be_spared },
      ],
    },
  ]
}

test "someone who trades one of two shifts is listed for the other" {
  roster = Roster {
    shifts: [tight_shift("Mon"), tight_shift("Tue"), tight_shift("Wed")],
    volunteers: [request("Ann", [0, 1], [2]), request("Ben", [2], [1])],
  }

  expect requests(Plan(roster)) == [Unmet { volunteer: 0, kept: [0], refusals: [] }]
}

test "no reason is left out, and each is true once the swaps are made" {
  has_times = each(false, true)
  for seed in 0..1_000 {
    untimed = random_roster(seed, most_shifts: 12, most_volunteers: 30)
    roster = if has_times { with_clashes(untimed, seed) } else { untimed }
    plan = Plan(roster)
    moves = plan.moves()
    after = List.filled_by(
      roster.shifts.size,
      id => roster.shifts[id].staffed
        + moves.count(m => m.to == id)
        - moves.count(m => m.from == id),
    )
    for unmet in requests(plan) {
      person = roster.volunteers[unmet.volunteer]
      received = moves.filter(m => m.volunteer == unmet.volunteer).map(m => m.to)
      expect (received + unmet.refusals.map(refusal => refusal.wanted)).sorted()
        == person.accepts.sorted()

      for refusal in unmet.refusals {
        wanted = roster.shifts[refusal.wanted]
        expect match refusal.obstacle {
          :lacks_skills(skills) =>
            skills.size > 0 and skills == wanted.needs.filter(s => not person.skills.has(s))
          :overlaps(other) => overlaps.clashes(roster, person, refusal.wanted).first() == other
            or (received.has(other) and overlaps.share_time(roster, refusal.wanted, other))
          :alternative_to(other) =>
            received.has(other) and overlaps.alternatives(roster, person, refusal.wanted).has(other)
          :full => after[refusal.wanted] == wanted.places
          :cannot_be_spared => after[refusal.wanted] < wanted.places
            and unmet.kept.all(id => after[id] <= roster.shifts[id].minimum)
        }
      }
    }
  }
}
