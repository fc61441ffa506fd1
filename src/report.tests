import ./expected
import ./samples { random_roster, with_clashes }

// The lines after the title and the summary.
fn expected_lines(plan: Plan) -> List<Text> {
  (shifts, people) = (plan.roster.shifts, plan.roster.volunteers)
  var lines = List<Text>()
  for at, swap in plan.swaps {
    emptied = swap.moves.first_where(move => not swap.moves.any(other => other.to == move.from))
    lines.extend(["", "{if emptied is none { "Ring" } else { "Chain" }} {at + 1}"])
    for move in swap.moves {
      taken = expected.place_taken(plan.roster, swap, move)
      (name, from, to) = (people[move.volunteer].name, shifts[move.from].name, shifts[move.to].name)
      when = expected.time_of(shifts[move.to]).map(shown => " ({shown})") else ""
      lines.push("  {name} gives up {from} and takes {taken} on {to}{when}.")
    }

    if emptied is some(move) {
      lines.push("  A place on {shifts[move.from].name} is left empty.")
    }
  }

  for at, entry in expected.unmet_entries(plan) {
    if at == 0 { lines.extend(["", "Unmet requests"]) }
    lines.push("  {entry.heading}.")
    for reason in entry.reasons { lines.push("    {reason}") }
  }

  lines
}

test "the text has every trade and every reason" {
  seed = each(0..200)
  roster = random_roster(seed, most_shifts: 20, most_volunteers: 40, most_offers: 3)
  plan = Plan(if each(false, true) { with_clashes(roster, seed, days: 4) } else { roster })
  expect text(plan).lines()[2..].join("\n") == expected_lines(plan).join("\n")
}

test "on crowded days, where each kind of reason comes up, the text has every trade and reason" {
  var all = ""
  for seed in 0..300 {
    untimed = random_roster(seed, most_shifts: 20, most_volunteers: 40, most_offers: 3, leeway: 4)
    plan = Plan(with_clashes(untimed, seed, days: 1 + seed % 6))
    expect (seed, text(plan).lines()[2..].join("\n")) == (seed, expected_lines(plan).join("\n"))
    all.add(text(plan))
  }

  for reason in [" needs ", " overlaps ", " is an alternative to ", " is full", " spare anyone"] {
    expect (reason, all.count(reason) > 20) == (reason, true)
  }
}
