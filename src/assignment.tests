import ./overlaps
import ./samples { random_roster, request, tight_shift, with_clashes }

test "three people trade in a circle where no two could" {
  roster = Roster {
    shifts: [tight_shift("Mon"), tight_shift("Tue"), tight_shift("Wed")],
    volunteers: [request("Ann", [0], [1]), request("Ben", [1], [2]), request("Cy", [2], [0])],
  }

  expect best_moves(roster) == [
    Move { volunteer: 0, from: 0, to: 1 },
    Move { volunteer: 1, from: 1, to: 2 },
    Move { volunteer: 2, from: 2, to: 0 },
  ]
}

test "a vacant place is taken only if the shift left behind can spare someone" {
  minimum = each(0..=3)
  roster = Roster {
    shifts: [
      Shift { name: "Mon", places: 3, staffed: 2, minimum },
      Shift { name: "Tue", places: Size.largest(), staffed: 0, minimum: Size.largest() },
    ],
    volunteers: [request("Ann", [0], [1])],
  }

  expect best_moves(roster).size == if minimum <= 1 { 1 } else { 0 }
}

test "more people count for more than more trades" {
  // Ben and Cy trade shifts 4 and 5. Ann can join their other shifts in a ring, or trade with Di.
  roster = Roster {
    shifts: List.filled_by(6, id => tight_shift("{id}")),
    volunteers: [
      request("Ann", [0], [1, 3]),
      request("Ben", [1, 4], [2, 5]),
      request("Cy", [2, 5], [0, 4]),
      request("Di", [3], [0]),
    ],
  }

  expect best_moves(roster).map(move => (move.from, move.to)) == [(0, 3), (4, 5), (5, 4), (3, 0)]
}

test "one more person counts for more than any number of trades" {
  // As above, but the ring that Ann could join has many helpers, who each have another trade too.
  helpers = each(2, 3, 10, 100)
  var volunteers: List<Volunteer> = [request("Ann", [0], [1, 2]), request("Di", [1], [0])]
  for at in 0..helpers {
    (in_ring, other) = (2 + at, 2 + helpers + at)
    next_in_ring = if at == helpers - 1 { 0 } else { in_ring + 1 }
    next_other = 2 + helpers + (at + 1) % helpers
    volunteers.push(request("Helper {at}", [in_ring, other], [next_in_ring, next_other]))
  }

  shifts = List.filled_by(2 + 2 * helpers, id => tight_shift("{id}"))
  expect best_moves(Roster { shifts, volunteers }).any(move => move.volunteer == 1)
}

test "every place below a minimum is filled before any other" {
  short = each(1..=6)
  roster = Roster {
    shifts: [
      Shift { name: "Mon", places: 6, staffed: 6, minimum: 0 },
      Shift { name: "Tue", places: 6, staffed: 0, minimum: 0 },
      Shift { name: "Wed", places: short, staffed: 0, minimum: short },
      Shift { name: "Thu", places: 6, staffed: 0, minimum: 0 },
    ],
    volunteers: List.filled_by(6, id => request("{id}", [0], [1, 2, 3])),
  }

  expect best_moves(roster).count(move => move.to == 2) == short
}

// The model below tries every plan, and is written from the spec's words.

// People moved, shifts traded, places filled below a minimum, and minus the places left empty.
type Score = (Int, Int, Int, Int)

// Returns none if the moves break a rule about staffing.
fn score(roster: Roster, moves: [Move]) -> Score? {
  var relieved = 0, emptied = 0
  for id, shift in roster.shifts {
    after = shift.staffed + moves.count(m => m.to == id) - moves.count(m => m.from == id)
    if after > shift.places or (after < shift.staffed and after < shift.minimum) { return none }
    relieved += max(min(after, shift.minimum) - shift.staffed, 0)
    emptied += max(shift.staffed - after, 0)
  }

  (Set.of(moves.map(move => move.volunteer)).size, moves.size, relieved, -emptied)
}

fn best_score(roster: Roster, offers: [(VolunteerId, ShiftId)], edit moves: List<Move>) -> Score {
  (volunteer, from) = offers.first() else return score(roster, moves) else (-1, 0, 0, 0)
  person = roster.volunteers[volunteer]
  var best = best_score(roster, offers[1..], edit moves)
  for to in person.accepts {
    if not overlaps.may_take(roster, person, to) { continue }
    alternatives = overlaps.alternatives(roster, person, to)
    if moves.any(move => move.volunteer == volunteer and alternatives.has(move.to)) { continue }
    moves.push(Move { volunteer, from, to })
    other = best_score(roster, offers[1..], edit moves)
    if other > best { best = other }
    _ = moves.pop()
  }

  best
}

fn best_possible(roster: Roster) -> Score {
  var offers = List<(VolunteerId, ShiftId)>(), tried = List<Move>()
  for id, volunteer in roster.volunteers {
    for shift in volunteer.offers { offers.push((id, shift)) }
  }

  best_score(roster, offers, edit tried)
}

test "no plan is better, on small rosters where every plan can be tried" {
  for seed in 0..3_000 {
    roster = random_roster(seed, most_shifts: 5, most_volunteers: 7)
    expect (seed, score(roster, best_moves(roster))) == (seed, best_possible(roster))
  }
}

test "no plan is better, on small rosters with times" {
  for seed in 0..5_000 {
    untimed = random_roster(seed, most_shifts: 8, most_volunteers: 5, most_offers: 3, leeway: 2)
    roster = with_clashes(untimed, seed, days: 1 + seed % 4)
    expect (seed, score(roster, best_moves(roster))) == (seed, best_possible(roster))
  }
}

// The teams share no shift, so their best scores add up.
test "no plan is better, on a month of 40 small teams with up to 4 offers each" {
  seed = each(0..50)
  var month = Roster { shifts: [], volunteers: [] }, total: Score = (0, 0, 0, 0)
  for number in 0..40 {
    team = random_roster(seed * 40 + number, most_shifts: 7, most_volunteers: 6, most_offers: 4)
    first = month.shifts.size
    month.shifts.extend(team.shifts)
    for person in team.volunteers {
      month.volunteers.push(Volunteer {
        ..person,
        offers: person.offers.map(shift => ShiftId(first + shift)),
        accepts: person.accepts.map(shift => ShiftId(first + shift)),
      })
    }

    best = best_possible(team)
    total = (total.0 + best.0, total.1 + best.1, total.2 + best.2, total.3 + best.3)
  }

  expect score(month, best_moves(month)) == total
}
