import random
import ./overlaps
import ./roster { Volunteer }
import ./samples { random_roster, request, tight_shift, with_clashes }

test "the solver's swaps pass the check, and everyone gives up and takes what it chose" {
  for seed in 0..1_000 {
    roster = random_roster(seed, most_shifts: 20, most_volunteers: 60)
    moves = Plan(roster).swaps.flat_map(swap => swap.moves)
    solved = assignment.best_moves(roster)
    expect moves.map(move => (move.volunteer, move.from)).sorted()
      == solved.map(move => (move.volunteer, move.from)).sorted()
    expect moves.map(move => (move.volunteer, move.to)).sorted()
      == solved.map(move => (move.volunteer, move.to)).sorted()
  }
}

// Making a Plan panics unless it's shown to be a best one.
test "a month's plan is shown to be a best one, and its rings come first, longest first" (
  seed: u32,
) {
  leeway = 1 + seed % 3
  plan = Plan(
    random_roster(seed, most_shifts: 120, most_volunteers: 300, most_offers: 5, leeway: leeway)
  )
  for at in 1..plan.swaps.size {
    (earlier, later) = (plan.swaps[at - 1], plan.swaps[at])
    expect earlier.is_ring() or not later.is_ring()
    expect earlier.is_ring() != later.is_ring() or earlier.moves.size >= later.moves.size
  }
}

test "someone who trades with two people doesn't tie them into one ring" {
  shifts = List.filled_by(4, id => tight_shift("{id}"))
  ann = request("Ann", [0, 1], each([2, 3], [3, 2]))
  volunteers: List<Volunteer> = [ann, request("Ben", [2], [1]), request("Cy", [3], [0])]
  expect Plan(Roster { shifts, volunteers }).swaps.map(swap => swap.moves.size) == [2, 2]
}

test "on a month with times, nobody is given a clash, whichever swaps go ahead" (seed: u32) {
  untimed = random_roster(seed, most_shifts: 120, most_volunteers: 300, most_offers: 5, leeway: 4)
  plan = Plan(with_clashes(untimed, seed, days: 1 + seed % 14))
  var rng = random.new(seed)
  for share in [1.0, 0.8, 0.5, 0.2] {
    made = plan.swaps.filter(_ => rng.chance(share)).flat_map(swap => swap.moves)
    for given in made {
      person = plan.roster.volunteers[given.volunteer]
      own = made.filter(move => move.volunteer == given.volunteer)
      kept = (person.works + person.offers).filter(shift => not own.any(move => move.from == shift))
      others = kept + own.filter(move => move != given).map(move => move.to)
      expect not others.any(other => overlaps.share_time(plan.roster, given.to, other))
    }
  }
}
