import ./samples { random_roster, with_clashes }
import ./swaps

test "a best plan has prices, and has none once any ring or chain is left out" {
  has_times = each(false, true)
  for seed in 0..300 {
    untimed = random_roster(seed, most_shifts: 20, most_volunteers: 60)
    roster = if has_times { with_clashes(untimed, seed, days: 4) } else { untimed }
    best = assignment.best_moves(roster)
    expect find(roster, best) is some(prices) and ceiling.check(roster, prices, best)

    separated = swaps.separate(best, roster.shifts.size)
    for left_out in separated {
      others = separated.filter(swap => swap != left_out)
      expect find(roster, others.flat_map(swap => swap.moves)) is none
    }
  }
}
