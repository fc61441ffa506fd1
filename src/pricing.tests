import ./samples { random_roster }
import ./swaps

test "a best plan has prices, and has none once any ring or chain is left out" {
  for seed in 0..300 {
    roster = random_roster(seed, most_shifts: 20, most_volunteers: 60)
    best = assignment.best_moves(roster)
    expect find(roster, best) is some(prices) and ceiling.check(roster, prices, best)

    separated = swaps.separate(best, roster.shifts.size)
    for left_out in separated {
      others = separated.filter(swap => swap != left_out)
      expect find(roster, others.flat_map(swap => swap.moves)) is none
    }
  }
}
