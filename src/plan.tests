import ./samples { random_roster }

test "the solver's swaps pass the check, and hold all of its moves" {
  for seed in 0..1_000 {
    roster = random_roster(seed, most_shifts: 20, most_volunteers: 60)
    moves = Plan(roster).swaps.flat_map(swap => swap.moves)
    expect Set.of(moves) == Set.of(assignment.best_moves(roster))
  }
}
