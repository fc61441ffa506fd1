// The answer to a roster. Everything that's shown to people is drawn from a Plan, and a Plan can
// only be made here.
import ./assignment { Move }
import ./ceiling { Prices }
import ./pricing
import ./roster { Roster }
import ./safety
import ./swaps { Swap }

pub type Plan {
  pub readonly roster: Roster,
  pub readonly swaps: List<Swap>,
  prices: Prices,  // These are only kept as the evidence for `no_plan_is_better`.
}
  claim @roster.is_consistent()
  claim safety.are_sound(@roster, @swaps)
  claim ceiling.is_reached(@roster, @prices, @swaps.flat_map(swap => swap.moves))

pub fn Plan.new(take roster: Roster) -> Plan {
  require roster.is_consistent()
  claim result.roster == old roster

  proposed = swaps.separate(assignment.best_moves(roster), roster.shifts.size)
  if not safety.check(roster, proposed) { panic("the solver's swaps break the rules") }

  moves = proposed.flat_map(swap => swap.moves)
  prices = pricing.find(roster, moves) else panic("there's a better plan than the solver's")
  if not ceiling.check(roster, prices, moves) { panic("the plan doesn't reach its ceiling") }
  Plan { roster, swaps: proposed, prices }
}

pub proof fn no_plan_is_better(plan: Plan, other: [Move]) {
  require safety.keeps_rules(plan.roster, other)
  claim ceiling.is_no_better(plan.roster, other, plan.moves())

  ceiling.nothing_is_better(plan.roster, plan.prices, plan.moves(), other)
}

pub fn Plan.moves(self) -> List<Move> {
  claim safety.keeps_rules(@roster, result)

  proof safety.sound_swaps_keep_rules(@roster, @swaps)
  @swaps.flat_map(swap => swap.moves)
}

// How many people each shift has once every swap is made.
pub fn Plan.headcounts(self) -> List<Int> {
  claim result.size == @roster.shifts.size
  claim every id, shift in @roster.shifts {
    result[id] == shift.staffed + safety.gain(@moves(), id)
  }

  moves = @moves()
  var headcounts: List<Int> = @roster.shifts.map(shift => Int(shift.staffed))
  for at, move in moves {
    invariant every id, shift in @roster.shifts {
      headcounts[id] == shift.staffed + safety.gain(moves[..at], id)
    }

    headcounts[move.from] -= 1
    headcounts[move.to] += 1
  }

  headcounts
}
