// The answer to a roster. Everything that's shown to people is drawn from a Plan, and a Plan can
// only be made here.
import ./assignment
import ./roster { Roster }
import ./safety
import ./swaps { Swap }

pub type Plan { pub readonly roster: Roster, pub readonly swaps: List<Swap> }
  claim safety.are_sound(@roster, @swaps)

pub fn Plan.new(take roster: Roster) -> Plan {
  claim result.roster == old roster

  proposed = swaps.separate(assignment.best_moves(roster), roster.shifts.size)
  if not safety.check(roster, proposed) { panic("the solver's swaps break the rules") }
  Plan { roster, swaps: proposed }
}
