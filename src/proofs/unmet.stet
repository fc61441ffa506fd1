// Why "can't spare anyone" is true, although the code never looks: otherwise one more move could be
// added to the plan, and no plan is better.
part of unmet

proof fn reason_is_true(plan: Plan, request: Unmet, refusal: Refusal) {
  require is_complete(plan.roster, plan.moves(), request), request.refusals.has(refusal)
  require applies(plan.roster, plan.moves(), request.volunteer, refusal)
  claim is_true(plan.roster, plan.moves(), request.volunteer, request.kept, refusal)

  spec roster = plan.roster
  prove request.refusals.map(each => each.wanted).has(refusal.wanted)
  if refusal.obstacle is :cannot_be_spared {
    prove every from in request.kept {
      from < roster.shifts.size
        and headcount(roster, plan.moves(), from) <= roster.shifts[from].minimum
    } by {
      no_move_is_left(plan, Move { volunteer: request.volunteer, from, to: refusal.wanted })
    }
  }
}

proof fn no_move_is_left(best: Plan, move: Move) {
  require safety.is_agreed(best.roster, move)
  require not is_traded(best.moves(), move.volunteer, move.from)
  require not is_received(best.moves(), move.volunteer, move.to)
  require not any other in best.moves() {
    is_instead(best.roster, best.moves(), move.volunteer, move.to, other.to)
  }

  require headcount(best.roster, best.moves(), move.to) < best.roster.shifts[move.to].places
  claim headcount(best.roster, best.moves(), move.from) <= best.roster.shifts[move.from].minimum

  spec moves = best.moves()
  if headcount(best.roster, moves, move.from) > best.roster.shifts[move.from].minimum {
    plan.no_plan_is_better(best, moves + [move])
  }
}
