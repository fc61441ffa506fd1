// The plan as plain text, for an e-mail or a screen reader.
import ./plan { Plan }
import ./roster { Roster }
import ./swaps { Swap }
import ./unmet
import ./wording

fn move_sentence(roster: Roster, swap: Swap, at: Size) -> Text {
  move = swap.moves[at]
  taken = roster.shifts[move.to]
  bracketed = taken.when.map(when => " ({when.text()})") else ""
  "{roster.volunteers[move.volunteer].name} gives up {roster.shifts[move.from].name} and takes "
    + "{wording.place_taken(roster, swap, at)} on {taken.name}{bracketed}."
}

pub fn text(plan: Plan) -> Text {
  roster = plan.roster
  var output = "{roster.title}\n{wording.summary(plan)}\n"
  for position, swap in plan.swaps {
    output.add("\n{wording.swap_title(swap, position)}\n")
    for at in 0..swap.moves.size { output.add("  {move_sentence(roster, swap, at)}\n") }
    if not swap.is_ring() {
      output.add("  A place on {roster.shifts[swap.first_shift()].name} is left empty.\n")
    }
  }

  requests = unmet.requests(plan)
  if not requests.is_empty() { output.add("\nUnmet requests\n") }
  for request in requests {
    name = roster.volunteers[request.volunteer].name
    output.add("  {name} keeps {wording.kept_shifts(roster, request)}.\n")
    for reason in wording.reasons(roster, request) { output.add("    {reason}\n") }
  }

  output
}
