// The phrases that the notice and the plain-text report share.
import ./plan { Plan }
import ./roster { Roster }
import ./swaps { Swap }
import ./unmet { Obstacle, Unmet }

pub fn summary(plan: Plan) -> Text {
  willing = plan.roster.volunteers.count(volunteer => not volunteer.offers.is_empty())
  if willing == 0 { return "Nobody has offered a shift." }
  if plan.swaps.is_empty() { return "No trade is possible this time." }

  moved = Set.of(plan.moves().map(move => move.volunteer)).size
  rings = plan.swaps.count(swap => swap.is_ring())
  chains = plan.swaps.size - rings
  var kinds = List<Text>()
  if rings > 0 { kinds.push(rings.with_noun("ring")) }
  if chains > 0 { kinds.push(chains.with_noun("chain")) }
  "{moved.with_commas()} of {willing.with_noun("volunteer")} can move, in {kinds.join(" and ")}."
}

// Rings and chains are numbered together, so that a number alone says which is meant.
pub fn swap_title(swap: Swap, position: Int) -> Text {
  "{if swap.is_ring() { "Ring" } else { "Chain" }} {position + 1}"
}

// The place that the swap's mover at this position takes.
pub fn place_taken(roster: Roster, swap: Swap, at: Size) -> Text {
  if at == swap.moves.size - 1 and not swap.is_ring() { return "a vacant place" }
  next = swap.moves[(at + 1) % swap.moves.size]
  "{roster.volunteers[next.volunteer].name}'s place"
}

pub fn kept_shifts(roster: Roster, request: Unmet) -> Text {
  request.kept.map(shift => roster.shifts[shift].name).join(" and ")
}

fn explain(roster: Roster, obstacle: Obstacle, kept: Str) -> Text {
  match obstacle {
    :lacks_skills(skills) => "needs {skills.join(" and ")}"
    :overlaps(other) => "overlaps {roster.shifts[other].name}"
    :alternative_to(other) => "is an alternative to {roster.shifts[other].name}"
    :full => "is full"
    :cannot_be_spared => "has room, but {kept} can't spare anyone"
  }
}

pub fn reasons(roster: Roster, request: Unmet) -> List<Text> {
  if roster.volunteers[request.volunteer].accepts.is_empty() {
    return ["No replacement was listed."]
  }

  if request.refusals.is_empty() { return ["No other replacement was listed."] }

  kept = kept_shifts(roster, request)
  request.refusals.map(
    refusal => "{roster.shifts[refusal.wanted].name} {explain(roster, refusal.obstacle, kept)}."
  )
}
