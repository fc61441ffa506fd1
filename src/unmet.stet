// The requests that a plan doesn't meet, and what stands in their way.
import ./assignment { Move }
import ./ceiling
import ./plan { Plan }
import ./replacements { Replacement }
import ./roster { Roster, ShiftId, Volunteer, VolunteerId }
import ./safety

part proofs/unmet

pub type Obstacle =
  | lacks_skills(List<Text>)
  | overlaps(ShiftId)        // It rules out the wanted shift, or was received.
  | alternative_to(ShiftId)  // It was received, and only overlaps through other replacements.
  | full
  | cannot_be_spared  // The wanted shift has room, but the volunteer's own is at its minimum.

pub data Refusal { wanted: ShiftId, obstacle: Obstacle }

// A volunteer who keeps shifts that they offered. There's a refusal for each shift that they
// accepted and didn't receive.
pub data Unmet { volunteer: VolunteerId, kept: List<ShiftId>, refusals: List<Refusal> }

// The shift that one of the volunteer's moves takes, and that's an alternative to the wanted one.
fn received_instead(
  roster: Roster,
  person: Volunteer,
  open: [Replacement],
  own: [Move],
  wanted: ShiftId,
) -> ShiftId? {
  proved require replacements.are_grouped(roster, person, open),
    not own.any(move => move.to == wanted)
  claim match result {
    some(other) => own.any(move => move.to == other)
      and replacements.are_alternatives(roster, person, wanted, other)
    none => every move in own {
      not replacements.are_alternatives(roster, person, wanted, move.to)
    }
  }

  if not replacements.may_overlap(roster, wanted) { return none }  // This is only for speed.

  group = try open.first_where(each => each.shift == wanted)?.group
  open.first_where(each => each.group == group and own.any(move => move.to == each.shift))?.shift
}

fn obstacle(
  roster: Roster,
  volunteer: Volunteer,
  id: ShiftId,
  instead: ShiftId?,
  headcount: Int,
) -> Obstacle {
  wanted = roster.shifts[id]
  missing = wanted.needs.filter(skill => not volunteer.skills.has(skill))
  if not missing.is_empty() { return :lacks_skills(missing) }
  if replacements.first_clash(roster, volunteer, id) is some(present) { return :overlaps(present) }
  if instead is some(received) {
    is_direct = replacements.check_overlap(roster, id, received)
    return if is_direct { :overlaps(received) } else { :alternative_to(received) }
  }

  if headcount == wanted.places { return :full }

  // Nothing else can be in the way, or the best plan would have made this move too.
  :cannot_be_spared
}

spec fn is_traded(moves: [Move], volunteer: Int, shift: Int) -> Bool {
  any move in moves { move.volunteer == volunteer and move.from == shift }
}

spec fn is_listed(listed: [Unmet], volunteer: Int, shift: Int) -> Bool {
  any request in listed { request.volunteer == volunteer and request.kept.has(shift) }
}

spec fn is_received(moves: [Move], volunteer: Int, shift: Int) -> Bool {
  any move in moves { move.volunteer == volunteer and move.to == shift }
}

// The request names just the offers that weren't traded, and has a refusal for just the
// replacements that weren't received.
spec fn is_complete(roster: Roster, moves: [Move], request: Unmet) -> Bool {
  id = request.volunteer
  person = roster.volunteers.get(id) else return false
  request.kept == person.offers.filter(shift => not is_traded(moves, id, shift))
    and request.refusals.map(refusal => refusal.wanted)
      == person.accepts.filter(shift => not is_received(moves, id, shift))
}

spec fn headcount(roster: Roster, moves: [Move], shift: Int) -> Int {
  (roster.shifts.get(shift)?.staffed else 0) + safety.gain(moves, shift)
}

// The volunteer received `other`, which is an alternative to the wanted shift.
spec fn is_instead(roster: Roster, moves: [Move], volunteer: Int, wanted: Int, other: Int) -> Bool {
  person = roster.volunteers.get(volunteer) else return false
  is_received(moves, volunteer, other)
    and replacements.are_alternatives(roster, person, wanted, other)
}

// The obstacle is really there once all the moves are made, and it's the first that applies. This
// says all of that, except that the shifts which the volunteer keeps can't spare them.
spec fn applies(roster: Roster, moves: [Move], volunteer: Int, refusal: Refusal) -> Bool {
  id = refusal.wanted
  person = roster.volunteers.get(volunteer) else return false
  wanted = roster.shifts.get(id) else return false
  missing = wanted.needs.filter(skill => not person.skills.has(skill))
  is_free = replacements.is_open(roster, person, id)
    and not any move in moves { is_instead(roster, moves, volunteer, id, move.to) }
  match refusal.obstacle {
    :lacks_skills(skills) => skills.size > 0 and skills == missing
    :overlaps(other) => missing.size == 0
      and replacements.overlap(roster, id, other)
      and if replacements.is_ruled_out(roster, person, id) {
        replacements.is_first_clash(roster, person, other, id)
      } else {
        is_instead(roster, moves, volunteer, id, other)
      }
    :alternative_to(other) => is_instead(roster, moves, volunteer, id, other)
      and not replacements.overlap(roster, id, other)
    :full => is_free and headcount(roster, moves, id) == wanted.places
    :cannot_be_spared => is_free and headcount(roster, moves, id) < wanted.places
  }
}

spec fn is_true(
  roster: Roster,
  moves: [Move],
  volunteer: Int,
  kept: [ShiftId],
  refusal: Refusal,
) -> Bool {
  applies(roster, moves, volunteer, refusal)
    and if refusal.obstacle is :cannot_be_spared {
      every id in kept {
        id < roster.shifts.size and headcount(roster, moves, id) <= roster.shifts[id].minimum
      }
    }
}

fn request_of(roster: Roster, id: VolunteerId, moves: [Move], headcounts: [Int]) -> Unmet {
  require id < roster.volunteers.size
  proved require headcounts.size == roster.shifts.size
  proved require every at, shift in roster.shifts {
    headcounts[at] == headcount(roster, moves, at) and headcounts[at] <= shift.places
  }

  claim result.volunteer == id
  claim is_complete(roster, moves, result)
  claim every refusal in result.refusals { applies(roster, moves, id, refusal) }
  claim every shift in roster.volunteers[id].offers {
    result.kept.has(shift) != is_traded(moves, id, shift)
  }

  volunteer = roster.volunteers[id]
  own = moves.filter(move => move.volunteer == id)
  open = replacements.groups_by_shift(roster, volunteer)
  missed = volunteer.accepts.filter(shift => not own.any(move => move.to == shift))
  Unmet {
    volunteer: id,
    kept: volunteer.offers.filter(shift => not own.any(move => move.from == shift)),
    refusals: missed.map(wanted => {
      instead = received_instead(roster, volunteer, open, own, wanted)
      Refusal { wanted, obstacle: obstacle(roster, volunteer, wanted, instead, headcounts[wanted]) }
    }),
  }
}

pub fn requests(plan: Plan) -> List<Unmet> {
  // Nobody is forgotten: every offer is either traded or listed here, and never both.
  claim every id, volunteer in plan.roster.volunteers {
    every shift in volunteer.offers {
      is_listed(result, id, shift) != is_traded(plan.moves(), id, shift)
    }
  }

  // Nothing else is listed, nobody is listed twice, and no reason is left out.
  claim every request in result {
    request.kept.size > 0 and is_complete(plan.roster, plan.moves(), request)
  }

  claim result.all_distinct(request => request.volunteer)

  // Every reason is true.
  claim every request in result {
    every refusal in request.refusals {
      is_true(plan.roster, plan.moves(), request.volunteer, request.kept, refusal)
    }
  }

  moves = plan.moves()
  headcounts = plan.headcounts()
  var found = List<Unmet>()
  for id in 0..plan.roster.volunteers.size {
    invariant every listed in found { listed.volunteer < id }

    // The first claim already holds for the volunteers before this one.
    invariant every done in 0..id {
      every shift in plan.roster.volunteers[done].offers {
        is_listed(found, done, shift) != is_traded(moves, done, shift)
      }
    }

    request = request_of(plan.roster, id, moves, headcounts)
    prove every refusal in request.refusals {
      is_true(plan.roster, moves, id, request.kept, refusal)
    } by {
      reason_is_true(plan, request, refusal)
    }

    if not request.kept.is_empty() { found.push(request) }
  }

  found
}
