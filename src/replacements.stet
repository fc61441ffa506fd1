// Which of the shifts that someone accepts they may be given, so that they're never in two places
// at once.
//
// A shift with no time overlaps nothing. So nothing rules it out, and it's in a group by itself.
import ./period { Period }
import ./roster { Roster, ShiftId, Volunteer }

part proofs/replacements

// The two shifts share some time. A shift with no time overlaps nothing.
pub spec fn overlap(roster: Roster, a: Int, b: Int) -> Bool {
  one = roster.shifts.get(a)?.when else return false
  other = roster.shifts.get(b)?.when else return false
  one.start < other.end and other.start < one.end
}

// The wanted shift overlaps one that the person works and hasn't offered, or one of several offers.
pub spec fn rules_out(roster: Roster, person: Volunteer, present: Int, wanted: Int) -> Bool {
  overlap(roster, present, wanted)
    and if person.offers.has(present) { person.offers.size >= 2 } else { person.works.has(present) }
}

pub spec fn is_ruled_out(roster: Roster, person: Volunteer, wanted: Int) -> Bool {
  any present in person.works + person.offers { rules_out(roster, person, present, wanted) }
}

pub spec fn is_first_clash(roster: Roster, person: Volunteer, present: Int, wanted: Int) -> Bool {
  rules_out(roster, person, present, wanted)
    and every earlier in 0..present { not rules_out(roster, person, earlier, wanted) }
}

// The person accepted the shift, is qualified for it, and has no shift that rules it out.
pub spec fn is_open(roster: Roster, person: Volunteer, shift: Int) -> Bool {
  0 <= shift < roster.shifts.size
    and person.accepts.has(shift)
    and (every skill in roster.shifts[shift].needs { person.skills.has(skill) })
    and not is_ruled_out(roster, person, shift)
}

// Unlike a list that code could hold, this may have any length.
spec data Route { shifts: List<Int> }

// The route leads from a to b. Each of its shifts is open to the person, and overlaps the next.
spec fn is_route(roster: Roster, person: Volunteer, route: Route, a: Int, b: Int) -> Bool {
  shifts = route.shifts
  shifts.size > 0
    and shifts[0] == a
    and shifts[shifts.size - 1] == b
    and (every shift in shifts { is_open(roster, person, shift) })
    and every i in 1..shifts.size { overlap(roster, shifts[i - 1], shifts[i]) }
}

// Two open shifts are the same, or overlap directly or through others.
pub spec fn are_alternatives(roster: Roster, person: Volunteer, a: Int, b: Int) -> Bool {
  any route: Route { is_route(roster, person, route, a, b) }
}

pub fn check_overlap(roster: Roster, a: ShiftId, b: ShiftId) -> Bool {
  claim result == overlap(roster, a, b)

  one = roster.shifts[a].when else return false
  other = roster.shifts[b].when else return false
  max(one.start, other.start) < min(one.end, other.end)
}

// If this is false, a search for the shift's clashes or alternatives would find nothing. No answer
// or proof needs to ask, but skipping those searches keeps a long `accepts` list quick in a file
// with no times.
pub fn may_overlap(roster: Roster, shift: ShiftId) -> Bool { roster.shifts[shift].when is not none }

// Of the person's shifts that rule out the wanted one, returns the first in the file.
pub fn first_clash(roster: Roster, person: Volunteer, wanted: ShiftId) -> ShiftId? {
  claim (result is not none) == is_ruled_out(roster, person, wanted)
  claim if result is some(first) { is_first_clash(roster, person, first, wanted) }

  if not may_overlap(roster, wanted) { return none }  // This is only for speed.

  // A lone offer is always given up for its replacement. One of several may be kept.
  may_keep = if person.offers.size >= 2 {
    person.works + person.offers
  } else {
    person.works.filter(shift => not person.offers.has(shift))
  }

  may_keep.filter(shift => check_overlap(roster, shift, wanted)).min()
}

fn open_shifts(roster: Roster, person: Volunteer) -> List<ShiftId> {
  claim result == person.accepts.filter(shift => is_open(roster, person, shift))

  var open = List<ShiftId>()
  for id in person.accepts {
    if person.is_qualified_for(roster.shifts[id]) and first_clash(roster, person, id) is none {
      open.push(id)
    }
  }

  open
}

// An open shift. The person gets one at most of those that have the same group.
pub data Replacement { shift: ShiftId, group: Int }

// These are just the person's open shifts, and their groups are just the sets of alternatives.
pub spec fn are_grouped(roster: Roster, person: Volunteer, open: [Replacement]) -> Bool {
  open.map(each => each.shift) == person.accepts.filter(id => is_open(roster, person, id))
    and every a in open {
      every b in open {
        (a.group == b.group) == are_alternatives(roster, person, a.shift, b.shift)
      }
    }
}

// The openers are the periods that begin a group, so a shift's group is how many have started by
// its own start.
fn group_number(roster: Roster, openers: [Period], shift: ShiftId) -> Int {
  // The answer depends on this. Each shift with no time needs a number to itself, and no count is
  // negative.
  when = roster.shifts[shift].when else return -1 - shift
  openers.count(opener => opener.start <= when.start)
}

// The person's alternatives, as each open shift with the number of its group.
pub fn groups_by_shift(roster: Roster, person: Volunteer) -> List<Replacement> {
  claim are_grouped(roster, person, result)

  open = open_shifts(roster, person)
  periods = open.filter_map(shift => roster.shifts[shift].when)

  // A new group begins wherever an open shift starts while no other is under way.
  openers = periods.filter(one => not periods.any(other => other.start < one.start < other.end))
  prove are_openers(roster, person, openers)
  prove every a in open {
    every b in open {
      (group(roster, openers, a) == group(roster, openers, b))
        == are_alternatives(roster, person, a, b)
    }
  } by {
    groups_are_alternatives(roster, person, openers, a, b)
  }

  open.map(shift => Replacement { shift, group: group_number(roster, openers, shift) })
}

// The same alternatives, as a list of the shifts in each group.
pub fn shifts_by_group(roster: Roster, person: Volunteer) -> List<List<ShiftId>> {
  groups_by_shift(roster, person)
    .group_by(each => each.group)
    .map((_, members) => members.map(each => each.shift))
}
