// Which of the shifts that someone accepts they may be given, so that they're never in two places
// at once.
import ./roster { Roster, ShiftId, Volunteer }

// The two shifts share some time. A shift with no time overlaps nothing.
pub spec fn overlap(roster: Roster, a: Int, b: Int) -> Bool {
  one = roster.shifts.get(a)?.when else return false
  other = roster.shifts.get(b)?.when else return false
  one.start < other.end and other.start < one.end
}

// The wanted shift overlaps one that the person works and hasn't offered, or one of several offers.
pub spec fn rules_out(roster: Roster, person: Volunteer, present: Int, wanted: Int) -> Bool {
  overlap(roster, present, wanted)
    and if person.offers.has(present) { person.offers.size >= 2 } else { person.works.has(present) }
}

pub spec fn is_ruled_out(roster: Roster, person: Volunteer, wanted: Int) -> Bool {
  any present in person.works + person.offers { rules_out(roster, person, present, wanted) }
}

// The person accepted the shift, is qualified for it, and has no shift that rules it out.
pub spec fn is_open(roster: Roster, person: Volunteer, shift: Int) -> Bool {
  0 <= shift < roster.shifts.size
    and person.accepts.has(shift)
    and (every skill in roster.shifts[shift].needs { person.skills.has(skill) })
    and not is_ruled_out(roster, person, shift)
}

pub fn check_overlap(roster: Roster, a: ShiftId, b: ShiftId) -> Bool {
  claim result == overlap(roster, a, b)

  one = roster.shifts[a].when else return false
  other = roster.shifts[b].when else return false
  max(one.start, other.start) < min(one.end, other.end)
}

// Of the person's shifts that rule out the wanted one, returns the first in the file.
pub fn first_clash(roster: Roster, person: Volunteer, wanted: ShiftId) -> ShiftId? {
  claim (result is not none) == is_ruled_out(roster, person, wanted)
  claim if result is some(first) {
    rules_out(roster, person, first, wanted)
      and every earlier in 0..first { not rules_out(roster, person, earlier, wanted) }
  }

  if roster.shifts[wanted].when is none { return none }

  // A lone offer is always given up for its replacement. One of several may be kept.
  may_keep = if person.offers.size >= 2 {
    person.works + person.offers
  } else {
    person.works.filter(shift => not person.offers.has(shift))
  }

  may_keep.filter(shift => check_overlap(roster, shift, wanted)).min()
}

pub fn open_shifts(roster: Roster, person: Volunteer) -> List<ShiftId> {
  claim result == person.accepts.filter(shift => is_open(roster, person, shift))

  var open = List<ShiftId>()
  for id in person.accepts {
    if person.is_qualified_for(roster.shifts[id]) and first_clash(roster, person, id) is none {
      open.push(id)
    }
  }

  open
}
