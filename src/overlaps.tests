// README.md's three rules about overlaps, worked out slowly and without src/replacements.stet.
import ./roster { Roster, ShiftId, Volunteer }

// If two shifts share any time, they share the moment at which one of them starts.
pub fn share_time(roster: Roster, a: ShiftId, b: ShiftId) -> Bool {
  both = [a, b].filter_map(id => roster.shifts[id].when)
  both.size == 2 and both.any(one => both.all(other => other.start <= one.start < other.end))
}

// The shifts that rule out the wanted one, in the order of the file.
pub fn clashes(roster: Roster, person: Volunteer, wanted: ShiftId) -> List<ShiftId> {
  List.filled_by(roster.shifts.size, id => ShiftId(id)).filter(id => {
    is_kept = person.works.has(id) and not person.offers.has(id)
    is_one_of_several = person.offers.has(id) and person.offers.size > 1
    (is_kept or is_one_of_several) and share_time(roster, id, wanted)
  })
}

pub fn may_take(roster: Roster, person: Volunteer, wanted: ShiftId) -> Bool {
  roster.shifts[wanted].needs.all(skill => person.skills.has(skill))
    and clashes(roster, person, wanted).is_empty()
}

// The wanted shift, and each remaining replacement that overlaps it, directly or through others.
pub fn alternatives(roster: Roster, person: Volunteer, wanted: ShiftId) -> List<ShiftId> {
  remaining = person.accepts.filter(id => may_take(roster, person, id))
  var found: List<ShiftId> = [wanted]
  while remaining.first_where(
    id => not found.has(id) and found.any(known => share_time(roster, known, id))
  ) is some(next) {
    found.push(next)
  }

  found
}
