// What people should be told about times, places and unmet requests, worked out without
// src/unmet.stet, src/wording.stet or Period.text.
import time
import ./assignment { Move }
import ./overlaps
import ./plan { Plan }
import ./roster { Roster, Shift, Volunteer }
import ./swaps { Swap }

// This is cut out of dates such as "Tue, 09 Mar 2027 09:00:00 GMT".
pub fn time_of(shift: Shift) -> Text? {
  when = try shift.when
  (start, end) = (time.format_http(when.start), time.format_http(when.end))
  "{start[..3]} {start[5..11].trim_prefix("0")}, {start[17..22]}-{end[17..22]}"
}

// A mover takes the place of whoever in their swap leaves that shift.
pub fn place_taken(roster: Roster, swap: Swap, move: Move) -> Text {
  leaver = swap.moves.first_where(other => other.from == move.to) else return "a vacant place"
  "{roster.volunteers[leaver.volunteer].name}'s place"
}

pub data Entry { heading: Text, reasons: List<Text> }

fn reason(plan: Plan, person: Volunteer, own: [Move], wanted: Int, kept: Str) -> Text {
  shift = plan.roster.shifts[wanted]
  missing = shift.needs.filter(skill => not person.skills.has(skill))
  if not missing.is_empty() { return "{shift.name} needs {missing.join(" and ")}." }

  if overlaps.clashes(plan.roster, person, wanted).first() is some(present) {
    return "{shift.name} overlaps {plan.roster.shifts[present].name}."
  }

  alternatives = overlaps.alternatives(plan.roster, person, wanted)
  if own.first_where(move => alternatives.has(move.to)) is some(move) {
    is_direct = overlaps.share_time(plan.roster, wanted, move.to)
    relation = if is_direct { "overlaps" } else { "is an alternative to" }
    return "{shift.name} {relation} {plan.roster.shifts[move.to].name}."
  }

  gain = plan.moves().sum(move => Int(move.to == wanted) - Int(move.from == wanted))
  if shift.staffed + gain == shift.places { return "{shift.name} is full." }
  "{shift.name} has room, but {kept} can't spare anyone."
}

pub fn unmet_entries(plan: Plan) -> List<Entry> {
  var entries = List<Entry>()
  for id, person in plan.roster.volunteers {
    own = plan.moves().filter(move => move.volunteer == id)
    left_over = person.offers.filter(shift => not own.any(move => move.from == shift))
    if left_over.is_empty() { continue }

    kept = left_over.map(shift => plan.roster.shifts[shift].name).join(" and ")
    missed = person.accepts.filter(shift => not own.any(move => move.to == shift))
    var reasons = missed.map(wanted => reason(plan, person, own, wanted, kept))
    if missed.is_empty() {
      reasons.push("No {if own.is_empty() { "" } else { "other " }}replacement was listed.")
    }

    entries.push(Entry { heading: "{person.name} keeps {kept}", reasons })
  }

  entries
}
