// Reads a Roster from the coordinator's file, refuses one that contradicts itself, and warns of
// what may be a slip.
//
// Every mistake is collected, so that the one on the earliest line can be reported. Whatever a
// mistake leaves in doubt is assumed to be fine, so that an earlier line isn't blamed for it.
import system
import ./outline { Entry, Key, Mistake, Outline, Section }
import ./period { Period }
import ./roster { Roster, Shift, ShiftId, Volunteer }
import ./spelling

// The one mistake that isn't on any line.
pub data NoShifts {}

NoShifts is Shown {
  fn text(self) -> LogLine { "the file lists no shifts" }
}

// Someone who accepts shifts but offers none. They won't be on the notice, and their `offers` line
// may have been forgotten.
pub data NoOffer { name: Text }

NoOffer is Shown {
  fn text(self) -> LogLine {
    "{system.unquoted_line(@name)} accepts shifts but offers none"
  }
}

// Names and skills match whatever their case, so both maps are keyed by `spelling.key`.
type Reader {
  mistakes: List<Mistake>,
  // Any of the lines that can't be read may have been meant as a shift.
  unread: spelling.SearchableLines,
  shifts: Map<Text, ShiftId?> = Map(),  // The id is none if a mistake leaves the name in doubt.
  skills: Map<Text, Text> = Map(),
}

fn Reader.refuse(edit self, entry: Entry, message: Str) { @mistakes.push(entry.mistake(message)) }

// Whether a comma follows an opening bracket that hasn't been closed yet.
fn has_comma_between(list: Str, opening: u8, closing: u8) -> Bool {
  var depth = 0
  for byte in list.bytes {
    if byte == opening { depth += 1 }
    if byte == closing and depth > 0 { depth -= 1 }
    if byte == ',' and depth > 0 { return true }
  }

  false
}

// What to tell the coordinator if the list has a note, whose words would be read as skills.
fn note_refusal(list: Str) -> Text? {
  if list.has('#') {
    return "can't have a #, and a comment needs a line of its own"
  }

  advice = "a note needs a comment line of its own, beginning with #"
  if list.contains("＃") { return "can't have a ＃, and {advice}" }
  if has_comma_between(list, '(', ')') or has_comma_between(list, '[', ']') {
    return "can't have a comma inside brackets, and {advice}"
  }

  none
}

// Spells each skill as it was first spelled, so that later code can compare skills with `==`.
fn Reader.read_skills(edit self, entries: [Entry]) -> List<Text> {
  var skills = List<Text>()
  for entry in entries {
    if note_refusal(entry.value) is some(refusal) {
      @refuse(entry, "\"{entry.key.name}\" {refusal}")
      continue
    }

    for item in entry.items() {
      skills.push_unique(@skills.get_or_insert(spelling.key(item), item))
    }
  }

  skills
}

fn Reader.read_shifts(edit self, entries: [Entry]) -> List<ShiftId> {
  var shifts = List<ShiftId>()
  for entry in entries {
    for item in entry.items() {
      named = @shifts.get(spelling.key(item)) else {
        if not @unread.mentions(item) { @refuse(entry, "there's no shift called \"{item}\"") }
        continue
      }

      if named is some(shift) { shifts.push_unique(shift) }
    }
  }

  shifts
}

// Returns the first of a key's lines, and refuses a second.
fn Reader.only_entry(edit self, entries: [Entry]) -> Entry? {
  if entries.get(1) is some(again) { @refuse(again, "\"{again.key.name}\" is given twice") }
  entries.first()
}

// Returns none unless the section has just one line for the key, and it's right.
fn Reader.read_count(edit self, section: Section, key: Key, most: Size) -> Size? {
  entries = section.entries_for(key)
  entry = try @only_entry(entries)
  if spelling.visible(entry.value).to_int() is some(count) and 0 <= count <= most {
    return if entries.size == 1 { count } else { none }
  }

  @refuse(entry, "\"{key.name}\" has to be a whole number from 0 to {most.with_commas()}")
  none
}

fn Reader.read_when(edit self, section: Section) -> Period? {
  entry = try @only_entry(section.entries_for(:when))
  period.parse(spelling.visible(entry.value)) catch fault {
    @refuse(entry, fault.message())
    return none
  }
}

fn Reader.read_shift(edit self, section: Section, needs_time: Bool) -> Shift {
  heading = section.heading
  if heading.value.contains(",") { @refuse(heading, "a shift's name can't have a comma") }
  if section.lacks(:places) { @refuse(heading, "{heading.value} needs a \"places\" line") }
  if needs_time and section.lacks(:when) {
    @refuse(heading, "{heading.value} needs a \"when\" line, since another shift has one")
  }

  when = @read_when(section)

  // If `places` is missing or wrong, the file is refused anyway. The shift then has room for
  // everyone, so that its `vacant`, its `minimum` and its headcount aren't blamed in its place.
  places = @read_count(section, :places, Size.largest()) else Size.largest()
  vacant = @read_count(section, :vacant, places) else 0
  minimum = @read_count(section, :minimum, places) else places
  needs = @read_skills(section.entries_for(:needs))
  Shift { name: heading.value, places, staffed: places - vacant, minimum, needs, when }
}

fn Reader.read_volunteer(edit self, section: Section, shifts: [Shift]) -> Volunteer {
  name = section.heading.value
  works = @read_shifts(section.entries_for(:works))
  offers = @read_shifts(section.entries_for(:offers))
  accepts = @read_shifts(section.entries_for(:accepts))
  if offers.first_where(shift => accepts.has(shift)) is some(both) {
    @refuse(section.heading, "{name} both offers and accepts {shifts[both].name}")
  }

  if works.first_where(shift => accepts.has(shift)) is some(both) {
    @refuse(section.heading, "{name} both works and accepts {shifts[both].name}")
  }

  Volunteer { name, skills: @read_skills(section.entries_for(:skills)), works, offers, accepts }
}

// The sections that begin with the key, leaving out any that repeats a name.
fn Reader.named_sections(edit self, sections: [Section], key: Key) -> List<Section> {
  var chosen = List<Section>(), seen = Set<Text>()
  for section in sections {
    heading = section.heading
    if heading.key != key { continue }
    if seen.add(spelling.key(heading.value)) {
      chosen.push(section)
    } else {
      @refuse(heading, "there's already a {key.name} called {heading.value}")
      if key == :shift { @shifts[spelling.key(heading.value)] = none }
    }
  }

  chosen
}

fn Reader.name_shifts(edit self, sections: [Section]) {
  for id, section in sections {
    _ = @shifts.get_or_insert(spelling.key(section.heading.value), ShiftId(id))
  }

  // A list would split a name that has a comma.
  for section in sections {
    for part in section.heading.items() { _ = @shifts.get_or_insert(spelling.key(part), none) }
  }
}

fn Reader.read_title(edit self, sections: [Section]) -> Text? {
  headings = sections.filter(section => section.heading.key == :title).map(title => title.heading)
  @only_entry(headings)?.value
}

// Refuses a shift if more volunteers work or offer it than it has people. Each section is that of
// the roster's shift at the same position.
fn Reader.check_headcounts(edit self, roster: Roster, shift_sections: [Section]) {
  (offering, staying) = (roster.offer_counts(), roster.staying_counts())
  for id, shift in roster.shifts {
    count = offering[id] + staying[id]
    if count <= shift.staffed { continue }

    listed = if staying[id] == 0 {
      count.with_noun("offer")
    } else {
      count.with_noun("volunteer works or offers it", "volunteers work or offer it")
    }

    @refuse(
      shift_sections[id].heading,
      "{shift.name} has {shift.staffed.with_noun("person", "people")} on it, but {listed}",
    )
  }
}

fn Reader.read_roster(edit self, sections: [Section]) -> Roster {
  var roster = Roster { shifts: [], volunteers: [] }
  if @read_title(sections) is some(title) { roster.title = title }

  shift_sections = @named_sections(sections, :shift)
  @name_shifts(shift_sections)
  has_times = sections.any(section => not section.entries_for(:when).is_empty())
  for section in shift_sections { roster.shifts.push(@read_shift(section, has_times)) }
  for section in @named_sections(sections, :volunteer) {
    roster.volunteers.push(@read_volunteer(section, roster.shifts))
  }

  @check_headcounts(roster, shift_sections)
  roster
}

pub fn parse(source: Str) -> Roster {
  claim if succeeds { not result.shifts.is_empty() }

  Outline { sections, mistakes, unread_lines } = Outline(source)
  var reader = Reader { mistakes, unread: spelling.SearchableLines(unread_lines) }
  roster = reader.read_roster(sections)
  if reader.mistakes.min_by(mistake => mistake.line) is some(first) { fail first }
  if roster.shifts.is_empty() { fail NoShifts {} }
  roster
}

// What to tell the coordinator about a file that was accepted.
pub fn warnings(roster: Roster) -> List<NoOffer> {
  roster.volunteers
    .filter(person => person.offers.is_empty() and not person.accepts.is_empty())
    .map(person => NoOffer { name: person.name })
}
