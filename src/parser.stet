// Reads a Roster from the coordinator's file, and refuses one that contradicts itself.
import unicode
import ./outline { Entry, Key, Section }
import ./roster { Roster, Shift, ShiftId, Volunteer }

// Names and skills match whatever their case, so both maps are keyed by `unicode.name_key`.
type Names { shifts: Map<Text, ShiftId> = Map(), skills: Map<Text, Text> = Map() }

// Spells each skill as it was first spelled, so that later code can compare skills with `==`.
fn Names.read_skills(edit self, entries: [Entry]) -> List<Text> {
  var skills = List<Text>()
  for entry in entries {
    for item in entry.items() {
      skills.push_unique(@skills.get_or_insert(unicode.name_key(item), item))
    }
  }

  skills
}

fn Names.read_shifts(self, entries: [Entry]) -> List<ShiftId> {
  var shifts = List<ShiftId>()
  for entry in entries {
    for item in entry.items() {
      shift = @shifts.get(unicode.name_key(item))
        else fail entry.mistake("there's no shift called \"{item}\"")

      shifts.push_unique(shift)
    }
  }

  shifts
}

// Returns none if the section has no line for the key.
fn read_count(section: Section, key: Key, most: Size) -> Size? {
  entries = section.entries_for(key)
  entry = try entries.first()
  if entries.get(1) is some(again) { fail again.mistake("\"{key.name}\" is given twice") }
  if entry.value.to_int() is some(count) and 0 <= count <= most { return count }
  fail entry.mistake("\"{key.name}\" has to be a whole number from 0 to {most.with_commas()}")
}

fn read_shift(section: Section, edit names: Names) -> Shift {
  heading = section.heading
  if heading.value.contains(",") { fail heading.mistake("a shift's name can't have a comma") }
  places = read_count(section, :places, Size.largest())
    else fail heading.mistake("{heading.value} needs a \"places\" line")

  vacant = read_count(section, :vacant, places) else 0
  minimum = read_count(section, :minimum, places) else places
  needs = names.read_skills(section.entries_for(:needs))
  Shift { name: heading.value, places, staffed: places - vacant, minimum, needs }
}

fn read_volunteer(section: Section, shifts: [Shift], edit names: Names) -> Volunteer {
  name = section.heading.value
  offers = names.read_shifts(section.entries_for(:offers))
  accepts = names.read_shifts(section.entries_for(:accepts))
  if offers.first_where(shift => accepts.has(shift)) is some(both) {
    fail section.heading.mistake("{name} both offers and accepts {shifts[both].name}")
  }

  Volunteer { name, skills: names.read_skills(section.entries_for(:skills)), offers, accepts }
}

// The sections that begin with the key, no two of which may have the same name.
fn named_sections(sections: [Section], key: Key) -> List<Section> {
  chosen = sections.filter(section => section.heading.key == key)
  var seen = Set<Text>()
  for section in chosen {
    if not seen.add(unicode.name_key(section.heading.value)) {
      fail section.heading.mistake("there's already a {key.name} called {section.heading.value}")
    }
  }

  chosen
}

pub fn parse(source: Str) -> Roster {
  sections = outline.sections(source)
  var roster = Roster { shifts: [], volunteers: [] }, names = Names {}

  titles = sections.filter(section => section.heading.key == :title)
  if titles.get(1) is some(again) { fail again.heading.mistake("\"title\" is given twice") }
  if titles.first() is some(title) { roster.title = title.heading.value }

  shift_sections = named_sections(sections, :shift)
  for id, section in shift_sections {
    names.shifts[unicode.name_key(section.heading.value)] = id
    roster.shifts.push(read_shift(section, edit names))
  }

  for section in named_sections(sections, :volunteer) {
    roster.volunteers.push(read_volunteer(section, roster.shifts, edit names))
  }

  for id, offers in roster.offer_counts() {
    shift = roster.shifts[id]
    if offers > shift.staffed {
      fail shift_sections[id].heading.mistake(
        "{shift.name} has {shift.staffed.with_noun("person", "people")} on it, but "
          + offers.with_noun("offer")
      )
    }
  }

  roster
}
