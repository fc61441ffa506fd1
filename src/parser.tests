import random
import time
import ./notice
import ./outline { Mistake }
import ./plan { Plan }
import ./report
import ./samples { random_roster, week, with_awkward_names, with_times, with_works }

fn complaint(source: Str) -> Text {
  _ = parse(source) catch Mistake(mistake) { return "{mistake.line}: {mistake.message}" }
  "accepted"
}

test "reads every key, with volunteers before or after their shifts" {
  roster = parse("""
    # A comment
    title: March: week 2

    volunteer: Ann
      skills: lifting, driving
      offers: Mon 9:30
      accepts: Van
      accepts: Desk, Van,

    shift: Mon 9:30
      places: 4
      vacant: 1
      minimum: 2
    shift: Van
      places: 2
      needs: driving
    shift: Desk
      places: 1
      vacant: 1
    """)

  expect roster.title == "March: week 2"
  expect roster.shifts == [
    Shift { name: "Mon 9:30", places: 4, staffed: 3, minimum: 2 },
    Shift { name: "Van", places: 2, staffed: 2, minimum: 2, needs: ["driving"] },
    Shift { name: "Desk", places: 1, staffed: 0, minimum: 1 },
  ]
  expect roster.volunteers
    == [Volunteer { name: "Ann", skills: ["lifting", "driving"], offers: [0], accepts: [1, 2] }]
}

test "case, spacing, line endings and a byte-order mark don't matter" {
  roster = parse(
    "\u{feff}Shift : Café  bar\r\n\tPLACES:1\r\nneeds: First Aid\r\n"
      + "volunteer: Zoë\r\noffers: CAFE\u{301}\u{a0}BAR\r\nskills: first  aid\r\n"
  )
  expect roster.volunteers == [Volunteer { name: "Zoë", skills: ["First Aid"], offers: [0] }]
}

expect parse("") fails NoShifts {}

test "a line that can't be read is refused" {
  expect complaint("\nAnn") == `2: expected a key and a colon, as in "shift: Mon sorting"`
  expect complaint("wants: x").starts_with(`1: "wants" isn't one of the keys: title, shift, `)
  expect complaint("places: 1") == `1: "places" belongs under a shift`
  expect complaint("title: a\n\nplaces: 1") == `3: "places" belongs under a shift`
  expect complaint("shift: A\nskills: x") == `2: "skills" belongs under a volunteer`
  expect complaint("volunteer:") == "1: the volunteer is blank"
  expect complaint("title: a\u{1b}b") == "1: there's an invisible control character"
  expect complaint("title: a\ntitle: b") == `2: "title" is given twice`
}

test "a shift that contradicts itself is refused" {
  expect complaint("shift: A") == `1: A needs a "places" line`
  expect complaint("shift: A, B") == "1: a shift's name can't have a comma"
  expect complaint("shift: A\nplaces: 1\nplaces: 1") == `3: "places" is given twice`
  expect complaint("shift: A\nplaces: 1\nshift: a") == "3: there's already a shift called a"

  key = each("vacant", "minimum")
  count = each("3", "-1", "1.5", "two", "", "99999999999999999999")
  expect complaint("shift: A\nplaces: 2\n{key}: {count}")
    == "3: \"{key}\" has to be a whole number from 0 to 2"
}

const morning = "when: 2027-03-09 09:00-12:30"

test "a shift may have one time, and any other form is refused with an example" {
  roster = parse("shift: A\nplaces: 1\nWHEN :\t2027-03-09  9:00\u{a0}–\u{a0}12:30 \r\n")
  expect roster.shifts[0].when is some(when) and when == period.parse("2027-03-09 09:00-12:30")

  wrong = complaint("shift: A\nplaces: 1\nwhen: {each("", "Tuesday", "2027-02-29 09:00-12:00")}")
  expect wrong.starts_with("3: ") and wrong.ends_with("as in \"{morning}\"")
  expect complaint("shift: A\n{morning}\nplaces: 1\n{morning}") == `4: "when" is given twice`
  expect complaint("volunteer: Ann\n{morning}") == `2: "when" belongs under a shift`
}

// Each way to type an hour, with the hours that a coordinator could mean by it.
fn typed_hours() -> List<(Text, List<Int>)> {
  var hours: List<(Text, List<Int>)> = [("0", [0]), ("8", [8]), ("9", [9])]
  for hour in 1..=7 { hours.push(("{hour}", [hour, hour + 12])) }
  for hour in 0..24 { hours.push((hour.zero_pad(2), [hour])) }
  hours
}

test "a time is read only if it can mean just one thing, and otherwise both are shown" {
  dash = each("-", " – ", "-\u{200b}")
  for (from, starts) in typed_hours() {
    for (until, ends) in typed_hours() {
      file = "shift: A\nplaces: 1\nwhen: 2027-03-09 {from}:05{dash}{until}:59"
      start = starts.map(hour => "{hour.zero_pad(2)}:05")
      end = ends.map(hour => "{hour.zero_pad(2)}:59")
      if [start, end].first_where(meanings => meanings.size > 1) is some(forms) {
        message = complaint(file)
        is_told = message.starts_with("3: the clock has 24 hours")
          and forms.all(form => message.contains(form))
        expect (file, is_told) == (file, true)
      } else if start[0] < end[0] {
        expect parse(file).shifts[0].when?.text() == "Tue 9 Mar, {start[0]}-{end[0]}"
      } else {
        expect complaint(file).starts_with(`3: "when" needs a real date, a start and a later end`)
      }
    }
  }
}

test "if any shift has a time, one without is refused on its name line" {
  (timed, untimed) = ("shift: A\nplaces: 1\n{morning}\n", "shift: B\nplaces: 1\n")
  refusal = `B needs a "when" line, since another shift has one`
  expect complaint(timed + untimed) == "4: {refusal}"
  expect complaint(untimed + timed) == "1: {refusal}"
  expect complaint(untimed + "shift: A\nplaces: 1\nwhen: soon") == "1: {refusal}"
  expect complaint(timed + untimed + "# {morning}") == "4: {refusal}"
  expect complaint(timed + untimed + "\nvacant: 1") == "4: {refusal}"

  // As with "places", it isn't blamed for a line that was cut off or can't be read.
  expect refused_line(timed + untimed + "\n{morning}") == 7
  expect refused_line(timed + untimed + "wehn: 2027-03-09 09:00-12:30") == 6

  // A time that was cut off isn't any shift's.
  expect refused_line(untimed + "shift: A\nplaces: 1\n\n{morning}") == 6
}

test "a request that contradicts the shifts is refused" {
  start = "shift: A\nplaces: 2\nvacant: 1\nvolunteer: Ann\noffers: A\n"
  expect complaint(start) == "accepted"
  expect complaint(start + "accepts: B") == `6: there's no shift called "B"`
  expect complaint(start + "accepts: A") == "4: Ann both offers and accepts A"
  expect complaint(start + "volunteer: ANN") == "6: there's already a volunteer called ANN"
  expect complaint(start + "volunteer: Ben\noffers: A") == "1: A has 1 person on it, but 2 offers"
}

test "works is a list like offers, which it may repeat, and needs no times" {
  roster = parse(
    "volunteer: Ann\nworks: b, A, B,\noffers: A\nworks: Van #2\n"
      + "shift: A\nplaces: 1\nshift: B\nplaces: 1\nshift: Van #2\nplaces: 1"
  )
  expect roster.volunteers == [Volunteer { name: "Ann", works: [1, 0, 2], offers: [0] }]
}

test "a shift that someone works has to exist, have a place for them, and not be accepted" {
  start = "shift: A\nplaces: 2\nvacant: 1\nvolunteer: Ann\nworks: A\n"
  expect complaint(start + each("", "offers: A", "works: a")) == "accepted"
  expect complaint(start + "works: B") == `6: there's no shift called "B"`
  expect complaint(start + "accepts: A") == "4: Ann both works and accepts A"
  expect complaint(
    start + "volunteer: Ben\n" + each("works: A", "offers: A", "works: A\noffers: A")
  ) == "1: A has 1 person on it, but 2 volunteers work or offer it"
  expect complaint(start.replace("vacant: 1", "vacant: 2"))
    == "1: A has 0 people on it, but 1 volunteer works or offers it"
}

test "an unknown shift is reported before a wrong number further down" {
  expect complaint("volunteer: x\noffers: Z\nshift: A\nplaces: q")
    == `2: there's no shift called "Z"`
}

// Each has one mistake of its own kind. `?` stands for a letter that keeps their names apart.
const faulty_passages: List<Text> = [
  "volunteer: ?\nnonsense",
  "volunteer: ?\nwants: more",
  "volunteer: ?\nskills: a\u{1b}b",
  "volunteer: ?\nplaces: 1",
  "volunteer: ?\n\nskills: a",
  "volunteer: ?\nskills: a # b",
  "volunteer: ?\nskills: a ＃ b",
  "shift: ?\nneeds: a (b, c)\nplaces: 1",
  "volunteer:",
  "volunteer: ?\nvolunteer: ?",
  "volunteer: ?\noffers: ?",
  "volunteer: ?\naccepts: ?",
  "volunteer: ?\noffers: ?\naccepts: ?\nshift: ?\nplaces: 1",
  "volunteer: ?\nworks: ?",
  "volunteer: ?\nworks: ?\naccepts: ?\nshift: ?\nplaces: 1",
  "title: ?\ntitle: ?",
  "shift: ?",
  "shift:\nplaces: 1",
  "shift: ?, ?\nplaces: 1",
  "shift: ?\nplaces: 1\nshift: ?\nplaces: 1",
  "shift: ?\n# shift: ?\nplaces: 1",
  "shift: ?\nplaces: q",
  "shift: ?\nplaces: 1\nplaces: 1",
  "shift: ?\nplaces: 1\nvacant: 2",
  "shift: ?\nminimum: 2\nplaces: 1",
  "shift: ?\nplaces: 0\nvolunteer: ?\noffers: ?",
  "shift: ?\nplaces: 0\nvolunteer: ?\nworks: ?",
]

// The same mistakes in a file with times, and those that only such a file can have.
fn faulty_timed_passages() -> List<Text> {
  timed = faulty_passages.map(passage => {
    lines = passage.lines()
    lines
      .map(line => if line.starts_with("shift:") { "{line}\n{morning}" } else { "{line}" })
      .join("\n")
  })

  timed + [
    "shift: ?\nplaces: 1\nwhen: soon",
    "shift: ?\nwhen: 2027-03-09 1:00-4:00\nplaces: 1",
    "shift: ?\nplaces: 1\n{morning}\n{morning}",
    "shift: ?\nplaces: 1\n\n{morning}",
    "shift: ?\nplaces: 1\nshift: ??\nplaces: 1\n{morning}",
  ]
}

test "of any two mistakes, the earlier is reported" {
  passages = each(faulty_passages, faulty_timed_passages())
  for passage in passages {
    first = passage.replace("?", "A")
    expect complaint(first) != "accepted"
    for later in passages {
      file = first + "\n" + later.replace("?", "B")
      expect (file, complaint(file)) == (file, complaint(first))
    }
  }
}

fn refused_line(source: Str) -> Int? { complaint(source).cut(':').0.to_int() }

test "the earlier mistake is reported when two are in one section, or their lines are mixed" {
  expect refused_line("shift: A\nminimum: q\nvacant: q\nplaces: 1") == 2
  expect refused_line("shift: A\nvacant: q\nplaces: q") == 2
  expect refused_line("shift: A\nplaces: q\nplaces: 1") == 2
  expect refused_line("shift: A\nvacant: q") == 1
  expect refused_line("volunteer: x\naccepts: Y\noffers: Z") == 2
  expect refused_line("volunteer: x\noffers: Z, A\naccepts: A\nshift: A\nplaces: 1") == 1
  expect refused_line("shift: A\nplaces: 0\nminimum: q\nvolunteer: x\noffers: Z, A\nwants: A") == 1
}

test "a line isn't blamed for a later mistake" {
  offer = "volunteer: x\noffers: A\n"
  expect refused_line(offer + each("shfit: a", "shift A", "shift: A, B") + "\nplaces: 1") == 3
  expect refused_line(offer + "volunteer y\naccepts: A\nshift: A\nplaces: 1") == 3
  expect refused_line("shift: A\nplces: 1") == 2
  expect refused_line("shift: A\nvacant: 3\nplaces: q") == 3
  expect refused_line("shift: A\nplaces: q\n" + offer) == 2
  expect refused_line("shift: A\nplaces: 0\nplaces: 1\n" + offer) == 3
  expect refused_line("shift: A\nplaces: 0\nshift: A\nplaces: 1\n" + offer) == 3
  expect refused_line("shift: A\nplaces: 1\n" + offer + offer) == 5
}

// A list is spread over two lines at random, and one of its items may be repeated.
fn list_lines(key: Str, items: [Text], edit rng: random.Rng) -> Text {
  cut = rng.between(0, items.size)
  "{key}: {items[..cut].join(", ")}\n{key}: {(items[cut..] + items.first_items(1)).join(",")}\n"
}

fn written_out(roster: Roster, seed: Int) -> Text {
  var rng = random.new(seed), shifts = "", people = ""
  for shift in roster.shifts {
    shifts.add("shift: {shift.name}\nminimum: {shift.minimum}\nplaces: {shift.places}\n")
    shifts.add(
      "vacant: {shift.places - shift.staffed}\n" + list_lines("needs", shift.needs, edit rng)
    )
    if shift.when is some(when) {
      (start, end) = (time.format(when.start), time.format(when.end))
      shifts.add("when: {start[..10]} {start[11..16]}-{end[11..16]}\n")
    }
  }

  for person in roster.volunteers {
    people.add("volunteer: {person.name}\n" + list_lines("skills", person.skills, edit rng))
    people.add(list_lines("works", person.works.map(id => roster.shifts[id].name), edit rng))
    people.add(list_lines("offers", person.offers.map(id => roster.shifts[id].name), edit rng))
    people.add(list_lines("accepts", person.accepts.map(id => roster.shifts[id].name), edit rng))
  }

  "title: {roster.title}\n" + if rng.chance(0.5) { shifts + people } else { people + shifts }
}

test "a roster that's written out reads back the same" {
  seed = each(0..100)
  plain = random_roster(
    seed,
    most_shifts: 12,
    most_volunteers: 30,
    most_offers: 4,
    leeway: 1 + seed * seed,
  )
  varied = each(plain, with_works(plain, seed), with_times(with_works(plain, seed), seed))
  roster = with_awkward_names(varied, seed)
  expect parse(written_out(roster, seed)) == roster
}

test "a line break of another kind doesn't hide the lines after it" {
  refusal = "there's an unusual line break, so end each line with LF or CR LF"
  expect complaint("# March\rshift: Van\rplaces: 1\r") == "1: {refusal}"
  expect complaint("shift: Van\nplaces: 1\n# The big one\u{2028}needs: driving") == "3: {refusal}"
  expect complaint("volunteer: Ann\nskills: driving\u{b}offers: Mon") == "2: {refusal}"
}

const small_file = """
  # A comment
  title: March
  shift: Big van
  places: 12
  # Another comment
  needs: driving, first aid
  volunteer: Ann
  skills: Driving, lifting
  offers: big van
  """

// These are all that Unicode says must break a line.
const line_breaks = "\n\u{b}\u{c}\r\u{85}\u{2028}\u{2029}"

test "however a line is ended, the file reads the same or is refused at that line" {
  lines = small_file.lines()
  at = each(1..lines.size)
  for c in line_breaks.chars {
    (before, after) = (lines[..at].join("\n"), lines[at..].join("\n"))
    file = "{before}{c}{after}"
    expect refused_line(file) == at or parse(file) == parse(small_file)

    // Beside an ordinary line ending, it hides nothing. Another LF would make a blank line.
    if c != '\n' { expect parse("{before}{c}\n{c}{after}") == parse(small_file) }
  }
}

test "a zero-width space doesn't make a different skill or name" {
  roster = parse("shift: Van\nplaces: 1\nneeds: driving\nvolunteer: Ann\nskills: driving\u{200b}")
  expect roster.volunteers[0].is_qualified_for(roster.shifts[0])
  expect refused_line("volunteer: Ann\nvolunteer: Ann\u{200b}") == 2
  expect complaint("volunteer: \u{200b}") == "1: the volunteer is blank"
}

// A soft hyphen, a zero-width space, both joiners and a non-joiner, a variation selector and a
// byte-order mark.
const invisible_chars = "\u{ad}\u{200b}\u{200d}\u{2060}\u{200c}\u{fe0f}\u{feff}"

test "a character that can't be seen changes nothing, wherever it is" {
  file = each(
    small_file,
    small_file + "\naccepts: , \n\n",
    small_file + "\n\naccepts: , ",
    small_file + "\nvolunteer: ann",
    small_file + "\nshift: BIG  VAN\nplaces: 1",
    small_file + "\nvolunteer: ",
    "shift: Van\nplaces: 1\n{morning}",
  )

  for c in invisible_chars.chars {
    for at in 0..=file.size {
      pasted = "{file[..at]}{c}{file[at..]}"
      expect (pasted, complaint(pasted).replace("{c}", "").words().list())
        == (pasted, complaint(file).words().list())
      roster = parse(pasted) catch _ { continue }
      expect "{roster}".replace("{c}", "").replace(" ", "") == "{parse(file)}".replace(" ", "")
    }
  }
}

test "an offer isn't blamed when the line that names its shift can't be read" {
  expect refused_line("volunteer: Ann\noffers: Mon 9:30\nshift Mon 9:30\nplaces: 1") == 3
  expect refused_line("volunteer: Ann\noffers: Mon\nshift: Mon\u{200e}\nplaces: 1") == 3
}

// Ways to get a shift's first line wrong. `?` stands for its name.
const faulty_headings: List<Text> = [
  "shfit: ?",
  "shift ?",
  "shift; ?",
  "shift - ?",
  "shift=?",
  "- shift: ?",
  "shift:\u{2028}?",
  "?",
  "?:",
  "[?]",
  "shift \"?\"",
  "shift: ?\u{200e}",
  "shift: \u{1b}?",
  "shift: ?, early",
]

test "however a shift's first line is wrong, it's reported, and not the lines that name it" {
  name = each("Mon", "Mon van", "Mon 9:30", "Cafe\u{301} (a.m.)", "山田", "🚐")
  for faulty in faulty_headings {
    shift = faulty.replace("?", name) + "\nplaces: 1"
    expect (shift, refused_line("volunteer: Ann\noffers: {name}\n{shift}")) == (shift, 3)

    // It doesn't explain another name, even one that's a part of its words.
    for other in ["Tue", "on", "hift"] {
      expect (shift, refused_line("volunteer: Ann\noffers: {other}\n{shift}")) == (shift, 2)
    }
  }
}

test "a shift isn't blamed for lacking what was cut off, but it is for anything else" {
  expect refused_line("shift: Mon sorting\n\n  places: 2\n") == 3
  expect refused_line("shift: A\n# shift: B\nvacant: 1\nplaces: 2") == 3
  expect refused_line("shift: A\n\nvacant: 1") == 1
  expect refused_line("shift: A\n\nshift: B\n\nplaces: 2") == 1
  expect refused_line("shift: A\nvacant: q\n\nplaces: 2") == 2

  // Nor is it blamed for a vacancy or an offer that was cut off.
  offer = "volunteer: Ann\noffers: A\n"
  expect refused_line("shift: A\nplaces: 1\n\nvacant: 1\n" + offer) == 4
  expect refused_line("shift: A\nplaces: 0\nvolunteer: Ann\n\noffers: A") == 5
}

test "with blank lines between sections, taking out any one name never gives its lines away" {
  seed = each(0..30)
  roster = random_roster(seed, most_shifts: 5, most_volunteers: 8)
  lines = written_out(roster, seed)
    .replace("\nshift:", "\n\nshift:")
    .replace("\nvolunteer:", "\n\nvolunteer:")
    .lines()
    .map(line => "{line}\n")
  expect parse(lines.join("")) == roster

  // Every section here has lines, so any roster that's read has lost them or given them away.
  for at, line in lines {
    if not line.starts_with("shift:") and not line.starts_with("volunteer:") { continue }
    for left in ["", "\n", "#{line}", "  ## {line}"] {
      file = lines[..at].join("") + left + lines[at + 1..].join("")
      expect (file, refused_line(file) is not none) == (file, true)
    }
  }
}

const section_ends: List<Text> = [
  "",
  " \t",
  "\r",
  "\u{a0}\u{200b}",
  "#shift:Mon",
  "# shift: Van #2, 9:30",
  "  ## Volunteer : Ben",
  "# # VOLUNTEER: Ben",
  "\u{200b}#\u{a0}volun\u{ad}teer: Ben\u{200e}",
  "# volunteer:",
]

const other_comments: List<Text> = [
  "#",
  "###",
  "# volunteer",
  "# shifts: early ones first",
  "# new volunteer: ring first",
  "# - shift: Mon",
  "# note: shift: Mon",
  "# title: April",
  "# places: 3",
  "# skills: driving",
]

test "a blank line or a commented-out name ends a section anywhere, and no other comment does" {
  lines = small_file.lines().map(line => "{line}\n")

  // Each pair is how many lines go above the new one, and the line that an end there cuts off.
  choices: [(Int, Int?)] = [
    (0, none),
    (1, none),
    (2, none),
    (3, 5),
    (4, 7),
    (5, 7),
    (6, none),
    (7, 9),
    (8, 10),
    (9, none),
  ]
  for (at, cut_off) in choices {
    for added in section_ends + other_comments {
      file = lines[..at].join("") + "{added}\n" + lines[at..].join("")
      if section_ends.has(added) and cut_off is not none {
        expect (file, refused_line(file)) == (file, cut_off)
        expect complaint(file).contains("line {at + 1} ended the section")
      } else {
        expect (file, parse(file)) == (file, parse(small_file))
      }
    }
  }
}

test "a line of either kind is told which line first ended the section above" {
  above = each("shift: A\nplaces: 1", "volunteer: Ann\nskills: driving")
  key = each(Key.all.filter(known => known.parent is not none))
  message = complaint("{above}\n\n# volunteer: Ben\n\n{key.name}: 1")
  expect message.starts_with("6: \"{key.name}\" belongs under a ")
  expect message.contains("line 3 ended the section")
}

test "wherever a # is typed, nothing after it counts as a skill" {
  file = small_file + "\nskills: cooking\nskills:"
  note = each("#", " # ", "#, juggling", " # was: x, juggling, ", "\u{200b}#\u{fe0f} juggling")
  for at in 0..=file.size {
    noted = "{file[..at]}{note}{file[at..]}"
    roster = parse(noted) catch _ { continue }
    unnoted_lines = noted.lines().map(line => line.cut('#').0.lower_ascii())
    skills = roster.shifts.flat_map(shift => shift.needs)
      + roster.volunteers.flat_map(volunteer => volunteer.skills)
    for skill in skills {
      expect (noted, unnoted_lines.any(line => line.contains(skill.lower_ascii()))) == (noted, true)
    }
  }
}

test "a # is refused anywhere in a list of skills, but titles and names may have one" {
  (above, key) = each(("shift: A\nplaces: 1", "needs"), ("title: A\nvolunteer: Ann", "skills"))
  list = " driving, first aid, "
  for at in 0..=list.size {
    expect complaint("{above}\n{key}:{list[..at]}#{list[at..]}")
      == "3: \"{key}\" can't have a #, and a comment needs a line of its own"
  }

  roster = parse("title: Week #2\nshift: Van #2\nplaces: 1\nvolunteer: Ann #2\noffers: van #2")
  expect (roster.title, roster.shifts[0].name) == ("Week #2", "Van #2")
  expect roster.volunteers == [Volunteer { name: "Ann #2", offers: [0] }]
}

// Whether the text ends inside brackets, which shows once each closed pair is struck out.
fn ends_in_brackets(text: Str) -> Bool {
  ["()", "[]"].any(pair => {
    var marks = text.char_list().map(c => "{c}").filter(mark => pair.contains(mark)).join("")
    while marks.contains(pair) { marks = marks.replace(pair, "") }
    marks.contains(pair[..1])
  })
}

// Every text that's made of at most that many pieces.
fn texts_of(pieces: [Str], most: Int) -> List<Text> {
  if most == 0 { return [""] }
  shorter = texts_of(pieces, most - 1)
  pieces.flat_map(piece => shorter.map(rest => piece + rest)) + [""]
}

test "a list of skills is refused just if it has a comment mark, or a comma would split a note" {
  (above, key) = each(("shift: A\nplaces: 1", "needs"), ("title: A\nvolunteer: Ann", "skills"))
  for list in texts_of(["a", ",", "(", ")", "[", "]", "＃"], 5) {
    file = "{above}\n{key}: {list}\nshift: B\nplaces: 1"
    is_split = any at in 0..list.size { list[at] == ',' and ends_in_brackets(list[..at]) }
    if is_split or list.contains("＃") {
      message = complaint(file)
      is_told = message.starts_with("3: ") and message.contains("a comment line of its own")
      expect (list, is_told) == (list, true)
    } else {
      roster = parse(file)
      skills = roster.shifts[0].needs + roster.volunteers.flat_map(person => person.skills)
      typed = list.split(',').map(item => "{item}").filter(item => not item.is_empty())
      expect (list, Set.of(skills)) == (list, Set.of(typed))
    }
  }
}

test "a title or a name may have a ＃, or a comma in brackets" {
  roster = parse(
    "title: March (1, 2) ＃1\nshift: Van (＃2\nplaces: 1\nshift: Desk\nplaces: 1\n"
      + "volunteer: Ann (van, ＃2)\noffers: Van (＃2, Desk"
  )
  expect roster.volunteers == [Volunteer { name: "Ann (van, ＃2)", offers: [0, 1] }]
}

test "any apostrophe matches any other, wherever names or skills are compared" {
  (a, b) = (each("'", "‘", "’"), each("'", "‘", "’"))
  shift = "shift: Jo{a}s {a}van{b}\nplaces: 1\nneeds: driver{a}s licence\n"
  van = "jo{b}s {b}van{a}"
  roster = parse(
    shift
      + "volunteer: O{a}Brien\nskills: Driver{b}s licence, driver{a}s licence\naccepts: {van}\n"
      + "volunteer: O{b}Neil\noffers: {van}"
  )
  expect roster.shifts.map(named => named.name) == ["Jo{a}s {a}van{b}"]
  expect roster.volunteers == [
    Volunteer { name: "O{a}Brien", skills: roster.shifts[0].needs, accepts: [0] },
    Volunteer { name: "O{b}Neil", offers: [0] },
  ]

  expect complaint(shift + "shift: {van}\nplaces: 1") == "4: there's already a shift called {van}"
  expect complaint(shift + "volunteer: O{a}Brien\nvolunteer: O{b}Brien")
    == "5: there's already a volunteer called O{b}Brien"
  expect refused_line("volunteer: Ann\noffers: {van}\n" + shift.replace("shift:", "shfit:")) == 3

  // Leaving one out, or typing some other mark, still makes another name.
  for other in ["", "`", "\"", "”"] {
    expect complaint(shift + "volunteer: O{a}Brien\nvolunteer: O{other}Brien") == "accepted"
  }
}

test "a damaged file is either refused or solved" (position: u16, new_byte: u8?) {
  var input = copy week.bytes
  index = Int(position) % input.size
  if new_byte is some(byte) { input[index] = byte } else { input.truncate(index) }
  roster = parse(input.utf8_lossy()) catch _ { return }
  plan = Plan(roster)
  expect report.text(plan).starts_with(roster.title)
  expect notice.draw(plan).ends_with("</svg>\n")
}
