// Splits the coordinator's file into sections of `key: value` lines. What they mean is up to
// src/parser.stet.
import system
import unicode
import ./spelling

const comment_marks = ascii_set("# ")

// Something wrong in the file, worded for the coordinator.
pub data Mistake { line: Int, message: Text }

Mistake is Shown {
  fn text(self) -> LogLine { "line {@line}: {system.unquoted_line(@message)}" }
}

// A key with no parent begins a section, and the others belong in their parent's section.
pub table Key | parent: Key? {
  title       | none
  shift       | none
  when        | :shift
  places      | :shift
  vacant      | :shift
  minimum     | :shift
  needs       | :shift
  volunteer   | none
  skills      | :volunteer
  works       | :volunteer
  offers      | :volunteer
  accepts     | :volunteer
}

pub data Entry { line: Int, key: Key, value: Text }

// A section is cut short by a line that can't be read or doesn't belong, since the lines after that
// may have been meant for another section.
pub data Section {
  heading: Entry,
  entries: List<Entry> = [],
  is_cut_short: Bool = false,
  ended_by: Int? = none,  // The first line after the heading that's blank or a commented-out name.
  cut_off: List<Key> = [],  // The keys of the lines that were refused for coming after that.
}

pub data Outline {
  sections: List<Section> = [],
  mistakes: List<Mistake> = [],
  unread_lines: List<Text> = [],
}

pub fn Entry.mistake(self, message: Str) -> Mistake { Mistake { line: @line, message } }

// The parts of the value between its commas, without any blank ones.
pub fn Entry.items(self) -> List<Str> {
  @value.split(',').map(item => item.trim()).filter(item => not spelling.visible(item).is_empty())
}

pub fn Section.entries_for(self, key: Key) -> List<Entry> {
  @entries.filter(entry => entry.key == key)
}

// Whether there's no line for the key, and no later mistake may explain that.
pub fn Section.lacks(self, key: Key) -> Bool {
  @entries_for(key).is_empty() and not @is_cut_short and not @cut_off.has(key)
}

fn is_line_break(c: Char) -> Bool { c is '\n'..='\r' | '\u{85}' | '\u{2028}' | '\u{2029}' }

fn read_key(word: Str) -> Key? { Key.from_name(spelling.visible(word).lower_ascii()) }

// Returns none for a blank line or a comment.
fn read_entry(line: Int, source: Str) -> Entry? {
  // Editors disagree on whether these end a line. Taken as a space, one would hide the next line.
  if unicode.trim(source).chars.any(is_line_break) {
    fail Mistake {
      line,
      message: "there's an unusual line break, so end each line with LF or CR LF",
    }
  }

  shown = spelling.visible(source)
  if shown.is_empty() or shown.starts_with("#") { return none }

  text = unicode.words(source).join(" ")
  if text.chars.any(c => c.is_unsafe_to_print()) {
    fail Mistake { line, message: "there's an invisible control character" }
  }

  (word, some(value)) = text.cut(':')
    else fail Mistake { line, message: "expected a key and a colon, as in \"shift: Mon sorting\"" }

  key = read_key(word) else {
    keys = Key.all.map(known => known.name).join(", ")
    fail Mistake { line, message: "\"{word.trim()}\" isn't one of the keys: {keys}" }
  }

  Entry { line, key, value: value.trim() }
}

// Whether the line is blank, or would be a shift's or a volunteer's name without its leading marks.
fn ends_section(blank_or_comment: Str) -> Bool {
  shown = spelling.visible(blank_or_comment)
  (word, some(_)) = shown.trim_chars(comment_marks).cut(':') else return shown.is_empty()
  read_key(word) is some(:shift | :volunteer)
}

fn Entry.misplaced(self, parent: Key, ended_by: Int?) -> Mistake {
  problem = "\"{@key.name}\" belongs under a {parent.name}"
  end = ended_by else return @mistake(problem)
  @mistake(
    "{problem}, but line {end} ended the section above, as a blank line or a commented-out name "
      + "does. Put this line directly under its {parent.name}, or comment it out"
  )
}

fn Outline.end_section(edit self, line: Int) {
  edit section = @sections.last() else return
  if section.heading.key != :title and section.ended_by is none { section.ended_by = line }
}

fn Outline.cut_short(edit self, take mistake: Mistake) {
  @mistakes.push(mistake)
  if not @sections.is_empty() { @sections[@sections.size - 1].is_cut_short = true }
}

fn Outline.add(edit self, take entry: Entry) {
  parent = entry.key.parent else {
    if spelling.visible(entry.value).is_empty() {
      @mistakes.push(entry.mistake("the {entry.key.name} is blank"))
    }

    @sections.push(Section { heading: entry })
    return
  }

  if @sections.last()?.heading.key != parent {
    @cut_short(entry.misplaced(parent, @sections.last()?.ended_by))
    return
  }

  edit section = @sections[@sections.size - 1]
  if section.ended_by is not none {
    section.cut_off.push(entry.key)
    @mistakes.push(entry.misplaced(parent, section.ended_by))
  } else if not section.is_cut_short {
    section.entries.push(entry)
  }
}

// Reads on past a mistake, since it takes the whole file to tell whether an earlier line has one.
pub fn Outline.new(source: Str) -> Outline {
  var outline = Outline {}
  for index, line in source.trim_prefix("\u{feff}").lines() {
    entry = read_entry(index + 1, line) catch mistake {
      outline.cut_short(mistake)
      outline.unread_lines.push(line)
      continue
    }

    if entry is some(readable) {
      outline.add(readable)
    } else if ends_section(line) {
      outline.end_section(index + 1)
    }
  }

  outline
}
