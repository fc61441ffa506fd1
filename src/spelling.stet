// Compares text as the coordinator sees it. Pasted text can hold characters that don't show, and
// names keep them, since some scripts and emoji need them to be drawn properly.
import unicode

// Tags don't show by themselves, but they're what tells the flag of Wales from Scotland's.
fn is_invisible(c: Char) -> Bool {
  unicode.is_default_ignorable(c) and c is not '\u{e0020}'..='\u{e007f}'
}

// The characters that show, with one space between words.
pub fn visible(text: Str) -> Text {
  var shown = ""
  for c in text.chars {
    if not is_invisible(c) { shown.push_char(c) }
  }

  unicode.words(shown).join(" ")
}

// Two names or skills are the same if their keys are, whatever their case or style of apostrophe.
pub fn key(name: Str) -> Text {
  unicode.name_key(visible(name)).replace("‘", "'").replace("’", "'")
}

// The key, with a space on each side of every word and of every other mark.
fn spaced_out(text: Str) -> Text {
  var spaced = ""
  for c in key(text).chars {
    if unicode.is_letter(c) or unicode.is_digit(c) {
      spaced.push_char(c)
    } else if not c.is_unsafe_to_print() {
      spaced.add(" {c} ")
    }
  }

  " {spaced.words().list().join(" ")} "
}

// Lines in which names can be looked for.
pub type SearchableLines { text: Text }

pub fn SearchableLines.new(lines: [Text]) -> SearchableLines {
  SearchableLines { text: lines.map(line => spaced_out(line)).join("\n") }
}

// Whether a line has the name, and not just as a part of a longer word.
pub fn SearchableLines.mentions(self, name: Str) -> Bool { @text.contains(spaced_out(name)) }

expect key("Caf\u{ad}e\u{200b}\u{301} \u{200b} BAR") == key("café bar")
expect key("🏴\u{e0067}\u{e0062}\u{e0077}\u{e006c}\u{e0073}\u{e007f}") != key("🏴")
