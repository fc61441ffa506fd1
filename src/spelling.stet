// Compares text as the coordinator sees it. Pasted text can hold characters that don't show, and
// names keep them, since some scripts and emoji need them to be drawn properly.
import unicode

// Tags don't show by themselves, but they're what tells the flag of Wales from Scotland's.
fn is_invisible(c: Char) -> Bool {
  unicode.is_default_ignorable(c) and c is not '\u{e0020}'..='\u{e007f}'
}

// The characters that show, with one space between words.
pub fn visible(text: Str) -> Text {
  var shown = ""
  for c in text.chars {
    if not is_invisible(c) { shown.push_char(c) }
  }

  unicode.words(shown).join(" ")
}

// Two names or skills are the same if their keys are, whatever their case.
pub fn key(name: Str) -> Text { unicode.name_key(visible(name)) }

expect key("Caf\u{ad}e\u{200b}\u{301} \u{200b} BAR") == key("café bar")
expect key("🏴\u{e0067}\u{e0062}\u{e0077}\u{e006c}\u{e0073}\u{e007f}") != key("🏴")
