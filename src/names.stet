// Shortens volunteers' names, for a notice that hangs in public.
import unicode
import ./spelling

// The letter that the word begins with, and its accents.
fn initial(word: Str) -> Text? {
  shown = spelling.visible(word)
  if not unicode.is_letter(try shown.chars.first()) { return none }

  // A character that doesn't show may choose the letter's form, but may also part it from its
  // accent.
  (typed, seen) = (unicode.first_graphemes(word, 1), unicode.first_graphemes(shown, 1))
  if spelling.visible(typed) == seen { typed } else { seen }
}

// The first word and the last initial, or the whole name if no later word has an initial.
pub fn short(name: Str) -> Text {
  words = unicode.words(name).filter(word => not spelling.visible(word).is_empty())
  [first, ..] = words else return name
  last = words[1..].filter_map(word => initial(word)).last() else return name
  "{first} {last}."
}
