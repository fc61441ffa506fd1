// Shortens volunteers' names, for a notice that hangs in public.
import unicode
import ./roster { Roster }
import ./spelling

// The letter that the word begins with, and its accents.
fn initial(word: Str) -> Text? {
  shown = spelling.visible(word)
  if not unicode.is_letter(try shown.chars.first()) { return none }

  // A character that doesn't show may choose the letter's form, but may also part it from its
  // accent.
  (typed, seen) = (unicode.first_graphemes(word, 1), unicode.first_graphemes(shown, 1))
  if spelling.visible(typed) == seen { typed } else { seen }
}

// The first word and the last initial, or the whole name if no later word has an initial.
pub fn short(name: Str) -> Text {
  words = unicode.words(name).filter(word => not spelling.visible(word).is_empty())
  [first, ..] = words else return name
  last = words[1..].filter_map(word => initial(word)).last() else return name
  "{first} {last}."
}

// The keys of the names that a reader could take for this one.
fn keys_of(name: Str) -> List<Text> {
  (full, brief) = (spelling.key(name), spelling.key(short(name)))
  if full == brief { [full] } else { [full, brief] }
}

// Shortens each volunteer's name, unless it would then also fit someone else on the notice, since
// neither could tell which trade is theirs. Returns the names that are kept in full for that
// reason.
pub fn shorten(edit roster: Roster) -> List<Text> {
  // Only those who offer a shift are on the notice.
  var bearers = Map<Text, Int>()
  for person in roster.volunteers {
    if person.offers.is_empty() { continue }
    for key in keys_of(person.name) { bearers.increment(key) }
  }

  var kept = List<Text>()
  for edit person in roster.volunteers {
    if person.offers.is_empty() { continue }
    brief = short(person.name)
    if bearers[spelling.key(brief)] == 1 {
      person.name = brief
    } else if brief != person.name {
      kept.push(person.name)
    }
  }

  kept
}
