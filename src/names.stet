// Shortens volunteers' names, for a notice that hangs in public.
import unicode
import ./roster { Roster, Volunteer }
import ./spelling

// The letter that the word begins with, and its accents.
fn initial(word: Str) -> Text? {
  shown = spelling.visible(word)
  if not unicode.is_letter(try shown.chars.first()) { return none }

  // A character that doesn't show may choose the letter's form, but may also part it from its
  // accent.
  (typed, seen) = (unicode.first_graphemes(word, 1), unicode.first_graphemes(shown, 1))
  if spelling.visible(typed) == seen { typed } else { seen }
}

// The first word and the last initial, or the whole name if no later word has an initial.
pub fn short(name: Str) -> Text {
  words = unicode.words(name).filter(word => not spelling.visible(word).is_empty())
  [first, ..] = words else return name
  last = words[1..].filter_map(word => initial(word)).last() else return name
  "{first} {last}."
}

// The person is on the notice, and the key is that of their full or their short name.
spec fn answers_to(person: Volunteer, key: Str) -> Bool {
  person.offers.size > 0
    and (spelling.key(person.name) == key or spelling.key(short(person.name)) == key)
}

// How many people on the notice each key could mean.
fn count_bearers(people: [Volunteer]) -> Map<Text, Int> {
  claim every key: Text {
    (result.get(key) else 0) == people.count(person => answers_to(person, key))
  }

  var bearers = Map<Text, Int>()
  for at, person in people {
    invariant every key: Text {
      (bearers.get(key) else 0) == people[..at].count(other => answers_to(other, key))
    }

    if person.offers.is_empty() { continue }
    (full, brief) = (spelling.key(person.name), spelling.key(short(person.name)))
    bearers.increment(full)
    if brief != full { bearers.increment(brief) }
  }

  bearers
}

spec fn has_namesake(people: [Volunteer], id: Int) -> Bool {
  any other in 0..people.size {
    other != id and answers_to(people[other], spelling.key(short(people[id].name)))
  }
}

// No two people on the notice have the same name.
spec fn are_told_apart(people: [Volunteer]) -> Bool {
  every a, first in people {
    every b, second in people {
      if a != b and first.offers.size > 0 and second.offers.size > 0 {
        spelling.key(first.name) != spelling.key(second.name)
      }
    }
  }
}

// Shortens each volunteer's name, unless it would then also fit someone else on the notice, since
// neither could tell which trade is theirs. Returns the names that are kept in full for that
// reason.
pub fn shorten(edit roster: Roster) -> List<Text> {
  // Nothing changes but volunteers' names.
  claim roster.title == old roster.title and roster.shifts == old roster.shifts
  claim roster.volunteers.size == old roster.volunteers.size
  claim every id, was in old roster.volunteers {
    roster.volunteers[id] == Volunteer { ..was, name: roster.volunteers[id].name }
  }

  // Everyone on the notice gets their own short name, unless they have a namesake there.
  claim every id, was in old roster.volunteers {
    if was.offers.size > 0 {
      roster.volunteers[id].name
        == if has_namesake(old roster.volunteers, id) { was.name } else { short(was.name) }
    }
  }

  // Two people never come to look like one.
  claim if are_told_apart(old roster.volunteers) { are_told_apart(roster.volunteers) }

  bearers = count_bearers(roster.volunteers)
  var kept = List<Text>()
  for edit person in roster.volunteers {
    if person.offers.is_empty() { continue }
    brief = short(person.name)
    if bearers[spelling.key(brief)] == 1 {
      person.name = brief
    } else if brief != person.name {
      kept.push(person.name)
    }
  }

  kept
}
