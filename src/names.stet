// Shortens volunteers' names, for a notice that hangs in public.
import unicode
import ./roster { Roster, Volunteer }
import ./spelling

part proofs/names

// The letter that the word begins with, and its accents.
fn initial(word: Str) -> Text? {
  shown = spelling.visible(word)
  if not unicode.is_letter(try shown.chars.first()) { return none }

  // A character that doesn't show may choose the letter's form, but may also part it from its
  // accent.
  (typed, seen) = (unicode.first_graphemes(word, 1), unicode.first_graphemes(shown, 1))
  if spelling.visible(typed) == seen { typed } else { seen }
}

// The first word and the last initial, or none if no later word has an initial.
fn parts(name: Str) -> (Text, Text)? {
  words = unicode.words(name).filter(word => not spelling.visible(word).is_empty())
  [first, ..] = words else return none
  (first, try words[1..].filter_map(word => initial(word)).last())
}

// The whole name if it has no initial.
pub fn short(name: Str) -> Text {
  (first, last) = parts(name) else return name
  "{first} {last}."
}

// A key for how a whole name looks. It matches more than `spelling.key` does, since a variant such
// as the full-width Ｂ makes another name in the file, but is the same letter to a reader.
fn look_key(name: Str) -> Text { unicode.nfkd(spelling.key(name)) }

// All that a short name shows, apart from which letter its initial is. The first word only says
// whose initials to compare, so it matches as names in the file do, by `spelling.key`.
data Pattern { first_word: Text, alphabet: Text, case: unicode.Category }

// Returns none if the name has no initial.
fn pattern_of(name: Str) -> Pattern? {
  (first, last) = try parts(name)
  letter = spelling.visible(last).chars.first() else panic("an initial has a letter that shows")

  // A letter such as ʻ or ʿ is in no one alphabet, so it shares none with another letter.
  script = unicode.script(letter)
  alphabet: Text = if script == :common { "{letter}" } else { script.name }
  Pattern { first_word: spelling.key(first), alphabet, case: unicode.category(letter) }
}

// The name's short form looks just like the other name, in full or in short.
spec fn shortens_to(name: Str, other: Str) -> Bool {
  look_key(short(name)) == look_key(other) or look_key(short(name)) == look_key(short(other))
}

// The names have the same first word, and initials that differ in alphabet or in case. Those can
// look alike, as B and the Cyrillic В do, or I and l.
spec fn have_confusable_initials(name: Str, other: Str) -> Bool {
  pattern_of(name) is some(a)
    and pattern_of(other) is some(b)
    and a.first_word == b.first_word
    and (a.alphabet != b.alphabet or a.case != b.case)
}

// A namesake is someone else for whom the person's short name could be taken. Everyone who's listed
// counts, whether or not they offer a shift.
spec fn has_namesake(people: [Volunteer], id: Int) -> Bool {
  any other in 0..people.size {
    other != id
      and (shortens_to(people[id].name, people[other].name)
        or have_confusable_initials(people[id].name, people[other].name))
  }
}

// What one name can have in common with another. Counting the people who have each of these finds
// the namesakes without comparing every pair.
type Feature =
  | look(Text)        // The `look_key` of the full name, or of the short one.
  | first_word(Text)  // A name only has this and a pattern if it has an initial.
  | pattern(Pattern)

spec fn has_feature(person: Volunteer, feature: Feature) -> Bool {
  match feature {
    :look(key) => look_key(person.name) == key or look_key(short(person.name)) == key
    :first_word(word) => pattern_of(person.name)?.first_word == word
    :pattern(pattern) => pattern_of(person.name) == pattern
  }
}

// How many people have each feature.
fn count_features(people: [Volunteer]) -> Map<Feature, Int> {
  claim every feature: Feature {
    (result.get(feature) else 0) == people.count(person => has_feature(person, feature))
  }

  var counts = Map<Feature, Int>()
  for at, person in people {
    invariant every feature: Feature {
      (counts.get(feature) else 0) == people[..at].count(other => has_feature(other, feature))
    }

    (full, brief) = (look_key(person.name), look_key(short(person.name)))
    if full != brief { counts.increment(:look(full)) }
    counts.increment(:look(brief))
    if pattern_of(person.name) is some(pattern) {
      counts.increment(:first_word(pattern.first_word))
      counts.increment(:pattern(pattern))
    }
  }

  counts
}

// Whether each person has a namesake.
fn find_namesakes(people: [Volunteer]) -> List<Bool> {
  claim result.size == people.size
  claim every id in 0..people.size { result[id] == has_namesake(people, id) }

  counts = count_features(people)
  var found = List<Bool>()
  for id, person in people {
    invariant found.size == id and every done in 0..id { found[done] == has_namesake(people, done) }

    // Someone else has the look of their short name, or has their first word in another pattern.
    is_namesake = counts[:look(look_key(short(person.name)))] > 1
      or (pattern_of(person.name) is some(own)
        and counts[:first_word(own.first_word)] > counts[:pattern(own)])
    prove is_namesake == has_namesake(people, id) by { counts_show_namesakes(people, id) }
    found.push(is_namesake)
  }

  found
}

// No two people on the notice have the same name.
spec fn are_told_apart(people: [Volunteer]) -> Bool {
  every a, first in people {
    every b, second in people {
      if a != b and first.offers.size > 0 and second.offers.size > 0 {
        spelling.key(first.name) != spelling.key(second.name)
      }
    }
  }
}

// Shortens each volunteer's name, unless it could then be taken for someone else's, since neither
// could tell whose trade it is. Returns the names that are kept in full for that reason. Someone
// who offers nothing isn't shown, so their name is left alone.
pub fn shorten(edit roster: Roster) -> List<Text> {
  // Nothing changes but volunteers' names.
  claim roster.title == old roster.title and roster.shifts == old roster.shifts
  claim roster.volunteers.size == old roster.volunteers.size
  claim every id, was in old roster.volunteers {
    roster.volunteers[id] == Volunteer { ..was, name: roster.volunteers[id].name }
  }

  // Everyone on the notice gets their own short name, unless they have a namesake.
  claim every id, was in old roster.volunteers {
    if was.offers.size > 0 {
      roster.volunteers[id].name
        == if has_namesake(old roster.volunteers, id) { was.name } else { short(was.name) }
    }
  }

  // Two people never come to look like one.
  claim if are_told_apart(old roster.volunteers) { are_told_apart(roster.volunteers) }

  is_namesake = find_namesakes(roster.volunteers)
  var kept = List<Text>()
  for id, edit person in roster.volunteers {
    if person.offers.is_empty() { continue }
    brief = short(person.name)
    if not is_namesake[id] {
      person.name = brief
    } else if brief != person.name {
      kept.push(person.name)
    }
  }

  kept
}
