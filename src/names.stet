// Shortens volunteers' names, for a notice that hangs in public.
import unicode
import ./roster { Roster, Volunteer }
import ./spelling

// The letter that the word begins with, and its accents.
fn initial(word: Str) -> Text? {
  shown = spelling.visible(word)
  if not unicode.is_letter(try shown.chars.first()) { return none }

  // A character that doesn't show may choose the letter's form, but may also part it from its
  // accent.
  (typed, seen) = (unicode.first_graphemes(word, 1), unicode.first_graphemes(shown, 1))
  if spelling.visible(typed) == seen { typed } else { seen }
}

// The first word and the last initial, or none if no later word has an initial.
fn parts(name: Str) -> (Text, Text)? {
  words = unicode.words(name).filter(word => not spelling.visible(word).is_empty())
  [first, ..] = words else return none
  (first, try words[1..].filter_map(word => initial(word)).last())
}

// The whole name if it has no initial.
pub fn short(name: Str) -> Text {
  (first, last) = parts(name) else return name
  "{first} {last}."
}

// The key of a name's first word, and how its initial is written.
data Form { first_word: Text, alphabet: Text, case: unicode.Category }

fn form_of(name: Str) -> Form? {
  (first, last) = try parts(name)
  letter = spelling.visible(last).chars.first() else panic("an initial has a letter that shows")

  // A letter such as ʻ or ʿ is in no one alphabet, so it shares none with another letter.
  script = unicode.script(letter)
  alphabet: Text = if script == :common { "{letter}" } else { script.name }
  Form { first_word: spelling.key(first), alphabet, case: unicode.category(letter) }
}

// The name's key, in which a variant such as the full-width Ｂ is the plain letter.
fn plain_key(name: Str) -> Text { unicode.nfkd(spelling.key(name)) }

// The key is that of the person's full or their short name.
spec fn answers_to(person: Volunteer, key: Str) -> Bool {
  plain_key(person.name) == key or plain_key(short(person.name)) == key
}

// How many people each key could mean.
fn count_bearers(people: [Volunteer]) -> Map<Text, Int> {
  claim every key: Text {
    (result.get(key) else 0) == people.count(person => answers_to(person, key))
  }

  var bearers = Map<Text, Int>()
  for at, person in people {
    invariant every key: Text {
      (bearers.get(key) else 0) == people[..at].count(other => answers_to(other, key))
    }

    (full, brief) = (plain_key(person.name), plain_key(short(person.name)))
    bearers.increment(full)
    if brief != full { bearers.increment(brief) }
  }

  bearers
}

// The forms that people's names have, for each first word.
fn group_forms(people: [Volunteer]) -> Map<Text, Set<Form>> {
  claim every word: Text, form: Form {
    (result.get(word) is some(group) and group.has(form))
      == (form.first_word == word and people.any(person => form_of(person.name) == form))
  }

  var forms = Map<Text, Set<Form>>()
  for at, person in people {
    invariant every word: Text, form: Form {
      (forms.get(word) is some(group) and group.has(form))
        == (form.first_word == word and people[..at].any(other => form_of(other.name) == form))
    }

    if form_of(person.name) is some(form) { forms.get_or_insert(form.first_word, Set()).add(form) }
  }

  forms
}

// The names have the same first word, and initials that differ in alphabet or in case. Those can
// look alike, as B and the Cyrillic В do, or I and l.
spec fn have_unlike_initials(name: Str, other: Str) -> Bool {
  form_of(name) is some(a)
    and form_of(other) is some(b)
    and a.first_word == b.first_word
    and (a.alphabet != b.alphabet or a.case != b.case)
}

// Everyone who's listed counts, whether or not they offer a shift.
spec fn has_namesake(people: [Volunteer], id: Int) -> Bool {
  any other in 0..people.size {
    other != id
      and (answers_to(people[other], plain_key(short(people[id].name)))
        or have_unlike_initials(people[id].name, people[other].name))
  }
}

// Whether each person has a namesake, without comparing every pair.
fn find_namesakes(people: [Volunteer]) -> List<Bool> {
  claim result.size == people.size
  claim every id in 0..people.size { result[id] == has_namesake(people, id) }

  (bearers, forms) = (count_bearers(people), group_forms(people))
  var found = List<Bool>()
  for id, person in people {
    invariant found.size == id and every done in 0..id { found[done] == has_namesake(people, done) }

    is_shared = bearers[plain_key(short(person.name))] > 1
    is_mixed = form_of(person.name) is some(own) and forms[own.first_word].any(form => form != own)

    // Each of those is one half of has_namesake, since everyone was counted and grouped.
    prove is_shared == any other in 0..people.size {
      other != id and answers_to(people[other], plain_key(short(person.name)))
    }

    prove every other in people {
      if form_of(other.name) is some(form) {
        forms.get(form.first_word) is some(group) and group.has(form)
      }
    }

    prove is_mixed == any other in 0..people.size {
      other != id and have_unlike_initials(person.name, people[other].name)
    }

    found.push(is_shared or is_mixed)
  }

  found
}

// No two people on the notice have the same name.
spec fn are_told_apart(people: [Volunteer]) -> Bool {
  every a, first in people {
    every b, second in people {
      if a != b and first.offers.size > 0 and second.offers.size > 0 {
        spelling.key(first.name) != spelling.key(second.name)
      }
    }
  }
}

// Shortens each volunteer's name, unless it could then be taken for someone else's, since neither
// could tell whose trade it is. Returns the names that are kept in full for that reason. Someone
// who offers nothing isn't shown, so their name is left alone.
pub fn shorten(edit roster: Roster) -> List<Text> {
  // Nothing changes but volunteers' names.
  claim roster.title == old roster.title and roster.shifts == old roster.shifts
  claim roster.volunteers.size == old roster.volunteers.size
  claim every id, was in old roster.volunteers {
    roster.volunteers[id] == Volunteer { ..was, name: roster.volunteers[id].name }
  }

  // Everyone on the notice gets their own short name, unless they have a namesake.
  claim every id, was in old roster.volunteers {
    if was.offers.size > 0 {
      roster.volunteers[id].name
        == if has_namesake(old roster.volunteers, id) { was.name } else { short(was.name) }
    }
  }

  // Two people never come to look like one.
  claim if are_told_apart(old roster.volunteers) { are_told_apart(roster.volunteers) }

  is_namesake = find_namesakes(roster.volunteers)
  var kept = List<Text>()
  for id, edit person in roster.volunteers {
    if person.offers.is_empty() { continue }
    brief = short(person.name)
    if not is_namesake[id] {
      person.name = brief
    } else if brief != person.name {
      kept.push(person.name)
    }
  }

  kept
}
