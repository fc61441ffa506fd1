import ./plan { Plan }
import ./samples { random_roster, request, tight_shift, with_clashes, with_full_names }
import ./unmet

test "a name is its first word, and the initial of the last word that begins with a letter" {
  expect short("Amara Okafor") == "Amara O."
  expect short("Rosa Maria Smith") == "Rosa S."
  expect short("Zoe Hughes-Whitaker") == "Zoe H."
  expect short("Mary-Jane van der Berg") == "Mary-Jane B."
  expect short("Dev O'Brien") == "Dev O."
  expect short("Ben K.") == "Ben K."
  expect short("Sam Patel (driver)") == "Sam P."
  expect short("Sam Patel #2 2nd 🚐") == "Sam P."
}

test "no word is known to be a surname" {
  expect short("Sam Patel Jr") == "Sam J."
  expect short("Sam Patel (van driver)") == "Sam d."
  expect short("(Dr) Sam Patel") == "(Dr) P."
}

test "a name with no later word that begins with a letter stays as it is" {
  name =
    each("Kofi", "Joy (van)", "Ann 2", "Al \u{301}", "山田太郎", "Jo\u{200b}Smith", "\u{200b}", "")
  expect short(name) == name
}

test "an initial may be in any alphabet, and keeps its case and its accent as typed" {
  expect short("bell hooks") == "bell h."
  expect short("Chloé Évrard") == "Chloé É."
  expect short("Luc E\u{301}mond") == "Luc E\u{301}."
  expect short("Linh A\u{302}\u{301}u") == "Linh A\u{302}\u{301}."
  expect short("Иван Петров") == "Иван П."
  expect short("ليلى حداد") == "ليلى ح."
  expect short("आशा श्रीवास्तव") == "आशा श्री."
  expect short("太郎 山田") == "太郎 山."
}

test "a character that doesn't show changes nothing that does, wherever it is" {
  letters = " Luc E\u{301}mond (van) ".char_list().map(c => "{c}")
  at = each(0..=letters.size)
  hidden = each("\u{200b}", "\u{200d}", "\u{ad}", "\u{feff}", "\u{3164}")
  name = letters[..at].join("") + hidden + letters[at..].join("")
  expect spelling.visible(short(name)) == "Luc E\u{301}."
}

test "the first word and the initial keep the hidden characters that shape them" {
  expect short("علی\u{200c}رضا کریمی") == "علی\u{200c}رضا ک."
  expect short("太郎 葛\u{e0100}城") == "太郎 葛\u{e0100}."
  expect short("Amara \u{200b}O\u{200b}kafor") == "Amara O."
}

// What's shown for people who all offer a shift, and which of them the coordinator is told about.
fn shortened(typed: List<Text>) -> (List<Text>, List<Text>) {
  volunteers = typed.map(name => request(name, [0], []))
  var roster = Roster { shifts: [tight_shift("Mon")], volunteers }
  kept = shorten(edit roster)
  (roster.volunteers.map(person => person.name), kept)
}

test "only those who would share a short name keep their full names" {
  expect shortened([]) == ([], [])
  expect shortened(["Sam Patel", "Sam Ng", "Pat Price", "Sam Price", "Sam"])
    == (["Sam Patel", "Sam N.", "Pat P.", "Sam Price", "Sam"], ["Sam Patel", "Sam Price"])
  expect shortened(["Luc Emond", "Luc Émond"]) == (["Luc E.", "Luc É."], [])
}

test "short names are compared as any names are" {
  pairs: List<List<Text>> = [
    ["Sam Patel", "sam price"],
    ["Sam Patel (van)", "Sam Patel (desk)"],
    ["Luc Évrard", "Luc E\u{301}mond"],
    ["D'Arcy Ng", "D’Arcy Nunn"],
    ["Sam Patel", "S\u{200b}am Price"],
  ]
  for pair in pairs { expect shortened(pair) == (pair, pair) }
}

test "a full-width first word is the plain one just if the initials are the same letter" {
  typed: List<Text> = ["Ｓam Patel", "Sam Price"]
  expect shortened(typed) == (typed, typed)
  expect shortened(["Ｓam Patel", "Sam Петров"]) == (["Ｓam P.", "Sam П."], [])
}

test "nobody is given a name that someone else has in the file" {
  expect shortened(["Sam Patel", "Sam P."]) == (["Sam Patel", "Sam P."], ["Sam Patel"])

  // The first name has a ligature, so its initial looks like two letters.
  typed: List<Text> = ["Sam \u{fb01}sher", "Sam fi.", "Sam Fox"]
  expect shortened(typed) == (typed, typed)
}

// Surnames, described by hand and not by Unicode's tables. An empty letter means no initial.
table Surname | typed: Str       | letter: Str | alphabet: Str | case: Str {
  bell        | "Bell"           | "B"         | "Latin"       | "upper"
  brown       | "van Brown"      | "B"         | "Latin"       | "upper"
  wide_b      | "Ｂest"          | "B"         | "Latin"       | "upper"
  evans       | "Evans"          | "E"         | "Latin"       | "upper"
  evrard      | "Évrard"         | "É"         | "Latin"       | "upper"
  emond       | "E\u{301}mond"   | "É"         | "Latin"       | "upper"
  ivanova     | "\u{200b}Ivanov" | "I"         | "Latin"       | "upper"
  lopez       | "lopez"          | "l"         | "Latin"       | "lower"
  hooks       | "hooks"          | "h"         | "Latin"       | "lower"
  volkova     | "Волкова"        | "В"         | "Cyrillic"    | "upper"
  petrov      | "Петров"         | "П"         | "Cyrillic"    | "upper"
  sidorov     | "сидоров"        | "с"         | "Cyrillic"    | "lower"
  vlachos     | "Βλάχος"         | "Β"         | "Greek"       | "upper"
  haddad      | "حداد"           | "ح"         | "Arabic"      | "none"
  karimi      | "کریمی"          | "ک"         | "Arabic"      | "none"
  yamada      | "山田"           | "山"        | "Han"         | "none"
  rikimaru    | "力丸"           | "力"        | "Han"         | "none"
  kato        | "カトウ"         | "カ"        | "Katakana"    | "none"
  abbas       | "ʻAbbas"         | "ʻ"         | "none"        | "none"
  umar        | "ʿUmar"          | "ʿ"         | "none"        | "none"
  note        | "(van)"          | ""          | "none"        | "none"
}

table FirstWord | typed: Str     | word: Str {
  anna          | "Anna"         | "anna"
  pasted        | "an\u{200b}na" | "anna"
  cyrillic      | "Иван"         | "иван"
}

data Listed { first: FirstWord, last: Surname, has_offer: Bool }

fn are_namesakes(a: Listed, b: Listed) -> Bool {
  (x, y) = (a.last, b.last)
  is_one_alphabet = x.alphabet == y.alphabet and x.alphabet != "none"
  a.first.word == b.first.word
    and x.letter != ""
    and y.letter != ""
    and not (x.letter != y.letter and is_one_alphabet and x.case == y.case)
}

fn expect_only_namesakes_in_full(people: [Listed]) {
  volunteers = List.filled_by(people.size, id => {
    person = people[id]
    request(
      "{person.first.typed} {person.last.typed} {id}",
      if person.has_offer { [0] } else { [] },
      [],
    )
  })

  var roster = Roster { shifts: [tight_shift("Mon")], volunteers }, told = List<Text>()
  kept = shorten(edit roster)
  for id, person in people {
    if not person.has_offer { continue }
    full = volunteers[id].name
    is_namesake = any other in 0..people.size {
      other != id and are_namesakes(person, people[other])
    }

    expect roster.volunteers[id].name == if is_namesake { full } else { short(full) }
    if is_namesake { told.push(full) }
  }

  expect kept == told
}

test "two initials tell people apart only as different letters of one alphabet and case" {
  anna = Listed { first: :anna, last: each(Surname.all), has_offer: true }
  other = Listed {
    first: each(FirstWord.all),
    last: each(Surname.all),
    has_offer: each(true, false),
  }

  expect_only_namesakes_in_full([anna, other])
  expect_only_namesakes_in_full([other, anna])
}

test "in any list, just those who have a namesake keep their full names" (people: List<Listed>) {
  expect_only_namesakes_in_full(people)
}

test "short names change neither who trades what nor why a request is unmet" {
  seed = each(0..300)
  untimed = random_roster(seed, most_shifts: 20, most_volunteers: 40, most_offers: 3, leeway: 4)
  full = with_full_names(if seed % 2 == 0 { with_clashes(untimed, seed) } else { untimed }, seed)
  var brief = copy full
  _ = shorten(edit brief)
  (before, after) = (Plan(full), Plan(brief))
  expect after.swaps == before.swaps
  expect unmet.requests(after) == unmet.requests(before)

  shown = brief.volunteers.filter(person => not person.offers.is_empty())
  expect Set.of(shown.map(person => spelling.key(person.name))).size == shown.size
}
