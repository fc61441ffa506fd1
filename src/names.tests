test "a name is its first word, and the initial of the last word that begins with a letter" {
  expect short("Amara Okafor") == "Amara O."
  expect short("Rosa Maria Smith") == "Rosa S."
  expect short("Zoe Hughes-Whitaker") == "Zoe H."
  expect short("Mary-Jane van der Berg") == "Mary-Jane B."
  expect short("Dev O'Brien") == "Dev O."
  expect short("Ben K.") == "Ben K."
  expect short("Sam Patel (driver)") == "Sam P."
  expect short("Sam Patel #2 2nd 🚐") == "Sam P."
}

test "no word is known to be a surname" {
  expect short("Sam Patel Jr") == "Sam J."
  expect short("Sam Patel (van driver)") == "Sam d."
  expect short("(Dr) Sam Patel") == "(Dr) P."
}

test "a name with no later word that begins with a letter stays as it is" {
  name =
    each("Kofi", "Joy (van)", "Ann 2", "Al \u{301}", "山田太郎", "Jo\u{200b}Smith", "\u{200b}", "")
  expect short(name) == name
}

test "an initial may be in any alphabet, and keeps its case and its accent as typed" {
  expect short("bell hooks") == "bell h."
  expect short("Chloé Évrard") == "Chloé É."
  expect short("Luc E\u{301}mond") == "Luc E\u{301}."
  expect short("Linh A\u{302}\u{301}u") == "Linh A\u{302}\u{301}."
  expect short("Иван Петров") == "Иван П."
  expect short("ليلى حداد") == "ليلى ح."
  expect short("आशा श्रीवास्तव") == "आशा श्री."
  expect short("太郎 山田") == "太郎 山."
}

test "a character that doesn't show changes nothing that does, wherever it is" {
  letters = " Luc E\u{301}mond (van) ".char_list().map(c => "{c}")
  at = each(0..=letters.size)
  hidden = each("\u{200b}", "\u{200d}", "\u{ad}", "\u{feff}", "\u{3164}")
  name = letters[..at].join("") + hidden + letters[at..].join("")
  expect spelling.visible(short(name)) == "Luc E\u{301}."
}

test "the first word and the initial keep the hidden characters that shape them" {
  expect short("علی\u{200c}رضا کریمی") == "علی\u{200c}رضا ک."
  expect short("太郎 葛\u{e0100}城") == "太郎 葛\u{e0100}."
  expect short("Amara \u{200b}O\u{200b}kafor") == "Amara O."
}
