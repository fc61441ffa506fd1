// What --short-names shows, and what it tells the coordinator.
import server/scenarios { CommandResult, run_command }
import ../main { refusal, run, with_files }

with scenarios

test "names are shortened only if that's asked for" {
  input = """
    shift: Mon sorting
      when: 2027-03-08 09:00-12:00
      places: 1

    shift: Tue van
      when: 2027-03-09 09:00-12:30
      places: 1

    shift: Wed desk
      when: 2027-03-10 13:00-16:00
      places: 1

    volunteer: Amara Okafor
      offers: Mon sorting
      accepts: Tue van

    volunteer: Rosa Maria Smith
      offers: Tue van
      accepts: Wed desk

    volunteer: Zoe Hughes-Whitaker
      offers: Wed desk
      accepts: Mon sorting
    """
  brief = """
    Shift swaps
    3 of 3 volunteers can move, in 1 ring.

    Ring 1
      Amara O. gives up Mon sorting and takes Rosa S.'s place on Tue van (Tue 9 Mar, 09:00-12:30).
      Rosa S. gives up Tue van and takes Zoe H.'s place on Wed desk (Wed 10 Mar, 13:00-16:00).
      Zoe H. gives up Wed desk and takes Amara O.'s place on Mon sorting (Mon 8 Mar, 09:00-12:00).

    """
  full = """
    Shift swaps
    3 of 3 volunteers can move, in 1 ring.

    Ring 1
      Amara Okafor gives up Mon sorting and takes Rosa Maria Smith's place on Tue van (Tue 9 Mar, 09:00-12:30).
      Rosa Maria Smith gives up Tue van and takes Zoe Hughes-Whitaker's place on Wed desk (Wed 10 Mar, 13:00-16:00).
      Zoe Hughes-Whitaker gives up Wed desk and takes Amara Okafor's place on Mon sorting (Mon 8 Mar, 09:00-12:00).

    """
  expect run("--text --short-names", input) == CommandResult { stdout: brief }
  expect run("--text", input) == CommandResult { stdout: full }

  image = run("--short-names", input).stdout
  for name in ["Amara O.", "Rosa S.", "Zoe H."] {
    expect image.contains(">{name}<") and image.contains(">{name}&#39;s place<")
  }

  for word in ["Okafor", "Maria", "Smith", "Hughes"] { expect not image.contains(word) }
}

test "names are shortened in chains and unmet requests, if they have an initial" {
  input = """
    shift: Mon sorting
      places: 3
      minimum: 2

    shift: Tue van
      places: 1
      needs: driving

    shift: Wed desk
      places: 1
      vacant: 1

    shift: Thu pantry
      places: 2

    volunteer: Sam Patel (driver)
      skills: driving
      offers: Mon sorting
      accepts: Tue van

    volunteer: Kofi
      offers: Tue van
      accepts: Wed desk

    volunteer: Dev O'Brien
      offers: Thu pantry
      accepts: Tue van

    volunteer: Joy (van)
      offers: Thu pantry
    """
  stdout = """
    Shift swaps
    2 of 4 volunteers can move, in 1 chain.

    Chain 1
      Sam P. gives up Mon sorting and takes Kofi's place on Tue van.
      Kofi gives up Tue van and takes a vacant place on Wed desk.
      A place on Mon sorting is left empty.

    Unmet requests
      Dev O. keeps Thu pantry.
        Tue van needs driving.
      Joy (van) keeps Thu pantry.
        No replacement was listed.

    """
  with_files([("week.txt", input)], () => {
    expect run_command("--short-names week.txt --text") == CommandResult { stdout }
  })
}

test "an initial keeps its alphabet, its case and its accent" {
  input = """
    shift: Mon sorting
      places: 6

    volunteer: Chloé Évrard
      offers: Mon sorting

    volunteer: Luc E\u{301}mond
      offers: Mon sorting

    volunteer: Иван Петров
      offers: Mon sorting

    volunteer: bell hooks
      offers: Mon sorting

    volunteer: Mary-Jane   van der Berg
      offers: Mon sorting

    volunteer: Tom Patel Jr
      offers: Mon sorting
    """
  stdout = """
    Shift swaps
    No trade is possible this time.

    Unmet requests
      Chloé É. keeps Mon sorting.
        No replacement was listed.
      Luc E\u{301}. keeps Mon sorting.
        No replacement was listed.
      Иван П. keeps Mon sorting.
        No replacement was listed.
      bell h. keeps Mon sorting.
        No replacement was listed.
      Mary-Jane B. keeps Mon sorting.
        No replacement was listed.
      Tom J. keeps Mon sorting.
        No replacement was listed.

    """
  expect run("--text --short-names", input) == CommandResult { stdout }
}

test "the title and the names of shifts are never shortened" {
  input = """
    title: Ask Grace Nguyen about swaps

    shift: Van with Grace Nguyen
      places: 1

    shift: Fri kitchen
      places: 2
      needs: Food Hygiene

    volunteer: Grace Nguyen
      skills: food hygiene
      offers: Van with Grace Nguyen
      accepts: Fri kitchen

    volunteer: Ben K.
      offers: Fri kitchen
      accepts: Van with Grace Nguyen
    """
  stdout = """
    Ask Grace Nguyen about swaps
    2 of 2 volunteers can move, in 1 ring.

    Ring 1
      Grace N. gives up Van with Grace Nguyen and takes Ben K.'s place on Fri kitchen.
      Ben K. gives up Fri kitchen and takes Grace N.'s place on Van with Grace Nguyen.

    """
  expect run("--text --short-names", input) == CommandResult { stdout }
}

test "a mistake is reported with the full name" {
  input = """
    shift: Mon sorting
      places: 2

    volunteer: Amara Okafor
      offers: Mon sorting
      accepts: Mon sorting
    """
  expect run("--short-names", input)
    == refusal("line 4: Amara Okafor both offers and accepts Mon sorting")
}

test "two people are never shown as one Sam P., and the coordinator is told" {
  input = """
    shift: Mon
      places: 2

    shift: Tue
      places: 1
      needs: Amara Okafor's van

    volunteer: Sam Patel
      skills: Amara Okafor's van
      offers: Mon
      accepts: Tue

    volunteer: Amara Okafor
      offers: Tue
      accepts: Mon

    volunteer: Sam Price
      offers: Mon
      accepts: Tue
    """
  stdout = """
    Shift swaps
    2 of 3 volunteers can move, in 1 ring.

    Ring 1
      Sam Patel gives up Mon and takes Amara O.'s place on Tue.
      Amara O. gives up Tue and takes Sam Patel's place on Mon.

    Unmet requests
      Sam Price keeps Mon.
        Tue needs Amara Okafor's van.

    """
  stderr = """
    swap-rings: "Sam Patel" is shown in full, since "Sam P." fits someone else too
    swap-rings: "Sam Price" is shown in full, since "Sam P." fits someone else too

    """
  expect run("--text --short-names", input) == CommandResult { stdout, stderr }
}

test "initials of different alphabets or cases don't tell two people apart" {
  typed = [
    "Anna Bell", "Anna Волкова", "Maria Ivanova", "Maria lopez", "Иван Петров", "Иван Сидоров",
    "Luc Evans", "Luc Émond", "bell hooks",
  ]
  shown = [
    "Anna Bell", "Anna Волкова", "Maria Ivanova", "Maria lopez", "Иван П.", "Иван С.", "Luc E.",
    "Luc É.", "bell h.",
  ]
  input = "shift: Mon sorting\n  places: 9\n"
    + typed.map(name => "\nvolunteer: {name}\n  offers: Mon sorting\n").join("")
  stdout = "Shift swaps\nNo trade is possible this time.\n\nUnmet requests\n"
    + shown.map(name => "  {name} keeps Mon sorting.\n    No replacement was listed.\n").join("")
  stderr = """
    swap-rings: "Anna Bell" is shown in full, since "Anna B." fits someone else too
    swap-rings: "Anna Волкова" is shown in full, since "Anna В." fits someone else too
    swap-rings: "Maria Ivanova" is shown in full, since "Maria I." fits someone else too
    swap-rings: "Maria lopez" is shown in full, since "Maria l." fits someone else too

    """
  expect run("--text --short-names", input) == CommandResult { stdout, stderr }
}

test "a namesake who offers nothing counts, but isn't shown or named" {
  input = """
    shift: Mon sorting
      places: 3

    shift: Tue van
      places: 1

    volunteer: Sam Price
      offers: Mon sorting
      accepts: Tue van

    volunteer: Rosa Smith
      offers: Tue van
      accepts: Mon sorting

    volunteer: Sam Patel
      works: Mon sorting

    volunteer: Rosa Okafor
      works: Mon sorting
    """
  stdout = """
    Shift swaps
    2 of 2 volunteers can move, in 1 ring.

    Ring 1
      Sam Price gives up Mon sorting and takes Rosa S.'s place on Tue van.
      Rosa S. gives up Tue van and takes Sam Price's place on Mon sorting.

    """
  stderr = `swap-rings: "Sam Price" is shown in full, since "Sam P." fits someone else too` + "\n"
  expect run("--text --short-names", input) == CommandResult { stdout, stderr }
}

test "a short name or a full-width initial makes a namesake, but a name with no initial doesn't" {
  in_full: List<Text> = [
    "Sam Patel", "Sam P.", "Anna Bell", "Anna Ｂest", "Ali ʻAbbas", "Ali Khan", "Zoe Hughes",
  ]
  typed = in_full + ["Rosa Smith", "Rosa (van)"]
  shown = in_full + ["Rosa S.", "Rosa (van)"]
  input = "shift: Mon sorting\n  places: 9\n\nshift: Tue van\n  places: 2\n"
    + typed.map(name => "\nvolunteer: {name}\n  offers: Mon sorting\n").join("")
    + "\nvolunteer: Zoe Hall\n  accepts: Tue van\n"
  stdout = "Shift swaps\nNo trade is possible this time.\n\nUnmet requests\n"
    + shown.map(name => "  {name} keeps Mon sorting.\n    No replacement was listed.\n").join("")
  stderr = """
    swap-rings: Zoe Hall accepts shifts but offers none
    swap-rings: "Sam Patel" is shown in full, since "Sam P." fits someone else too
    swap-rings: "Anna Bell" is shown in full, since "Anna B." fits someone else too
    swap-rings: "Anna Ｂest" is shown in full, since "Anna Ｂ." fits someone else too
    swap-rings: "Ali ʻAbbas" is shown in full, since "Ali ʻ." fits someone else too
    swap-rings: "Ali Khan" is shown in full, since "Ali K." fits someone else too
    swap-rings: "Zoe Hughes" is shown in full, since "Zoe H." fits someone else too

    """
  expect run("--text --short-names", input) == CommandResult { stdout, stderr }
}

test "the help describes --short-names" {
  line = run("--help", "").stdout.lines().first_where(line => line.contains("--short-names"))
  expect line is some(described) and described.contains("Amara O.")
}
