// How the command reads `when` lines, and which it refuses.
import server/scenarios { CommandResult }
import ../main { refusal, run }

with scenarios

test "a date that doesn't exist is refused on its line" {
  input = """
    shift: Sun desk
      when: 2027-02-28 09:00-12:00
      places: 2

    shift: Mon desk
      when: 2027-02-29 09:00-12:00
      places: 2
    """
  expect run("--text", input) == refusal(
    `line 6: "when" needs a real date, a start and a later end, as in `
      + `"when: 2027-03-09 09:00-12:30"`
  )
}

test "an afternoon that's typed as 1:00-4:00 doesn't put Ann in two places" {
  input = """
    shift: Mon desk
      when: 2027-03-08 09:00-12:00
      places: 2
      minimum: 1

    shift: Tue van
      when: 2027-03-09 13:00-16:00
      places: 2
      vacant: 1

    shift: Tue pantry
      when: 2027-03-09 1:00-4:00
      places: 3

    volunteer: Ann
      works: Tue pantry
      offers: Mon desk
      accepts: Tue van
    """
  expect run("--text", input) == refusal(
    "line 12: the clock has 24 hours, so write 1:00 as 13:00 if it's after noon, or as 01:00 if "
      + "it's before"
  )
}

test "9:00-5:00 is told about the 24-hour clock, and not that it ends too early" {
  input = """
    shift: Tue pantry
      places: 3
      when: 2027-03-09 9:00-5:00
    """
  expect run("--text", input) == refusal(
    "line 3: the clock has 24 hours, so write 5:00 as 17:00 if it's after noon, or as 05:00 if "
      + "it's before"
  )
}

test "8:00, 01:00 and brackets with no comma in them are read as they're typed" {
  input = """
    shift: Mon desk
      when: 2027-03-08 8:00-9:30
      places: 2
      minimum: 1

    shift: Tue night van
      when: 2027-03-09 01:00-04:00
      places: 2
      vacant: 1
      needs: first aid (level 2), driving

    volunteer: Ann
      skills: first aid (level 2), lifting [light], driving
      offers: Mon desk
      accepts: Tue night van

    volunteer: Ben
      skills: first aid (level 2), driving (lapsed)
      offers: Mon desk
      accepts: Tue night van
    """
  stdout = """
    Shift swaps
    1 of 2 volunteers can move, in 1 chain.

    Chain 1
      Ann gives up Mon desk and takes a vacant place on Tue night van (Tue 9 Mar, 01:00-04:00).
      A place on Mon desk is left empty.

    Unmet requests
      Ben keeps Mon desk.
        Tue night van needs driving.

    """
  expect run("--text", input) == CommandResult { stdout }
}

test "an unclear end is reported before a note further down" {
  input = """
    shift: Mon desk
      when: 2027-03-08 8:00-9:30
      places: 2

    shift: Mon bakery run
      when: 2027-03-08 05:00-7:59
      places: 2
      needs: driving [manual, not automatic
    """
  expect run("--text", input) == refusal(
    "line 6: the clock has 24 hours, so write 7:59 as 19:59 if it's after noon, or as 07:59 if "
      + "it's before"
  )
}

test "a shift with no time is reported before a wrong time further down" {
  input = """
    shift: Mon desk
      when: 2027-03-08 09:00-12:00
      places: 2

    shift: Tue van
      places: 2

    shift: Wed desk
      when: 2027-03-10 12:00-12:00
      places: 2
    """
  expect run("--text", input)
    == refusal(`line 5: Tue van needs a "when" line, since another shift has one`)
}
