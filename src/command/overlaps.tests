// Which trades the command makes when shifts overlap, and the reasons that it gives.
import server/scenarios { CommandResult }
import ../main { run }

with scenarios

test "a replacement may overlap a lone offer, but not a shift that's kept" {
  input = """
    shift: Mon sorting
      when: 2028-02-28 9:00 – 12:00
      places: 3

    shift: Mon van
      when: 2028-02-28 08:00-13:00
      places: 2
      minimum: 1

    shift: Tue desk
      when: 2028-02-29 09:00-12:00
      places: 4
      minimum: 3

    shift: Tue van
      when: 2028-02-29 11:59-14:00
      places: 3
      vacant: 2

    shift: Tue pantry
      when: 2028-02-29 12:00-15:00
      places: 2

    volunteer: Ann
      works: Mon van, Tue desk
      offers: Mon sorting
      accepts: Tue van, Tue pantry

    volunteer: Ben
      offers: Tue pantry
      accepts: Mon sorting

    volunteer: Cy
      works: Tue pantry, Tue desk
      offers: Mon van
      accepts: Tue van

    volunteer: Dev
      works: Tue desk
      offers: Tue desk
      accepts: Tue van
    """
  stdout = """
    Shift swaps
    3 of 4 volunteers can move, in 1 ring and 1 chain.

    Ring 1
      Ann gives up Mon sorting and takes Ben's place on Tue pantry (Tue 29 Feb, 12:00-15:00).
      Ben gives up Tue pantry and takes Ann's place on Mon sorting (Mon 28 Feb, 09:00-12:00).

    Chain 2
      Dev gives up Tue desk and takes a vacant place on Tue van (Tue 29 Feb, 11:59-14:00).
      A place on Tue desk is left empty.

    Unmet requests
      Cy keeps Mon van.
        Tue van overlaps Tue desk.

    """
  expect run("--text", input) == CommandResult { stdout }
}

test "with two offers, a replacement may not overlap even the one that's traded" {
  input = """
    shift: Mon van
      when: 2027-03-08 08:00-13:00
      places: 2
      minimum: 1

    shift: Mon sorting
      when: 2027-03-08 09:00-12:00
      places: 4
      vacant: 2

    shift: Mon kitchen
      when: 2027-03-08 10:00-14:00
      places: 3
      vacant: 1
      needs: food hygiene

    shift: Wed desk
      when: 2027-03-10 09:00-12:00
      places: 2

    shift: Thu pantry
      when: 2027-03-11 09:00-12:00
      places: 4
      vacant: 1
      minimum: 2

    volunteer: Ann
      offers: Mon van, Wed desk
      accepts: Mon sorting, Mon kitchen, Thu pantry
    """
  stdout = """
    Shift swaps
    1 of 1 volunteer can move, in 1 chain.

    Chain 1
      Ann gives up Mon van and takes a vacant place on Thu pantry (Thu 11 Mar, 09:00-12:00).
      A place on Mon van is left empty.

    Unmet requests
      Ann keeps Wed desk.
        Mon sorting overlaps Mon van.
        Mon kitchen needs food hygiene.

    """
  expect run("--text", input) == CommandResult { stdout }
}

test "someone with two offers gets just one of two shifts that overlap" {
  input = """
    shift: Mon desk
      when: 2027-03-08 09:00-12:00
      places: 2

    shift: Tue sorting
      when: 2027-03-09 09:00-12:30
      places: 4

    shift: Tue van
      when: 2027-03-09 08:00-13:30
      places: 2
      vacant: 1

    shift: Wed desk
      when: 2027-03-10 09:00-12:00
      places: 2
      minimum: 1

    volunteer: Ann
      offers: Mon desk, Wed desk
      accepts: Tue van, Tue sorting

    volunteer: Ben
      offers: Tue sorting
      accepts: Mon desk
    """
  stdout = """
    Shift swaps
    2 of 2 volunteers can move, in 1 ring.

    Ring 1
      Ann gives up Mon desk and takes Ben's place on Tue sorting (Tue 9 Mar, 09:00-12:30).
      Ben gives up Tue sorting and takes Ann's place on Mon desk (Mon 8 Mar, 09:00-12:00).

    Unmet requests
      Ann keeps Wed desk.
        Tue van overlaps Tue sorting.

    """
  expect run("--text", input) == CommandResult { stdout }
}

const busy_saturday = """
  shift: Mon desk
    when: 2027-03-08 09:00-12:00
    places: 2

  shift: Wed desk
    when: 2027-03-10 09:00-12:00
    places: 2
    minimum: 1

  shift: Sat sorting
    when: 2027-03-13 09:00-12:00
    places: 4

  shift: Sat van
    when: 2027-03-13 11:00-14:00
    places: 2
    needs: driving

  shift: Sat pantry
    when: 2027-03-13 13:00-16:00
    places: 4
    vacant: 1

  volunteer: Ann
    skills: driving
    offers: Mon desk, Wed desk
    accepts: Sat sorting, Sat van, Sat pantry

  volunteer: Ben
    offers: Sat sorting
    accepts: Mon desk
  """

test "shifts that overlap through another are alternatives" {
  input = busy_saturday
  stdout = """
    Shift swaps
    2 of 2 volunteers can move, in 1 ring.

    Ring 1
      Ann gives up Mon desk and takes Ben's place on Sat sorting (Sat 13 Mar, 09:00-12:00).
      Ben gives up Sat sorting and takes Ann's place on Mon desk (Mon 8 Mar, 09:00-12:00).

    Unmet requests
      Ann keeps Wed desk.
        Sat van overlaps Sat sorting.
        Sat pantry is an alternative to Sat sorting.

    """
  expect run("--text", input) == CommandResult { stdout }
}

test "a shift that someone isn't qualified for doesn't link two others" {
  input = busy_saturday.replace("  skills: driving\n", "")
  stdout = """
    Shift swaps
    2 of 2 volunteers can move, in 1 ring and 1 chain.

    Ring 1
      Ann gives up Mon desk and takes Ben's place on Sat sorting (Sat 13 Mar, 09:00-12:00).
      Ben gives up Sat sorting and takes Ann's place on Mon desk (Mon 8 Mar, 09:00-12:00).

    Chain 2
      Ann gives up Wed desk and takes a vacant place on Sat pantry (Sat 13 Mar, 13:00-16:00).
      A place on Wed desk is left empty.

    """
  expect run("--text", input) == CommandResult { stdout }
}
