// How the command reads the file's shifts and volunteers, and checks that they fit together.
import server/scenarios { CommandResult }
import ../main { refusal, run }
import ../samples { three_shifts }

with scenarios

test "when Ben's name is taken out, his skills don't put Ann on the van" {
  gap = each("# volunteer: Ben", "  ")
  input = three_shifts
    + "  accepts: Tue van\n{gap}\n  skills: driving\n  offers: Mon sorting\n  accepts: Tue van\n"
  expect run("--text", input) == refusal(
    `line 17: "skills" belongs under a volunteer, but line 16 ended the section above, as a `
      + "blank line or a commented-out name does. Put this line directly under its volunteer, "
      + "or comment it out"
  )
}

test "other comments end nothing, and a whole section may be commented out" {
  input = three_shifts + """
      # She is a new volunteer: ring first
      # accepts: Mon sorting
      accepts: Tue van
    ## Volunteer: Ben
    #  skills: driving
    #  offers: Mon sorting
    #  accepts: Tue van
    volunteer: Cy
      skills: driving, juggling
      offers: Wed desk
      accepts: Tue van
    """
  stdout = """
    Shift swaps
    1 of 2 volunteers can move, in 1 chain.

    Chain 1
      Cy gives up Wed desk and takes a vacant place on Tue van.
      A place on Wed desk is left empty.

    Unmet requests
      Ann keeps Wed desk.
        Tue van needs driving.

    """
  expect run("--text", input) == CommandResult { stdout }
}

test "a curly apostrophe doesn't lose a trade, and names are shown as typed" {
  input = """
    shift: St Mary’s pantry
      places: 2

    shift: Tue van
      places: 2
      needs: driver's licence

    volunteer: Ann O’Brien
      skills: driver’s licence
      offers: St Mary's pantry
      accepts: Tue van

    volunteer: Ben
      offers: Tue van
      accepts: st mary‘s pantry
    """
  stdout = """
    Shift swaps
    2 of 2 volunteers can move, in 1 ring.

    Ring 1
      Ann O’Brien gives up St Mary’s pantry and takes Ben's place on Tue van.
      Ben gives up Tue van and takes Ann O’Brien's place on St Mary’s pantry.

    """
  expect run("--text", input) == CommandResult { stdout }
}

test "a shift is refused if more people work or offer it than are on it" {
  input = """
    shift: Mon desk
      places: 1

    shift: Tue van
      places: 2
      vacant: 1

    volunteer: Ann
      works: Mon desk, Tue van
      offers: Mon desk

    volunteer: Ben
      offers: Tue van
    """
  expect run("--text", input)
    == refusal("line 4: Tue van has 1 person on it, but 2 volunteers work or offer it")
}

test "someone who both works and offers a shift is counted once, as an offer" {
  input = """
    shift: Tue van
      places: 2
      vacant: 1

    volunteer: Ann
      works: Tue van
      offers: Tue van

    volunteer: Ben
      offers: Tue van
    """
  expect run("--text", input) == refusal("line 1: Tue van has 1 person on it, but 2 offers")
}

test "a misspelled key is reported, and not the earlier offer that it explains" {
  input = """
    volunteer: Ann
      offers: Mon sorting

    shfit: Mon sorting
      places: 2
    """
  expect run("--text", input) == refusal(
    `line 4: "shfit" isn't one of the keys: title, shift, when, places, vacant, minimum, needs, `
      + "volunteer, skills, works, offers, accepts"
  )
}
