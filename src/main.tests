// These tests run the real main on a simulated machine.
import server/scenarios { CommandResult, check_all_or_nothing, read_file, run_command }
import ./samples { three_shifts }

with scenarios

const week = """
  title: This week
  shift: Mon
    places: 3
    minimum: 2
  shift: Tue
    places: 2
  shift: Wed
    places: 2
  shift: Van
    places: 2
    vacant: 1
    needs: driving
  volunteer: Ann
    offers: Mon
    accepts: Tue
  volunteer: Ben
    offers: Tue
    accepts: Wed
  volunteer: Cy
    offers: Wed
    accepts: Mon
  volunteer: Di
    skills: driving
    offers: Mon
    accepts: Van
  volunteer: Flo
    offers: Tue
    accepts: Van
  volunteer: Gus
    offers: Wed
  """

const week_report = """
  This week
  4 of 6 volunteers can move, in 1 ring and 1 chain.

  Ring 1
    Ann gives up Mon and takes Ben's place on Tue.
    Ben gives up Tue and takes Cy's place on Wed.
    Cy gives up Wed and takes Ann's place on Mon.

  Chain 2
    Di gives up Mon and takes a vacant place on Van.
    A place on Mon is left empty.

  Unmet requests
    Flo keeps Tue.
      Van needs driving.
    Gus keeps Wed.
      No replacement was listed.

  """

// Runs the scene on a machine that has the command and these files, each a name and its text.
pub fn with_files(files: [(Str, [u8])], scene: fn()) {
  scenarios.run(main, autostart: false, files: files, scene)
}

// Runs one command, on a machine with no files.
pub fn run(arguments: Str, input: Str) -> CommandResult {
  var outcome = CommandResult {}
  with_files([], () => { outcome = run_command(arguments, input: input) })
  outcome
}

fn with_tool(scene: fn()) { with_files([("in", week), ("old", "last week's")], scene) }

test "reads a file or standard input, and prints or saves" {
  with_tool(() => {
    expect run_command("in --text") == CommandResult { stdout: week_report }
    expect run_command("--text", input: week) == CommandResult { stdout: week_report }
    expect run_command("in --text -o old") == CommandResult {}
    expect read_file("old") == week_report
  })
}

test "the output is an SVG notice unless text is asked for" {
  with_tool(() => {
    image = run_command("in").stdout
    expect image.starts_with("<svg ") and image.ends_with("</svg>\n")
    for line in ["This week", "Ring 1", "Ann", "Chain 2", "a vacant place", "Van needs driving."] {
      expect image.contains(">{line}</text>")
    }
  })
}

test "a mistake is reported by its line, and nothing is saved" {
  with_tool(() => {
    expect run_command("-o old", input: "\nshift: Mon")
      == CommandResult { exit_code: 1, stderr: "swap-rings: line 2: Mon needs a \"places\" line\n" }
    expect read_file("old") == "last week's"
  })
}

pub fn refusal(message: Str) -> CommandResult {
  CommandResult { exit_code: 1, stderr: "swap-rings: {message}\n" }
}

test "when Ben's name is taken out, his skills don't put Ann on the van" {
  gap = each("# volunteer: Ben", "  ")
  input = three_shifts
    + "  accepts: Tue van\n{gap}\n  skills: driving\n  offers: Mon sorting\n  accepts: Tue van\n"
  expect run("--text", input) == refusal(
    `line 17: "skills" belongs under a volunteer, but line 16 ended the section above, as a `
      + "blank line or a commented-out name does. Put this line directly under its volunteer, "
      + "or comment it out"
  )
}

test "other comments end nothing, and a whole section may be commented out" {
  input = three_shifts + """
      # She is a new volunteer: ring first
      # accepts: Mon sorting
      accepts: Tue van
    ## Volunteer: Ben
    #  skills: driving
    #  offers: Mon sorting
    #  accepts: Tue van
    volunteer: Cy
      skills: driving, juggling
      offers: Wed desk
      accepts: Tue van
    """
  stdout = """
    Shift swaps
    1 of 2 volunteers can move, in 1 chain.

    Chain 1
      Cy gives up Wed desk and takes a vacant place on Tue van.
      A place on Wed desk is left empty.

    Unmet requests
      Ann keeps Wed desk.
        Tue van needs driving.

    """
  expect run("--text", input) == CommandResult { stdout }
}

test "a curly apostrophe doesn't lose a trade, and names are shown as typed" {
  input = """
    shift: St Mary’s pantry
      places: 2

    shift: Tue van
      places: 2
      needs: driver's licence

    volunteer: Ann O’Brien
      skills: driver’s licence
      offers: St Mary's pantry
      accepts: Tue van

    volunteer: Ben
      offers: Tue van
      accepts: st mary‘s pantry
    """
  stdout = """
    Shift swaps
    2 of 2 volunteers can move, in 1 ring.

    Ring 1
      Ann O’Brien gives up St Mary’s pantry and takes Ben's place on Tue van.
      Ben gives up Tue van and takes Ann O’Brien's place on St Mary’s pantry.

    """
  expect run("--text", input) == CommandResult { stdout }
}

test "a file with no shifts is refused, and leaves the saved file alone" {
  empty = each("", "\u{feff}\r\n", "# shift: Mon\n# places: 1", "title: March", "volunteer: Ann")
  kept = "title: Week #2\n\nshift: Van #2\n  places: 2\n"
  with_files([("empty.txt", empty), ("kept.txt", kept)], () => {
    for output in ["-o kept.txt", "-o new.txt", "--text"] {
      expect run_command("empty.txt {output}") == refusal("the file lists no shifts")
    }

    expect read_file("kept.txt") == kept
    expect read_file("new.txt") is none

    // Shifts with no offers still give a notice.
    expect run_command("kept.txt --text")
      == CommandResult { stdout: "Week #2\nNobody has offered a shift.\n" }
  })
}

test "in a file with no shifts, a mistake on a line is reported instead" {
  expect run("-o old", "volunteer: Ann\noffers: Mon")
    == refusal(`line 2: there's no shift called "Mon"`)
}

test "a shift is refused if more people work or offer it than are on it" {
  input = """
    shift: Mon desk
      places: 1

    shift: Tue van
      places: 2
      vacant: 1

    volunteer: Ann
      works: Mon desk, Tue van
      offers: Mon desk

    volunteer: Ben
      offers: Tue van
    """
  expect run("--text", input)
    == refusal("line 4: Tue van has 1 person on it, but 2 volunteers work or offer it")
}

test "when Ben's offers line is forgotten, the coordinator is told" {
  input = """
    shift: Tue desk
      places: 3
      minimum: 1

    shift: Sat stall
      places: 3
      vacant: 2

    volunteer: Ann
      offers: Tue desk
      accepts: Sat stall

    volunteer: Ben
      works: Tue desk
      accepts: Sat stall
    """
  stdout = """
    Shift swaps
    1 of 1 volunteer can move, in 1 chain.

    Chain 1
      Ann gives up Tue desk and takes a vacant place on Sat stall.
      A place on Tue desk is left empty.

    """
  expect run("--text", input)
    == CommandResult { stdout, stderr: "swap-rings: Ben accepts shifts but offers none\n" }
}

// The lines that may be under a volunteer's name.
table Request  | lines: Str                      | is_offer: Bool | is_wish: Bool {
  nothing      | ""                              | false          | false
  only_works   | "works: A\naccepts: ,"          | false          | false
  only_offers  | "offers: A"                     | true           | false
  both         | "offers: A\naccepts: B"         | true           | true
  only_accepts | "accepts: B, C"                 | false          | true
  blank_offer  | "works: A\noffers:\naccepts: B" | false          | true
  commented    | "# offers: A\naccepts: C"       | false          | true
}

test "everyone who asks for anything is either shown or warned about" {
  shifts: Text =
    "shift: A\nplaces: 3\nminimum: 2\nshift: B\nplaces: 1\nvacant: 1\nshift: C\nplaces: 1\n"
  people = [("Zoe", each(Request.all)), ("Ben", each(Request.all)), ("Иван", Request.only_accepts)]
  var input = copy shifts, without_them = copy shifts, stderr = ""
  for (first, request) in people {
    name = "{first} \"Jo\" Smith"
    input.add("volunteer: {name}\n{request.lines}\n")
    if request.is_offer {
      without_them.add("volunteer: {name}\n{request.lines}\n")
    } else if request.is_wish {
      stderr.add("swap-rings: {name} accepts shifts but offers none\n")
    }
  }

  for options in ["", "--text", "--short-names"] {
    stdout = run(options, without_them).stdout
    expect run(options, input) == CommandResult { stdout, stderr }
    for (first, request) in people { expect stdout.contains(first) == request.is_offer }
  }

  // A refused file gets only its mistake.
  expect run("", input + "shift: D")
    == refusal("line {input.lines().size + 1}: D needs a \"places\" line")
}

test "a file that can't be used has its own exit code" {
  with_tool(() => {
    expect run_command("x")
      == CommandResult { exit_code: 2, stderr: "swap-rings: \"x\": no such file or folder\n" }
    expect run_command("in -o nowhere/out").exit_code == 3
    expect run_command("in -o ./in").exit_code == 2
    expect read_file("in") == week
  })
}

test "whatever fails, the saved file is the old one or the new one" {
  with_tool(() => check_all_or_nothing("in -o old"))
}

test "a damaged file is either refused or solved" (position: u16, new_byte: u8?) {
  var input = copy week.bytes
  index = Int(position) % input.size
  if new_byte is some(byte) { input[index] = byte } else { input.truncate(index) }
  roster = parser.parse(input.utf8_lossy()) catch _ { return }
  plan = Plan(roster)
  expect report.text(plan).starts_with(roster.title)
  expect notice.draw(plan).ends_with("</svg>\n")
}
