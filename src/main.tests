// These tests run the real main on a simulated machine, and are about its input, its output and its
// exit codes. Those in src/command/ use the same helpers, and have a file for each kind of rule.
import server/scenarios { CommandResult, check_all_or_nothing, read_file, run_command }
import ./samples { week }

with scenarios

// Runs the scene on a machine that has the command and these files, each a name and its text.
pub fn with_files(files: [(Str, [u8])], scene: fn()) {
  scenarios.run(main, autostart: false, files: files, scene)
}

// Runs one command, on a machine with no files.
pub fn run(arguments: Str, input: Str) -> CommandResult {
  var outcome = CommandResult {}
  with_files([], () => { outcome = run_command(arguments, input: input) })
  outcome
}

pub fn refusal(message: Str) -> CommandResult {
  CommandResult { exit_code: 1, stderr: "swap-rings: {message}\n" }
}

const week_report = """
  This week
  4 of 6 volunteers can move, in 1 ring and 1 chain.

  Ring 1
    Ann gives up Mon and takes Ben's place on Tue.
    Ben gives up Tue and takes Cy's place on Wed.
    Cy gives up Wed and takes Ann's place on Mon.

  Chain 2
    Di gives up Mon and takes a vacant place on Van.
    A place on Mon is left empty.

  Unmet requests
    Flo keeps Tue.
      Van needs driving.
    Gus keeps Wed.
      No replacement was listed.

  """

// "in" holds the week, and "old" is there to be replaced.
fn with_week(scene: fn()) { with_files([("in", week), ("old", "last week's")], scene) }

test "reads a file or standard input, and prints or saves" {
  with_week(() => {
    expect run_command("in --text") == CommandResult { stdout: week_report }
    expect run_command("--text", input: week) == CommandResult { stdout: week_report }
    expect run_command("in --text -o old") == CommandResult {}
    expect read_file("old") == week_report
  })
}

test "the output is an SVG notice unless text is asked for" {
  with_week(() => {
    image = run_command("in").stdout
    expect image.starts_with("<svg ") and image.ends_with("</svg>\n")
    for line in ["This week", "Ring 1", "Ann", "Chain 2", "a vacant place", "Van needs driving."] {
      expect image.contains(">{line}</text>")
    }
  })
}

test "a mistake is reported by its line, and nothing is saved" {
  with_week(() => {
    expect run_command("-o old", input: "\nshift: Mon")
      == CommandResult { exit_code: 1, stderr: "swap-rings: line 2: Mon needs a \"places\" line\n" }
    expect read_file("old") == "last week's"
  })
}

test "a file with no shifts is refused, and leaves the saved file alone" {
  empty = each("", "\u{feff}\r\n", "# shift: Mon\n# places: 1", "title: March", "volunteer: Ann")
  kept = "title: Week #2\n\nshift: Van #2\n  places: 2\n"
  with_files([("empty.txt", empty), ("kept.txt", kept)], () => {
    for output in ["-o kept.txt", "-o new.txt", "--text"] {
      expect run_command("empty.txt {output}") == refusal("the file lists no shifts")
    }

    expect read_file("kept.txt") == kept
    expect read_file("new.txt") is none

    // Shifts with no offers still give a notice.
    expect run_command("kept.txt --text")
      == CommandResult { stdout: "Week #2\nNobody has offered a shift.\n" }
  })
}

test "in a file with no shifts, a mistake on a line is reported instead" {
  with_week(() => {
    expect run_command("-o old", input: "volunteer: Ann\noffers: Mon")
      == refusal(`line 2: there's no shift called "Mon"`)
  })
}

test "a file that can't be used has its own exit code" {
  with_week(() => {
    expect run_command("x")
      == CommandResult { exit_code: 2, stderr: "swap-rings: \"x\": no such file or folder\n" }
    expect run_command("in -o nowhere/out").exit_code == 3
    expect run_command("in -o ./in").exit_code == 2
    expect read_file("in") == week
  })
}

test "the input is never replaced, however its name is spelled" {
  input = "shift: Mon sorting\n  places: 2\n\nvolunteer: Ann\n  offers: Mon sorting\n"
  stderr = "swap-rings: --out is the input file (see --help)\n"
  with_files([("week.txt", input)], () => {
    expect run_command("week.txt -o ./week.txt") == CommandResult { exit_code: 2, stderr }
    expect read_file("week.txt") == input
  })
}

test "whatever fails, the saved file is the old one or the new one" {
  with_week(() => check_all_or_nothing("in -o old"))
}
