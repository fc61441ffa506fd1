// What becomes of each request: a trade, a reason, or a warning to the coordinator.
import server/scenarios { CommandResult }
import ../main { refusal, run }

with scenarios

test "when Ben's offers line is forgotten, the coordinator is told" {
  input = """
    shift: Tue desk
      places: 3
      minimum: 1

    shift: Sat stall
      places: 3
      vacant: 2

    volunteer: Ann
      offers: Tue desk
      accepts: Sat stall

    volunteer: Ben
      works: Tue desk
      accepts: Sat stall
    """
  stdout = """
    Shift swaps
    1 of 1 volunteer can move, in 1 chain.

    Chain 1
      Ann gives up Tue desk and takes a vacant place on Sat stall.
      A place on Tue desk is left empty.

    """
  expect run("--text", input)
    == CommandResult { stdout, stderr: "swap-rings: Ben accepts shifts but offers none\n" }
}

// The lines that may be under a volunteer's name.
table Request  | lines: Str                      | is_offer: Bool | is_wish: Bool {
  nothing      | ""                              | false          | false
  only_works   | "works: A\naccepts: ,"          | false          | false
  only_offers  | "offers: A"                     | true           | false
  both         | "offers: A\naccepts: B"         | true           | true
  only_accepts | "accepts: B, C"                 | false          | true
  blank_offer  | "works: A\noffers:\naccepts: B" | false          | true
  commented    | "# offers: A\naccepts: C"       | false          | true
}

test "everyone who asks for anything is either shown or warned about" {
  shifts: Text =
    "shift: A\nplaces: 3\nminimum: 2\nshift: B\nplaces: 1\nvacant: 1\nshift: C\nplaces: 1\n"
  people = [("Zoe", each(Request.all)), ("Ben", each(Request.all)), ("Иван", Request.only_accepts)]
  var input = copy shifts, without_them = copy shifts, stderr = ""
  for (first, request) in people {
    name = "{first} \"Jo\" Smith"
    input.add("volunteer: {name}\n{request.lines}\n")
    if request.is_offer {
      without_them.add("volunteer: {name}\n{request.lines}\n")
    } else if request.is_wish {
      stderr.add("swap-rings: {name} accepts shifts but offers none\n")
    }
  }

  for options in ["", "--text", "--short-names"] {
    stdout = run(options, without_them).stdout
    expect run(options, input) == CommandResult { stdout, stderr }
    for (first, request) in people { expect stdout.contains(first) == request.is_offer }
  }

  // A refused file gets only its mistake.
  expect run("", input + "shift: D")
    == refusal("line {input.lines().size + 1}: D needs a \"places\" line")
}
