// What becomes of each request: a trade, a reason, or a warning to the coordinator.
import server/scenarios { CommandResult }
import ../main { refusal, run }

with scenarios

test "everyone moves once before anyone moves twice, and the offers left over get reasons" {
  input = """
    shift: Mon sorting
      places: 2

    shift: Tue van
      places: 2

    shift: Wed desk
      places: 2

    shift: Thu pantry
      places: 2

    shift: Fri kitchen
      places: 3
      minimum: 2

    shift: Sat stall
      places: 3
      minimum: 2

    shift: Sun collection
      places: 4
      vacant: 2
      minimum: 2

    volunteer: Ann
      offers: Mon sorting
      accepts: Tue van, Thu pantry

    volunteer: Ben
      offers: Tue van, Fri kitchen
      accepts: Wed desk, Sun collection

    volunteer: Cy
      offers: Wed desk, Sat stall
      accepts: Mon sorting, Sun collection

    volunteer: Di
      offers: Thu pantry
      accepts: Mon sorting
    """
  stdout = """
    Shift swaps
    4 of 4 volunteers can move, in 1 ring and 1 chain.

    Ring 1
      Ann gives up Mon sorting and takes Di's place on Thu pantry.
      Di gives up Thu pantry and takes Ann's place on Mon sorting.

    Chain 2
      Ben gives up Fri kitchen and takes Cy's place on Wed desk.
      Cy gives up Wed desk and takes a vacant place on Sun collection.
      A place on Fri kitchen is left empty.

    Unmet requests
      Ben keeps Tue van.
        Sun collection has room, but Tue van can't spare anyone.
      Cy keeps Sat stall.
        Mon sorting is full.

    """
  expect run("--text", input) == CommandResult { stdout }
}

test "someone may be in two rings, and a reason names every skill or shift in the way" {
  input = """
    shift: Mon desk
      places: 2

    shift: Tue desk
      places: 2

    shift: Wed van
      places: 2

    shift: Thu pantry
      places: 2

    shift: Fri store
      places: 2
      vacant: 1
      needs: driving, lifting

    shift: Sat stall
      places: 2
      vacant: 1

    shift: Sun desk
      places: 2

    shift: Sun kitchen
      places: 2

    volunteer: Ann
      offers: Mon desk, Tue desk, Sun desk
      accepts: Wed van, Thu pantry

    volunteer: Ben
      offers: Wed van
      accepts: Tue desk

    volunteer: Cy
      offers: Thu pantry
      accepts: Mon desk

    volunteer: Di
      offers: Sun desk, Sun kitchen
      accepts: Fri store, Sat stall
    """
  stdout = """
    Shift swaps
    3 of 4 volunteers can move, in 2 rings.

    Ring 1
      Ann gives up Mon desk and takes Cy's place on Thu pantry.
      Cy gives up Thu pantry and takes Ann's place on Mon desk.

    Ring 2
      Ann gives up Tue desk and takes Ben's place on Wed van.
      Ben gives up Wed van and takes Ann's place on Tue desk.

    Unmet requests
      Ann keeps Sun desk.
        No other replacement was listed.
      Di keeps Sun desk and Sun kitchen.
        Fri store needs driving and lifting.
        Sat stall has room, but Sun desk and Sun kitchen can't spare anyone.

    """
  expect run("--text", input) == CommandResult { stdout }
}

test "a shift below its minimum may trade one for one, and is the first to be filled" {
  input = """
    shift: Mon sorting
      places: 4
      minimum: 3

    shift: Tue pantry
      places: 4
      vacant: 1
      minimum: 2

    shift: Wed van
      places: 3
      vacant: 2
      minimum: 2

    shift: Thu desk
      places: 3
      vacant: 2
      minimum: 2

    shift: Fri kitchen
      places: 2

    volunteer: Ann
      offers: Mon sorting
      accepts: Tue pantry, Wed van

    volunteer: Ben
      offers: Thu desk
      accepts: Fri kitchen

    volunteer: Cy
      offers: Fri kitchen
      accepts: Thu desk
    """
  stdout = """
    Shift swaps
    3 of 3 volunteers can move, in 1 ring and 1 chain.

    Ring 1
      Ben gives up Thu desk and takes Cy's place on Fri kitchen.
      Cy gives up Fri kitchen and takes Ben's place on Thu desk.

    Chain 2
      Ann gives up Mon sorting and takes a vacant place on Wed van.
      A place on Mon sorting is left empty.

    """
  expect run("--text", input) == CommandResult { stdout }
}

test "when Ben's offers line is forgotten, the coordinator is told" {
  input = """
    shift: Tue desk
      places: 3
      minimum: 1

    shift: Sat stall
      places: 3
      vacant: 2

    volunteer: Ann
      offers: Tue desk
      accepts: Sat stall

    volunteer: Ben
      works: Tue desk
      accepts: Sat stall
    """
  stdout = """
    Shift swaps
    1 of 1 volunteer can move, in 1 chain.

    Chain 1
      Ann gives up Tue desk and takes a vacant place on Sat stall.
      A place on Tue desk is left empty.

    """
  expect run("--text", input)
    == CommandResult { stdout, stderr: "swap-rings: Ben accepts shifts but offers none\n" }
}

// The lines that may be under a volunteer's name.
table Request  | lines: Str                      | is_offer: Bool | is_wish: Bool {
  nothing      | ""                              | false          | false
  only_works   | "works: A\naccepts: ,"          | false          | false
  only_offers  | "offers: A"                     | true           | false
  both         | "offers: A\naccepts: B"         | true           | true
  only_accepts | "accepts: B, C"                 | false          | true
  blank_offer  | "works: A\noffers:\naccepts: B" | false          | true
  commented    | "# offers: A\naccepts: C"       | false          | true
}

test "everyone who asks for anything is either shown or warned about" {
  shifts: Text =
    "shift: A\nplaces: 3\nminimum: 2\nshift: B\nplaces: 1\nvacant: 1\nshift: C\nplaces: 1\n"
  people = [("Zoe", each(Request.all)), ("Ben", each(Request.all)), ("Иван", Request.only_accepts)]
  var input = copy shifts, without_them = copy shifts, stderr = ""
  for (first, request) in people {
    name = "{first} \"Jo\" Smith"
    input.add("volunteer: {name}\n{request.lines}\n")
    if request.is_offer {
      without_them.add("volunteer: {name}\n{request.lines}\n")
    } else if request.is_wish {
      stderr.add("swap-rings: {name} accepts shifts but offers none\n")
    }
  }

  for options in ["", "--text", "--short-names"] {
    stdout = run(options, without_them).stdout
    expect run(options, input) == CommandResult { stdout, stderr }
    for (first, request) in people { expect stdout.contains(first) == request.is_offer }
  }

  // A refused file gets only its mistake.
  expect run("", input + "shift: D")
    == refusal("line {input.lines().size + 1}: D needs a \"places\" line")
}
