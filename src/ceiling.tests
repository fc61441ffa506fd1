import ./roster { Shift }
import ./samples { request }

// Ann and Ben both want a vacant place on Tue.
fn two_hopefuls(vacant: Size) -> Roster {
  Roster {
    shifts: [
      Shift { name: "Mon", places: 2, staffed: 2, minimum: 0 },
      Shift { name: "Tue", places: vacant, staffed: 0, minimum: 0 },
    ],
    volunteers: [request("Ann", [0], [1]), request("Ben", [0], [1])],
  }
}

const ann_moves = Move { volunteer: 0, from: 0, to: 1 }

test "a plan reaches the ceiling when a scarce place costs all that a move is worth" {
  advance = Advance { giving: 0, taking: 4 }
  prices = Prices { person: 3, places: [0, 4], advances: [advance, advance] }
  expect check(two_hopefuls(1), prices, [ann_moves])
  expect not check(two_hopefuls(1), prices, [])
  expect not check(two_hopefuls(2), prices, [ann_moves])
}

type Small = Int where -6 <= it <= 6

test "no prices pass a plan that leaves out someone who could move" (
  person: u8,
  places: (Small, Small),
  advances: [(Small, Small); 2],
) {
  prices = Prices {
    person,
    places: [places.0, places.1],
    advances: advances.map(((giving, taking)) => Advance { giving, taking }),
  }

  expect not check(two_hopefuls(2), prices, [ann_moves])
}
