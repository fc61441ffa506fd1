import ./roster { Volunteer }
import ./samples { request, tight_shift, timed_shift }

// Mon can spare one person, and Tue has one vacant place.
fn week() -> Roster {
  Roster {
    shifts: [
      Shift { name: "Mon", places: 3, staffed: 3, minimum: 2 },
      Shift { name: "Tue", places: 3, staffed: 2, minimum: 2, needs: ["driving"] },
      tight_shift("Wed"),
      Shift { name: "Thu", places: 9, staffed: 2, minimum: 0 },
    ],
    volunteers: [
      Volunteer { name: "Ann", skills: ["driving"], offers: [0], accepts: [1, 3] },
      request("Ben", [1], [0, 3]),
      request("Cy", [0], [1, 3]),
      Volunteer { name: "Di", skills: ["driving"], offers: [0, 3], accepts: [1] },
    ],
  }
}

// Each move is a volunteer, the shift that they leave and the one that they join.
fn passes(proposed: [List<(Int, Int, Int)>]) -> Bool {
  check(
    week(),
    proposed.map(moves => Swap {
      moves: moves.map(((volunteer, from, to)) => Move { volunteer, from, to }),
    }),
  )
}

test "sound rings and chains pass" {
  expect passes([])
  expect passes([[(0, 0, 1), (1, 1, 0)], [(2, 0, 3)]])
  expect passes([[(0, 0, 1), (1, 1, 3)]])
}

test "a move has to be offered, accepted and qualified for" {
  expect not passes([[(0, 3, 1)]])
  expect not passes([[(3, 0, 3)]])
  expect not passes([[(2, 0, 1)]])
  expect not passes([[(9, 0, 1)]])
}

test "nobody gives up or receives a shift twice" {
  expect not passes([[(0, 0, 1), (1, 1, 0)], [(0, 0, 3)]])
  expect not passes([[(3, 0, 1), (1, 1, 0)], [(3, 3, 1)]])
}

test "no shift is overfilled or drained" {
  expect not passes([[(0, 0, 1)], [(3, 3, 1)]])
  expect not passes([[(0, 0, 3)], [(2, 0, 3)]])
}

test "a swap has to link up, and can't rely on another" {
  expect not passes([[(0, 0, 1), (2, 0, 3)]])
  expect not passes([[(0, 0, 1)], [(1, 1, 3)]])
}

// Ann gives up her offers, in order, for vacant places on these shifts.
fn passes_with_times(ann: Volunteer, taken: [ShiftId]) -> Bool {
  hours = ["06:00-07:00", "07:00-8:00", "07:30-9:00", "9:00-12:00", "11:00-14:00", "13:00-16:00"]
  shifts = hours.map(span => Shift { ..timed_shift("2027-03-09 {span}"), places: 3, minimum: 0 })
  swaps = List.filled_by(taken.size, at => Swap {
    moves: [Move { volunteer: 0, from: ann.offers[at], to: taken[at] }],
  })

  check(Roster { shifts, volunteers: [ann] }, swaps)
}

test "nobody takes a shift that overlaps one that they may keep" {
  expect passes_with_times(request("Ann", [1], [2]), [2])
  expect not passes_with_times(request("Ann", [1, 0], [2]), [2])
  expect not passes_with_times(Volunteer { name: "Ann", works: [1], offers: [0], accepts: [2] }, [
    2,
  ])
}

test "nobody takes two shifts that overlap, directly or through another that they could take" {
  expect not passes_with_times(request("Ann", [0, 1], [3, 4]), [3, 4])
  expect not passes_with_times(request("Ann", [0, 1], [3, 4, 5]), each([3, 5], [5, 3]))
  expect passes_with_times(request("Ann", [0, 1], [3, 5]), [3, 5])
}
