import time
import ./assignment { Move }
import ./expected
import ./period
import ./plan { Plan }
import ./samples { random_roster, request, tight_shift }

// What a reader sees along each arrow: the shift that it leaves, its name, and where it points.
fn Card.readings(self) -> List<Text> {
  List.filled_by(@names.size, at => {
    to = @stops[(at + 1) % @stops.size]
    [@stops[at].shift, @names[at], to.shift, to.note].map(text => text.lines.join(" ")).join(" / ")
  })
}

test "a chain runs from a place that's left empty to a vacant one" {
  roster = Roster {
    shifts: [tight_shift("Mon"), tight_shift("Tue"), tight_shift("Wed")],
    volunteers: [request("Ann", [0], [1]), request("Ben", [1], [2])],
  }

  moves: List<Move> = [Move { volunteer: 0, from: 0, to: 1 }, Move { volunteer: 1, from: 1, to: 2 }]
  card = Card(roster, Swap { moves }, 0, 1000)
  expect card.readings() == ["Mon / Ann / Tue / Ben's place", "Tue / Ben / Wed / a vacant place"]
  expect card.stops.map(stop => stop.role) == [:emptied, :traded, :vacant]
}

test "each arrow has its mover's name, and points to the place of someone who leaves that shift" {
  for seed in 0..200 {
    roster = random_roster(seed, most_shifts: 12, most_volunteers: 30)
    for swap in Plan(roster).swaps {
      readings = swap.moves.map(move => {
        place = expected.place_taken(roster, swap, move)
        "Shift {move.from} / Person {move.volunteer} / Shift {move.to} / {place}"
      })

      expect Card(roster, swap, 0, 1000).readings() == readings
    }
  }
}

// In 28 years, each date falls on every day of the week.
test "a time is one line of its box, whatever the date" {
  first = time.Date { year: 2027, month: 1, day: 1 }
  for date in first.through(time.Date { year: 2054, month: 12, day: 31 }) {
    var shift = tight_shift("Van")
    shift.when = period.parse("{date} 08:05-23:40")
    stop = new_stop(Roster { shifts: [shift], volunteers: [] }, 0, "a vacant place", :vacant)
    expect stop.when is some(when) and when.lines.size == 1
    expect stop.when?.lines.first() == expected.time_of(shift)
  }
}
