import ./expected
import ./names
import ./picture { Picture }
import ./reading { Trip, unspaced }
import ./roster { Roster, Shift, Volunteer }
import ./samples {
  one_long_swap, random_roster, request, tight_shift, with_awkward_names, with_clashes,
  with_full_names, with_times,
}

test "a name is white on an arrow, and dark in the panel" {
  roster = Roster {
    shifts: [tight_shift("Mon"), tight_shift("Tue"), tight_shift("Wed")],
    volunteers: [request("Ann", [0, 1], [2]), request("Ben", [2], [1])],
  }

  image = draw(Plan(roster))
  expect image.count("{svg.white}\">Ann<") == 1 and image.count("{svg.ink}\">Ann<") == 1
  expect image.count("{svg.white}\">Ben<") == 1 and image.count("{svg.ink}\">Ben<") == 0
}

test "an empty roster still makes a notice" {
  image = draw(Plan(Roster { shifts: [], volunteers: [] }))
  expect image.contains(">Nobody has offered a shift.<") and image.contains(">There are none.<")
}

test "when nobody can trade, the panel says why" {
  wed = Shift { name: "Wed", places: 1, staffed: 0, minimum: 0 }
  shifts: List<Shift> = [tight_shift("Mon"), tight_shift("Tue"), wed]
  image = draw(Plan(Roster { shifts, volunteers: [request("Ann", [0], [1, 2])] }))
  for line in [
    "No trade is possible this time.",
    "keeps Mon",
    "Tue is full.",
    "Wed has room, but Mon can&#39;t spare anyone.",
  ] {
    expect image.contains(">{line}<")
  }
}

// What follows says what a notice should say, without the help of src/wording.stet or
// src/unmet.stet.

fn name_and_time(shift: Shift) -> Text { "{shift.name} {expected.time_of(shift) else ""}" }

// For each arrow: its card's heading, the box that it leaves, its name, and the box that it
// reaches.
fn expected_trips(plan: Plan) -> List<Text> {
  (shifts, people) = (plan.roster.shifts, plan.roster.volunteers)
  var trips = List<Text>()
  for at, swap in plan.swaps {
    is_ring = swap.moves.all(move => swap.moves.any(other => other.from == move.to))
    headcount = Set.of(swap.moves.map(move => move.volunteer)).size
    heading =
      "{if is_ring { "Ring" } else { "Chain" }} {at + 1} {headcount.with_noun("person", "people")}"
    for move in swap.moves {
      name = people[move.volunteer].name
      is_replaced = swap.moves.any(other => other.to == move.from)
      left = if is_replaced { "{name}'s place" } else { "place left empty" }
      taken = expected.place_taken(plan.roster, swap, move)
      (from, to) = (name_and_time(shifts[move.from]), name_and_time(shifts[move.to]))
      trips.push(unspaced("{heading} | {from} {left} | {name} | {to} {taken}"))
    }
  }

  trips.sorted()
}

fn expected_panel(plan: Plan) -> Text {
  entries =
    expected.unmet_entries(plan).map(entry => entry.heading + entry.reasons.join("")).join("")
  remark = if entries.is_empty() { "There are none." } else { "Please still come to these shifts." }
  unspaced("Unmet requests {remark} {entries}")
}

fn expected_heading(plan: Plan) -> Text {
  title = plan.roster.title
  willing = plan.roster.volunteers.count(person => person.offers.size > 0)
  if willing == 0 { return unspaced("{title} Nobody has offered a shift.") }
  if plan.swaps.is_empty() { return unspaced("{title} No trade is possible this time.") }

  moved = Set.of(plan.moves().map(move => move.volunteer)).size
  rings = plan.swaps.count(swap => swap.moves.any(move => move.to == swap.moves[0].from))
  kinds = [rings.with_noun("ring"), (plan.swaps.size - rings).with_noun("chain")]
    .filter(kind => not kind.starts_with("0"))
    .join(" and ")
  unspaced("{title} {moved} of {willing.with_noun("volunteer")} can move, in {kinds}. {guide}")
}

fn trip_words(trip: Trip) -> Text {
  [trip.card, trip.from, trip.name, trip.to].map(label => label.words).join("|")
}

fn expect_readable(roster: Roster) {
  plan = Plan(roster)
  image = Picture(draw(plan))
  expect image.flaws() == []

  // A browser may trim a few pixels as it fits the page to a sheet (test/print.py).
  expect image.marks[1..].all(mark => picture.encloses(image.page.grown(-10), mark.area))

  trips = reading.trips(image)
  expect trips.map(trip => trip_words(trip)).sorted() == expected_trips(plan)

  // Apart from what the arrows lead to, there's only the heading, and the panel on the right.
  on_cards = trips.flat_map(trip => [trip.card, trip.from, trip.name, trip.to])
  others = reading.labels(image).filter(label => not on_cards.has(label))
  var words: List<Text> = [expected_heading(plan), expected_panel(plan)]
  if trips.is_empty() { words.insert(1, unspaced("Everyone keeps their shifts.")) }
  expect others.map(label => label.words) == words

  side = others[others.size - 1].area
  expect (on_cards + others[1..others.size - 1]).all(label => label.area.right() < side.x)
}

test "following the arrows of a small notice" {
  shifts: List<Shift> = [tight_shift("Mon"), tight_shift("Tue"), tight_shift("Wed")]
  volunteers: List<Volunteer> = [
    request("Ann", [0], [1]),
    request("Ben", [1], [2]),
    request("Cy", [2], [0]),
  ]
  trips = reading.trips(Picture(draw(Plan(Roster { shifts, volunteers }))))
  expect trips.map(trip => trip_words(trip)) == [
    unspaced("Ring 1  3 people | Mon Ann's place | Ann | Tue Ben's place"),
    unspaced("Ring 1  3 people | Tue Ben's place | Ben | Wed Cy's place"),
    unspaced("Ring 1  3 people | Wed Cy's place  | Cy  | Mon Ann's place"),
  ]
}

test "a notice shows each trade and each unmet request, and nothing covers them" {
  seed = each(0..100)
  roster = random_roster(seed, most_shifts: 12, most_volunteers: 30)
  expect_readable(roster)
  expect_readable(with_awkward_names(roster, seed))
}

test "every box has its own shift's time under the name, and nothing covers it" {
  seed = each(0..100)
  roster = with_times(random_roster(seed, most_shifts: 12, most_volunteers: 30), seed)
  expect_readable(roster)
  expect_readable(with_awkward_names(roster, seed))
}

test "the panel gives the reasons about overlaps" {
  var all = ""
  for seed in 0..40 {
    untimed = random_roster(seed, most_shifts: 20, most_volunteers: 30, most_offers: 3, leeway: 4)
    roster = with_clashes(untimed, seed, days: 4)
    expect_readable(roster)
    all.add(draw(Plan(roster)))
  }

  expect all.contains(" overlaps ") and all.contains(" is an alternative to ")
}

test "with short names, each arrow, box and entry in the panel still shows the right person" {
  seed = each(0..60)
  timed = with_times(random_roster(seed, most_shifts: 12, most_volunteers: 30), seed)
  var roster = with_full_names(timed, seed)
  kept = names.shorten(edit roster)
  expect_readable(roster)

  // Each person has a middle name of their own, which only shows if their name is kept in full.
  words = reading.labels(Picture(draw(Plan(roster)))).map(label => label.words).join("|")
  for person in with_full_names(timed, seed).volunteers {
    expect words.contains(unspaced(person.name)) == kept.has(person.name)
  }
}

test "a ring or chain of any length can be followed" {
  people = each(2, 3, 4, 5, 6, 7, 8, 9, 10, 11, 12, 13, 17, 30)
  untimed = one_long_swap(people, is_ring: each(true, false))
  roster = if each(false, true) { with_times(untimed, people) } else { untimed }
  expect_readable(roster)
  expect_readable(with_awkward_names(roster, people))
}

// An arrow on this notice used to start more than 15 pixels from its box.
test "arrows reach their boxes on a large circle" {
  expect_readable(with_awkward_names(random_roster(692, most_shifts: 12, most_volunteers: 30), 692))
}
