// Rosters for the tests of every module.
import random
import time
import ./period { Period }
import ./roster { Roster, Shift, ShiftId, Volunteer }

// A shift with no vacant place and nobody to spare.
pub fn tight_shift(name: Str) -> Shift { Shift { name, places: 2, staffed: 2, minimum: 2 } }

// The same, but it's named for its time, which is written as in a file.
pub fn timed_shift(when: Str) -> Shift { Shift { ..tight_shift(when), when: period.parse(when) } }

pub fn request(name: Str, take offers: List<ShiftId>, take accepts: List<ShiftId>) -> Volunteer {
  Volunteer { name, offers, accepts }
}

// Mixes full, vacant and understaffed shifts, two skills, and volunteers with no offer or several.
pub fn random_roster(
  seed: Int,
  most_shifts: Int,
  most_volunteers: Int,
  most_offers: Int = 2,
  leeway: Int = 1,  // Multiplies the most replacements, vacant places and spare people.
) -> Roster {
  var rng = random.new(seed), volunteers = List<Volunteer>()
  shift_count = rng.between(2, most_shifts)
  for number in 0..rng.between(0, most_volunteers) {
    var order = List.filled_by(shift_count, id => ShiftId(id))
    rng.shuffle(edit order)
    offer_count = if rng.chance(0.7) { 1 } else { rng.between(0, min(most_offers, shift_count)) }
    volunteers.push(Volunteer {
      name: "Person {number}",
      skills: random_skills(edit rng, 0.7),
      offers: order[..offer_count],
      accepts: order[offer_count..].first_items(rng.between(0, 3 * leeway)),
    })
  }

  shifts = List.filled_by(shift_count, id => {
    staffed = volunteers.count(volunteer => volunteer.offers.has(id)) + rng.below(2)
    places = staffed + if rng.chance(0.4) { rng.between(1, 2 * leeway) } else { 0 }
    minimum = max(places - rng.below(4 * leeway), 0)
    Shift { name: "Shift {id}", places, staffed, minimum, needs: random_skills(edit rng, 0.15) }
  })

  Roster { shifts, volunteers }
}

fn random_skills(edit rng: random.Rng, probability: F64) -> List<Text> {
  skills: List<Text> = ["driving", "lifting"]
  skills.filter(_ => rng.chance(probability))
}

// The same roster, on a few days in a row. Shifts last up to four hours, and begin and end on the
// hour or a minute past it, so that many just touch or only just overlap.
pub fn with_times(take roster: Roster, seed: Int, days: Int = 2) -> Roster {
  var rng = random.new(seed)
  first_day = rng.below(30_000)
  for edit shift in roster.shifts {
    midnight = time.Date.from_day_number(first_day + rng.below(days)).start_of_day()
    hour = midnight + 1h * rng.between(8, 16)
    start = hour + 1m * Int(rng.chance(0.2))
    shift.when = Period { start, end: hour + 1h * rng.between(1, 4) + 1m * Int(rng.chance(0.2)) }
  }

  roster
}

// The same roster, in which people also work up to two shifts that they don't accept, and may have
// offered. A shift grows to hold them, so it has as many vacant places and spare people as before.
pub fn with_works(take roster: Roster, seed: Int) -> Roster {
  var rng = random.new(seed)
  for edit person in roster.volunteers {
    for _ in 0..rng.below(3) {
      id = ShiftId(rng.below(roster.shifts.size))
      if person.accepts.has(id) or person.works.has(id) { continue }
      person.works.push(id)
      if person.offers.has(id) { continue }

      shift = roster.shifts[id]
      (places, staffed, minimum) = (shift.places + 1, shift.staffed + 1, shift.minimum + 1)
      roster.shifts[id] = Shift { ..shift, places, staffed, minimum }
    }
  }

  roster
}

pub fn with_clashes(take roster: Roster, seed: Int, days: Int = 2) -> Roster {
  with_times(with_works(roster, seed), seed, days)
}

// Pieces of a name that are wide, narrow, unbreakable, outside ASCII or special in XML.
const name_pieces: List<Text> = [
  "Al ", "Okonkwo-Baptiste ", "WWWWWWWWWWWW", "illi", "山田太郎", "Zoë ", "<Q&A> ",
  "O'Neil \"Jo\" ",
]

fn awkward_name(edit rng: random.Rng, number: Int) -> Text {
  pieces = List.filled_by(
    rng.below(if rng.chance(0.1) { 12 } else { 3 }),
    _ => rng.below(name_pieces.size),
  )
  pieces.map(at => name_pieces[at]).join("") + "{number}"
}

// The same roster, with names from one digit to many lines long.
pub fn with_awkward_names(take roster: Roster, seed: Int) -> Roster {
  var rng = random.new(seed)
  roster.title = awkward_name(edit rng, seed)
  for id in 0..roster.shifts.size { roster.shifts[id].name = awkward_name(edit rng, id) }
  for id in 0..roster.volunteers.size { roster.volunteers[id].name = awkward_name(edit rng, id) }
  roster
}

const first_names: List<Text> = ["Sam", "sam", "Zoë", "Mary-Jane", "Иван", "<Q&A>"]
const surnames: List<Text> = ["Patel", "Price", "O'Neil", "Émond", "van der Berg", "Ng (van)"]

// The same roster, in which no two people have one name, but many have one first name and initial.
pub fn with_full_names(take roster: Roster, seed: Int) -> Roster {
  var rng = random.new(seed)
  for id in 0..roster.volunteers.size {
    first = first_names[rng.below(first_names.size)]
    roster.volunteers[id].name = "{first} Middle{id} {surnames[rng.below(surnames.size)]}"
  }

  roster
}

// Everyone can move one shift along, in a single ring or a single chain.
pub fn one_long_swap(people: Int, is_ring: Bool) -> Roster {
  shift_count = if is_ring { people } else { people + 1 }
  Roster {
    shifts: List.filled_by(shift_count, id => Shift {
      name: "Shift {id}",
      places: 1,
      staffed: Int(id < people),
      minimum: Int(id > 0),
    }),
    volunteers: List.filled_by(
      people,
      id => request("Person {id}", [id], [(id + 1) % shift_count]),
    ),
  }
}

// A file with a ring, a chain and two unmet requests.
pub const week = """
  title: This week
  shift: Mon
    places: 3
    minimum: 2
  shift: Tue
    places: 2
  shift: Wed
    places: 2
  shift: Van
    places: 2
    vacant: 1
    needs: driving
  volunteer: Ann
    offers: Mon
    accepts: Tue
  volunteer: Ben
    offers: Tue
    accepts: Wed
  volunteer: Cy
    offers: Wed
    accepts: Mon
  volunteer: Di
    skills: driving
    offers: Mon
    accepts: Van
  volunteer: Flo
    offers: Tue
    accepts: Van
  volunteer: Gus
    offers: Wed
  """

// The start of a file. A test adds the rest of Ann's lines, from line 15.
pub const three_shifts = """
  shift: Wed desk
    places: 2
    minimum: 1

  shift: Tue van
    places: 2
    vacant: 1
    needs: driving

  shift: Mon sorting
    places: 2

  volunteer: Ann
    offers: Wed desk

  """
