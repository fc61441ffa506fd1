import ./overlaps
import ./samples { random_roster, request, timed_shift, with_clashes }

fn roster_of(hours: [Str]) -> Roster {
  Roster { shifts: hours.map(span => timed_shift("2027-03-09 {span}")), volunteers: [] }
}

test "shifts overlap if they share any time, but not if they only touch" {
  (when, is_shared) = each(
    ("2027-03-09 09:00-12:00", true),
    ("2027-03-09 11:59-14:00", true),
    ("2027-03-09 10:00-10:01", true),
    ("2027-03-09 12:00-14:00", false),
    ("2027-03-10 09:00-12:00", false),
    ("2028-03-09 09:00-12:00", false),
  )
  roster = Roster {
    shifts: [timed_shift("2027-03-09 09:00-12:00"), timed_shift(when)],
    volunteers: [],
  }

  expect check_overlap(roster, 0, 1) == is_shared and check_overlap(roster, 1, 0) == is_shared
}

test "a replacement may overlap a lone offer, but not one of several or a shift that's kept" {
  roster = roster_of(["9:00-12:00", "14:00-16:00", "11:00-13:00", "15:00-17:00", "13:00-14:00"])
  ann = request("Ann", [0], [2, 3, 4])
  expect open_shifts(roster, ann) == [2, 3, 4]
  expect open_shifts(roster, Volunteer { ..ann, works: [0] }) == [2, 3, 4]
  expect open_shifts(roster, Volunteer { ..ann, works: [0, 1] }) == [2, 4]
  expect open_shifts(roster, Volunteer { ..ann, offers: [0, 1] }) == [4]
}

test "the clash that's named is the first in the file, and not in the person's lists or the day" {
  roster = roster_of(["11:00-12:00", "10:00-11:00", "9:00-10:00", "8:00-13:00"])
  ann = request("Ann", [2, 0], [3])
  expect first_clash(roster, Volunteer { ..ann, works: [1] }, 3) == 0
  expect first_clash(roster, Volunteer { ..ann, works: [2, 1, 0], offers: [0] }, 3) == 1
}

test "a long shift makes alternatives of all that it spans, unless it's ruled out itself" {
  roster = roster_of(["12:00-13:00", "9:00-10:00", "8:00-15:00", "15:00-16:00", "07:00-8:30"])
  ann = request("Ann", [4], [0, 1, 3, 2])
  expect shifts_by_group(roster, ann) == [[0, 1, 2], [3]]
  expect shifts_by_group(roster, Volunteer { ..ann, works: [4], offers: [] }) == [[0], [1], [3]]
}

test "the groups are those that a plain search finds" {
  seed = each(0..300)
  untimed = random_roster(seed, most_shifts: 25, most_volunteers: 10, most_offers: 3, leeway: 5)
  roster = with_clashes(untimed, seed, days: 1 + seed % 5)
  for person in roster.volunteers {
    remaining = person.accepts.filter(id => overlaps.may_take(roster, person, id))
    searched = remaining.map(id => overlaps.alternatives(roster, person, id).sorted())
    expect shifts_by_group(roster, person).map(group => group.sorted()).sorted()
      == Set.of(searched).keys().sorted()
  }
}
