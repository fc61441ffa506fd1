// What the coordinator knows before any trade: the shifts, and who wants to trade them.
import ./period { Period }

// A position in Roster.shifts.
pub type ShiftId = Size

// A position in Roster.volunteers.
pub type VolunteerId = Size

pub data Shift {
  name: Text,
  places: Size,
  staffed: Size,  // The places that are filled now, also by people who aren't trading.
  minimum: Size,
  needs: List<Text> = [],  // Everyone who joins the shift must have all of these skills.
  when: Period? = none,
} where staffed <= places, minimum <= places

// Any shift that a volunteer accepts may replace any that they offer.
pub data Volunteer {
  name: Text,
  skills: List<Text> = [],
  works: List<ShiftId> = [],  // The shifts that they're on now. Their offers needn't be repeated.
  offers: List<ShiftId> = [],
  accepts: List<ShiftId> = [],
}

pub data Roster { title: Text = "Shift swaps", shifts: List<Shift>, volunteers: List<Volunteer> }

pub fn Shift.vacant(self) -> Size { @places - @staffed }

// How many people the shift can lose without going below its minimum.
pub fn Shift.spare(self) -> Size { max(@staffed - @minimum, 0) }

// How many people the shift needs to reach its minimum.
pub fn Shift.shortfall(self) -> Size { max(@minimum - @staffed, 0) }

pub fn Volunteer.is_qualified_for(self, shift: Shift) -> Bool {
  shift.needs.all(skill => @skills.has(skill))
}

// Every shift that a volunteer names exists, and nobody accepts one that they work or offer.
pub fn Roster.is_consistent(self) -> Bool {
  @volunteers.all(volunteer => {
    volunteer.offers.all(shift => shift < @shifts.size and not volunteer.accepts.has(shift))
      and volunteer.works.all(shift => shift < @shifts.size and not volunteer.accepts.has(shift))
      and volunteer.accepts.all(shift => shift < @shifts.size)
  })
}

// How many volunteers offer each shift.
pub fn Roster.offer_counts(self) -> List<Int> {
  var counts = List.filled(@shifts.size, 0)
  for volunteer in @volunteers {
    for shift in volunteer.offers { counts[shift] += 1 }
  }

  counts
}

// How many volunteers work each shift and don't offer it.
pub fn Roster.staying_counts(self) -> List<Int> {
  var counts = List.filled(@shifts.size, 0)
  for volunteer in @volunteers {
    for shift in volunteer.works {
      if not volunteer.offers.has(shift) { counts[shift] += 1 }
    }
  }

  counts
}
