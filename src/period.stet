// When a shift is. Times are as they're read on the food bank's clock, with no time zone.
import time

pub data Period { start: Moment, end: Moment } where start < end

const day_names: [Str; 7] = ["Mon", "Tue", "Wed", "Thu", "Fri", "Sat", "Sun"]

fn clock_text(moment: Moment) -> Text {
  clock = time.time_of_day(moment)
  "{clock.hour.zero_pad(2)}:{clock.minute.zero_pad(2)}"
}

// As in "Tue 9 Mar, 09:00-12:30".
pub fn Period.text(self) -> Text {
  date = time.date(@start)
  month = time.month_names[date.month - 1].first_bytes(3)
  "{day_names[date.weekday() - 1]} {date.day} {month}, {clock_text(@start)}-{clock_text(@end)}"
}

// What's wrong with a `when` line.
pub type Fault =
  | malformed                     // It isn't a real date, a start and a later end.
  | unclear_hour(time.TimeOfDay)  // It has a time such as 1:00, which may have been meant as 13:00.

pub fn Fault.message(self) -> Text {
  match self {
    :malformed =>
      `"when" needs a real date, a start and a later end, as in "when: 2027-03-09 09:00-12:30"`
    :unclear_hour(clock) => {
      (hour, minute) = (clock.hour, clock.minute.zero_pad(2))
      "the clock has 24 hours, so write {hour}:{minute} as {hour + 12}:{minute} if it's after "
        + "noon, or as 0{hour}:{minute} if it's before"
    }
  }
}

fn parse_number(digits: Str) -> Int { digits.parse_digits(10) else fail Fault.malformed }

// Reads "09:00" or "9:00", but not "1:00".
fn parse_clock(text: Str) -> time.TimeOfDay {
  (hour, some(minute)) = text.trim().cut(':') else fail Fault.malformed
  if hour.size > 2 or minute.size != 2 { fail Fault.malformed }
  clock = time.TimeOfDay.of(parse_number(hour), parse_number(minute), 0) else fail Fault.malformed
  if hour.size == 1 and 1 <= clock.hour <= 7 { fail Fault.unclear_hour(clock) }
  clock
}

// Reads "2027-03-09 09:00-12:30", or fails with its first Fault.
pub fn parse(text: Str) -> Period {
  (day, some(hours)) = text.cut(' ') else fail Fault.malformed
  dashed = hours.replace("–", "-")
  (from, some(until)) = dashed.cut('-') else fail Fault.malformed

  date = time.Date.parse(day) else fail Fault.malformed
  start = date.at(parse_clock(from))
  end = date.at(parse_clock(until))
  if start >= end { fail Fault.malformed }
  Period { start, end }
}
