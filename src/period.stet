// When a shift is. Times are as they're read on the food bank's clock, with no time zone.
import time

pub data Period { start: Moment, end: Moment } where start < end

const day_names: [Str; 7] = ["Mon", "Tue", "Wed", "Thu", "Fri", "Sat", "Sun"]

fn clock_text(moment: Moment) -> Text {
  clock = time.time_of_day(moment)
  "{clock.hour.zero_pad(2)}:{clock.minute.zero_pad(2)}"
}

// As in "Tue 9 Mar, 09:00-12:30".
pub fn Period.text(self) -> Text {
  date = time.date(@start)
  month = time.month_names[date.month - 1].first_bytes(3)
  "{day_names[date.weekday() - 1]} {date.day} {month}, {clock_text(@start)}-{clock_text(@end)}"
}

// A time such as 1:00, which may have been meant as 13:00.
pub data UnclearHour { hour: Int, minute: Int }

pub fn UnclearHour.advice(self) -> Text {
  minute = @minute.zero_pad(2)
  "the clock has 24 hours, so write {@hour}:{minute} as {@hour + 12}:{minute} if it's after noon, "
    + "or as 0{@hour}:{minute} if it's before"
}

// Reads "09:00" or "9:00", but fails for "1:00".
fn parse_clock(text: Str) -> time.TimeOfDay? {
  (hour, some(minute)) = text.trim().cut(':') else return none
  if hour.size > 2 or minute.size != 2 { return none }
  clock = try time.TimeOfDay.of(try hour.parse_digits(10), try minute.parse_digits(10), 0)
  if hour.size == 1 and 1 <= clock.hour <= 7 {
    fail UnclearHour { hour: clock.hour, minute: clock.minute }
  }

  clock
}

// Reads "2027-03-09 09:00-12:30".
pub fn parse(text: Str) -> Period? {
  (day, some(hours)) = text.cut(' ') else return none
  dashed = hours.replace("–", "-")
  (from, some(until)) = dashed.cut('-') else return none

  date = try time.Date.parse(day)
  start = date.at(try parse_clock(from))
  end = date.at(try parse_clock(until))
  if start < end { Period { start, end } } else { none }
}
