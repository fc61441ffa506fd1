fn period(start: Str, end: Str) -> Period {
  Period {
    start: time.parse("{start}:00Z") else panic("not a time"),
    end: time.parse("{end}:00Z") else panic("not a time"),
  }
}

test "an hour may have one digit, and the dash may be an en dash or have spaces" {
  start = each("09:00", "9:00")
  dash = each("-", "–", " - ", " – ", " -", "– ")
  expect parse("2027-03-09 {start}{dash}12:30") == period("2027-03-09T09:00", "2027-03-09T12:30")
}

expect parse("2028-02-29 00:00-23:59") == period("2028-02-29T00:00", "2028-02-29T23:59")
expect parse("9999-12-31 0:00-0:01") == period("9999-12-31T00:00", "9999-12-31T00:01")

test "the date has to be a real one, written in full" {
  date = each([
    "2027-02-29", "2100-02-29", "2027-04-31", "2027-13-01", "2027-00-01", "2027-03-00", "2027-3-9",
    "27-03-09", "09-03-2027", "2027/03/09", "2027–03–09", "+027-03-09", "Tue 2027-03-09", "",
  ])
  expect parse("{date} 09:00-12:30") fails :malformed
}

test "a time has to be hours and minutes, from 00:00 to 23:59" {
  clock = each([
    "24:00", "12:60", "12", "12:", ":30", "12:3", "12:030", "012:30", "12.30", "1230", "12:30:00",
    "12:30pm", "+9:30", "9:+3", "12 :30", "12: 30", "１２:30", "",
  ])
  expect parse("2027-03-09 {clock}-23:59") fails :malformed
  expect parse("2027-03-09 00:00-{clock}") fails :malformed
}

test "there have to be just two times with one dash, and the second is later" {
  hours = each([
    "",
    "09:00",
    "09:00 12:30",
    "09:00 to 12:30",
    "09:00—12:30",
    "09:00−12:30",
    "09:00--12:30",
    "09:00-12:30-13:00",
    "09:00-12:30 # early",
    "12:00-12:00",
    "12:01-12:00",
    "22:00-00:00",
  ])
  expect parse("2027-03-09 {hours}") fails :malformed
}

expect parse("2027-03-09T09:00-12:30") fails :malformed

expect parse("2027-03-09 9:00 – 12:30").text() == "Tue 9 Mar, 09:00-12:30"
expect parse("2028-02-29 0:00-0:05").text() == "Tue 29 Feb, 00:00-00:05"
expect parse("1969-12-31 23:00-23:59").text() == "Wed 31 Dec, 23:00-23:59"
expect parse("0001-01-01 00:00-23:59").text() == "Mon 1 Jan, 00:00-23:59"
expect parse("9999-12-31 00:00-23:59").text() == "Fri 31 Dec, 00:00-23:59"
