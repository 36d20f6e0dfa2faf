import tzdata
import ./phrases

// London's clocks go forward at 01:00 on 28 March 2027, which is Easter, and back on 31 October.
fn in_utc(date: Str, times: Str) -> Text {
  london = tzdata.load("Europe/London") else panic("that's a zone")
  day = Date.parse(date) else panic("that's a date")
  (start, end) = start_and_end(london, day, phrases.read_times(times))
  "{zone.format("%d %H:%M", start)} to {zone.format("%d %H:%M", end)}"
}

test "a service follows the parish's clock through the year" {
  expect in_utc("2027-03-21", "10:30") == "21 10:30 to 21 11:30"
  expect in_utc("2027-03-28", "10:30-11:45") == "28 09:30 to 28 10:45"
}

test "a vigil runs past midnight, and past a change of the clocks" {
  expect in_utc("2027-12-24", "23:30-00:45") == "24 23:30 to 25 00:45"
  expect in_utc("2027-03-27", "23:00-03:00") == "27 23:00 to 28 02:00"
}

test "a start that's skipped is put forward, and one that comes twice is the first" {
  expect in_utc("2027-03-28", "01:30-02:15") == "28 01:30 to 28 02:15"
  expect in_utc("2027-10-31", "01:30") == "31 00:30 to 31 01:30"
}
