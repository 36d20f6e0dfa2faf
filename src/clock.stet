// Turns the times on the parish's clock into moments.
import time { Date }
import zone { LocalTime, Zone }
import ./parish { Times }

pub fn start_and_end(parish_zone: Zone, date: Date, times: Times) -> (Moment, Moment) {
  wall_start = local_start(date, times)
  length = 1m * times.minutes()
  start = moment(parish_zone, wall_start)
  if times.end is none { return (start, start + length) }

  // A start that the clocks skip is put later, perhaps past the end. The service keeps its length.
  end = moment(parish_zone, wall_start.plus(length) else panic("a year is well before 9999"))
  (start, if end > start { end } else { start + length })
}

pub type ClockChange = back | forward

// The change of the clocks that repeats or skips a service's start, if there is one.
pub fn change_at_start(parish_zone: Zone, date: Date, times: Times) -> ClockChange? {
  match parish_zone.to_moment(local_start(date, times)) {
    :unique(_) => none
    :ambiguous(_, _) => :back
    :skipped(_, _) => :forward
  }
}

fn local_start(date: Date, times: Times) -> LocalTime {
  LocalTime { date, time: time.TimeOfDay.from_ms_since_midnight(times.start * 60_000) }
}

// As in RFC 5545 (3.3.5), a time that comes twice is the first, and one that's skipped is read by
// the clock as it was before the change.
fn moment(parish_zone: Zone, wall: LocalTime) -> Moment {
  match parish_zone.to_moment(wall) {
    :unique(only) => only
    :ambiguous(first, _) => first
    :skipped(_, later) => later
  }
}
