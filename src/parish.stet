// What a parish's file says, for every year.
import time { Date }
import zone
import ./schedule { Schedule, Span }

pub data Parish {
  name: Text,
  id: Text,
  zone: zone.Zone,
  place: Text? = none,     // Where a service is, unless it says otherwise.
  ranks: List<Rank> = [],  // The highest is first, and a rank is known by its position here.
  observances: List<Observance> = [],
  services: List<ScheduledService> = [],
  amendments: List<Amendment> = [],
  transfers: List<TransferLine> = [],
}

pub data Rank { name: Text, moves: Bool }

// `id` is what the line is known by from one run to the next. It's the name, unless one was typed.
pub data Label { line: Int, name: Text, id: Text, note: Text? = none }

// A feast or another named day. Its own services go wherever it goes.
pub data Observance {
  label: Label,
  schedule: Schedule,
  rank: Size,
  is_listed: Bool = true,
  services: List<Service> = [],
}

pub data Service { label: Label, times: Times, place: Text? = none }

// A service that belongs to no observance. Without a rank, it's never replaced.
pub data ScheduledService { service: Service, schedule: Schedule, rank: Size? = none }

// A `transfer` line. It's for the observance of its name that's due on `due`, before any clash.
pub data TransferLine { line: Int, name: Text, due: Date, to: Date }
  where to != due and to.year == due.year

// A `cancel` or `change` line. It's for the services of its name that are held on its days, and
// `usual_start` and `service_id` each narrow that choice.
pub data Amendment {
  line: Int,
  name: Text,
  days: Span,
  usual_start: ClockTime? = none,
  service_id: Text? = none,
  change: Change? = none,  // A `cancel` line has none.
  note: Text? = none,
}

// What it doesn't give stays as it was.
pub data Change { date: Date? = none, times: Times? = none, place: Text? = none }

pub fn Amendment.cancels(self) -> Bool { @change is none }

pub fn Amendment.outcome(self) -> Str {
  if @cancels() { "cancelled" } else { "changed" }
}

pub const minutes_per_day = 24 * 60

pub type ClockTime = Int where 0 <= it < minutes_per_day

// In minutes after midnight. If the end isn't after the start, it's on the next day.
pub data Times { start: ClockTime, end: ClockTime? = none }

// A service with no end is taken to last an hour.
pub fn Times.minutes(self) -> Int {
  claim 0 < result <= minutes_per_day

  end = @end else return 60
  if end > @start { end - @start } else { end + minutes_per_day - @start }
}

pub Times is Shown {
  fn text(self) -> Text {
    if @end is some(end) { "{clock_text(@start)}–{clock_text(end)}" } else { clock_text(@start) }
  }
}

pub fn clock_text(minutes: ClockTime) -> Text {
  "{(minutes / 60).zero_pad(2)}:{(minutes % 60).zero_pad(2)}"
}
