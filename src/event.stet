// One entry of the calendar, and the words that readers get for it.
import time { Date }
import unicode
import uuid { Uuid }
import ./dates
import ./parish { Amendment, Label, Times }

pub data Event {
  id: Uuid,
  label: Label,
  date: Date,
  times: Times? = none,  // An observance has none, since it lasts all day.
  place: Text? = none,
  part_of: Text? = none,  // The name of the observance, for one of its own services.
  transferred_from: Date? = none,
  amended: Frozen<Amended>? = none,  // Few events have one, so it's kept apart.
}

// The line that touched a service, and how the service was before.
pub data Amended { by: Amendment, old_date: Date, old_times: Times, old_place: Text? }

pub fn Event.order(self) -> (Date, Int, Int) { (@date, @times?.start else -1, @label.line) }

// Where it came before any line touched it.
pub fn Event.old_order(self) -> (Date, Int, Int) {
  was = @amended else return @order()
  (was.old_date, was.old_times.start, @label.line)
}

pub fn Event.is_cancelled(self) -> Bool { @amended is some(it) and it.by.cancels() }

// The times of a service that isn't cancelled.
pub fn Event.held_times(self) -> Times? {
  if @is_cancelled() { none } else { @times }
}

pub fn Event.title(self) -> Text {
  if @is_cancelled() { "Cancelled: {@label.name}" } else { @label.name }
}

// Whether a `change` line has put it somewhere else. A place's capitals don't count.
pub fn Event.has_new_place(self) -> Bool {
  was = @amended else return false
  unicode.name_key(@place else "") != unicode.name_key(was.old_place else "")
}

// The words for readers, if its day, times or place aren't what they were.
pub fn Event.changed_from(self) -> Text? {
  was = try @amended
  times = try @times
  if @date == was.old_date
      and times.start == was.old_times.start
      and times.minutes() == was.old_times.minutes()
      and not @has_new_place() {
    return none
  }

  place = if was.old_place is some(it) { ", {it}" } else { "" }
  "Changed from {dates.in_words(was.old_date)}, {parish.clock_text(was.old_times.start)}{place}"
}
