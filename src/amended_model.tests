// A few days around a new year, with `cancel` and `change` lines that a test can draw, and a slow
// model of what's published. It's written from README.md and NOTES.md, and shares no code with the
// program. The settling of whole years is in model.tests.
import time { Date }
import ./readers { Entry }

pub type Day = Int where 0 <= it <= 5  // From 29 December 2027 to 3 January 2028.
pub type Name = mass | vespers
pub type Place = church | hall
pub type Hours = Int where 1 <= it <= 2

pub table Start | hour: Int {
  midnight      | 0
  morning       | 10
  late          | 23
}

pub data Times { start: Start, hours: Hours? }

// It's held on all six days, unless it's ranked and the feast replaces it.
pub data Service { name: Name, times: Times, place: Place, is_ranked: Bool, has_note: Bool }

// `to` is a day of the same year, counted from the first of its three.
pub data Change { times: Times?, place: Place?, to: DayOfYear? }
pub type DayOfYear = Int where 0 <= it <= 2

// A line takes its name, and any `usually` or `id`, from one of the services.
pub data Line {
  service: u8,
  has_usually: Bool,
  has_id: Bool,
  day: Day,
  other_end: Day?,
  change: Change?,
  has_note: Bool,
}

pub type Services = List<Service> where 1 <= it.size <= 3
pub type Lines = List<Line> where it.size <= 4

// The feast is due on `feast_day`, and is transferred to the next, with its own service.
pub data Parish { feast_day: FeastDay, own: Service, services: Services, lines: Lines }
pub type FeastDay = Int where 0 <= it <= 4

fn date_of(day: Int) -> Date {
  if day < 3 {
    Date { year: 2027, month: 12, day: 29 + day }
  } else {
    Date { year: 2028, month: 1, day: day - 2 }
  }
}

fn weekday_and_day(day: Int) -> Text {
  weekday = ["Wednesday", "Thursday", "Friday", "Saturday", "Sunday", "Monday"][day]
  "{weekday} {day_and_month(day)}"
}

fn day_and_month(day: Int) -> Text {
  "{date_of(day).day} {if day < 3 { "December" } else { "January" }}"
}

fn in_words(day: Int) -> Text { "{weekday_and_day(day)} {date_of(day).year}" }

fn typed_day(day: Int) -> Text { "{day_and_month(day)} {date_of(day).year}" }

fn Start.text(self) -> Text { "{@hour.zero_pad(2)}:00" }

fn Times.text(self) -> Text {
  hours = @hours else return @start.text()
  "{@start.text()}–{((@start.hour + hours) % 24).zero_pad(2)}:00"
}

// Typing the file

// The feast's own service is the first, on line 6.
fn Parish.all_services(self) -> List<Service> { [copy @own] + @services }

fn Parish.line_number(self, index: Size) -> Int { 7 + @services.size + index }

fn Parish.target(self, line: Line) -> Size { Int(line.service) % (@services.size + 1) }

fn Line.first(self) -> Int { min(@day, @other_end else @day) }

fn Line.last(self) -> Int { max(@day, @other_end else @day) }

// Only an `on` line can have a `to`.
fn Line.to(self) -> Int? {
  if @other_end is none { @day / 3 * 3 + (try @change?.to) } else { none }
}

// A change needs to give something.
fn Line.gives_note(self) -> Bool {
  @has_note or (@change is some(it) and it.times is none and it.place is none and @to() is none)
}

fn Parish.opening(self, line: Line) -> Text {
  name = @all_services()[@target(line)].name.name.upper_ascii()
  "{if line.change is none { "cancel" } else { "change" }} {name}"
}

pub fn Parish.typed(self) -> Text {
  var typed = """
    parish P | id p | zone UTC | at church
    rank Feast | moves
    rank Daily
    observance Great | on {typed_day(@feast_day)} | rank Feast | unlisted
    observance Saint | on {typed_day(@feast_day)} | rank Feast | unlisted
    """

  for i, it in @all_services() {
    typed.add(if i == 0 { "\n  " } else { "\n" })
    typed.add("service {it.name.name} | id s{i} | {it.times.text()} | at {it.place.name}")
    if it.has_note { typed.add(" | note Own") }
    if i > 0 { typed.add(" | every day | in 29 Dec 2027 to 3 Jan 2028") }
    if i > 0 and it.is_ranked { typed.add(" | rank Daily") }
  }

  for line in @lines { typed.add("\n{@typed_line(line)}") }
  typed
}

fn Parish.typed_line(self, line: Line) -> Text {
  var parts: List<Text> = [@opening(line)]
  parts.push(
    if line.other_end is none {
      "on {typed_day(line.day)}"
    } else {
      "in {typed_day(line.first())} to {typed_day(line.last())}"
    }
  )

  if line.has_usually {
    parts.push("usually {@all_services()[@target(line)].times.start.text()}")
  }

  if line.has_id { parts.push("id S{@target(line)}") }
  if line.change?.times is some(times) { parts.push(times.text()) }
  if line.change?.place is some(place) { parts.push("at {place.name}") }
  if line.to() is some(day) { parts.push("to {typed_day(day)}") }
  if line.gives_note() { parts.push("note Added") }
  parts.join(" | ")
}

// Which services a line touches

// One of `all_services` on one day.
data Held { index: Size, day: Int, service: Service }

fn Parish.settled(self) -> List<Held> {
  var held = List<Held>()
  for day in 0..=5 {
    is_feast = day == @feast_day + 1
    for index, service in @all_services() {
      is_held = if index == 0 { is_feast } else { not (is_feast and service.is_ranked) }
      if is_held { held.push(Held { index, day, service }) }
    }
  }

  held.sorted_by(it => (it.day, it.service.times.start.hour, it.index))
}

fn Parish.settled_in(self, year: Int) -> List<Held> {
  @settled().filter(it => date_of(it.day).year == year)
}

fn Parish.touches(self, line: Line, held: Held) -> Bool {
  target = @all_services()[@target(line)]
  held.service.name == target.name
    and line.first() <= held.day <= line.last()
    and (not line.has_usually or held.service.times.start == target.times.start)
    and (not line.has_id or held.index == @target(line))
}

pub fn Parish.refused_lines(self, year: Int) -> List<Int> {
  var refused = List<Int>()
  for i, line in @lines {
    touched = @settled_in(year).filter(it => @touches(line, it))
    is_within_year = date_of(line.first()).year == year and date_of(line.last()).year == year
    if touched.any(one => touched.any(other => other != one and other.day == one.day))
        or touched.any(it => @lines[..i].any(earlier => @touches(earlier, it)))
        or (touched.is_empty() and is_within_year) {
      refused.push(@line_number(i))
    }
  }

  refused
}

pub fn Parish.without_refused_lines(self, year: Int) -> Parish {
  refused = @refused_lines(year)
  var lines = List<Line>()
  for i, line in @lines {
    if not refused.has(@line_number(i)) { lines.push(line) }
  }

  Parish { ..self, lines }
}

// What's published

// A service as it now is. `line` is the one that touched it.
data Now { was: Held, line: Line?, day: Int, times: Times, place: Place }

fn Parish.now(self, was: Held) -> Now {
  line = @lines.first_where(it => @touches(it, was))
  Now {
    was,
    line,
    day: line?.to() else was.day,
    times: line?.change?.times else was.service.times,
    place: line?.change?.place else was.service.place,
  }
}

fn Now.order(self) -> (Int, Int, Int) { (@day, @times.start.hour, @was.index) }

fn Now.is_cancelled(self) -> Bool { @line is some(it) and it.change is none }

fn Now.title(self) -> Text {
  "{if @is_cancelled() { "Cancelled: " } else { "" }}{@was.service.name.name}"
}

fn Now.remarks(self) -> List<Text> {
  was = @was.service
  var remarks = List<Text>()
  if (@day, @times.start, @times.hours else 1, @place)
      != (@was.day, was.times.start, was.times.hours else 1, was.place) {
    remarks.push("Changed from {in_words(@was.day)}, {was.times.start.text()}, {was.place.name}")
  }

  if was.has_note { remarks.push("Own") }
  if @line is some(it) and it.gives_note() { remarks.push("Added") }
  remarks
}

fn in_utc(day: Int, hour: Int) -> Text {
  "{date_of(day + hour / 24)}T{(hour % 24).zero_pad(2)}0000Z".replace("-", "")
}

// `ids` are those of the year's calendar without any of the lines, in its order.
pub fn Parish.entries(self, year: Int, ids: [Text]) -> List<Entry> {
  settled = @settled_in(year)
  settled.map(it => @now(it)).sorted_by(it => it.order()).map(it => {
    var lines = it.remarks()
    if it.was.index == 0 {
      lines.insert(0, "Saint\nTransferred from {in_words(@feast_day)}")
    }

    Entry {
      id: ids[settled.find(it.was) else panic("it came from there")],
      start: in_utc(it.day, it.times.start.hour),
      end: in_utc(it.day, it.times.start.hour + (it.times.hours else 1)),
      name: it.title(),
      place: it.place.name,
      description: if lines.is_empty() { none } else { lines.join("\n") },
      status: if it.is_cancelled() { "CANCELLED" } else { none },
    }
  })
}

// The items of December's list or January's, in no particular order.
pub fn Parish.items(self, year: Int) -> List<Text> {
  var items = List<Text>()
  for was in @settled_in(year) {
    it = @now(was)
    strike = if it.is_cancelled() { "~" } else { "" }
    var words = [it.times.text(), it.title()].map(word => "{strike}{word}{strike}")
    if it.place is :hall or it.place != was.service.place { words.push("At {it.place.name}") }
    items.push("{date_of(it.day)} {(words + it.remarks()).join(" ")}")
    if it.day != was.day {
      struck = "~{was.service.times.text()}~ ~{was.service.name.name}~"
      items.push("{date_of(was.day)} {struck} Moved to {weekday_and_day(it.day)}")
    }
  }

  items
}

// The note's entries after its clashes, but for the two observances.
pub fn Parish.noted(self, year: Int) -> List<Text> {
  var noted = List<Text>()
  for was in @settled_in(year) {
    i = @lines.find_where(it => @touches(it, was)) else continue
    service = "{was.service.name.name} at {was.service.times.start.text()}"
    outcome = if @lines[i].change is none { "cancelled" } else { "changed" }
    noted.push(
      "Changes in {year}: {weekday_and_day(was.day)}: {service} is {outcome} (line {@line_number(i)})"
    )
  }

  for i, line in @lines {
    if not @settled_in(year).any(it => @touches(line, it)) {
      noted.push("Not due in {year}: {@opening(line)} (line {@line_number(i)})")
    }
  }

  noted
}

// The openings of the note's entries for the services that start during another.
pub fn Parish.overlapping(self, year: Int) -> List<Text> {
  held =
    @settled().map(it => @now(it)).filter(it => not it.is_cancelled()).sorted_by(it => it.order())
  var openings = List<Text>()
  for i, it in held {
    is_overlapping = held[..i].any(other => {
      hours_later = 24 * (it.day - other.day) + it.times.start.hour - other.times.start.hour
      other.place == it.place and hours_later < (other.times.hours else 1)
    })

    if is_overlapping and date_of(it.day).year == year {
      openings.push(
        "{in_words(it.day)}: {it.title()} at {it.times.text()} (line {6 + it.was.index})"
      )
    }
  }

  openings
}
