// A parish that a test can draw, and a slow model of what's published for it. The model is written
// from README.md and NOTES.md, and shares no code with the program.
import sha256
import time { Date }
import uuid
import ./readers { Entry }

// Dates are drawn near the new year, Lady Day and Easter, so that they clash often.
pub type Year = Int where 2027 <= it <= 2028
pub type Offset = Int where -2 <= it <= 2
pub type Weekday = Int where 1 <= it <= 7
pub type Hour = Int where 0 <= it <= 23

pub type Days =
  | new_year(Offset)
  | new_year_2028(Offset)
  | lady_day(Offset)
  | easter(Offset)
  | every_week(Weekday, except: Season?)
  | every_week_in(Weekday, Season)
  | every_day_in(Season, except: Season?)
  | all_2027(first: Offset, last: Offset)  // Give or take a day or two at each end.

pub table Season | typed: Str {
  christmas      | "29 Dec to 3 Jan"
  turn           | "31 Dec to 1 Jan"
  pasch          | "Easter - 3 to Easter + 1"
  spring         | "29 Mar to Easter - 1"
}

// The highest is first.
pub table Rank | moves: Bool {
  great        | false
  principal    | true
  festival     | true
  sunday       | false
  memorial     | true
}

pub table Words | text: Str {
  plain         | "Tea"
  separators    | `a, b; c\n: d\`
  markup        | `<b>"Q&amp;A"</b> it's`
  long          | "聖🕯Bríd 聖🕯Bríd 聖🕯Bríd 聖🕯Bríd 聖🕯Bríd 聖🕯Bríd 聖🕯Bríd 聖🕯Bríd"
}

pub data Label { name: Words, note: Words?, has_id: Bool }
pub data Service { label: Label, hour: Hour, has_end: Bool, place: Words? }
pub data Observance { label: Label, days: Days, rank: Rank, is_listed: Bool, service: Service? }
pub data Scheduled { service: Service, days: Days, rank: Rank? }
pub type Observances = List<Observance> where it.size <= 10
pub type Services = List<Scheduled> where it.size <= 3

// It picks one of the observances, and two of the year's `busy_days`. If the observance is due on
// any of those, `on` picks from just them.
pub data Transfer { observance: u8, year: NearYear, on: u8, to: u8 }
pub type NearYear = Int where 2026 <= it <= 2029
pub type Transfers = List<Transfer> where it.size <= 6

pub data Parish {
  name: Words,
  place: Words?,
  observances: Observances,
  services: Services,
  transfers: Transfers,
}

const weekdays = ["Monday", "Tuesday", "Wednesday", "Thursday", "Friday", "Saturday", "Sunday"]

fn date_of(year: Int, month: Int, day: Int) -> Date {
  Date.of(year, month, day) else panic("that's a date")
}

fn shifted(date: Date, days: Int) -> Date { date.plus_days(days) else panic("that's a date") }

fn day_and_month(date: Date) -> Text { "{date.day} {time.month_names[date.month - 1]}" }

fn in_words(date: Date) -> Text {
  "{weekdays[date.weekday() - 1]} {day_and_month(date)} {date.year}"
}

// A reader takes a date with no year to be in the year of the day that it's under.
fn as_read_under(date: Date, heading: Date) -> Text {
  if date.year == heading.year { day_and_month(date) } else { typed_day(date) }
}

// Typing the file

// Each observance takes two lines, of which the second may be blank.
fn observance_line(index: Int) -> Int { 2 + Rank.all.size + Season.all.size + 2 * index }

fn Parish.service_line(self, index: Int) -> Int { observance_line(@observances.size) + index }

pub fn Parish.typed(self) -> Text {
  var lines: List<Text> = ["parish {@name.text} | id P | zone Asia/Tokyo{part("at", @place?.text)}"]
  for rank in Rank.all {
    lines.push("rank {rank.name}" + if rank.moves { " | moves" } else { "" })
  }

  for season in Season.all { lines.push("season {season.name} | from {season.typed}") }
  for i, it in @observances {
    listing = if it.is_listed { "" } else { " | unlisted" }
    label = it.label.typed("F{i}")
    lines.push("observance {label} | {it.days.typed()} | rank {it.rank.name}{listing}")
    lines.push(if it.service is some(service) { "  {service.typed("Mass")}" } else { "" })
  }

  for i, it in @services {
    lines.push("{it.service.typed("S{i}")} | {it.days.typed()}{part("rank", it.rank?.name)}")
  }

  for it in @requests() {
    (on, to) = (typed_day(it.due.date), typed_day(it.to))
    lines.push("transfer {@name_of(it.due.index).upper_ascii()} | on {on} | to {to}")
  }

  lines.join("\n")
}

fn typed_day(date: Date) -> Text { "{day_and_month(date)} {date.year}" }

fn Parish.name_of(self, index: Size) -> Text { @observances[index].label.title("F{index}") }

// A `transfer` line, as it's typed.
data Request { line: Int, due: Due, to: Date }

fn busy_days(year: Int) -> List<Date> {
  date_of(year, 1, 1).through(date_of(year, 12, 31)).filter(date => {
    is_in(:christmas, date) or (date.month == 3 and date.day >= 25) or is_in(:pasch, date)
  })
}

fn pick(dates: [Date], drawn: u8) -> Date { dates[Int(drawn) % dates.size] }

fn Parish.requests(self) -> List<Request> {
  var requests = List<Request>()
  if @observances.is_empty() { return requests }
  for i, it in @transfers {
    index = Int(it.observance) % @observances.size
    busy = busy_days(it.year)
    due = busy.filter(date => @observances[index].days.has(date))
    date = pick(if due.is_empty() { busy } else { due }, it.on)
    to = pick(busy.filter(other => other != date), it.to)
    requests.push(Request { line: @service_line(@services.size + i), due: Due { index, date }, to })
  }

  requests
}

fn part(word: Str, value: Str?) -> Text {
  if value is some(it) { " | {word} {it}" } else { "" }
}

// A tag keeps the names of different lines apart.
fn Label.title(self, tag: Str) -> Text { "{tag} {@name.text}" }

fn Label.typed(self, tag: Str) -> Text {
  @title(tag) + part("note", @note?.text) + if @has_id { " | id {tag}" } else { "" }
}

fn Label.id(self, tag: Str) -> Text {
  (if @has_id { copy tag } else { @title(tag) }).lower_ascii()
}

// A service with an end lasts two hours, so a late one ends the next day.
fn Service.times(self) -> Text {
  "{@hour.zero_pad(2)}:15" + if @has_end { "–{((@hour + 2) % 24).zero_pad(2)}:15" } else { "" }
}

fn Service.typed(self, tag: Str) -> Text {
  "service {@label.typed(tag)} | {@times()}{part("at", @place?.text)}"
}

fn Days.typed(self) -> Text {
  match self {
    :new_year(offset) => "on 1 Jan {signed(offset)}"
    :new_year_2028(offset) => "on 1 Jan 2028 {signed(offset)}"
    :lady_day(offset) => "on {27 + offset} Mar"
    :easter(offset) => "on Easter {signed(offset)}"
    :every_week(day, except) => "every {weekdays[day - 1]}{part("except", except?.name)}"
    :every_week_in(day, season) => "every {weekdays[day - 1]} | in {season.name}"
    :every_day_in(season, except) => "every day | in {season.name}{part("except", except?.name)}"
    :all_2027(first, last) =>
      "every day | in 1 Jan 2027 {signed(first)} to 31 Dec 2027 {signed(last)}"
  }
}

fn signed(offset: Int) -> Text {
  if offset < 0 { "- {-offset}" } else { "+ {offset}" }
}

// The days that a line is due

fn days_after_easter(date: Date) -> Int {
  (month, day) = [(4, 5), (3, 28), (4, 16), (4, 1)][date.year - 2026]
  time.days_between(date_of(date.year, month, day), date)
}

fn is_in(season: Season?, date: Date) -> Bool {
  day = (date.month, date.day)
  match season {
    none => false
    some(:christmas) => day >= (12, 29) or day <= (1, 3)
    some(:turn) => day == (12, 31) or day == (1, 1)
    some(:pasch) => -3 <= days_after_easter(date) <= 1
    some(:spring) => day >= (3, 29) and days_after_easter(date) < 0
  }
}

fn Days.has(self, date: Date) -> Bool {
  match self {
    :new_year(offset) => shifted(date, -offset).day_of_year() == 1
    :new_year_2028(offset) => shifted(date, -offset) == date_of(2028, 1, 1)
    :lady_day(offset) => date.month == 3 and date.day == 27 + offset
    :easter(offset) => days_after_easter(date) == offset
    :every_week(day, except) => date.weekday() == day and not is_in(except, date)
    :every_week_in(day, season) => date.weekday() == day and is_in(season, date)
    :every_day_in(season, except) => is_in(season, date) and not is_in(except, date)
    :all_2027(first, last) =>
      shifted(date, -first).year >= 2027 and shifted(date, -last).year <= 2027
  }
}

// Subscribers hold identifiers that were made this way, so it can never change.
fn Days.identifier(self, observance_id: Str, service_id: Str, due: Date) -> Text {
  occasion = match self {
    :new_year(offset) | :new_year_2028(offset) => "{shifted(due, -offset).year}"
    :lady_day(_) | :easter(_) => "{due.year}"
    else => "{due}"
  }

  "{uuid.of_version(8, sha256.sha256("p\n{observance_id}\n{service_id}\n{occasion}"))}"
}

// Who has each day

// An observance, by its position in the file, on one day that it's due.
data Due { index: Size, date: Date }

fn Parish.due_on(self, date: Date) -> List<Due> {
  var due = List<Due>()
  for index, observance in @observances {
    if observance.days.has(date) { due.push(Due { index, date }) }
  }

  due
}

// `left_waiting` has the earliest line that's waiting as a day ends, if any is. `asked` has the
// `transfer` lines that count.
data Walk {
  asked: Map<Due, Request>,
  holders: Map<Date, Due> = Map(),
  left_waiting: Map<Date, Int> = Map(),
}

fn Walk.is_carried_out(self, request: Request) -> Bool {
  @asked.get(request.due) == request and @holders.get(request.to) == request.due
}

// Passes over other years' lines that can't be carried out, one at a time.
fn Parish.walk(self, year: Year) -> Walk {
  var asked = Map<Due, Request>()
  for it in @requests() {
    is_due = @observances[it.due.index].days.has(it.due.date)
    if is_due and (it.to.year - year).abs() <= 1 and not asked.has(it.due) { asked[it.due] = it }
  }

  loop {
    walk = @walk_with(asked, year)
    failed = asked.values().first_where(it => it.to.year != year and not walk.is_carried_out(it))
    asked.retain((_, it) => it != failed)
    if failed is none { return walk }
  }
}

// Walks through three years, and gives each day to the best of those who are due or still waiting,
// unless a line asks for it for a higher rank.
fn Parish.walk_with(self, asked: Map<Due, Request>, year: Year) -> Walk {
  var walk = Walk { asked }, waiting = List<Due>()
  requests = asked.values().sorted_by(it => (@rank_of(it.due), it.line))
  for date in date_of(year - 1, 1, 1).through(date_of(year + 1, 12, 31)) {
    waiting.append(@due_on(date).filter(it => not asked.has(it)))
    best = waiting.find_min_by(it => (@rank_of(it), it.date != date))
    if requests.first_where(it => it.to == date) is some(request)
        and waiting.all(it => @rank_of(it) > @rank_of(request.due)) {
      walk.holders[date] = request.due
    } else if best is some(at) {
      walk.holders[date] = waiting.remove(at)
    }

    waiting.retain(it => @observances[it.index].rank.moves)
    if waiting.min_by(it => it.index) is some(first) {
      walk.left_waiting[date] = observance_line(first.index)
    }
  }

  walk
}

fn Parish.rank_of(self, due: Due) -> Int { Int(@observances[due.index].rank) }

pub fn Parish.refused_transfers(self, year: Year) -> List<Int> {
  own = @requests().filter(it => it.to.year == year)
  if own.is_empty() { return [] }
  walk = @walk(year)
  own.filter(it => not walk.is_carried_out(it)).map(it => it.line)
}

// As its keeper might mend it, until neither year has a `transfer` line that's refused.
pub fn Parish.mended(self) -> Parish {
  var parish = copy self
  while (parish.refused_transfers(2027) + parish.refused_transfers(2028)).last() is some(line) {
    _ = parish.transfers.remove(line - @service_line(@services.size))
  }

  parish
}

// The line that's named, if the year is refused as too full for its transfers.
pub fn Parish.too_full(self, year: Year) -> Int? {
  left_waiting = @walk(year).left_waiting
  days = date_of(year, 1, 1).through(date_of(year, 12, 31))
  if days.all(date => left_waiting.has(date)) {
    left_waiting.get(date_of(year, 12, 31))
  } else {
    none
  }
}

pub fn Parish.keeps_its_day(self, index: Size, year: Year) -> Bool {
  @walk(year).holders.any((date, due) => date.year == year and due == Due { index, date })
}

// What's published

// An event, as the calendar and as the monthly list show it. An observance's hour is -1.
pub data Listed { hour: Int, entry: Entry, item: Text }

// `explained` has the opening of each of the note's entries about a loss, after its heading's date.
pub data Published { events: List<Listed> = [], explained: List<Text> = [], not_due: List<Text> }

pub fn Parish.published(self, year: Year) -> Published {
  walk = @walk(year)
  holders = walk.holders
  var published = Published { explained: @lost_days(walk, year), not_due: @not_due(holders, year) }

  for date in date_of(year, 1, 1).through(date_of(year, 12, 31)) {
    holder = holders.get(date)
    var events: List<Listed> = if holder is some(due) { @events_of(due, date) } else { [] }
    for i, it in @services {
      if not it.days.has(date) { continue }
      if it.rank is some(rank)
          and holder is some(due)
          and Int(@observances[due.index].rank) < Int(rank)
          and @observances[due.index].service is not none {
        service = "{it.service.label.title("S{i}")} at {it.service.times()}"
        source = "({rank.name}, line {@service_line(i)})"
        reason = "It's replaced by the services of {@describe_holder(due, date)}, because"
        published.explained.push("{in_words(date)}: {service} {source} is not held. {reason}")
      } else {
        id = it.days.identifier("", it.service.label.id("S{i}"), date)
        events.push(@service_event(it.service, "S{i}", id, date, []))
      }
    }

    published.events.append(events.sorted_by(event => event.hour))
  }

  published
}

fn Parish.describe(self, due: Due) -> Text {
  it = @observances[due.index]
  "{it.label.title("F{due.index}")} ({it.rank.name}, line {observance_line(due.index)})"
}

fn Parish.describe_holder(self, due: Due, date: Date) -> Text {
  if due.date == date { return @describe(due) }
  "{@describe(due)}, transferred from {as_read_under(due.date, date)}"
}

fn Parish.lost_days(self, walk: Walk, year: Year) -> List<Text> {
  kept_on = Map.of_pairs(walk.holders.map((date, due) => (due, date)))
  var explained = List<Text>()
  for date in date_of(year - 1, 1, 1).through(date_of(year, 12, 31)) {
    for due in @due_on(date) {
      kept = kept_on.get(due)
      if kept == date or (date.year != year and kept?.year != year) { continue }
      fate = if kept is some(day) {
        "is transferred to {in_words(day)}"
      } else if @observances[due.index].rank.moves {
        "is not kept, since no day is free for it up to the end of {year + 1}"
      } else {
        "is not kept, since its rank doesn't move"
      }

      reason = if walk.asked.get(due) is some(request) {
        "Line {request.line} asks for it."
      } else {
        holder = walk.holders.get(date) else panic("it lost to somebody")
        "The day goes to {@describe_holder(holder, date)}, because"
      }

      explained.push("{in_words(date)}: {@describe(due)} {fate}. {reason}")
    }
  }

  explained
}

fn Parish.not_due(self, holders: Map<Date, Due>, year: Year) -> List<Text> {
  days = date_of(year, 1, 1).through(date_of(year, 12, 31))
  var lines = List<Text>()
  for i, it in @observances {
    if not days.any(date => it.days.has(date) or holders.get(date)?.index == i) {
      lines.push("Not due in {year}: {it.label.title("F{i}")} (line {observance_line(i)})")
    }
  }

  for i, it in @services {
    if not days.any(date => it.days.has(date)) {
      lines.push("Not due in {year}: {it.service.label.title("S{i}")} (line {@service_line(i)})")
    }
  }

  for it in @requests().filter(it => it.to.year != year) {
    name = @name_of(it.due.index).upper_ascii()
    lines.push("Not due in {year}: transfer {name} (line {it.line})")
  }

  lines
}

fn Parish.events_of(self, due: Due, date: Date) -> List<Listed> {
  it = @observances[due.index]
  (name, id) = (it.label.title("F{due.index}"), it.label.id("F{due.index}"))
  var events = List<Listed>(), details = List<Text>(), item = "{date} {name}"
  if due.date != date {
    details.push("Transferred from {in_words(due.date)}")
    item.add(" Transferred from {as_read_under(due.date, date)}")
  }

  if it.service is some(service) {
    service_id = it.days.identifier(id, service.label.id("Mass"), due.date)
    events.push(@service_event(service, "Mass", service_id, date, [name] + details))
  }

  if it.is_listed {
    if it.label.note is some(note) { item.add(" {note.text}") }
    entry = Entry {
      id: it.days.identifier(id, "", due.date),
      start: "{date}".replace("-", ""),
      end: "{shifted(date, 1)}".replace("-", ""),
      name,
      place: none,
      description: description(details, it.label.note),
    }

    events.push(Listed { hour: -1, entry, item })
  }

  events
}

fn Parish.service_event(
  self,
  it: Service,
  tag: Str,
  id: Str,
  date: Date,
  details: [Text],
) -> Listed {
  // Tokyo is nine hours ahead of UTC all year.
  start = date.start_of_day() + 1h * (it.hour - 9) + 15m
  entry = Entry {
    id,
    start: in_utc(start),
    end: in_utc(start + if it.has_end { 2h } else { 1h }),
    name: it.label.title(tag),
    place: (it.place else @place).map(place => copy place.text),
    description: description(details, it.label.note),
  }

  var item = "{date} {it.times()} {entry.name}"
  if it.place is some(place) and it.place != @place { item.add(" At {place.text}") }
  if it.label.note is some(note) { item.add(" {note.text}") }
  Listed { hour: it.hour, entry, item }
}

fn in_utc(moment: Moment) -> Text { "{moment}"[..19].replace("-", "").replace(":", "") + "Z" }

fn description(details: [Text], note: Words?) -> Text? {
  var lines = copy details
  if note is some(words) { lines.push(words.text) }
  if lines.is_empty() { none } else { lines.join("\n") }
}
