import time
import ./samples { line_numbers, mistakes_in }

const heading = "parish St Anne's | id stannes.example | zone Europe/London\n"

test "every kind of line is read" {
  parish = read(
    heading + """
      # A comment, and then a blank line.

      rank Principal Feast | moves
      rank Sunday
      season Summer | from 1 Jun to 31 Aug
      observance Christmas Day | on 25 Dec | rank principal feast | note All welcome
        service Eucharist | 10:00-11:15 | at The Hall
      service Evensong | 18:00 | every Sunday | in summer | except 1 Aug to 7 Aug, Easter + 49 | rank Sunday | id Late
      """
  )

  expect parish.name == "St Anne's"
  expect parish.ranks
    == [Rank { name: "Principal Feast", moves: true }, Rank { name: "Sunday", moves: false }]

  christmas = parish.observances[0]
  expect christmas.label
    == Label { line: 7, name: "Christmas Day", id: "christmas day", note: "All welcome" }
  expect christmas.rank == 0 and christmas.services.size == 1
  expect christmas.services[0].place == "The Hall"

  evensong = parish.services[0]
  expect evensong.rank == 1 and evensong.service.label.id == "late"
  expect evensong.schedule.within == [phrases.read_season("1 Jun to 31 Aug")]
  expect evensong.schedule.except.size == 2
}

test "a file saved on Windows is read" {
  expect read("\u{feff}{heading}rank A\n".replace("\n", "\r\n")).ranks[0].name == "A"
}

test "a line isn't lost in the comment above it, when another kind of break ends that" {
  line_break = each("\r", "\u{2028}")
  expect mistakes_in("{heading}# Weekly{line_break}service Mass | every Sunday | 9:00")[0]
    .starts_with("2: it holds an unusual line break")
}

test "whichever break ends a line, the file is read as it looks or refused at that line" {
  lines = [
    "# Ours",
    "parish A | id a | zone UTC | at Church",
    "rank A",
    "rank B",
    "# Feasts",
    "observance C | on 1 May | rank A | note D",
    "# Services",
    "  service E | 9:00",
  ]

  // These are all the breaks that Unicode has.
  line_break = each("\n", "\r\n", "\r", "\u{b}", "\u{c}", "\u{85}", "\u{2028}", "\u{2029}")
  at = each(1..lines.size)
  found = read(lines[..at].join("\n") + line_break + lines[at..].join("\n")) catch e {
    expect not line_break.has('\n') and e.lines.map(it => it.line) == [at]
    return
  }

  meant = read(lines.join("\n"))
  expect found.place == meant.place and found.ranks == meant.ranks
  expect found.observances == meant.observances
}

test "the file begins with the parish" {
  expect mistakes_in(each("", "rank A")) == ["1: {parish_line_is_first}"]
  expect mistakes_in("\nparish A | zone UTC")
    == ["2: \"id\" is missing, as in | id stannes.example"]
  expect mistakes_in("parish A | id a | zone London")[0]
    .starts_with("1: \"London\" isn't a time zone")
}

test "a zone that's only the name of winter time is refused" {
  name = each("GMT", "EST", "MST", "Etc/GMT+1")
  expect mistakes_in("parish A | id a | zone {name}")[0].starts_with("1: \"{name}\" ")
}

test "whatever a place calls its time, that name keeps the place's clock or is refused" {
  january = time.Date { year: 2028, month: 1, day: 15 }.start_of_day()
  seasons = [january, january + 24h * 182]
  for place in tzdata.names().filter(name => name.has('/') and not name.starts_with("Etc/")) {
    expect mistakes_in("parish A | id a | zone {place}").is_empty()
    clock = tzdata.load(place) else panic("it was listed")
    for name in [copy place] + seasons.map(moment => clock.format("%Z", moment)) {
      named = read("parish A | id a | zone {name}") catch _ { continue }
      for moment in seasons {
        expect (place, name, named.zone.format("%R", moment))
          == (place, name, clock.format("%R", moment))
      }
    }
  }
}

test "each mistake is reported with its line" {
  expect mistakes_in(
    heading + """
      rank Feast
      rank FEAST
        service Mass | 9:00
      season Easter | from Easter to Easter + 49
      season Lent | from Easter - 46
      observance A | on 1 May | rank Fest
        service Mass | 9:00
        service Mass | 9:00 | on 2 May
      service Mass | 9:00
      service Mass | every Sunday
      service Mass | every Sunday | 9:00 | in Lnet
      servise Mass
      parish B
      """
  ).join("\n") == """
    3: there's already a rank "FEAST"
    5: a season's name can't have a comma in it, or be a date, as "Easter" is
    6: a season needs an end, as in | from 1 Jun to 31 Aug
    7: no rank above is called "Fest"
    9: "on" doesn't belong on this line, which can have: time, at, note, id
    10: it needs either a date, as in | on 25 Dec, or days, as in | every Sunday
    11: "time" is missing, as in | 10:30
    12: no season above is called "Lnet", and "Lnet" isn't a date like 25 Dec, Easter + 49, Sunday after 6 Jan or last Sunday of Oct
    13: a line has to begin with rank, season, observance, service, cancel, change or transfer
    14: a file has only one parish line
    """
}

test "an indented service needs an observance right above it" {
  lines = "rank A\nobservance B | on 1 May | rank A\nrank C\n\tservice Mass | 9:00"
  expect mistakes_in(heading + lines)
    == ["5: only a service can be indented, and only under its observance"]
}

test "the services of an observance that's commented out don't go to the one above" {
  expect mistakes_in(
    heading + """
      rank A
      observance Easter Day | on Easter | rank A
      # observance Ascension Day | on Easter + 39 | rank A
        service Sung Eucharist | 19:30
      """
  ) == ["5: the observance on line 4 is commented out, so comment this out too, or move it"]
}

table Marking | prefix: Str {
  kept        | ""
  remarked    | "# observance of the day, by custom\n\n"
  hashed      | "#"
  spaced      | " ## "
}

fn Marking.is_comment(self) -> Bool { self is :hashed | :spaced }

data MarkedFeast { marking: Marking, services: List<Marking> }

test "commenting lines out never gives a service to another observance" (
  feasts: List<MarkedFeast>,
) {
  var typed = "{heading}rank A\n", kept = List<Text>(), orphan_count = 0
  for i, feast in feasts {
    typed.add("{feast.marking.prefix}Observance F{i} | on 1 May | rank A\n")
    for service in feast.services {
      typed.add("{service.prefix}  service S{i} | 9:00\n")
      if service.is_comment() { continue }
      if feast.marking.is_comment() { orphan_count += 1 } else { kept.push("F{i} S{i}") }
    }
  }

  expect mistakes_in(typed).size == orphan_count
  if orphan_count == 0 {
    expect kept == read(typed).observances.flat_map(feast => {
      feast.services.map(service => "{feast.label.name} {service.label.name}")
    })
  }
}

// An indented service that's typed under one of these is meant for it.
table Heading | typed: Str {
  observance  | "Observance F | on 1 May | rank A"
  cancel      | "cancel D | on 1 May 2027"
  change      | "CHANGE\u{a0}D|on 1 May 2027|11:00"
  transfer    | "transfer F | on 1 May 2027 | to 2 May 2027"
}

// None of these comes between a service and its heading.
table Aside   | typed: Str {
  blank       | ""
  remark      | "# change this next year"
  indented    | "  # cancel, transfer or keep?"
  table_head  | "# changes | by whom"
  own_service | "#  service Vespers | 16:00"
  service     | "# service Vespers | on 1 May | 16:00 | note cancel if wet"
}

type DrawnLine = heading(Heading, Marking) | aside(Aside) | service

test "an indented service belongs to the heading that it's typed under, or else it's refused" (
  drawn: List<DrawnLine>,
) {
  var typed = "{heading}rank A\nobservance First | on 2 May | rank A\n", owner: Int? = 3
  var kept = List<(Int, Int)>(), refused = List<Int>()
  for line in drawn {
    match line {
      :heading(kind, marking) => {
        typed.add("{marking.prefix}{kind.typed}\n")
        owner = if kind is :observance and not marking.is_comment() {
          typed.count("\n")
        } else {
          none
        }
      }
      :aside(aside) => typed.add("{aside.typed}\n")
      :service => {
        typed.add("  service S | 9:00\n")
        number = typed.count("\n")
        if owner is some(it) { kept.push((it, number)) } else { refused.push(number) }
      }
    }
  }

  expect line_numbers(mistakes_in(typed)) == refused
  if refused.is_empty() {
    expect kept == read(typed).observances.flat_map(feast => {
      feast.services.map(service => (feast.label.line, service.label.line))
    })
  }
}

test "a line in another encoding is refused" {
  expect mistakes_in(concat([heading, "rank F", [0xe9], "ile"]))
    == ["2: it isn't UTF-8, so save the file again as UTF-8"]
}

test "a part that would go unread is refused on every kind of line" {
  line = each(
    "rank B",
    "season Lent | from Easter - 46 to Easter - 1",
    "observance B | on 1 May | rank A",
    "service B | on 1 May | 9:00",
    "cancel B | on 1 May 2027",
    "change B | on 1 May 2027 | 9:00",
    "transfer B | on 1 May 2027 | to 2 May 2027",
  )

  expect mistakes_in("{heading}rank A\n{line}").is_empty()
  expect mistakes_in("{heading}rank A\n{line} | exept 1 May")[0].starts_with("3: \"exept\" doesn't")
  expect mistakes_in("{heading.trim()} | note Hello")[0].starts_with("1: \"note\" doesn't belong")
}

test "a line that could be read two ways is refused" {
  expect mistakes_in(
    heading + """
      rank A
      season Summer | from 1 Jun to 31 Aug
      season SUMMER | from 1 Jul to 31 Aug
      season June, July | from 1 Jun to 31 Jul
      observance B | on 1 May | every Sunday | rank A
      observance C | on 1 May | rank A
        observance D | 9:00
      """
  ).join("\n") == """
    4: there's already a season "SUMMER"
    5: a season's name can't have a comma in it, or be a date, as "Easter" is
    6: it needs either a date, as in | on 25 Dec, or days, as in | every Sunday
    8: only a service can be indented, and only under its observance
    """
}

// Every way to type the day that's this many after Easter.
fn easter_spellings(days: Int) -> List<Text> {
  weekday = ["Sun", "Mon", "Tue", "Wed", "Thu", "Fri", "Sat"][days.floor_mod(7)]
  (sign, side) = if days < 0 { ("-", "before") } else { ("+", "after") }
  var spellings: List<Text> = [
    "Easter {sign} {days.abs()}",
    "{days.abs() / 7 + 1} {weekday} on or {side} Easter",
    if days == 0 { "Easter" } else { "{days.abs().ceil_div(7)} {weekday} {side} Easter" },
  ]

  if days.abs() <= 3 { spellings.push("{weekday} nearest Easter") }
  spellings
}

// These are the places where a run of days can be typed.
fn lines_with_run(run: Str) -> Text {
  """
    {heading}season Run | from {run}
    service A | every day | 9:00 | except 1 Jan, {run}
    service B | every day | 9:00 | in {run}
    """
}

// `first` and `last` are counted from Easter, which is on 16 April in 2028.
fn check_run_from_easter(first: Int, last: Int) {
  easter = time.Date { year: 2028, month: 4, day: 16 }
  year = schedule.whole_years(2028, 2028)
  meant = year.first.through(year.last).filter(date => {
    day = time.days_between(easter, date)
    if first <= last { first <= day <= last } else { day >= first or day <= last }
  })

  for start in easter_spellings(first) {
    for end in easter_spellings(last) {
      typed = lines_with_run("{start} to {end}")
      if last < first <= 0 {
        expect mistakes_in(typed).count(it => it.contains("may be the wrong way round")) == 3
      } else {
        expect read(typed).services[1].schedule.occurrences(year).map(it => it.date) == meant
      }
    }
  }
}

type NearEaster = Int where -70 <= it <= 70

test "a run that's counted from Easter only goes into the next year if it begins after Easter Day" (
  first: NearEaster,
  last: NearEaster,
) {
  set_time_limit(120s)
  check_run_from_easter(first, last)
}

test "a run with both ends within a day of Easter goes into the next year only if it begins after it" {
  check_run_from_easter(each(-1..=1), each(-1..=1))
}

test "a run with a fixed end can go into the next year" {
  run = each("8 Aug to 1 Aug", "Easter - 1 to 1 Feb", "1 May to Easter - 6")
  expect mistakes_in(lines_with_run(run)).is_empty()
}

test "a season can't be named like a run that's typed backwards" {
  expect mistakes_in("{heading}season Easter - 1 to Easter - 6 | from 1 Jun to 31 Aug")[0]
    .starts_with("2: a season's name can't")
}

test "a service that runs too far into the next day is refused, whether it's indented or not" {
  service = each("  service B | 20:00-8:01", "service B | on 1 May | 20:00-8:01")
  expect mistakes_in("{heading}rank A\nobservance C | on 1 May | rank A\n{service}")[0]
    .starts_with("4: \"20:00-8:01\" would end the next day")
}

test "a control character is refused in every part that's published" {
  line = each("B\u{7}", "B | note a\u{0}", "B | at a\u{7f}")
  expect mistakes_in("{heading}service {line} | on 1 May | 9:00")
    == ["2: it holds a control character"]
}

fn march(day: time.Day) -> time.Date { time.Date { year: 2027, month: 3, day } }

test "cancel and change lines are read" {
  parish = read(
    heading + """
      Cancel Evensong | in 7 Mar 2027 TO 21 Mar 2027 | id Late  One | note The choir is away
      change Mass | on Sunday after 7 Mar 2027 | usually 10:30 | 11:00 | at the Hall | to 13 Mar 2027
      change Mass | in 21 Mar 2027 | note Bring a palm
      """
  )

  expect parish.amendments == [
    Amendment {
      line: 2,
      name: "Evensong",
      days: Span { first: march(7), last: march(21) },
      service_id: "late one",
      note: "The choir is away",
    },
    Amendment {
      line: 3,
      name: "Mass",
      days: Span { first: march(14), last: march(14) },
      usual_start: 630,
      change: Change { date: march(13), times: phrases.read_times("11:00"), place: "the Hall" },
    },
    Amendment {
      line: 4,
      name: "Mass",
      days: Span { first: march(21), last: march(21) },
      change: Change {},
      note: "Bring a palm",
    },
  ]
}

test "a malformed cancel or change line is refused" {
  (line, opening) = each(
    ("cancel | on 7 Mar 2027", `"cancel" needs a name`),
    ("cancel Mass", "it needs either a day"),
    ("cancel Mass | on 7 Mar 2027 | in 7 Mar 2027", "it needs either a day"),
    ("cancel Mass | every Sunday", `"every" doesn't belong`),
    ("cancel Mass | on 7 Mar", `"7 Mar" isn't one day with its year`),
    ("cancel Mass | on Easter", `"Easter" isn't one day with its year`),
    ("cancel Mass | on 29 Feb 2027", `"29 Feb 2027" isn't one day`),
    ("cancel Mass | on 7 Mar 2027 to 8 Mar 2027", `"7 Mar 2027 to 8 Mar 2027" isn't one day`),
    ("cancel Mass | in 1 Aug to 29 Aug 2027", `"1 Aug" isn't one day`),
    ("cancel Mass | in 1 Aug 2027 to 29 Aug", `"29 Aug" isn't one day`),
    ("cancel Mass | in 1 Aug 2027, 8 Aug 2027", `"1 Aug 2027, 8 Aug 2027" isn't one day`),
    ("cancel Mass | in Summer", `"Summer" isn't one day`),
    ("cancel Mass | in 2 Aug 2027 to 1 Aug 2027", `"2 Aug 2027 to 1 Aug 2027" ends before`),
    ("cancel Mass | on 7 Mar 2027 | usually 9:00-9:30", `"9:00-9:30" isn't a start time`),
    ("cancel Mass | on 7 Mar 2027 | 9:00", `"time" doesn't belong`),
    ("cancel Mass | on 7 Mar 2027 | at the Hall", `"at" doesn't belong`),
    ("cancel Mass | on 7 Mar 2027 | to 8 Mar 2027", `"to" doesn't belong`),
    ("change Mass | on 7 Mar 2027 | usually 9:00 | id early", "it needs something to change"),
    ("change Mass | on 7 Mar 2027 | 11:00-1:00", `"11:00-1:00" would end the next day`),
    ("change Mass | on 7 Mar 2027 | to 8 Mar", `"8 Mar" isn't one day`),
    ("change Mass | in 7 Mar 2027 | to 8 Mar 2027", `"to" needs "on"`),
    ("change Mass | on 26 Dec 2027 | to 1 Jan 2028", "a service can only move"),
    ("change Mass | on 1 Jan 2028 - 1 | to 1 Jan 2028", "a service can only move"),
    ("  cancel Mass | on 7 Mar 2027", "only a service can be indented"),
  )

  expect mistakes_in(heading + line)[0].starts_with("2: {opening}")
}

// What may follow the first number of a time, however it's typed.
table TimePart | text: Str {
  colon        | ":30"
  point        | ".30"
  am           | "am "
  pm           | " PM "
  mixed_case   | "Pm."
  to           | " to 12"
  capital_to   | " TO 1"
  hyphen       | "-12"
  dash         | " – 12"
  space        | "\u{a0}00"
}

// Each has a word that no time has, though it may begin or end like one.
const place_words = ["Amble Road", "Tom", "Ham", "a", "ampm", "Église", "amé", "聖堂"]

fn change_at(place: Str) -> Text { "{heading}change Mass | on 7 Mar 2027 | at {place}" }

test "no time becomes a change's place, and no place with a number is taken for a time" (
  hour: time.Hour,
  parts: List<TimePart>,
) {
  clock = "{hour}{parts.map(part => part.text).join("")}"
  expect mistakes_in(change_at(clock))[0].contains(`a time is typed without "at"`)

  for words in place_words {
    for place in ["{clock} {words}", "{hour}{words} {clock}", "{words} {clock}", "to {clock}"] {
      expect read(change_at(place)).amendments[0].change?.place == unicode.words(place).join(" ")
    }
  }
}

test "a time is refused as a place whatever else the change gives" {
  place = each("11", "6.30PM", "11:00 to 12:00")
  rest = each("", " | 11:00", " | note Tea")
  expect mistakes_in(change_at(place) + rest)[0].starts_with("2: \"{place}\" isn't a place")
}

test "a cancel, change or transfer line can go anywhere, but no service can be indented under it" {
  line = each(
    "cancel D | on 1 May 2027",
    "change D | on 1 May 2027 | 11:00",
    "transfer B | on 1 May 2027 | to 2 May 2027",
  )
  (at, refused) = each((0, ""), (1, ""), (2, "5 6"), (3, "6"), (4, ""))
  var lines = [
    "rank A",
    "observance B | on 1 May | rank A",
    "  service C | 9:00",
    "  service D | 10:00",
  ].map(it => copy it)
  lines.insert(at, line)
  typed = heading + lines.join("\n")
  expect line_numbers(mistakes_in(typed)).map(it => "{it}").join(" ") == refused
  if refused.is_empty() {
    expect read(typed).observances[0].services.map(it => it.label.name) == ["C", "D"]
  }
}

test "a stand-in is refused, whatever is above its cancel line or between them" {
  above = each("rank B", "observance B | on 1 May | rank A", "# observance B | on 1 May")
  between = each("", "# Instead:")
  lines = "rank A\n{above}\ncancel D | on 1 May 2027\n{between}\n  service C | 9:00"
  expect mistakes_in(heading + lines) == [
    "6: a service can't be indented under the cancel on line 4, so move it up to its observance, or unindent it and give it a day, as in | on 7 Mar 2027",
  ]
}

test "a transfer line is read" {
  parish = read(heading + "Transfer St  Anne | to Sunday before 9 Mar 2027 | ON 9 Mar 2027")
  expect parish.transfers
    == [TransferLine { line: 2, name: "St Anne", due: march(9), to: march(7) }]
}

test "a malformed transfer line is refused" {
  (line, opening) = each(
    ("transfer | on 9 Mar 2027 | to 7 Mar 2027", `"transfer" needs a name`),
    ("transfer A | to 7 Mar 2027", `"on" is missing`),
    ("transfer A | on 9 Mar 2027", `"to" is missing`),
    ("transfer A | on 9 Mar | to 7 Mar 2027", `"9 Mar" isn't one day with its year`),
    ("transfer A | on 9 Mar 2027 | to Easter", `"Easter" isn't one day with its year`),
    ("transfer A | in 9 Mar 2027 | to 7 Mar 2027", `"in" doesn't belong`),
    ("transfer A | on 9 Mar 2027 | to 7 Mar 2027 | 9:00", `"time" doesn't belong`),
    ("transfer A | on 7 Mar 2027 | to first Sunday after 1 Mar 2027", `"to" has to be another day`),
    ("transfer A | on 26 Jul 2027 | to 26 Jul 2028", "an observance can only be transferred"),
    ("transfer A | on 1 Jan 2027 | to 1 Jan 2027 - 1", "an observance can only be transferred"),
    ("  transfer A | on 9 Mar 2027 | to 7 Mar 2027", "only a service can be indented"),
  )

  expect mistakes_in(heading + line)[0].starts_with("2: {opening}")
}
