// These tests go from typed lines to the text of the published files.
import tasks
import ./amended_model
import ./model
import ./readers { contents_of, read_calendar, read_note, read_page, shown_text }
import ./samples { file_with, line_numbers, mistakes_in }

const example: [u8] = embed "../examples/st-annes.txt"

test "the example's Annunciation moves as it does in the Church's calendar" {
  (year, date) = each((2016, "Monday 4 April"), (2024, "Monday 8 April"), (2012, "Monday 26 March"))
  note = contents_of(make(example, year, Moment.epoch()), "{year}-clashes.txt")
  expect note.contains("Annunciation (Principal Feast, line 54) is transferred to {date} {year}.")
}

test "the example gives what README.md shows" {
  made = make(example, 2028, Moment.epoch())
  expect made.summary == """
    Wrote 2028.ics with 273 events, and 12 monthly lists.
    2028-clashes.txt explains 6 clashes.
    """

  expect contents_of(made, "2028-clashes.txt").starts_with("""
    St Anne's, Wick Green: 6 clashes in 2028

    Wednesday 1 March 2028
    - Midweek Eucharist at 10:00–10:40 (Weekday, line 22) is not held.
      It's replaced by the services of Ash Wednesday (Great Day, line 33), because that ranks higher.

    Sunday 19 March 2028
    - St Joseph (Festival, line 53) is transferred to Monday 20 March 2028.
      The day goes to Sunday in Lent (Great Day, line 28), because it ranks higher.
    """)
}

test "a damaged file is read or refused, and never panics or hangs" (position: u16, new_byte: u8?) {
  set_time_limit(120s)
  var typed = copy example
  index = Int(position) % typed.size
  if new_byte is some(byte) { typed[index] = byte } else { typed.truncate(index) }
  _ = tasks.isolated(limits: tasks.Limits { cpu: :total(5s) }, () => {
    make(typed, 2028, Moment.epoch()).files.size catch _ { 0 }
  })
}

const awkward = `Bríd, "聖"; a\n <b>&amp;</b>: it's 🕯\`

test "every kind of typed text reads back from the calendar and the monthly list" {
  text = awkward.repeat(each(1, 5))
  typed = """
    parish Parish {text} | id stannes.example | zone UTC | at Church {text}
    rank Festival
    observance Feast {text} | on 1 May | rank Festival | note Alms {text}
      service Mass {text} | 10:00 | note Tea {text}
    service Fair {text} | on 1 May | 14:00 | at Hall {text}
    """

  made = make(typed, 2028, Moment.epoch())
  calendar = read_calendar(contents_of(made, "2028.ics"))
  expect calendar.title == "Parish {text} 2028"
  expect calendar.entries.map(it => [it.name, it.place else "-", it.description else "-"].join("|"))
    == [
      "Feast {text}|-|Alms {text}",
      "Mass {text}|Church {text}|Feast {text}\nTea {text}",
      "Fair {text}|Hall {text}|-",
    ]

  page = contents_of(made, "2028-05.html")
  expect shown_text(page).contains("\nParish {text}: May 2028\n")
  expect shown_text(page).contains("\nParish {text}\nMay 2028\n")
  expect read_page(page) == [
    "2028-05-01 Feast {text} Alms {text}",
    "2028-05-01 10:00 Mass {text} Tea {text}",
    "2028-05-01 14:00 Fair {text} At Hall {text}",
  ]
}

fn entries_for(lines: Str) -> List<readers.Entry> {
  made = make(file_with(lines), 2028, Moment.epoch())
  read_calendar(contents_of(made, "2028.ics")).entries
}

test "an observance on an every line keeps its identifiers when it's transferred" {
  weekly = "observance Our Lady | every Saturday | in 1 May to 14 May | rank Festival"
  lines = "{weekly}\n  service Mass | 9:00"
  before = entries_for(lines)
  after = entries_for("{lines}\nobservance Great | on 6 May | rank Principal | unlisted")
  expect before.map(it => it.start[..8]).join(" ") == "20280506 20280506 20280513 20280513"
  expect after.map(it => it.start[..8]).join(" ") == "20280507 20280507 20280513 20280513"
  expect after.map(it => it.id) == before.map(it => it.id)
}

test "readers are told of a transfer line's move, and the events keep their identifiers" {
  lines = "observance Anne | on 26 Jul | rank Memorial\n  service Mass | 9:00"
  typed = "{lines}\ntransfer Anne | on 26 Jul 2028 | to 23 Jul 2028"
  after = entries_for(typed)
  expect after.map(it => it.id) == entries_for(lines).map(it => it.id)
  expect after.map(it => "{it.start} {it.description else ""}") == [
    "20280723 Transferred from Wednesday 26 July 2028",
    "20280723T080000Z Anne\nTransferred from Wednesday 26 July 2028",
  ]

  made = make(file_with(typed), 2028, Moment.epoch())
  expect read_page(contents_of(made, "2028-07.html"))
    == ["2028-07-23 Anne Transferred from 26 July", "2028-07-23 09:00 Mass"]
}

const choral = "service Evensong | on 7 May | 16:00 | at Church | note Choral"

test "a cancelled event stays in the calendar, and says that it's off" {
  expect entries_for("{choral}\ncancel evensong | on 7 May 2028 | note The choir is away") == [
    readers.Entry {
      ..entries_for(choral)[0],
      name: "Cancelled: Evensong",
      description: "Choral\nThe choir is away",
      status: "CANCELLED",
    },
  ]
}

test "a changed event says what it was, just when its day, times or place differ" {
  changed = "Changed from Sunday 7 May 2028, 16:00, Church\nChoral"
  (change, description) = each(
    ("to 6 May 2028", changed),
    ("17:00", changed),
    ("16:00-16:50", changed),
    ("at the Hall", changed),
    ("note Tea follows", "Choral\nTea follows"),
    ("to 7 May 2028 | 16:00-17:00 | at CHURCH", "Choral"),
  )

  expect entries_for("{choral}\nchange Evensong | on 7 May 2028 | {change}") is [entry]
    and entry.description == description
}

test "a transferred feast's own service is changed on its new day, and keeps its identifier" {
  lines = """
    observance Great | on 6 May | rank Principal | unlisted
    observance Saint | on 6 May | rank Festival | unlisted
      service Mass | 9:00-9:30 | note Said
    """

  change = "change Mass | on 7 May 2028 | to 8 May 2028 | 11:00 | at the Hall | note Tea"
  expect entries_for("{change}\n{lines}") == [
    readers.Entry {
      id: entries_for(lines)[0].id,
      start: "20280508T100000Z",
      end: "20280508T110000Z",
      name: "Mass",
      place: "the Hall",
      description: """
        Saint
        Transferred from Saturday 6 May 2028
        Changed from Sunday 7 May 2028, 09:00
        Said
        Tea
        """,
    },
  ]
}

// Lines are drawn for the first days of May only, so that they clash often.
type DayOfMay = Int where 1 <= it <= 4

// These are the ranks in samples.heading.
table SampleRank | moves: Bool {
  principal      | true
  festival       | true
  sunday         | false
  memorial       | false
}

data Feast { day: DayOfMay, rank: SampleRank, has_service: Bool }
type Feasts = List<Feast> where it.size <= 20

// The model, from README.md's words. For each day of May, the feast that's kept on it.
fn kept_feasts(feasts: [Feast]) -> Map<Int, Size> {
  var kept = Map<Int, Size>()
  for day in 1..=31 {
    var wanting = List<Size>()
    for i, feast in feasts {
      is_waiting = feast.day < day and feast.rank.moves and not kept.values().has(i)
      if feast.day == day or is_waiting { wanting.push(i) }
    }

    best = wanting.min_by(i => (Int(feasts[i].rank), feasts[i].day != day, feasts[i].day, i))
    if best is some(i) { kept[day] = i }
  }

  kept
}

test "the calendar matches a model, and the note explains all that's missing or moved" (
  feasts: Feasts,
  daily_rank: SampleRank,
) {
  var typed = "{samples.heading}\nservice Daily | every day | in 1 May to 31 May | 9:00"
  typed.add(" | rank {daily_rank.name}\n")
  for i, feast in feasts {
    typed.add("observance Feast {i} | on {feast.day} May | rank {feast.rank.name}\n")
    if feast.has_service { typed.add("  service Mass {i} | 19:00\n") }
  }

  made = make(typed, 2028, Moment.epoch())
  note = contents_of(made, "2028-clashes.txt")
  kept = kept_feasts(feasts)
  var expected = List<Text>(), replaced_count = 0
  for day in 1..=31 {
    var names: List<Text> = ["Daily"]
    if kept.get(day) is some(i) {
      if feasts[i].has_service and Int(feasts[i].rank) < Int(daily_rank) {
        names.clear()
        replaced_count += 1
      }

      names.insert(0, "Feast {i}")
      if feasts[i].has_service { names.push("Mass {i}") }
    }

    expected.append(names.map(name => "202805{day.zero_pad(2)} {name}"))
  }

  listed = read_calendar(contents_of(made, "2028.ics")).entries
  expect listed.map(it => "{it.start[..8]} {it.name}") == expected
  expect contents_of(made, "2028-05.html").count("<li ") == expected.size
  expect note.count("- Daily at 09:00") == replaced_count

  for i, feast in feasts {
    entries = note.lines().filter(line => line.starts_with("- Feast {i} ("))
    match kept.keys().first_where(day => kept.get(day) == i) {
      none => expect entries is [entry] and entry.contains("is not kept")
      some(day) if day == feast.day => expect entries.is_empty()
      some(day) => expect entries is [entry] and entry.ends_with(" {day} May 2028.")
    }
  }
}

// Many drawn files are refused for a `transfer` line, so those are tried as mended too.
fn matches_the_model(drawn: model.Parish, year: model.Year) {
  refused = drawn.refused_transfers(year)
  if refused.is_empty() { return is_published_as_in_the_model(drawn, year) }
  expect line_numbers(mistakes_in(drawn.typed(), year)) == refused
  is_published_as_in_the_model(drawn.mended(), year)
}

fn is_published_as_in_the_model(parish: model.Parish, year: model.Year) {
  if parish.too_full(year) is some(line) {
    expect line_numbers(mistakes_in(parish.typed(), year)) == [line]
    return
  }

  expected = parish.published(year)
  made = make(parish.typed(), year, Moment.epoch()) catch EmptyYear(_) {
    expect expected.events.is_empty()
    return
  }

  calendar = read_calendar(contents_of(made, "{year}.ics"))
  expect calendar.title == "{parish.name.text} {year}"
  expect calendar.entries == expected.events.map(event => event.entry)

  for number in 1..=12 {
    month = "{year}-{number.zero_pad(2)}"
    expect read_page(contents_of(made, "{month}.html"))
      == expected.events.map(event => event.item).filter(item => item.starts_with(month))
  }

  entries = read_note(contents_of(made, "{year}-clashes.txt"))
  clash_count = entries.find_where(it => it.starts_with("Not due")) else entries.size
  expect entries[clash_count..] == expected.not_due

  losses =
    entries[..clash_count].filter(it => not it.ends_with("Both are listed, so please check."))
  expect losses.size == expected.explained.size
  openings = expected.explained.sorted()
  for i, loss in losses.sorted() { expect loss.first_bytes(openings[i].size) == openings[i] }
}

test "all that's published for a drawn parish matches the model" (
  parish: model.Parish,
  year: model.Year,
) {
  set_time_limit(120s)
  matches_the_model(parish, year)
}

test "each line shows in the calendar or the note, unless it's unlisted and keeps its day" (
  drawn: model.Parish,
  year: model.Year,
) {
  set_time_limit(120s)
  parish = drawn.mended()
  made = make(parish.typed(), year, Moment.epoch()) catch _ { return }

  // A line's name begins with a tag of its own, such as F2 or S0.
  names = read_calendar(contents_of(made, "{year}.ics")).entries.map(it => it.name)
  noted = contents_of(made, "{year}-clashes.txt").lines().filter_map(it => it.strip_prefix("- "))
  shown = Set.of(names.map(it => copy it.cut(' ').0) + noted.map(it => copy it.cut(' ').0))
  for i, it in parish.observances {
    expect shown.has("F{i}") or (not it.is_listed and parish.keeps_its_day(i, year))
  }

  for i in 0..parish.services.size { expect shown.has("S{i}") }
}

// A jubilee of the top rank has about all of 2027, and feasts are due around each new year.
data Crowded {
  first: model.Offset,
  last: model.Offset,
  feasts: YearlyFeasts,
  transfers: model.Transfers,
}

type YearlyFeasts = List<(model.Offset, model.Rank)> where 1 <= it.size <= 4

fn observance_on(take days: model.Days, rank: model.Rank) -> model.Observance {
  label = model.Label { name: :plain, note: none, has_id: false }
  model.Observance { label, days, rank, is_listed: true, service: none }
}

fn Crowded.parish(self) -> model.Parish {
  jubilee = observance_on(:all_2027(@first, @last), :great)
  feasts = @feasts.map(((offset, rank)) => observance_on(:new_year(offset), rank))
  model.Parish {
    name: :plain,
    place: none,
    observances: feasts + [jubilee],
    services: [],
    transfers: @transfers,
  }
}

test "a crowded year is refused or published as in the model" (crowded: Crowded, year: model.Year) {
  set_time_limit(120s)
  matches_the_model(crowded.parish(), year)
}

// The note's entries for all that's due in `year` and isn't done with by its end.
fn carried_over(note: Str, year: Int) -> List<Text> {
  read_note(note).filter(entry => {
    opening = entry.cut_text(". The day goes to ").0
    opening.contains(" {year}: ") and opening.ends_with(" {year + 1}")
  })
}

test "two years that are both written agree on every transfer across their new year" (
  crowded: Crowded,
) {
  set_time_limit(120s)
  typed = crowded.parish().mended().typed()
  for year in 2026..=2027 {
    earlier = make(typed, year, Moment.epoch()) catch _ { continue }
    later = make(typed, year + 1, Moment.epoch()) catch _ { continue }
    promised = carried_over(contents_of(earlier, "{year}-clashes.txt"), year)
    expect carried_over(contents_of(later, "{year + 1}-clashes.txt"), year) == promised

    arrivals = read_calendar(contents_of(later, "{year + 1}.ics")).entries
    expect arrivals.count(it => (it.description else "").ends_with(" {year}")) == promised.size
  }
}

fn is_about_a_loss(entry: Str) -> Bool { entry.contains(", because ") }

fn matches_the_amended_model(parish: amended_model.Parish, year: model.Year) {
  refused = parish.refused_lines(year)
  expect line_numbers(mistakes_in(parish.typed(), year)) == refused
  if not refused.is_empty() { return }

  plain = make(amended_model.Parish { ..parish, lines: [] }.typed(), year, Moment.epoch())
  made = make(parish.typed(), year, Moment.epoch())
  ids = read_calendar(contents_of(plain, "{year}.ics")).entries.map(it => it.id)
  expect read_calendar(contents_of(made, "{year}.ics")).entries == parish.entries(year, ids)

  page = contents_of(made, if year == 2027 { "2027-12.html" } else { "2028-01.html" })
  expect read_page(page).sorted() == parish.items(year).sorted()

  note = read_note(contents_of(made, "{year}-clashes.txt"))
  expect note.filter(it => is_about_a_loss(it))
    == read_note(contents_of(plain, "{year}-clashes.txt")).filter(it => is_about_a_loss(it))
  expect note.filter(it => it.contains(" overlaps ")).map(it => copy it.cut_text(" overlaps ").0)
    == parish.overlapping(year)
  expect note.filter(
    it => ["Changes in ", ": cancel ", ": change "].any(words => it.contains(words))
  ) == parish.noted(year)
}

test "drawn cancel and change lines are refused or published as in their model" (
  parish: amended_model.Parish,
) {
  set_time_limit(120s)
  for year in 2027..=2028 {
    matches_the_amended_model(parish, year)

    // Many drawn files are refused, so try each one as its keeper might mend it too.
    matches_the_amended_model(parish.without_refused_lines(year), year)
  }
}

// These fall near a new year, or in another year than they're counted from.
const namesake_days = [
  "on 8 Dec",
  "on 31 Dec",
  "on 31 Dec 2027",
  "on 1 Jan 2028",
  "on 1 Jan - 1",
  "on 25 Dec + 7",
  "on 25 Dec + 7 | except 1 Jan 2028",
  "on Sunday after 25 Dec",
  "on Easter - 100",
  "on 53rd Sunday after 31 Dec",
  "every day | in 31 Dec",
  "every day | in 31 Dec to 1 Jan",
]

type NamesakeDays = Int where 0 <= it < namesake_days.size

// With `own_service`, the observance is unlisted, so only its service has an event.
type NamesakeKind = service | observance | own_service

// A line whose events are called Twin.
data Namesake { kind: NamesakeKind, days: NamesakeDays, rank: SampleRank }
type Namesakes = List<Namesake> where 2 <= it.size <= 3

fn Namesake.typed(self, id: Str, note: Str) -> Text {
  parts = "{namesake_days[@days]} | rank {@rank.name} | id {id}"
  match @kind {
    :service => "service Twin | {parts} | 9:00 | note {note}"
    :observance => "observance Twin | {parts} | note {note}"
    :own_service => "observance Twin | {parts} | unlisted\n  service Twin | 9:00 | note {note}"
  }
}

// The identifiers in a year's calendar, of the events whose note ends with `note`.
fn ids_in(lines: Str, year: dates.Year, note: Str = "") -> List<Text> {
  made = make(file_with(lines), year, Moment.epoch()) catch EmptyYear(_) { return [] }
  entries = read_calendar(contents_of(made, "{year}.ics")).entries
  entries
    .filter(it => it.name == "Twin" and (it.description else "").ends_with(note))
    .map(it => it.id)
}

// A namesake, by its position, has this identifier in this year's calendar.
data Use { index: Size, year: Int, id: Text }

fn uses_in(lines: Str, index: Size) -> List<Use> {
  var uses = List<Use>()
  for year in 2024..=2031 {
    uses.append(ids_in(lines, year, "N{index}").map(id => Use { index, year, id }))
  }

  uses
}

// The first line takes the last days of each year, and replaces services.
fn typed_namesakes(namesakes: [Namesake], taken: Str, id_of: fn(Size) -> Text) -> Text {
  var lines = "observance Great | every day | in {taken} | rank Principal\n  service Vigil | 18:00"
  for i, it in namesakes { lines.add("\n{it.typed(id_of(i), "N{i}")}") }
  lines
}

test "a year is refused if an event of any year would share an identifier with one of its own" (
  namesakes: Namesakes,
  is_year_end_taken: Bool,
) {
  set_time_limit(120s)
  taken = if is_year_end_taken { "30 Dec to 31 Dec" } else { "1 Jul" }

  // Each namesake has the id in turn, so that what it would publish can be seen. Alone in a file,
  // it's never dropped or replaced.
  var published = List<Use>(), alone = List<Use>()
  for i, it in namesakes {
    lines = typed_namesakes(namesakes, taken, j => if j == i { "twin" } else { "other {j}" })
    published.append(uses_in(lines, i))
    alone.append(uses_in(it.typed("twin", "N{i}"), i))
  }

  lines = typed_namesakes(namesakes, taken, _ => "twin")
  for year in 2027..=2028 {
    own = published.filter(it => it.year == year)
    is_refused = not mistakes_in(file_with(lines), year).is_empty()
    if own.any(it => published.any(other => other.id == it.id and other != it)) {
      expect is_refused
    } else if is_refused {
      expect own.any(it => {
        alone.any(other => other.id == it.id and other.index != it.index and other.year != year)
      })
    } else {
      expect ids_in(lines, year).sorted() == own.map(it => it.id).sorted()
    }
  }
}

table Venue | part: Str {
  unsaid    | ""
  church    | " | at Church"
  capitals  | " | at CHURCH"
  hall      | " | at Hall"
}

test "a reader of the list goes to the place that the calendar file gives" {
  (usual, own, changed) = (each(Venue.all), each(Venue.all), each(Venue.all))
  typed = """
    parish P | id p | zone UTC{usual.part}
    service Mass | on 7 May | 10:00{own.part}
    change Mass | on 7 May 2028 | {each("note Tea", "11:00", "to 8 May 2028")}{changed.part}
    """

  made = make(typed, 2028, Moment.epoch())
  item = read_page(contents_of(made, "2028-05.html")).last() else panic("the Mass is listed")

  // She goes to the first place that's named, or else to the usual one.
  named = item.lower_ascii().words().first_where(word => word is "church" | "hall")
  expect (named else usual.part.lower_ascii().words().last())
    == read_calendar(contents_of(made, "2028.ics")).entries[0].place?.lower_ascii()
}
