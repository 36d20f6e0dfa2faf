// Reads the file of typed lines. README.md describes them.
import tzdata
import unicode
import zone { Zone }
import ./fields { Fields }
import ./mistakes { Mistakes, mistake, one_mistake }
import ./parish {
  Amendment, Change, Label, Observance, Parish, Rank, ScheduledService, Service, TransferLine,
}
import ./phrases
import ./schedule { Days, Schedule, Season, Span }

// The lines that can follow the parish's, each named by its first word. A service that's indented
// under a parent is taken to be meant for it, though only an observance can have one.
table Kind   | is_parent: Bool {
  rank       | false
  season     | false
  observance | true
  service    | false
  cancel     | true
  change     | true
  transfer   | true
}

// What an indented line would belong to.
type Parent =
  | nothing
  | unreadable
  | line(kind: Kind, number: Int)
  | commented_out(kind: Kind, number: Int)

type Reader { parish: Parish, seasons: Map<Text, Season> = Map(), parent: Parent = :nothing }

type Line { number: Int, bytes: [u8] }

pub fn read(contents: [u8]) -> Parish {
  var lines = List<Line>()
  for index, bytes in (contents.strip_prefix("\u{feff}") else contents).lines() {
    line = Line { number: index + 1, bytes }
    if not line.text().is_empty() { lines.push(line) }
  }

  check_breaks(lines)
  start =
    lines.find_where(line => not line.is_comment()) else fail one_mistake(1, parish_line_is_first)
  first = lines[start]
  heading = read_heading(first) catch e { fail one_mistake(first.number, e.message) }
  var reader = Reader { parish: heading }, found = Mistakes()
  for line in lines[start + 1..] {
    reader.add(line) catch e { found.add(line.number, e.message) }
  }

  found.fail_if_any()
  reader.parish
}

// An editor may show these as new lines, so what follows one mustn't pass for more of a comment.
const unusual_breaks = ["\r", "\u{b}", "\u{c}", "\u{85}", "\u{2028}", "\u{2029}"]

fn check_breaks(lines: [Line]) {
  var found = Mistakes()
  for line in lines {
    if unusual_breaks.any(it => line.text().contains(it)) {
      found.add(
        line.number,
        "it holds an unusual line break, so type that again with the Enter key",
      )
    }
  }

  found.fail_if_any()
}

fn Line.fields(self) -> Fields {
  Fields.read(@bytes.utf8() else fail mistake("it isn't UTF-8, so save the file again as UTF-8"))
}

// It's without the space around it, and may be in any encoding, since a comment can be.
fn Line.text(self) -> Text { unicode.trim(@bytes.utf8_lossy()) }

fn Line.is_comment(self) -> Bool { @text().starts_with("#") }

// The kind of line that a comment seems to have been.
fn Line.commented_out_kind(self) -> Kind? {
  text = @text().lower_ascii().replace("#", " ")
  if not @is_comment() or not text.has('|') { return none }
  Kind.from_name(try unicode.words(text).first())
}

fn Line.is_indented(self) -> Bool {
  @bytes.decode_char(0) is some((first, _)) and first.is_space()
}

const parish_line_is_first = "the file has to begin with a line like: parish St Anne's | id stannes.example | zone Europe/London"

fn read_heading(line: Line) -> Parish {
  fields = line.fields()
  if fields.kind != "parish" { fail mistake(parish_line_is_first) }
  fields.allow_only(["id", "zone", "at"])
  id = unicode.name_key(fields.required("id", "id stannes.example"))
  parish_zone = read_zone(fields.required("zone", "zone Europe/London"))
  Parish { name: fields.name, id, zone: parish_zone, place: fields.value("at") }
}

// GMT and EST are zones too, but have no summer time, unlike the places that use those names.
fn read_zone(name: Str) -> Zone {
  is_place = name.has('/') and not name.starts_with("Etc/")
  if (is_place or name == "UTC") and tzdata.load(name) is some(found) { return found }
  fail mistake(
    "\"{name}\" isn't a time zone by region and city, like Europe/London or America/Chicago"
  )
}

fn Reader.add(edit self, line: Line) {
  if line.commented_out_kind() is some(kind) and kind.is_parent {
    @parent = :commented_out(kind, line.number)
  }

  if line.is_comment() { return }
  if line.is_indented() { return @add_own_service(line) }

  // If this line has a mistake, the ones under it aren't blamed for having no observance.
  @parent = :unreadable
  fields = line.fields()
  kind = read_kind(fields.kind)
  match kind {
    :rank => @add_rank(fields)
    :season => @add_season(fields)
    :observance => @add_observance(line.number, fields)
    :service => @add_service(line.number, fields)
    :cancel | :change => @parish.amendments.push(read_amendment(line.number, kind, fields))
    :transfer => @parish.transfers.push(read_transfer(line.number, fields))
  }

  @parent = if kind.is_parent { :line(kind, line.number) } else { :nothing }
}

fn read_kind(word: Str) -> Kind {
  if Kind.from_name(word) is some(kind) { return kind }
  if word == "parish" { fail mistake("a file has only one parish line") }
  fail mistake("a line has to begin with {kinds_in_words}")
}

const kinds_in_words = with_or(Kind.all.map(kind => kind.name))

fn with_or(words: [Str]) -> Text {
  last = words.size - 1
  "{words[..last].join(", ")} or {words[last]}"
}

fn Reader.add_rank(edit self, fields: Fields) {
  fields.allow_only(["moves"])
  if @find_rank(fields.name) is not none {
    fail mistake("there's already a rank \"{fields.name}\"")
  }

  @parish.ranks.push(Rank { name: fields.name, moves: fields.flag("moves") })
}

fn Reader.add_season(edit self, fields: Fields) {
  fields.allow_only(["from"])
  key = unicode.name_key(fields.name)
  if @seasons.has(key) { fail mistake("there's already a season \"{fields.name}\"") }
  if key.has(',') or phrases.names_days(key) {
    fail mistake("a season's name can't have a comma in it, or be a date, as \"Easter\" is")
  }

  phrase = fields.required("from", "from 1 Jun to 31 Aug")
  if phrases.cut_ends(phrase).1 is none {
    fail mistake("a season needs an end, as in | from 1 Jun to 31 Aug")
  }

  @seasons[key] = phrases.read_season(phrase)
}

fn Reader.add_observance(edit self, line: Int, fields: Fields) {
  fields.allow_only(["on", "every", "in", "except", "rank", "note", "id", "unlisted"])
  observance = Observance {
    label: read_label(line, fields),
    schedule: @read_schedule(fields),
    rank: @rank_named(fields.required("rank", "rank Festival")),
    is_listed: not fields.flag("unlisted"),
  }

  @parish.observances.push(observance)
}

fn Reader.add_service(edit self, line: Int, fields: Fields) {
  fields.allow_only(["on", "every", "in", "except", "time", "rank", "at", "note", "id"])
  scheduled = ScheduledService {
    service: read_service(line, fields),
    schedule: @read_schedule(fields),
    rank: if fields.value("rank") is some(name) { @rank_named(name) } else { none },
  }

  @parish.services.push(scheduled)
}

fn Reader.add_own_service(edit self, line: Line) {
  fields = line.fields()
  if fields.kind != Kind.service.name or @parent is :nothing {
    fail mistake("only a service can be indented, and only under its observance")
  }

  if @parent is :commented_out(kind, number) {
    fail mistake(
      "the {kind.name} on line {number} is commented out, so comment this out too, or move it"
    )
  }

  if @parent is :line(kind, number) and kind is not :observance {
    fail mistake(
      "a service can't be indented under the {kind.name} on line {number}, so move it up to its observance, or unindent it and give it a day, as in | on 7 Mar 2027"
    )
  }

  fields.allow_only(["time", "at", "note", "id"])
  service = read_service(line.number, fields)
  if @parent is :line(:observance, _) {
    @parish.observances[@parish.observances.size - 1].services.push(service)
  }
}

fn read_label(line: Int, fields: Fields) -> Label {
  id = unicode.name_key(fields.value("id") else fields.name)
  Label { line, name: fields.name, id, note: fields.value("note") }
}

fn read_service(line: Int, fields: Fields) -> Service {
  Service {
    label: read_label(line, fields),
    times: phrases.read_times(fields.required("time", "10:30")),
    place: fields.value("at"),
  }
}

fn read_amendment(line: Int, kind: Kind, fields: Fields) -> Amendment {
  is_change = kind is :change
  if is_change {
    fields.allow_only(["on", "in", "usually", "id", "time", "at", "to", "note"])
  } else {
    fields.allow_only(["on", "in", "usually", "id", "note"])
  }

  days = match (fields.value("on"), fields.value("in")) {
    (some(phrase), none) => {
      day = phrases.read_day(phrase)
      Span { first: day, last: day }
    }
    (none, some(phrase)) => phrases.read_run(phrase)
    else => fail mistake(
      "it needs either a day, as in | on 7 Mar 2027, or a run of days, as in | in 1 Aug 2027 to 29 Aug 2027"
    )
  }

  Amendment {
    line,
    name: fields.name,
    days,
    usual_start: fields.value("usually").map(phrase => phrases.read_start(phrase)),
    service_id: fields.value("id").map(id => unicode.name_key(id)),
    change: if is_change { read_change(fields, days) } else { none },
    note: fields.value("note"),
  }
}

fn read_change(fields: Fields, days: Span) -> Change {
  change = Change {
    date: fields.value("to").map(phrase => phrases.read_day(phrase)),
    times: fields.value("time").map(phrase => phrases.read_times(phrase)),
    place: fields.value("at"),
  }

  if change == Change {} and fields.value("note") is none {
    fail mistake("it needs something to change: a time, \"at\", \"to\" or \"note\"")
  }

  if change.place is some(place) and phrases.looks_like_time(place) {
    fail mistake("\"{place}\" isn't a place, and a time is typed without \"at\", as in | 11:00")
  }

  if change.date is some(date) {
    if fields.value("on") is none { fail mistake("\"to\" needs \"on\", and not \"in\"") }
    if date.year != days.first.year {
      fail mistake("a service can only move to a day in the same year, {days.first.year}")
    }
  }

  change
}

fn read_transfer(line: Int, fields: Fields) -> TransferLine {
  fields.allow_only(["on", "to"])
  due = phrases.read_day(fields.required("on", "on 26 Jul 2027"))
  to = phrases.read_day(fields.required("to", "to 25 Jul 2027"))
  if to == due { fail mistake("\"to\" has to be another day than \"on\"") }
  if to.year != due.year {
    fail mistake("an observance can only be transferred to a day in the same year, {due.year}")
  }

  TransferLine { line, name: fields.name, due, to }
}

fn Reader.read_schedule(self, fields: Fields) -> Schedule {
  days: Days = match (fields.value("on"), fields.value("every")) {
    (some(date), none) => :yearly(phrases.read_date(date))
    (none, some(repeat)) => phrases.read_repeat(repeat)
    else => fail mistake("it needs either a date, as in | on 25 Dec, or days, as in | every Sunday")
  }

  Schedule { days, within: @read_seasons(fields, "in"), except: @read_seasons(fields, "except") }
}

fn Reader.read_seasons(self, fields: Fields, word: Str) -> List<Season> {
  list = fields.value(word) else return []
  list.split(',').map(part => @read_season(part.trim()))
}

fn Reader.read_season(self, phrase: Str) -> Season {
  if @seasons.get(unicode.name_key(phrase)) is some(season) { return season }
  phrases.read_season(phrase) catch e {
    fail mistake("no season above is called \"{phrase}\", and {e.message}")
  }
}

fn Reader.find_rank(self, name: Str) -> Size? {
  key = unicode.name_key(name)
  @parish.ranks.find_where(rank => unicode.name_key(rank.name) == key)
}

fn Reader.rank_named(self, name: Str) -> Size {
  @find_rank(name) else fail mistake("no rank above is called \"{name}\"")
}
