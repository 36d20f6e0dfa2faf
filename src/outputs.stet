// Turns the text of a parish's file into all that's published for a year. It uses no ports.
import time
import ./agenda { Agenda }
import ./amendments
import ./clash_note
import ./dates
import ./ical
import ./mistakes
import ./month_page
import ./not_due
import ./observances
import ./parish { Parish }
import ./parish_file
import ./placements { Placements }

pub data OutputFile { name: Text, contents: Text }

// iCalendar has no empty calendar, and nobody means to publish one.
pub data EmptyYear {}

pub data Outputs { files: List<OutputFile>, summary: Text }

pub fn make(typed: [u8], year: dates.Year, now: Moment) -> Outputs {
  // The calendar file and the note are those of the typed lines and this year.
  claim if succeeds {
    source = parish_file.read(typed)
    placed = observances.place(source, year)
    drawn_up = amendments.apply(source, placed.year, agenda.draw_up(source, placed))
    found = clash_note.find(source, placed, drawn_up)
    absent = not_due.find(source, placed, drawn_up.events)
    entries = clash_note.Note {
      clashes: found,
      changes: clash_note.changes(drawn_up.events),
      not_due: absent,
    }

    note_text = clash_note.render(source, year, entries)
    result.files.any(file => file.name == "{year}-clashes.txt" and file.contents == note_text)
      and any file in result.files {
        file.name == "{year}.ics" and ical.lists(file.contents.bytes, source, year, drawn_up.events)
      }
  }

  // Some day of the year ends with no observance waiting.
  claim if succeeds {
    source = parish_file.read(typed)
    not observances.is_never_clear(source, observances.place(source, year))
  }

  parish = parish_file.read(typed)
  Plan { placements, agenda: planned } = plan(parish, year)
  if planned.events.is_empty() { fail EmptyYear {} }
  note = clash_note.gather(parish, placements, planned)

  calendar_name = "{year}.ics"
  note_name = "{year}-clashes.txt"
  var files: List<OutputFile> = [
    OutputFile { name: calendar_name, contents: ical.render(parish, year, planned.events, now) },
    OutputFile { name: note_name, contents: clash_note.render(parish, year, note) },
  ]

  for number in 1..=12 {
    month = time.YearMonth { year, month: number }
    contents = month_page.render(parish, month, planned.events, calendar_name)
    files.push(OutputFile { name: month_page.file_name(month), contents })
  }

  var summary = """
    Wrote {calendar_name} with {planned.events.size.with_noun("event", "events")}, and 12 monthly lists.
    {note_name} explains {note.clashes.size.with_noun("clash", "clashes")}.
    """

  if not note.changes.is_empty() {
    cancelled = planned.events.count(event => event.is_cancelled())
    summary.add("\nServices: {cancelled} cancelled, {note.changes.size - cancelled} changed.")
  }

  if not note.not_due.is_empty() {
    count = note.not_due.size.with_noun("line that isn't", "lines that aren't")
    summary.add("\n{note_name} also lists {count} due.")
  }

  Outputs { files, summary }
}

pub data Plan { placements: Placements, agenda: Agenda }

// Settles the year's clashes, lists its events, and applies the `cancel` and `change` lines.
pub fn plan(parish: Parish, year: dates.Year) -> Plan {
  placements = observances.place(parish, year)
  if observances.too_full(parish, placements) is some(waiting) {
    fail mistakes.one_mistake(
      waiting.line,
      "{year} is too full for its transfers: every day ends with an observance waiting for a free day, and \"{waiting.name}\" is still waiting on 31 December",
    )
  }

  amended = amendments.apply(parish, placements.year, agenda.draw_up(parish, placements))
  Plan { placements, agenda: amended }
}
