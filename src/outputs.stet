// Turns the text of a parish's file into all that's published for a year. It uses no ports.
import ./agenda
import ./clash_note
import ./dates
import ./ical
import ./observances
import ./parish_file

pub data OutputFile { name: Text, contents: Text }

// iCalendar has no empty calendar, and nobody means to publish one.
pub data EmptyYear {}

pub fn make(typed: [u8], year: dates.Year, now: Moment) -> List<OutputFile> {
  parish = parish_file.read(typed)
  placements = observances.place(parish, year)
  planned = agenda.draw_up(parish, placements)
  if planned.events.is_empty() { fail EmptyYear {} }
  clashes = clash_note.find(parish, placements, planned)
  [
    OutputFile { name: "{year}.ics", contents: ical.render(parish, year, planned.events, now) },
    OutputFile { name: "{year}-clashes.txt", contents: clash_note.render(parish, year, clashes) },
  ]
}
