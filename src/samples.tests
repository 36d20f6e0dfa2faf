// Helpers that the tests of several modules share.
import ./agenda { Agenda }
import ./clash_note
import ./dates
import ./mistakes { Mistakes }
import ./outputs
import ./parish { Parish }
import ./parish_file

// Five lines, so the first line of a test's own is line 6.
pub const heading = """
  parish St Anne's | id stannes.example | zone Europe/London
  rank Principal | moves
  rank Festival | moves
  rank Sunday
  rank Memorial
  """

pub fn file_with(lines: Str) -> Text { "{heading}\n{lines}" }

pub fn parish_with(lines: Str) -> Parish { parish_file.read(file_with(lines)) }

// Twelve lines. In 2027 Easter is 28 March, and the Annunciation is transferred to the 29th.
pub const st_annes = """
  parish St Anne's | id stannes.example | zone Europe/London | at Church
  rank Great Day
  rank Feast | moves
  rank Sunday
  service Mass | every Sunday | 8:00-8:40 | id early
  service Mass | every Sunday | 10:30-11:45 | rank Sunday
  service Evensong | every Sunday | 16:00-16:50
  observance Holy Week | every day | in Easter - 6 to Easter - 1 | rank Great Day
  observance Easter Day | on Easter | rank Great Day
    service Festal Eucharist | 10:30-12:00
  observance The Annunciation | on 25 Mar | rank Feast
    service Sung Eucharist | 19:30
  """

pub fn agenda_of(typed: Str, year: dates.Year) -> Agenda {
  parish = parish_file.read(typed)
  outputs.plan(parish, year).agenda
}

// Unlike the command, it gives a note for a year with no events too.
pub fn note_for(year: dates.Year, lines: Str) -> Text {
  parish = parish_with(lines)
  planned = outputs.plan(parish, year)
  clash_note.render(parish, year, clash_note.gather(parish, planned.placements, planned.agenda))
    .trim_end()
}

// Each mistake as its line and its message, such as "7: it holds a control character". Without a
// year, the file is only read.
pub fn mistakes_in(typed: [u8], year: dates.Year? = none) -> List<Text> {
  {
    if year is some(it) {
      _ = outputs.make(typed, it, Moment.epoch())
    } else {
      _ = parish_file.read(typed)
    }
  } catch e {
    return match e {
      Mistakes(found) => found.lines.map(it => "{it.line}: {it.message}")
      outputs.EmptyYear(_) => []
    }
  }

  []
}

pub fn line_numbers(found: [Text]) -> List<Int> {
  found.map(it => it.cut(':').0.to_int() else panic("a mistake begins with its line"))
}
