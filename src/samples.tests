// Helpers that the tests of several modules share.
import ./parish { Parish }
import ./parish_file

// Five lines, so the first line of a test's own is line 6.
pub const heading = """
  parish St Anne's | id stannes.example | zone Europe/London
  rank Principal | moves
  rank Festival | moves
  rank Sunday
  rank Memorial
  """

pub fn parish_with(lines: Str) -> Parish { parish_file.read("{heading}\n{lines}") }
