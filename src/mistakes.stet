// What's wrong with the parish's file, in words for the person who typed it.

// The failure of code that reads part of a line, and doesn't know which line that is.
pub data Mistake { message: Text }

pub fn mistake(message: Str) -> Mistake { Mistake { message } }

pub data LineMistake { line: Int, message: Text }

// Every line that has to be mended. A stage adds all that it finds, and then calls `fail_if_any`.
pub type Mistakes { pub readonly lines: List<LineMistake> }

pub fn Mistakes.new() -> Mistakes { Mistakes { lines: [] } }

pub fn one_mistake(line: Int, message: Str) -> Mistakes {
  Mistakes { lines: [LineMistake { line, message }] }
}

pub fn Mistakes.add(edit self, line: Int, take message: Text) {
  @lines.push(LineMistake { line, message })
}

// It fails with them in order of line.
pub fn Mistakes.fail_if_any(take self) {
  if @lines.is_empty() { return }
  @lines.sort_by_int(mistake => mistake.line)
  fail self
}
