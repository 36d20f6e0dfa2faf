// What's wrong with the parish's file, in words for the person who typed it.

// The failure of code that reads part of a line, and doesn't know which line that is.
pub data Mistake { message: Text }

pub fn mistake(message: Str) -> Mistake { Mistake { message } }

pub data LineMistake { line: Int, message: Text }

// Every line that has to be mended, with one message for each. A stage adds all that it finds, and
// then calls `fail_if_any`.
pub type Mistakes { by_line: Map<Int, Text> }

pub fn Mistakes.new() -> Mistakes { Mistakes { by_line: Map() } }

pub fn one_mistake(line: Int, message: Str) -> Mistakes {
  var found = Mistakes()
  found.add(line, message)
  found
}

pub fn Mistakes.add(edit self, line: Int, take message: Text) { @by_line[line] = message }

pub fn Mistakes.has(self, line: Int) -> Bool { @by_line.has(line) }

pub fn Mistakes.is_empty(self) -> Bool { @by_line.is_empty() }

pub fn Mistakes.fail_if_any(take self) {
  if not @is_empty() { fail self }
}

pub fn Mistakes.in_order(self) -> List<LineMistake> {
  @by_line.map((line, message) => LineMistake { line, message }).sorted_by(it => it.line)
}
