// The lines of an iCalendar file: RFC 5545's folding (3.1) and its escapes for text (3.3.11).

// Returns the line as it goes in the file, with its line ending.
pub fn fold(line: Str) -> Text { pieces(line).join("\r\n ") + "\r\n" }

// Cuts a line into the pieces that go on lines of their own.
fn pieces(line: Str) -> List<Str> {
  // Nothing is lost, and every cut is between two characters.
  claim result.flat_map(piece => piece.bytes) == line.bytes
  claim every i in 0..=result.size { line.is_boundary(result[..i].sum(piece => piece.size)) }

  // No line is over 75 bytes, counting the space that begins each one after the first.
  claim every i, piece in result { piece.size + min(i, 1) <= 75 }
  claim terminates

  var cut = List<Str>(), rest = line
  while not rest.is_empty() {
    invariant cut.sum(piece => piece.size) + rest.size == line.size
    decreases rest.size

    piece = rest.first_bytes(if cut.is_empty() { 75 } else { 74 })
    cut.push(piece)
    rest = rest[piece.size..]
  }

  cut
}

// Other control characters have no escape, so the parish's file isn't allowed to hold them.
pub fn escape(text: Str) -> Text {
  claim unescaped(result.bytes) == some(text.bytes)

  var out = List<u8>()
  for at, byte in text.bytes {
    invariant out == escaped(text.bytes[..at])

    match byte {
      '\\' | ';' | ',' => out.extend(['\\', byte])
      '\n' => out.extend(['\\', 'n'])
      else => out.push(byte)
    }
  }

  proof reads_back(text.bytes, [])
  out.into_text() else panic("only ASCII was added, and only beside ASCII")
}

// What a calendar program reads. It's none if there's a bare separator, a line break or a bad
// escape.
spec fn unescaped(value: [u8]) -> [u8]? {
  first = value.first() else return some([])
  if first == ';' or first == ',' or first == '\n' { return none }
  if first != '\\' { return some([first] + (try unescaped(value[1..]))) }

  second = try value.get(1)
  rest = try unescaped(value[2..])
  match second {
    '\\' | ';' | ',' => some([second] + rest)
    'n' | 'N' => some(['\n'] + rest)
    else => none
  }
}

spec fn escaped(text: [u8]) -> [u8] {
  last = text.last() else return []
  escaped(text[..text.size - 1]) + escaped_byte(last)
}

spec fn escaped_byte(byte: u8) -> [u8] {
  if byte == '\n' { ['\\', 'n'] } else if byte is '\\' | ';' | ',' { ['\\', byte] } else { [byte] }
}

proof fn reads_back(text: [u8], rest: [u8]) {
  claim if unescaped(rest) is some(after) { unescaped(escaped(text) + rest) == some(text + after) }

  if text.last() is some(last) { reads_back(text[..text.size - 1], escaped_byte(last) + rest) }
}
