// The lines of an iCalendar file: RFC 5545's folding (3.1) and its escapes for text (3.3.11).

// What comes before a line's colon.
pub table Name | text: Str {
  begin        | "BEGIN"
  end          | "END"
  version      | "VERSION"
  product      | "PRODID"
  scale        | "CALSCALE"
  title        | "X-WR-CALNAME"
  uid          | "UID"
  stamp        | "DTSTAMP"
  start_time   | "DTSTART"
  end_time     | "DTEND"
  start_date   | "DTSTART;VALUE=DATE"
  end_date     | "DTEND;VALUE=DATE"
  transparency | "TRANSP"
  status       | "STATUS"
  summary      | "SUMMARY"
  location     | "LOCATION"
  description  | "DESCRIPTION"
}

pub data Property { name: Name, value: Text }

// Every value is escaped here, so that no caller can forget to. Dates have nothing to escape.
pub fn write(properties: [Property]) -> Text {
  claim reads_as(result.bytes, properties)

  var file = ""
  spec var lines: [[u8]] = []
  for at, property in properties {
    // `lines` is what a calendar program would unfold from the file so far.
    invariant lines_in(file.bytes, [], 0) == some(lines) and lines.size == at

    line = "{property.name.text}:{escape(property.value)}"
    folded = fold(line)
    proof if file.size > 0 { lines_join(file.bytes, folded.bytes, [], 0) }
    spec lines = lines + [line.bytes]
    file.add(folded)
  }

  file
}

// Returns the line as it goes in the file, with its line ending.
fn fold(line: Str) -> Text {
  claim ends_with_break(result.bytes)
  claim if line.size > 0 and not line.bytes.has('\n') {
    result[0] == line[0] and lines_in(result.bytes, [], 0) == some([line.bytes])
  }

  cut = pieces(line)
  proof if line.size > 0 and not line.bytes.has('\n') {
    pieces_unfold(cut.map(piece => piece.bytes), "\r\n")
  }

  proof first_piece_leads(cut.map(piece => piece.bytes))
  cut.join("\r\n ") + "\r\n"
}

// Cuts a line into the pieces that go on lines of their own.
fn pieces(line: Str) -> List<Str> {
  // Nothing is lost, and every cut is between two characters.
  claim result.flat_map(piece => piece.bytes) == line.bytes
  claim every i in 0..=result.size { line.is_boundary(result[..i].sum(piece => piece.size)) }

  // No line is over 75 bytes, counting the space that begins each one after the first.
  claim every i, piece in result { piece.size + min(i, 1) <= 75 }
  claim every piece in result { piece.size > 0 }
  claim terminates

  var cut = List<Str>(), rest = line
  while not rest.is_empty() {
    invariant cut.sum(piece => piece.size) + rest.size == line.size
    decreases rest.size

    piece = rest.first_bytes(if cut.is_empty() { 75 } else { 74 })
    cut.push(piece)
    rest = rest[piece.size..]
  }

  cut
}

// Other control characters have no escape, so the parish's file isn't allowed to hold them.
fn escape(text: Str) -> Text {
  claim unescaped(result.bytes) == some(text.bytes)
  claim not result.bytes.has('\n')

  var out = List<u8>()
  for at, byte in text.bytes {
    invariant out == escaped(text.bytes[..at])

    match byte {
      '\\' | ';' | ',' => out.extend(['\\', byte])
      '\n' => out.extend(['\\', 'n'])
      else => out.push(byte)
    }
  }

  proof reads_back(text.bytes, [])
  out.into_text() else panic("only ASCII was added, and only beside ASCII")
}

// A calendar program finds just these properties in the file, in this order.
pub spec fn reads_as(file: [u8], properties: [Property]) -> Bool {
  lines_in(file, [], 0) is some(lines)
    and lines.size == properties.size
    and every i in 0..lines.size { says(lines[i], properties[i]) }
}

// A name has no colon, so the line's first one ends it.
spec fn says(line: [u8], property: Property) -> Bool {
  opaque
  colon = property.name.text.size
  line.get(colon) == ':'
    and line[..colon] == property.name.text.bytes
    and unescaped(line[colon + 1..]) == some(property.value.bytes)
}

// Unfolds a file. It's none if a line is over 75 bytes, or doesn't end with CR LF. `begun` is what
// has been read of the unfolded line, and `width` counts the bytes since the last break.
spec fn lines_in(file: [u8], begun: [u8], width: Int) -> [[u8]]? {
  decreases file.size

  first = file.first() else return if width == 0 { some([]) } else { none }
  if first != '\r' or file.get(1) != '\n' {
    if first == '\n' or width >= 75 { return none }
    return lines_in(file[1..], begun + [first], width + 1)
  }

  if file.get(2) is some(' ' | '\t') { return lines_in(file[3..], begun, 1) }
  some([begun] + (try lines_in(file[2..], [], 0)))
}

spec fn ends_with_break(file: [u8]) -> Bool {
  file.size >= 2 and file[file.size - 2] == '\r' and file[file.size - 1] == '\n'
}

// What a calendar program reads of a value. It's none if there's a bare separator, a line break or
// a bad escape.
spec fn unescaped(value: [u8]) -> [u8]? {
  first = value.first() else return some([])
  if first == ';' or first == ',' or first == '\n' { return none }
  if first != '\\' { return some([first] + (try unescaped(value[1..]))) }

  second = try value.get(1)
  rest = try unescaped(value[2..])
  match second {
    '\\' | ';' | ',' => some([second] + rest)
    'n' | 'N' => some(['\n'] + rest)
    else => none
  }
}

spec fn escaped(text: [u8]) -> [u8] {
  last = text.last() else return []
  escaped(text[..text.size - 1]) + escaped_byte(last)
}

spec fn escaped_byte(byte: u8) -> [u8] {
  if byte == '\n' { ['\\', 'n'] } else if byte is '\\' | ';' | ',' { ['\\', byte] } else { [byte] }
}

proof fn reads_back(text: [u8], rest: [u8]) {
  claim if unescaped(rest) is some(after) { unescaped(escaped(text) + rest) == some(text + after) }

  if text.last() is some(last) { reads_back(text[..text.size - 1], escaped_byte(last) + rest) }
}

proof fn piece_is_read(piece: [u8], rest: [u8], begun: [u8], width: Int) {
  require not piece.has('\n'), rest.get(0) == '\r', width + piece.size <= 75
  claim lines_in(piece + rest, begun, width) == lines_in(rest, begun + piece, width + piece.size)

  if piece.first() is some(first) { piece_is_read(piece[1..], rest, begun + [first], width + 1) }
}

// Reading across the folds puts the pieces together again.
proof fn pieces_unfold(cut: [[u8]], rest: [u8]) {
  require cut.size > 0, rest.get(0) == '\r', not cut.flat_map(piece => piece).has('\n')
  require every i, piece in cut { piece.size + min(i, 1) <= 75 }
  claim lines_in(cut.join("\r\n ") + rest, [], 0)
    == lines_in(rest, cut.flat_map(piece => piece), cut[cut.size - 1].size + min(cut.size - 1, 1))

  earlier = cut[..cut.size - 1]
  last = cut[cut.size - 1]
  piece_is_read(last, rest, earlier.flat_map(piece => piece), min(earlier.size, 1))
  if earlier.size > 0 { pieces_unfold(earlier, ['\r', '\n', ' '] + last + rest) }
}

// What's added after a whole line can't change it, unless it begins like a fold.
proof fn lines_join(file: [u8], more: [u8], begun: [u8], width: Int) {
  require ends_with_break(file), more.get(0) is not some(' ' | '\t')
  claim if lines_in(file, begun, width) is some(lines) and lines_in(more, [], 0) is some(later) {
    lines_in(file + more, begun, width) == some(lines + later)
  }

  decreases file.size

  if file[0] != '\r' or file[1] != '\n' {
    lines_join(file[1..], more, begun + [file[0]], width + 1)
  } else if file.get(2) is some(' ' | '\t') {
    lines_join(file[3..], more, begun, 1)
  } else {
    if file.size > 3 { lines_join(file[2..], more, [], 0) }
  }
}

proof fn first_piece_leads(cut: [[u8]]) {
  claim if cut.size > 0 and cut[0].size > 0 {
    cut.join("\r\n ").get(0) == cut[0][0] and cut.flat_map(piece => piece).get(0) == cut[0][0]
  }

  if cut.size > 1 { first_piece_leads(cut[..cut.size - 1]) }
}
