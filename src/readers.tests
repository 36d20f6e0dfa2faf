// Reads the published files back, as a subscriber would. These readers are strict, and share no
// code with the program.
import ./outputs { Outputs }

pub fn contents_of(made: Outputs, name: Str) -> Text {
  file = made.files.first_where(file => file.name == name) else panic("{name} wasn't made")
  file.contents
}

pub data Calendar { title: Text, entries: List<Entry> }

pub data Entry {
  id: Text,
  start: Text,
  end: Text,
  name: Text,
  place: Text?,
  description: Text?,
  status: Text? = none,
}

pub fn read_calendar(file: Str) -> Calendar {
  var title = "", entries = List<Entry>(), values = Map<Text, Text>()
  for line in unfolded_lines(file) {
    (name, some(value)) = line.cut(':') else panic("{line} has no value")
    if line == "BEGIN:VEVENT" {
      values.clear()
    } else if line == "END:VEVENT" {
      entries.push(entry_of(values))
    } else if name == "X-WR-CALNAME" {
      title = unescape(value)
    } else {
      if values.has(name) { panic("{name} is given twice") }
      values[name] = unescape(value)
    }
  }

  Calendar { title, entries }
}

fn unfolded_lines(file: Str) -> List<Text> {
  var lines = List<Text>()
  whole = file.strip_suffix("\r\n") else panic("the last line has no ending")
  for line in whole.split_text("\r\n") {
    if line.size > 75 or line.has_controls() { panic("{line} isn't allowed in a calendar") }
    if line.strip_prefix(" ") is some(rest) {
      lines[lines.size - 1].add(rest)
    } else {
      lines.push(line)
    }
  }

  lines
}

fn unescape(value: Str) -> Text {
  var text = "", is_escaped = false
  for character in value.chars {
    match (is_escaped, character) {
      (true, 'n') => text.push('\n')
      (true, '\\' | ';' | ',') => text.push_char(character)
      (true, _) | (false, ';' | ',') => panic("{value} isn't escaped properly")
      (false, '\\') => {}
      (false, _) => text.push_char(character)
    }

    is_escaped = not is_escaped and character == '\\'
  }

  if is_escaped { panic("{value} ends with a backslash") }
  text
}

fn entry_of(values: Map<Text, Text>) -> Entry {
  Entry {
    id: values.get("UID") else panic("an event has no identifier"),
    start: values.get("DTSTART") else values.get("DTSTART;VALUE=DATE") else panic("no start"),
    end: values.get("DTEND") else values.get("DTEND;VALUE=DATE") else panic("no end"),
    name: values.get("SUMMARY") else panic("an event has no name"),
    place: values.get("LOCATION"),
    description: values.get("DESCRIPTION"),
    status: values.get("STATUS"),
  }
}

// Each item of a monthly list, as its date and the words that a browser shows. Any that are struck
// through are between tildes.
pub fn read_page(page: Str) -> List<Text> {
  var items = List<Text>(), date = ""
  for line in page.lines() {
    if line.strip_prefix("<h2><time datetime=\"") is some(rest) { date = rest.cut('"').0 }
    if line.starts_with("<li ") {
      items.push("{date} {shown_text(line.replace("<s>", "~").replace("</s>", "~"))}")
    }
  }

  items
}

pub fn shown_text(html: Str) -> Text {
  var text = html.split('<').map(part => part.cut('>').1 else part).join("")
  for (entity, character) in [("&lt;", "<"), ("&gt;", ">"), ("&quot;", "\""), ("&#39;", "'")] {
    text = text.replace(entity, character)
  }

  text.replace("&amp;", "&")
}

// Each entry of the note on one line, after the heading that it's under.
pub fn read_note(note: Str) -> List<Text> {
  var entries = List<Text>(), date = ""
  for line in note.lines()[1..] {
    if line.strip_prefix("- ") is some(opening) {
      entries.push("{date}: {opening}")
    } else if line.strip_prefix("  ") is some(more) {
      entries[entries.size - 1].add(" {more}")
    } else {
      date = line
    }
  }

  entries
}
