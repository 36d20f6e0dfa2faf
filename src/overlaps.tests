import ./samples { note_for }

test "services that overlap in one place are pointed out, even past midnight" {
  expect note_for(2028, """
    service Vigil | on 24 Dec | 23:00-02:00
    service Bells | on 24 Dec | 23:10
    service Carols | on 24 Dec | 23:30 | at The Green
    service Mass | on 25 Dec | 1:00
    service Lauds | on 25 Dec | 2:00
    service Prime | on 25 Dec | 2:30
    """)
    == """
      St Anne's: 2 clashes in 2028

      Sunday 24 December 2028
      - Bells at 23:10 (line 7) overlaps Vigil at 23:00–02:00 (line 6), in the same place.
        Both are listed, so please check.

      Monday 25 December 2028
      - Mass at 01:00 (line 9) overlaps Vigil at 23:00–02:00 (line 6), in the same place.
        Both are listed, so please check.
      """
}

test "an overlap is found with the service that ends last, however its place is capitalized" {
  note = note_for(2028, """
    service Tea | on 1 May | 10:00-11:00 | at the Hall
    service Fair | on 1 May | 10:30-14:00 | at The HALL
    service Lunch | on 1 May | 12:00 | at the hall
    """)
  expect note.starts_with("St Anne's: 2 clashes")
  expect note.contains("Lunch at 12:00 (line 8) overlaps Fair at 10:30–14:00 (line 7)")
}

// Services are drawn for the four days from 30 December 2027, in hours from that day's start.
type StartHour = Int where 0 <= it < 4 * 24
type Hours = Int where 1 <= it <= 23

data Drawn { start: StartHour, hours: Hours?, is_in_hall: Bool }
  where (hours else 1) <= 12 or start % 24 + (hours else 1) < 24  // A longer night is refused.

type DrawnServices = List<Drawn> where it.size <= 12

test "each service that starts during another is pointed out once" (drawn: DrawnServices) {
  services = drawn.sorted_by(it => it.start)
  var lines = "", expected = List<Text>()
  for i, it in services {
    end = if it.hours is some(hours) { "-{(it.start + hours) % 24}:00" } else { "" }
    place = if it.is_in_hall { " | at Hall" } else { "" }
    lines.add("service S{i} | on 30 Dec 2027 + {it.start / 24} | {it.start % 24}:00{end}{place}\n")
    is_overlapping = services[..i].any(other => {
      other.is_in_hall == it.is_in_hall and it.start < other.start + (other.hours else 1)
    })

    if is_overlapping { expected.push("S{i}") }
  }

  notes =
    [2027, 2028].map(year => copy note_for(year, lines).cut_text("\nNot due in ").0).join("\n")
  entries = notes.lines().filter_map(line => line.strip_prefix("- "))
  expect entries.map(entry => entry.cut(' ').0).join(" ") == expected.join(" ")
}
