import ./samples { note_for }

test "lines that aren't due are listed in the file's order, but none that's lost or moved" {
  note = note_for(2027, """
    observance Hidden | on 29 Feb | rank Memorial | unlisted
    service Last Year | on 1 May 2026 | 9:00
    observance Next Year | on 1 May 2028 | rank Festival
    observance Great | on 31 Dec | rank Principal | unlisted
      service High Mass | 11:00
    observance Dropped | on 31 Dec | rank Memorial
    observance Moved Out | on 31 Dec 2027 | rank Festival
    observance Moved In | on 31 Dec 2026 | rank Festival
    observance Dropped Before | on 31 Dec 2026 | rank Memorial
    service Replaced | on 31 Dec | 9:00 | rank Memorial
    service Squeezed Out | every day | in Easter + 1 to 25 Mar | 9:00
    """)
  expect note.starts_with("St Anne's: 4 clashes in 2027\n")
  expect note.cut_text("\n\nNot due in 2027\n").1 == """
    - Hidden (line 6)
    - Last Year (line 7)
    - Next Year (line 8)
    - Dropped Before (line 14)
    - Squeezed Out (line 16)
    """
}

test "another year's transfer line isn't due, whether or not it could be carried out" {
  expect note_for(2027, """
    transfer st  anne | on 26 Jul 2028 | to 23 Jul 2028
    observance St Anne | on 26 Jul | rank Festival
    service Confirmation | on 1 May 2072 | 15:00
    transfer Nobody | on 26 Jul 2026 | to 25 Jul 2026
    """)
    == """
      St Anne's: 0 clashes in 2027

      Not due in 2027
      - transfer st anne (line 6)
      - Confirmation (line 8)
      - transfer Nobody (line 9)
      """
}
