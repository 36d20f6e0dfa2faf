import ./outputs
import ./readers
import ./samples

// The identifiers were worked out apart from this code. If they change, every subscriber gets
// duplicates.
test "a whole calendar is written exactly, with the identifiers that subscribers already hold" {
  typed = samples.file_with("""
    observance Great | on 31 Jul | rank Principal | unlisted
    observance Joachim, Anne | on 31 Jul | rank Festival
      service Mass | 19:00-20:15 | at Hall; side door | note Tae is cáca milis sa halla i ndiaidh an Aifrinn
    """)
  made = outputs.make(typed, 2028, Moment.from_seconds(1_828_000_000))
  expect readers.contents_of(made, "2028.ics").split_text("\r\n") == [
    "BEGIN:VCALENDAR",
    "VERSION:2.0",
    "PRODID:-//Parish Year Calendar Writer//EN",
    "CALSCALE:GREGORIAN",
    "X-WR-CALNAME:St Anne's 2028",
    "BEGIN:VEVENT",
    "UID:f9b14cf9-e6bc-80da-8994-3045e572f89c",
    "DTSTAMP:20271205T094640Z",
    "DTSTART;VALUE=DATE:20280801",
    "DTEND;VALUE=DATE:20280802",
    "TRANSP:TRANSPARENT",
    `SUMMARY:Joachim\, Anne`,
    "DESCRIPTION:Transferred from Monday 31 July 2028",
    "END:VEVENT",
    "BEGIN:VEVENT",
    "UID:b7ed506e-3d2a-8ccb-bd2a-772ab2f20f2c",
    "DTSTAMP:20271205T094640Z",
    "DTSTART:20280801T180000Z",
    "DTEND:20280801T191500Z",
    "SUMMARY:Mass",
    `LOCATION:Hall\; side door`,
    `DESCRIPTION:Joachim\, Anne\nTransferred from Monday 31 July 2028\nTae is c`,
    " áca milis sa halla i ndiaidh an Aifrinn",
    "END:VEVENT",
    "END:VCALENDAR",
    "",
  ]
}
