# Reviews

## 9 January 2027, at 2fdcd92
Two small bugs, and none in settling clashes or in `transfer`, `cancel` or `change` lines.
Each input below follows these four lines, and is run for 2027 unless it says otherwise:

    parish P | id p.example | zone Europe/London | at Church
    rank Great
    rank Feast | moves
    rank Sunday

### Bugs, worst first
**1. Two different events get one identifier, in two years' calendars.**

    service Sung Mass | on 25 Dec | 10:00
    service Sung Mass | on 25 Dec + 7 | 11:00

- Right: it asks for an `id`, as it does with `on 1 Jan` in the second line. README.md says that two `on`
  lines of one name in one year need telling apart, and that the command asks.
- Seen: 2027 and 2028 are both written, with no warning. The Mass of 25 December 2027 in `2027.ics` and that
  of 1 January 2028 in `2028.ics` have the same UID, `e34e9096-…`. A calendar program that holds both years
  together could take the second for a correction of the first, and lose Christmas. I had none to try.
  Observances do the same, as with `Our Lady` on `8 Dec` and on `25 Dec + 7`.

**2. A file that's saved as UTF-16 on Windows gets the wrong advice.** Save any good file as UTF-16 with
CR LF, as Notepad's "Unicode" does.

- Right: `it isn't UTF-8, so save the file again as UTF-8`, which is what the same file gets with LF.
- Seen: every line gets `it holds an unusual line break, so type that again with the Enter key`. The breaks
  are ordinary, so typing them again can't help, and nothing mentions UTF-8. Nothing is written.

### For the owner to decide
All were seen. Each is documented or could fairly be wanted, but could hurt.

Published without a warning:
- **A service that's indented under a commented-out `cancel` or `service` line joins the feast above.** With
  a feast on 1 May, then `# cancel Evensong | on 7 Mar 2027`, an indented `service Said Prayer | 16:00` is
  published on 1 May. Without the `#`, it's refused.
- **The monthly list doesn't say that an `unlisted` observance's services were transferred.** After a
  `transfer` line it shows just `10:00 Mass`, on the new day. The calendar file does say `Transferred from`,
  and gives the unlisted name too.
- **A season whose end only sometimes follows its start lasts a few days at most.** With a season
  `from Sunday nearest 1 Sep to 31 Aug`, an `every Sunday` service in it is held once, on 29 August, and the
  note says nothing.
- **`except 24 Dec-26` means 28 November,** so the service is still held from 24 to 26 December.
  `Dec 24-26` and `24-26 Dec` are refused.
- **A service with no end isn't seen to overlap a later one.** `10:00` and `10:15` in one place overlap by
  45 minutes in the calendar file, and the note has no entry.
- **A `#` after a line's text isn't a comment.** `at Hall # ask Joan` is published as the place.
- **A neighbouring year's good `transfer` line is passed over along with a bad one above it.** Let a Great
  observance have each of 25 and 31 December, and a Feast be due on the 31st. Transfer the Feast to
  25 Dec 2027, and on the next line to 30 Dec 2027. Then 2028 has it on 1 January, though not if the first
  line is deleted, and NOTES.md says that such a line is passed over "as if it weren't there". 2027 is refused.

Refused, with nothing written:
- **A `transfer` line for the very day that a clash already gives.** With a Great Holy Week and Easter Day,
  Feasts A (25 March) and B (26 March) land on 29 and 30 March. Transferring A to the 29th is refused as
  "taken by B", which isn't where the calendar has B. This bears on the open question in NOTES.md.
- **An output file that's a link out of the folder,** such as `2027.ics` to the website's copy. It exits
  with 3, and advises editing package.stet. A link to the whole folder works.

### What I tried
- 1,500 drawn parishes, each for two years in a row, against a day-by-day model of my own. They had `transfer`
  lines and clashes around Easter and the new year, and then `cancel` and `change` lines. The exit codes,
  events and starts all agreed, and no `cancel` or `change` line altered an identifier.
- 8,000 copies of the example with words changed, and the example cut short at every fifth byte. None panicked.
- The years 1583 and 9990, the nights that the clocks change, HTML and escapes in names, accents, invisible
  characters, other encodings, and the same file twice.
- 2027's weekends in every accepted zone, against Python. Twelve names differ, in Canada, Cuba, Morocco and
  Western Sahara. Python's rules were 2025b and the program's are 2026f, so I put that down to their age.
- Links, pipes, an output as the input, a folder in a file's place, and two runs at once. Nothing was lost.
- 7,300 observances, 36,500 events with 21,900 `cancel` lines, and a 40 KB note. Each took under a second.

## 9 January 2027, a second review, at 3d044d5
Two slight bugs, both in dates that few would type. The owner's first two questions below matter more.
The code is the same as in the review above, so its two bugs are still there. Inputs follow the same four lines.

### Bugs, worst first
**1. A `-` is accepted after a date whose month comes first, if the date has its year.**

    service Mass | every day | 10:00 | except Dec 17 2027-23

- Right: it's refused, as `Dec 17-23` is. NOTES.md says that the month can come before its day, "but not with a `-`".
- Seen: it's read as 24 November, so that day has no Mass, and 17 to 23 December do. There's no warning.

**2. A date can be counted more than 365 days.** This is for 2028:

    service A | on 53rd Sunday after 3 Jan 2027 | 10:00

- Right: it's refused. That's 371 days, and NOTES.md says that a date is counted at most 365.
- Seen: it's published on 9 January 2028. That's the right day, so it may be NOTES.md that should change.

### For the owner to decide
All were seen, and all are published. Each is documented or could fairly be wanted, but could hurt.
- **`change Mass | on 14 Mar 2027 | at 11:00` changes the place, and not the time.** A 10:00 Mass stays at
  10:00, and its place is `11:00`. The note says only `Mass at 10:00 is changed`. It never says what a service
  is changed to, so reading it wouldn't catch `6:30` typed for `18:30` either.
- **A run of days that's typed backwards lasts nearly a year.** That's easily done before Easter, where the
  larger number comes first. `every day | in Easter - 1 to Easter - 6` gives 361 services, and
  `except Easter - 1 to Easter - 46` keeps a Sunday service in Lent alone. The note says nothing.
- **In a list of dates, a year belongs only to the date that it follows.** `except 1 Aug, 8 Aug 2027` takes away
  1 August in every year, so a Sunday Mass is missing in 2032, without a word. A mistyped year in such a list,
  as in `except 15 Aug 2072`, isn't listed as not due.
- **A misspelt name isn't refused in a `cancel` that crosses the new year.** With
  `cancel Mas | in 26 Dec 2027 to 2 Jan 2028`, both years are written with their Masses held, and each only lists
  the line as not due.
- **The monthly list doesn't say where a service is, once it's changed to the usual place.** One that's moved from
  the Hall by `at Church` shows just `Changed from Saturday 1 May 2027, 10:00, Hall`. The only place that it names
  is the wrong one. The calendar file has the right place.
- **An end that the clocks skip or repeat isn't in the note.** A vigil of `22:00-1:30` on Easter Eve, 27 March,
  ends at 2:30 in the calendar file and at 01:30 in the list. The next morning, `0:30-1:30` and `2:00-3:00` overlap
  by half an hour with no entry, and `1:30-2:45` lasts 15 minutes, though the note only says that it's put forward.
- **Places that differ only in an apostrophe aren't seen to overlap,** as with `St Anne's Hall` and a word
  processor's `St Anne’s Hall`.

### What I tried
I looked where the first review didn't: at dates and seasons, the lists, the note's words and older versions.
Apart from what's above, nothing was wrong.
- 20,000 drawn dates and 8,000 `every` lines with seasons, in many spellings and in years from 1583 to 9990,
  against a reading of my own with another formula for Easter. The days and the `Not due` lists agreed.
- 1,200 drawn parishes in six zones, with `cancel` and `change` lines. The monthly lists matched the calendar
  file, and so did the printed counts and what the note says of who has each day. Its overlaps matched a
  comparison of every pair, leaving out 1 January. Retyping every time changed no identifier.
- Rule 8, with builds of 6455b72 and d1fa770. About 1,700 files gave the same events and identifiers. The first
  version, 1cac355, differs on some seasons, which 732e7a5 mended before that rule was written.
- Five starts around midnight on every day of 2024 and 2040, in 518 zones, against Python. Thirteen names differ,
  in Canada, Moldova, Morocco and Western Sahara. As before, I put that down to the rules' age, and couldn't check.
- The example in each year from 2000 to 2399, 300 feasts tied on two days, and a chain of 360 `transfer` lines
  that fail one after another.
- Wrong commands, odd names for the folder, each kind of output given as the input, and joiners and direction
  marks in names. I had no browser or calendar program, so I only read the files.
