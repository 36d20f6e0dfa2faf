# Reviews

## 9 January 2027, at 2fdcd92
Two small bugs, and none in settling clashes or in `transfer`, `cancel` or `change` lines.
Each input below follows these four lines, and is run for 2027 unless it says otherwise:

    parish P | id p.example | zone Europe/London | at Church
    rank Great
    rank Feast | moves
    rank Sunday

### Bugs, worst first
**1. Two different events get one identifier, in two years' calendars.**

    service Sung Mass | on 25 Dec | 10:00
    service Sung Mass | on 25 Dec + 7 | 11:00

- Right: it asks for an `id`, as it does with `on 1 Jan` in the second line. README.md says that two `on`
  lines of one name in one year need telling apart, and that the command asks.
- Seen: 2027 and 2028 are both written, with no warning. The Mass of 25 December 2027 in `2027.ics` and that
  of 1 January 2028 in `2028.ics` have the same UID, `e34e9096-…`. A calendar program that holds both years
  together could take the second for a correction of the first, and lose Christmas. I had none to try.
  Observances do the same, as with `Our Lady` on `8 Dec` and on `25 Dec + 7`.

**2. A file that's saved as UTF-16 on Windows gets the wrong advice.** Save any good file as UTF-16 with
CR LF, as Notepad's "Unicode" does.

- Right: `it isn't UTF-8, so save the file again as UTF-8`, which is what the same file gets with LF.
- Seen: every line gets `it holds an unusual line break, so type that again with the Enter key`. The breaks
  are ordinary, so typing them again can't help, and nothing mentions UTF-8. Nothing is written.

### For the owner to decide
All were seen. Each is documented or could fairly be wanted, but could hurt.

Published without a warning:
- **A service that's indented under a commented-out `cancel` or `service` line joins the feast above.** With
  a feast on 1 May, then `# cancel Evensong | on 7 Mar 2027`, an indented `service Said Prayer | 16:00` is
  published on 1 May. Without the `#`, it's refused.
- **The monthly list doesn't say that an `unlisted` observance's services were transferred.** After a
  `transfer` line it shows just `10:00 Mass`, on the new day. The calendar file does say `Transferred from`,
  and gives the unlisted name too.
- **A season whose end only sometimes follows its start lasts a few days at most.** With a season
  `from Sunday nearest 1 Sep to 31 Aug`, an `every Sunday` service in it is held once, on 29 August, and the
  note says nothing.
- **`except 24 Dec-26` means 28 November,** so the service is still held from 24 to 26 December.
  `Dec 24-26` and `24-26 Dec` are refused.
- **A service with no end isn't seen to overlap a later one.** `10:00` and `10:15` in one place overlap by
  45 minutes in the calendar file, and the note has no entry.
- **A `#` after a line's text isn't a comment.** `at Hall # ask Joan` is published as the place.
- **A neighbouring year's good `transfer` line is passed over along with a bad one above it.** Let a Great
  observance have each of 25 and 31 December, and a Feast be due on the 31st. Transfer the Feast to
  25 Dec 2027, and on the next line to 30 Dec 2027. Then 2028 has it on 1 January, though not if the first
  line is deleted, and NOTES.md says that such a line is passed over "as if it weren't there". 2027 is refused.

Refused, with nothing written:
- **A `transfer` line for the very day that a clash already gives.** With a Great Holy Week and Easter Day,
  Feasts A (25 March) and B (26 March) land on 29 and 30 March. Transferring A to the 29th is refused as
  "taken by B", which isn't where the calendar has B. This bears on the open question in NOTES.md.
- **An output file that's a link out of the folder,** such as `2027.ics` to the website's copy. It exits
  with 3, and advises editing package.stet. A link to the whole folder works.

### What I tried
- 1,500 drawn parishes, each for two years in a row, against a day-by-day model of my own. They had `transfer`
  lines and clashes around Easter and the new year, and then `cancel` and `change` lines. The exit codes,
  events and starts all agreed, and no `cancel` or `change` line altered an identifier.
- 8,000 copies of the example with words changed, and the example cut short at every fifth byte. None panicked.
- The years 1583 and 9990, the nights that the clocks change, HTML and escapes in names, accents, invisible
  characters, other encodings, and the same file twice.
- 2027's weekends in every accepted zone, against Python. Twelve names differ, in Canada, Cuba, Morocco and
  Western Sahara. Python's rules were 2025b and the program's are 2026f, so I put that down to their age.
- Links, pipes, an output as the input, a folder in a file's place, and two runs at once. Nothing was lost.
- 7,300 observances, 36,500 events with 21,900 `cancel` lines, and a 40 KB note. Each took under a second.
