# Notes

## Open questions
- **Should `at 11 a.m.` be refused in a `change`, as `at 11 am` is?** It isn't, and is published as the place.
  A word is taken to be a run of letters, so its words are `a` and `m`.

## Rules that must always hold
1. A transferred observance never displaces one of equal or higher rank. So a `transfer` line never takes
   a day from one, even one that a clash moved there.
2. A day has one observance at most. One that loses its day loses it by my ranks, and if its rank
   moves, it goes to the very next free day. Only my `transfer` line puts one anywhere else.
3. Nothing that I typed vanishes or moves without the note saying why. Each observance and unindented
   service shows in the year's calendar or its note, unless it's unlisted and keeps its day.
4. An event keeps its identifier when I correct its time. Two different events never share one, even in
   different years' calendars that are written from one file.
5. Folding a long line never splits a character, and my text reads back as I typed it.
6. If my file has a mistake, I'm told its line, and what I've already published is left alone.
7. If two years in a row are both written from one file, they agree on every transfer across their new year.
8. A file that's still accepted gives the same events, with the same identifiers, as in earlier versions.
9. With or without my `cancel` and `change` lines, a year's calendar has exactly the same identifiers.
10. Those lines alter no event that they don't touch, no transfer and no replacement.
11. Each `cancel`, `change` and `transfer` line shows in the note, or the file is refused.
12. A transferred observance and its services keep their identifiers.

## Other rules
- A free day is one with no observance of equal or higher rank. So a transfer can take the day of a lower
  one, and only an observance of equal or higher rank on Sundays keeps it off them.
- Of two observances of one rank that are due on one day, the earlier line keeps it.
- Easter is the Western one, in the Gregorian calendar.
- Each year has its own calendar file, so publishing next year's can't take this Christmas away.
- The year is from 1583 to 9990, and a date is counted at most 365 days from Easter or a fixed day.
- A date can have a weekday or a `+` or `-`, but not both, since that could be read two ways.
- The month can come before its day, but not with a `-`, since `Dec 17-23` could be a run of days.
- `29 Feb` happens in leap years only. It can't begin or end a season, but `1 Mar - 1` can.
- A season includes both its ends, and isn't itself an event. It stops at the earliest end that ever
  follows its start, so `6 Jan to 25 Dec + 39` is four weeks, and one that an early Easter squeezes out
  is empty that year. One that's sometimes squeezed out by an end that's counted from the year before,
  like `1 Jan to Sunday after 25 Dec`, is refused, since it could mean nearly a whole year.
- A season can't be named like a date, such as `Easter`, or have a comma in its name.
- Names of ranks, seasons and ids ignore case and spacing. No text can hold a `|` or a control character.
- An indented service is refused under a `cancel`, `change` or `transfer` line, even after comments or blank
  lines. A comment counts as a commented-out line if it has a `|`, and its first word is the line's, in any case.
- A line ends with LF or CR LF. Any other kind of line break inside one is refused, even in a comment.
- In every text, a run of spaces, tabs or no-break spaces is published as one space.
- The years before and after are settled too, so a transfer can cross the new year, and both years'
  notes explain it. An observance with no free day by the end of the next year is dropped, with a note.
- An observance is waiting when the day that it lost ends, but not when its new day ends. Only the year
  that's asked for is judged too full, and it counts what was due from 1 January of the year before.
  One that a `transfer` line moves is never waiting.
- A `transfer` line gets its day only if no equal or higher rank would have it were the observance not due
  at all. So it's refused even for the day that a clash would give it, if an equal is waiting behind it.
- Of two `transfer` lines to one day, the lower rank's is refused, and in a tie the later line.
- The `transfer` lines of the years before and after count when those years are settled, though they're
  listed as not due. One that can't be carried out is passed over, as if it weren't there.
- Under one day in the note, `transfer` lines come after the observances that lost it, in the file's order.
- In the note, a run of taken days gives both its years if it ends in a later year than it begins.
- A list's `Transferred from`, and the note's `transferred from`, give the year just when it isn't the new day's.
- The zone is a region and a city, or `UTC`. `GMT` and `EST` are refused, since they have no summer time.
- The calendar gives times in UTC, by the time zone rules built into the program. A start that the clocks
  skip is put forward with them, one that comes twice is the first, and the note mentions both.
- An end that's before the start is on the next day, even `0:00`, so `11:00-0:00` is refused as too long.
- A service with no typed end overlaps another only if it starts with it or during it.
- In a `cancel`, `change` or `transfer` line, a date can be counted from one that has its year, as in
  `Sunday after 1 Mar 2027`. An `in` can be a single day, but not a season's name or a list.
- Such a line is malformed, whichever year is asked for, if its `to` is in another year than its `on`, or
  its `usually` has an end. So is a `transfer` whose `to` is its `on`.
- A service that a `change` leaves as it was is still counted and listed as changed, but readers get no
  `Changed from`. For that, `16:00` is the same as `16:00-17:00`, and a place's capitals don't count.
- `Changed from` comes after the observance's name and any transfer, and before the notes.
- On its old day, a moved service shows only its old times, its name and where it went.
- An overlap with the last night of the year before goes by that night's services as changed. A line isn't
  due for that alone, and isn't refused for that night. If two lines touch a service then, the earlier counts.
- The calendar file is for subscribing to, and has no SEQUENCE. Each run stamps every event with the time,
  which marks it as the newer version.
- A year is refused for an identifier only if one of its own events has it. The other line counts if a clash
  carries it into the next year, or if it's due in another year, even if it's dropped or replaced there.
- A year with no events is refused, with exit code 1, and gets no note of its lines that aren't due.
- An output that would overwrite the parish's file is refused, with exit code 2.
- Each file is replaced whole, and two runs into one folder take turns. A run that's cut off may leave
  some files old and some new, until it's run again.
