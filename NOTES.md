# Notes

## Rules that must always hold
1. A transferred observance never displaces one of equal or higher rank. So a `transfer` line never takes
   a day from one, even one that a clash moved there.
2. A day has one observance at most. One that loses its day loses it by my ranks, and if its rank
   moves, it goes to the very next free day. Only my `transfer` line puts one anywhere else.
3. Nothing that I typed vanishes or moves without the note saying why. Unless the file is refused, each
   `cancel`, `change` and `transfer` line shows in the note, and each observance and unindented service shows
   in the calendar or the note. The one exception is an unlisted observance that keeps its day.
4. An event keeps its identifier when I correct its time, when it or its observance is transferred, and when
   the program is updated. A year has exactly the same identifiers with or without my `cancel` and `change`
   lines. Two different events never share one, even in different years' calendars from one file.
5. My `cancel` and `change` lines alter no event that they don't touch, no transfer and no replacement.
6. Folding a long line never splits a character, and my text reads back as I typed it.
7. If my file has a mistake, I'm told its line, and what I've already published is left alone.
8. If two years in a row are both written from one file, they agree on every transfer across their new year.

## Other rules

### Lines and names
- A line ends with LF or CR LF. Any other kind of line break inside one is refused, even in a comment.
- No text can hold a `|` or a control character. A run of spaces, tabs or no-break spaces is published as one space.
- Names of ranks, seasons and ids ignore case and spacing.
- A season can't be named like a date, such as `Easter`, or have a comma in its name.
- Blank lines and ordinary comments don't part an indented service from the line above them. A comment counts
  as a commented-out line if it has a `|`, and its first word is that kind of line's, in any case.
- The zone is a region and a city, or `UTC`. `GMT` and `EST` are refused, since they have no summer time.

### Dates, seasons and times
- A date is counted at most 365 days from Easter or a fixed day. With a weekday, the limit is on the first of
  the seven days that it could fall on. So `53rd Sunday after 3 Jan 2027` is accepted, though it's 371 days on.
- A date can have a weekday or a `+` or `-`, but not both, since that could be read two ways.
- The month can come before its day. `Dec 17-23` is refused, since it could be a run of days, but a date with
  its year can have a `-`. So `Dec 17 2027-23` is accepted, as 24 November.
- `29 Feb` happens in leap years only. It can't begin or end a season, but `1 Mar - 1` can.
- A season includes both its ends, and isn't itself an event. It stops at the earliest end that ever
  follows its start, so `6 Jan to 25 Dec + 39` is four weeks, and one that an early Easter squeezes out
  is empty that year. One that's sometimes squeezed out by an end that's counted from the year before,
  like `1 Jan to Sunday after 25 Dec`, is refused, since it could mean nearly a whole year.
- An end that's before the start is on the next day, even `0:00`, so `11:00-0:00` is refused as too long.
- The calendar gives times in UTC, by the time zone rules built into the program. A start that the clocks
  skip is put forward with them, one that comes twice is the first, and the note mentions both.

### Clashes and `transfer` lines
- The years before and after are settled too, so a transfer can cross the new year, and both years'
  notes explain it.
- An observance is waiting when the day that it lost ends, but not when its new day ends. That counts what was
  due from 1 January of the year before. One that a `transfer` line moves is never waiting.
- A `transfer` line gets its day only if no equal or higher rank would have it were the observance not due
  at all. So it's refused even for the day that a clash would give it, if an equal is waiting behind it.
- Of two `transfer` lines to one day, the lower rank's is refused, and in a tie the later line.
- The `transfer` lines of the years before and after count when those years are settled, though they're
  listed as not due. One that can't be carried out is passed over, and so is any later line for the same
  observance and the same `on` day, even if that one could have been carried out.

### `cancel`, `change` and `transfer` lines
- A date can be counted from one that has its year, as in `Sunday after 1 Mar 2027`. An `in` can be a single
  day, but not a season's name or a list.
- A line is malformed, whichever year is asked for, if its `to` is in another year than its `on`, or
  its `usually` has an end. So is a `transfer` whose `to` is its `on`.
- A service that a `change` leaves as it was is still counted and listed as changed, but readers get no
  `Changed from`. For that, `16:00` is the same as `16:00-17:00`, and a place's capitals don't count.
- An overlap with the last night of the year before goes by that night's services as changed. A line isn't
  due for that alone, and isn't refused for that night. If two lines touch a service then, the earlier counts.

### What's written
- Under one day in the note, `transfer` lines come after the observances that lost it, in the file's order.
- In the note, a run of taken days gives both its years if it ends in a later year than it begins.
- A list's `Transferred from`, and the note's `transferred from`, give the year just when it isn't the new day's.
- `Changed from` comes after the observance's name and any transfer, and before the notes.
- On its old day, a moved service shows only its old times, its name and where it went.
- Each run stamps every event with the time, which marks it as the newer version.
- A year is refused for an identifier only if one of its own events has it. The other line counts if a clash
  carries it into the next year, or if it's due in another year.
- A year with no events is refused, with exit code 1, and gets no note of its lines that aren't due.
- An output that would overwrite the parish's file is refused, with exit code 2.
- Each file is replaced whole, and two runs into one folder take turns. A run that's cut off may leave
  some files old and some new, until it's run again.
