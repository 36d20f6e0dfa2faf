# Notes

## Open questions
- **Should the year after a refused one be refused too?** It isn't, since only the year that's asked for is
  judged. Its run doesn't see what was due two years before, so it may lack a transfer that would have come
  out of the refused year. With a top-ranked `every day | in 1 Dec 2026 to 30 Dec 2027`, 2027 is refused,
  but 2028 is written, with nothing of 2027's 26 December feast.

## Rules that must always hold
1. A transferred observance never displaces one of equal or higher rank.
2. A day has one observance at most. One that loses its day loses it by my ranks, and if its rank
   moves, it goes to the very next free day.
3. Nothing that I typed vanishes or moves without the note saying why. Each observance and unindented
   service shows in the year's calendar or its note, unless it's unlisted and keeps its day.
4. An event keeps its identifier when I correct its time, and no two events in a file share one.
5. Folding a long line never splits a character, and my text reads back as I typed it.
6. If my file has a mistake, I'm told its line, and what I've already published is left alone.
7. If two years in a row are both written from one file, they agree on every transfer across their new year.
8. A file that's still accepted gives the same events, with the same identifiers, as in earlier versions.

## Other rules
- A free day is one with no observance of equal or higher rank. So a transfer can take the day of a lower
  one, and only an observance of equal or higher rank on Sundays keeps it off them.
- Of two observances of one rank that are due on one day, the earlier line keeps it.
- Easter is the Western one, in the Gregorian calendar.
- Each year has its own calendar file, so publishing next year's can't take this Christmas away.
- The year is from 1583 to 9990, and a date is counted at most 365 days from Easter or a fixed day.
- A date can have a weekday or a `+` or `-`, but not both, since that could be read two ways.
- The month can come before its day, but not with a `-`, since `Dec 17-23` could be a run of days.
- `29 Feb` happens in leap years only. It can't begin or end a season, but `1 Mar - 1` can.
- A season includes both its ends, and isn't itself an event. It stops at the earliest end that ever
  follows its start, so `6 Jan to 25 Dec + 39` is four weeks, and one that an early Easter squeezes out
  is empty that year. One that's sometimes squeezed out by an end that's counted from the year before,
  like `1 Jan to Sunday after 25 Dec`, is refused, since it could mean nearly a whole year.
- A season can't be named like a date, such as `Easter`, or have a comma in its name.
- Names of ranks, seasons and ids ignore case and spacing. No text can hold a `|` or a control character.
- An indented service is refused under a comment that looks like an observance's line, with its `|`.
- A line ends with LF or CR LF. Any other kind of line break inside one is refused, even in a comment.
- In every text, a run of spaces, tabs or no-break spaces is published as one space.
- The years before and after are settled too, so a transfer can cross the new year, and both years'
  notes explain it. An observance with no free day by the end of the next year is dropped, with a note.
- An observance is waiting when the day that it lost ends, but not when its new day ends. Only the year
  that's asked for is judged too full, and it counts what was due from 1 January of the year before.
- In the note, a run of taken days gives both its years if it ends in a later year than it begins.
- The zone is a region and a city, or `UTC`. `GMT` and `EST` are refused, since they have no summer time.
- The calendar gives times in UTC, by the time zone rules built into the program. A start that the clocks
  skip is put forward with them, one that comes twice is the first, and the note mentions both.
- An end that's before the start is on the next day, even `0:00`, so `11:00-0:00` is refused as too long.
- A service with no typed end overlaps another only if it starts with it or during it.
- The calendar file is for subscribing to, and has no SEQUENCE. Each run stamps every event with the time,
  which marks it as the newer version.
- A year with no events is refused, with exit code 1, and gets no note of its lines that aren't due.
- An output that would overwrite the parish's file is refused, with exit code 2.
- Each file is replaced whole, and two runs into one folder take turns. A run that's cut off may leave
  some files old and some new, until it's run again.
