# Parish Year Calendar Writer

This command saves a parish's webmaster from retyping the services every December. You keep one text file of
weekly services, seasons and feasts, with your own ranks for the feasts. For any year, the command writes a
calendar file that people can subscribe to, twelve monthly lists for the website, and a note that explains
each clash, such as a saint's day that falls in Holy Week.

## Writing a year's calendar
Build the command once, from the top of this project:

    stet release -o out/parish-year

Then give it your file, the year, and a folder to write in. This runs it on the
[example parish](examples/st-annes.txt):

    out/parish-year examples/st-annes.txt 2028 --out site

It prints:

    Wrote 2028.ics with 273 events, and 12 monthly lists.
    2028-clashes.txt explains 6 clashes.

The folder `site` now holds the calendar file `2028.ics`, the lists `2028-01.html` to `2028-12.html`, and the
note `2028-clashes.txt`. Read the note before you publish the rest. This one begins:

    St Anne's, Wick Green: 6 clashes in 2028

    Wednesday 1 March 2028
    - Midweek Eucharist at 10:00–10:40 (Weekday, line 22) is not held.
      It's replaced by the services of Ash Wednesday (Great Day, line 33), because that ranks higher.

    Sunday 19 March 2028
    - St Joseph (Festival, line 53) is transferred to Monday 20 March 2028.
      The day goes to Sunday in Lent (Great Day, line 28), because it ranks higher.

If your file has mistakes, the command lists them by line and writes nothing. Next December, run it on the same
file with the next year. Each year has its own calendar file.

## Typing your file
A short file looks like this. An *observance* is a feast or any other named day.

    parish St Anne's | id stannes.example | zone Europe/London | at St Anne's Church

    # Ranks go from the highest down.
    rank Great Day
    rank Festival | moves
    rank Sunday

    season Summer | from 1 Jun to 31 Aug

    service Parish Eucharist | every Sunday | 10:30-11:45 | rank Sunday
    service Evensong | every Sunday | 16:00 | except Summer
    service Evensong | every Sunday | 18:30 | in Summer

    observance Easter Day | on Easter | rank Great Day
      service Festal Eucharist | 10:30-12:00 | note Breakfast follows
    observance Holy Week | every day | in Easter - 7 to Easter - 1 | rank Great Day
    observance The Annunciation | on 25 Mar | rank Festival

The `parish` line comes first, and a rank or a season comes before the lines that use it. Bars divide a line into
parts, and those after the first can be in any order. A line that begins with `#` is a comment. Save the file
as UTF-8.

| Part | Examples |
|-|-|
| A date | `on 25 Dec`, `on 17 Jun 2028` (once only), `on Easter + 49`, `on last Sunday of Oct`, `on fourth Sunday before 25 Dec`, `on Sunday after 6 Jan` (or `before`, `nearest`, `on or after`, `on or before`) |
| Or days | `every Sunday`, `every Mon to Wed, Sat`, `every day`, `every first and third Friday of the month` |
| Seasons | `in Advent, Lent` and `except Summer, 25 Dec, 1 Aug to 7 Aug`: seasons, dates or runs of days |
| A service's time | `18:30`, which lasts an hour, or `23:30-00:45`, on the 24-hour clock |
| A service's place | `at the Hall`, in place of the parish's |
| Words for readers | `note All are welcome` |
| An identifier | `id early` (see below) |
| `unlisted` | The observance holds its day, but only its services are shown |

A season or run of days whose end is earlier than its start goes on into the next year, as `25 Dec to 6 Jan` does.

An indented service belongs to the observance above it, and moves or is dropped with it. To switch off one
service, comment out its line. If you comment out an observance, comment out its services too, since a service
is refused under a commented-out `observance`, `cancel`, `change` or `transfer` line. A comment with no `|` is
harmless.

## How clashes are settled
- A day has one observance. The highest rank has it, and in a tie the earlier line.
- The others are dropped, unless their rank `moves`. Those go to the next day that has no observance
  of equal or higher rank, and may displace a lower one there. Of two that wait, the higher goes first,
  and then the one that was due first. To keep them off Sundays, give Sundays an observance of equal or higher rank.
- A service that isn't indented stays on its day. If it has a rank, it's replaced when the day's observance ranks
  higher and has services of its own. Without a rank it's always held.
- Services that overlap in one place are both listed, and the note points them out.

At its end, under `Not due in 2028`, the note lists each observance and unindented service that's
due on no day of the year and isn't moved into it, and the command says how many there are. They aren't
clashes or mistakes, but look there for a mistyped year.

## Correcting what you've published
Edit your file and run the command again. You can correct an event's time, place, note, rank or `on` date, and
subscribers get no duplicate. ([Limits](#limits) has one exception, for dates.) Their calendars know it by an
identifier that's made from the parish's `id`, the event's name and its year (or its day, for an `every` line).
So never change the parish's `id`. To rename a line, add `| id` and its old name.

Two services of one name on one day, such as two Sunday Masses, need telling apart, and so do two `on`
lines of one name in one year. The command asks you to give one of them an `id`. If the other is
already published, give it to the new one, whichever line is named.

## Cancelling or changing a service
`except` takes a service away without a word. To tell your readers, add one of these lines, unindented,
anywhere after the parish's:

    cancel Evensong | on 7 Mar 2027 | note The choir is away
    change Mass | on 14 Mar 2027 | usually 10:30 | 11:00-12:15 | at the Hall
    change Evensong | on 21 Mar 2027 | to 20 Mar 2027
    change Evensong | in 1 Aug 2027 to 29 Aug 2027 | at the Hall

A line has `on` and one day, or `in` and one run of days with both its ends. Every date needs its year.
It touches each service of that name, ignoring case and spacing, that's held on those days, indented or
not. Go by the calendar with its clashes settled and before any of these lines, so a transferred feast's
service is found on the feast's new day. To choose between two of one name, add `usually` and its start,
or `id` and its id, which is its name unless you gave it one.

A `change` has at least one of a time, `at`, `to` and `note`, and what it doesn't give stays. Its time is
read like any service's, so `11:00` lasts an hour. `to` needs `on` and a day in the same year, and the
service is held there whatever that day's observance. A `cancel` can have a `note`, but none of the other
three. Cancelling an observance's services doesn't bring back one that they replaced. A service that's
indented under one of these lines is refused, so type a stand-in unindented, with its own `on`.

Every event keeps its identifier, and readers see this in the calendar and the monthly lists:
- A cancelled service stays, as `Cancelled: Evensong`. It has `STATUS:CANCELLED`, and the lists strike
  it through.
- One whose day, times or place now differ says `Changed from Sunday 14 March 2027, 10:30, Church`.
- If its place is new, the lists give that too, as in `At Church`, even when it's the parish's usual place.
- The lists also show a moved one on its old day, struck through, with `Moved to Saturday 20 March`.
- The line's `note` comes last, after the service's own.

After its clashes, your note lists each service that's touched under `Changes in 2027`, and the command
counts them. Overlaps and changes of the clocks go by the services as changed, without cancelled ones.

In the year that you ask for, a line is refused if it matches two services on one day, if an earlier line
touches the same service on the same day, or if it touches nothing though all its days are in that year.
Any other line that touches nothing is listed as not due, so last year's lines can stay in the file.

## Keeping a feast on another day
To keep an observance on a day of your choice in one year, add this line, unindented, anywhere after the parish's:

    transfer St Anne | on 26 Jul 2027 | to 25 Jul 2027

It names an observance, ignoring case and spacing. `on` is the day that it's due, before any clash, and `to`
is another day of the same year, earlier or later. Both need their year.

The observance goes there with its indented services, whether or not its rank `moves`, and they keep their
identifiers. Its old day goes on as if it weren't due. As with any transfer, readers see `Transferred from`,
it displaces a lower observance, and its services replace others. `cancel` and `change` find them on the new
day. Your note counts it as one clash, under the old day.

A malformed line is refused in any year, and so is a service that's indented under one of these lines. In its
own year, a line is also refused if:
- It matches no observance that's due that day, matches two, or matches one that an earlier line transfers.
- An observance of equal or higher rank has the new day, whether it's due then or is transferred there. To
  free the day, give that one a `transfer` line too. Two observances can swap days that way.

Another year's line is listed as not due, so it can stay in the file.

## Exit codes
| Code | What happened |
|-|-|
| 0 | Every file was written. |
| 1 | Your file has mistakes, and nothing was written. |
| 2 | The command was wrong, or your file couldn't be read. |
| 3 | Not every file could be written. |
| 101 | Standard output was full or closed. The files had all been written by then. |
| 141 | A shell gives this in place of 101 if standard output is a pipe whose reader has gone. |

## Limits
**Some things are accepted, but may not mean what you expect.**
- A `#` after a line's text isn't a comment, so `at Hall # ask Joan` is published as the place.
- A straight and a curly apostrophe make different names or places.
- In `except 1 Aug, 8 Aug 2027`, the year belongs to the second date alone, so 1 August is left out every year.
- `24 Dec-26` means 28 November, which is 26 days before. For a run of days, type `24 Dec to 26 Dec`.
- A run of days is refused as typed backwards only if both ends have their year, or if both are counted from
  Easter and neither falls after Easter Day, as in `Easter - 1 to Easter - 6`. So check any other yourself.
  `Easter + 50 to Easter - 47` is accepted, and so is `8 Aug to 1 Aug`, which lasts nearly a year.
- A season `from Sunday nearest 1 Sep to 31 Aug` lasts a few days at most, since in some years that Sunday
  comes just before 31 August.
- A misspelt name in a `cancel` that crosses the new year is only listed as not due, and the services are held.
- A time is typed without `at`. A `change` is refused, in any year, if its place begins with a digit and has no
  words but `am`, `pm` or `to`, in any case. So `at 11`, `at 6.30PM` and `at 11:00 to 12:00` are refused, and
  `at 10 Amble Road` is fine. Nothing else is caught, so `at noon` and `at 11 a.m.` are published as places.
- A corrected `on` date keeps its identifier only if it's counted from the same year. `1 Jan` and `25 Dec + 7`
  aren't.

**Some things are left out of what's written.**
- The note doesn't say what a service is changed to, or mention an end that the clocks skip or repeat.
- The note finds overlaps by typed ends. A service with no end overlaps only one that starts at the same time or
  is already under way, so the note doesn't notice one that starts in the hour after it.
- The monthly list doesn't say that an `unlisted` observance's services were transferred. The calendar file does.
- The calendar file is for subscribing to. It has no SEQUENCE, so a program that imports it, and doesn't
  subscribe, may ignore a correction.

**Some things can't be done.**
- The year has to be from 1583 to 9990, and Easter is always the Western one, in the Gregorian calendar.
- A UTF-16 file with CR LF is refused for its line breaks. The cure is to save it as UTF-8.
- A service that ends on the next day can last 12 hours at most, by its typed times, whatever the clocks do
  that night. So `20:00-8:00` is fine, but `11:00-1:00` is refused, since you probably meant `11:00-13:00`.
  Type a longer vigil as two services with different names or ids, such as `18:00-20:00` and `20:00-8:00`.
- A `cancel` or `change` line can't choose between two services with the same name, start and id, such as a
  feast's own `Mass` at the time of an unranked weekly one. It's refused until you give one of them an `id`,
  which makes that one a new event to subscribers.
- Two lines of one name may need an `id` even if they fall in different years. That's so of `on 25 Dec` and
  `on 25 Dec + 7`, which are counted from the same year, and of two observances when a clash carries one over the
  new year. Both years are refused, and a year can be refused even if the other year's event would be dropped
  or replaced.
- A year is refused as too full if every one of its days ends with some observance still waiting for a free day.
  The command names the earliest line that's waiting on 31 December. Only the year that you ask for is
  judged, so the year after a refused one is still written, and may lack a transfer out of that year.
- If an output file is a link that leads out of the folder, the command exits with 3. The folder itself can
  be a link.

[NOTES.md](NOTES.md) has the finer rules.

## What's proved and what's only tested
A proved rule holds for every file and year, while a test tries only some. `stet prove` checks the proofs, and
`stet test --scripts` runs the tests.

The proofs start from your file as it was read, and from the days that each line is due. Unless one says
otherwise, they're about runs that succeed, so they rule out neither a crash nor the refusal of a good file.
They show which entries the note has. What an entry says, and the date that it's put under, are only tested.

These rules about **clashes** are proved. They go by your ranks, before any `cancel` or `change` line.
- A transferred observance never takes a day on which one of equal or higher rank is due, unless a
  `transfer` line takes that one away, and no day has two. That holds for the events in the calendar file too.
- An observance with no `transfer` line loses its day only to a higher rank, or to an equal that's due on it too.
- If it loses and its rank `moves`, it goes to the next day that no equal or higher rank holds. It's dropped
  only if there's no such day by the end of the next year. If its rank doesn't move, it's dropped.
- A `transfer` line never takes a day from an equal, and never keeps one waiting.
- Each of the year's `transfer` lines matches just one observance, and that one is kept on the day that you
  chose. When a line is refused, and which of other years' lines are carried out, are only tested.
- A year is judged too full just when each of its days ends with an observance waiting, and then it isn't
  written. The check finds the earliest line that's waiting on 31 December.
- Any service that isn't indented is held on each day that it's due, unless it has a rank and that
  day's observance ranks higher and has services of its own.
- The note has an entry for each of the year's observances that's moved or dropped, each that's moved
  into the year, and each service that's replaced.

These are proved of **`cancel` and `change` lines**, which are applied once the clashes are settled.
- They change no identifier, add or remove no event, and bring back no replaced service. They alter no event
  that they don't touch. That the clashes are settled the same way with and without them is only tested.
- A service that's touched has the day, times and place that its line gives, and keeps the rest.
- A well-formed line is refused just when it matches two services on one day, touches one that an earlier
  line touches, or touches nothing though all its days are in the year. The message is only tested.

It's proved that **no line is lost**.
- Each observance and unindented service is in the calendar file or the note, unless it's `unlisted` and
  keeps its day.
- Each `cancel` or `change` line has an entry in the note for every service that it touches, or else is
  listed as not due.
- Each of the year's `transfer` lines has an entry in the note.
- Just these are listed as not due: observances and services that are neither due in the year nor moved into
  it, `cancel` and `change` lines that touch nothing in it, and other years' `transfer` lines.

These are proved of **the calendar file**.
- It has the observances that are kept in the year, apart from `unlisted` ones, the services that are held,
  and no other event. That it gives each the right date and time is only tested.
- Just the services that a `cancel` line touches are marked and titled as cancelled.
- Each event's identifier is made from the ids and from when its line is due, and nothing else. So no
  time, place, note, rank, line number or transfer changes it. For an `on` line, "when" is just the year that
  it's counted from, so you can correct the date too. Finding that year is only tested.
- Unfolding and unescaping the file gives back the parish's name, and each event's identifier, name,
  place and notes. A service has the parish's place, unless it has its own or a `change` gives it one.
- Every line fits in 75 bytes, and a long one is cut only between characters. An accent that's stored
  apart from its letter counts as a character, and unfolding joins the two again.

Three **other rules** are proved.
- Times that end on the next day, over 12 hours after they start, are never accepted. That every
  service's line is put to this check is only tested.
- Easter is a Sunday from 22 March to 25 April.
- Nothing is written unless the file has been read and the year worked out without a reported mistake.

One rule is **checked on every run**: no two events in one year's calendar file share an identifier. They're
also compared with what other lines could put in other years' calendars. That this finds every such event is
only tested.

Everything else is **only tested**.
- Tests cover the reading of your file, which includes each line's id and rank, and the reporting of its mistakes.
- They check which Sunday Easter is, the days that a line is due, and time zones.
- They check that a tie goes to the earlier line, and which of two equals that wait goes first.
- They check that identifiers are the same as earlier versions of the program made.
- They check that two years in a row, if both are written, agree on every transfer across their new year.
- They cover the order of the calendar file's events, the words `Transferred from`, and the `Changed from` line
  and when it's given.
- They cover the monthly lists, the counts that are printed, and the note's order, overlaps and changes of
  the clocks.
- They try saving the files with a full disk, with a run that's cut off, and with two runs at once.

One test draws whole parishes, with `every` and `transfer` lines, seasons, and clashes around Easter and the
new year. It reads back all that's published, and compares it with the separate model in src/model.tests.
Another does the same for `cancel` and `change` lines around a new year, with src/amended_model.tests.

## Finding your way in the code
Start at `make` in src/outputs.stet, which takes these steps. Only src/main.stet touches files.
1. `parish_file` reads the typed lines into a `Parish`, with the help of `fields` and `phrases`.
2. `observances` gives each observance its day, by the rules in `precedence` and `transfers`.
3. `agenda` lists the year's events, and `identifiers` makes and checks their identifiers.
4. `amendments` applies the `cancel` and `change` lines.
5. `ical`, `month_page` and `clash_note` write the three kinds of file.

Each of the first four steps can fail with the `Mistakes` of src/mistakes.stet. The helpers that tests share are
in src/samples.tests and src/readers.tests.
