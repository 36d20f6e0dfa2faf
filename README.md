# Parish Year Calendar Writer

Turns one file of typed lines (weekly services, seasons, fixed dates and dates counted from Easter)
into a year's iCalendar file, monthly lists for the website, and a note that explains each clash.

    stet release -o out/parish-year
    out/parish-year examples/st-annes.txt 2028 --out site

That writes `2028.ics`, `2028-01.html` to `2028-12.html` and `2028-clashes.txt` in `site`. Read the
note before you publish. Next December, run it on the same file with the next year.

Each year has its own calendar file, which is for subscribing to. It has no SEQUENCE, so a program that
imports it, and doesn't subscribe, may ignore a correction.

It exits with 1 if your file has mistakes, which it lists by line, with 2 for a wrong command or a
file that it can't read, and with 3 if it couldn't write every file. If standard output can't be written,
as when it's full or closed, it exits with 101, or a shell gives 141 if it's a pipe whose reader has gone.
The files have all been written by then.

## The file

    parish St Anne's | id stannes.example | zone Europe/London | at St Anne's Church

    # Ranks go from the highest down.
    rank Great Day
    rank Festival | moves
    rank Sunday

    season Summer | from 1 Jun to 31 Aug

    service Parish Eucharist | every Sunday | 10:30-11:45 | rank Sunday
    service Evensong | every Sunday | 16:00 | except Summer
    service Evensong | every Sunday | 18:30 | in Summer

    observance Easter Day | on Easter | rank Great Day
      service Festal Eucharist | 10:30-12:00 | note Breakfast follows
    observance Holy Week | every day | in Easter - 7 to Easter - 1 | rank Great Day
    observance The Annunciation | on 25 Mar | rank Festival

The `parish` line comes first, and a rank or a season comes before the lines that use it. Parts after
the first can be in any order. A line that begins with `#` is a comment. Save the file as UTF-8.
The year is from 1583 to 9990, and Easter is the Western one, in the Gregorian calendar.
[examples/st-annes.txt](examples/st-annes.txt) is a whole parish.

| Part | Examples |
|-|-|
| A date | `on 25 Dec`, `on 17 Jun 2028` (once only), `on Easter + 49`, `on last Sunday of Oct`, `on fourth Sunday before 25 Dec`, `on Sunday after 6 Jan` (or `before`, `nearest`, `on or after`, `on or before`) |
| Or days | `every Sunday`, `every Mon to Wed, Sat`, `every day`, `every first and third Friday of the month` |
| Seasons | `in Advent, Lent` and `except Summer, 25 Dec, 1 Aug to 7 Aug`: seasons, dates or runs of days |
| A service's time | `18:30`, which lasts an hour, or `23:30-00:45`, on the 24-hour clock |
| A service's place | `at the Hall`, in place of the parish's |
| Words for readers | `note All are welcome` |
| An identifier | `id early` (see below) |
| `unlisted` | The observance holds its day, but only its services are shown |

A season or run of days whose end is earlier than its start goes on into the next year, as `25 Dec to 6 Jan`
does. It's refused as typed backwards only if both ends are counted from Easter and neither falls after Easter
Day, as in `Easter - 1 to Easter - 6`. So check any other yourself: `Easter + 50 to Easter - 47` is accepted,
and so is `8 Aug to 1 Aug`, which lasts nearly a year.

A service that ends on the next day can last 12 hours at most, by its typed times, whatever the clocks do
that night. So `20:00-8:00` is fine, but `11:00-1:00` is refused, since you probably meant `11:00-13:00`.
Type a longer vigil as two services with different names or ids, such as `18:00-20:00` and `20:00-8:00`.

## Clashes
- A day has one observance. The highest rank has it, and in a tie the earlier line.
- The others are dropped, unless their rank `moves`. Those go to the next day that has no observance
  of equal or higher rank, and may displace a lower one there. Of two that wait, the higher goes first,
  and then the one that was due first.
- A year is refused as too full if every one of its days ends with some observance still waiting. The
  command names the earliest line that's waiting on 31 December. Only the year that you ask for is
  judged, so the year after a refused one is still written, and may lack a transfer out of that year.
- Indented services belong to the observance above them, and move or are dropped with it. One is refused under
  a commented-out `observance`, `cancel`, `change` or `transfer` line. A comment with no `|` is harmless, and so
  is a commented-out `service` line, which switches off just that service.
- Any other service stays on its day. If it has a rank, it's replaced when the day's observance ranks
  higher and has services of its own. Without a rank it's always held.
- Services that overlap in one place are both listed, and the note points them out. It goes by typed
  ends, so it doesn't notice a service that starts in the hour after one with no end.

At its end, under `Not due in 2028`, the note lists each observance and unindented service that's
due on no day of the year and isn't moved into it, and the command says how many there are. They aren't
clashes or mistakes, but look there for a mistyped year.

## Keeping a feast on another day
To keep an observance on a day of your choice in one year, add this line, unindented, anywhere after the parish's:

    transfer St Anne | on 26 Jul 2027 | to 25 Jul 2027

It names an observance, ignoring case and spacing. `on` is the day that it's due, before any clash, and `to`
is another day of the same year, earlier or later. Both need their year.

The observance goes there with its indented services, whether or not its rank `moves`, and they keep their
identifiers. Its old day goes on as if it weren't due. As with any transfer, readers see `Transferred from`,
it displaces a lower observance, and its services replace others. `cancel` and `change` find them on the new
day. Your note counts it as one clash, under the old day.

A malformed line is refused in any year, and so is a service that's indented under one of these lines. In its
own year, a line is also refused if:
- It matches no observance that's due that day, matches two, or matches one that an earlier line transfers.
- An observance of equal or higher rank has the new day, whether it's due then or is transferred there. To
  free the day, give that one a `transfer` line too. Two observances can swap days that way.

Another year's line is listed as not due, so it can stay in the file.

## Cancelling or changing a service
`except` takes a service away without a word. To tell your readers, add one of these lines, unindented,
anywhere after the parish's:

    cancel Evensong | on 7 Mar 2027 | note The choir is away
    change Mass | on 14 Mar 2027 | usually 10:30 | 11:00-12:15 | at the Hall
    change Evensong | on 21 Mar 2027 | to 20 Mar 2027
    change Evensong | in 1 Aug 2027 to 29 Aug 2027 | at the Hall

A line has `on` and one day, or `in` and one run of days with both its ends. Every date needs its year.
It touches each service of that name, ignoring case and spacing, that's held on those days, indented or
not. Go by the calendar with its clashes settled and before any of these lines, so a transferred feast's
service is found on the feast's new day. To choose between two of one name, add `usually` and its start,
or `id` and its id, which is its name unless you gave it one.

A line can't choose between two services with the same name, start and id, such as a feast's own `Mass` at
the time of an unranked weekly one. It's refused until you give one of them an `id`, which makes that one a
new event to subscribers.

A `change` has at least one of a time, `at`, `to` and `note`, and what it doesn't give stays. Its time is
read like any service's, so `11:00` lasts an hour. `to` needs `on` and a day in the same year, and the
service is held there whatever that day's observance. A `cancel` can have a `note`, but none of the other
three. Cancelling an observance's services doesn't bring back one that they replaced. A service that's
indented under one of these lines is refused, so type a stand-in unindented, with its own `on`.

A time is typed without `at`. A `change` is refused, in any year, if its place begins with a digit and has no
words but `am`, `pm` or `to`, in any case. So `at 11`, `at 6.30PM` and `at 11:00 to 12:00` are refused, and
`at 10 Amble Road` is fine. Nothing else is caught: `at noon` and `at 11 a.m.` are published as places.

Every event keeps its identifier, and readers see this in the calendar and the monthly lists:
- A cancelled service stays, as `Cancelled: Evensong`. It has `STATUS:CANCELLED`, and the lists strike
  it through.
- One whose day, times or place now differ says `Changed from Sunday 14 March 2027, 10:30, Church`.
- If its place is new, the lists give that too, as in `At Church`, even when it's the parish's usual place.
- The lists also show a moved one on its old day, struck through, with `Moved to Saturday 20 March`.
- The line's `note` comes last, after the service's own.

After its clashes, your note lists each service that's touched under `Changes in 2027`, and the command
counts them. Overlaps and changes of the clocks go by the services as changed, without cancelled ones.

In the year that you ask for, a line is refused if it matches two services on one day, if an earlier line
touches the same service on the same day, or if it touches nothing though all its days are in that year.
Any other line that touches nothing is listed as not due, so last year's lines can stay in the file.

## Corrections
An event is known to subscribers' calendars by the parish's `id`, its name and its year (or its day,
for an `every` line). So you can correct its time, place, note, rank or `on` date and run the command
again, as long as the date is counted from the same year (`1 Jan` and `25 Dec + 7` aren't). Never change
the parish's `id`. To rename a line, add `| id` and its old name.

Two services of one name on one day, such as two Sunday Masses, need telling apart, and so do two `on`
lines of one name in one year. The command asks you to give one of them an `id`. If the other is
already published, give it to the new one, whichever line is named.

That goes for two that fall in different years as well, such as `on 25 Dec` and `on 25 Dec + 7`, which are
counted from the same year, or two observances of which a clash carries one over the new year. Both years are
refused. A year can be refused even if the other year's event would be dropped or replaced.

## What's proved
The proofs start from your file as it was read, and from the days that each line is due. Unless one says
otherwise, they're about runs that succeed, so they rule out neither a crash nor the refusal of a good file.
They show which entries the note has. What an entry says, and the date that it's put under, are only tested.

**Clashes**, by your ranks, and before any `cancel` or `change` line:
- A transferred observance never takes a day on which one of equal or higher rank is due, unless a
  `transfer` line takes that one away, and no day has two. That holds for the events in the calendar file too.
- An observance with no `transfer` line loses its day only to a higher rank, or to an equal that's due on it too.
- If it loses and its rank `moves`, it goes to the next day that no equal or higher rank holds. It's dropped
  only if there's no such day by the end of the next year. If its rank doesn't move, it's dropped.
- A `transfer` line never takes a day from an equal, and never keeps one waiting.
- Each of the year's `transfer` lines matches just one observance, and that one is kept on the day that you
  chose. When a line is refused, and which of other years' lines are carried out, are only tested.
- A year is judged too full just when each of its days ends with an observance waiting, and then it isn't
  written. The check finds the earliest line that's waiting on 31 December.
- Any service that isn't indented is held on each day that it's due, unless it has a rank and that
  day's observance ranks higher and has services of its own.
- The note has an entry for each of the year's observances that's moved or dropped, each that's moved
  into the year, and each service that's replaced.

**`cancel` and `change` lines**, applied to the year once its clashes are settled:
- They change no identifier, add or remove no event, and bring back no replaced service. They alter no event
  that they don't touch. That the clashes are settled the same way with and without them is only tested.
- A service that's touched has the day, times and place that its line gives, and keeps the rest.
- A well-formed line is refused just when it matches two services on one day, touches one that an earlier
  line touches, or touches nothing though all its days are in the year. The message is only tested.

**No line is lost:**
- Each observance and unindented service is in the calendar file or the note, unless it's `unlisted` and
  keeps its day.
- Each `cancel` or `change` line has an entry in the note for every service that it touches, or else is
  listed as not due.
- Each of the year's `transfer` lines has an entry in the note.
- Just these are listed as not due: observances and services that are neither due in the year nor moved into
  it, `cancel` and `change` lines that touch nothing in it, and other years' `transfer` lines.

**The calendar file:**
- It has the observances that are kept in the year, apart from `unlisted` ones, the services that are held,
  and no other event. That it gives each the right date and time is only tested.
- Just the services that a `cancel` line touches are marked and titled as cancelled.
- Each event's identifier is made from the ids and from when its line is due, and nothing else. So no
  time, place, note, rank, line number or transfer changes it. For an `on` line, "when" is just the year that
  it's counted from, so you can correct the date too. Finding that year is only tested.
- Unfolding and unescaping the file gives back the parish's name, and each event's identifier, name,
  place and notes. A service has the parish's place, unless it has its own or a `change` gives it one.
- Every line fits in 75 bytes, and a long one is cut only between characters. An accent that's stored
  apart from its letter counts as a character, and unfolding joins the two again.

**And elsewhere:**
- Times that end on the next day, over 12 hours after they start, are never accepted. That every
  service's line is put to this check is only tested.
- Easter is a Sunday from 22 March to 25 April.
- Nothing is written unless the file has been read and the year worked out without a reported mistake.

**Checked on every run:** no two events in one year's calendar file share an identifier. They're also compared
with what other lines could put in other years' calendars. That this finds every such event is only tested.

**Only tested:**
- Reading your file, which includes each line's id and rank, and reporting its mistakes.
- Which Sunday Easter is, and the days that a line is due.
- That a tie goes to the earlier line, and which of two equals that wait goes first.
- Time zones, and the order of the calendar file's events.
- That identifiers are the same as earlier versions of the program made.
- The words `Transferred from`, and the `Changed from` line and when it's given.
- The monthly lists, the counts that are printed, and the note's order, overlaps and changes of the clocks.
- That two years in a row, if both are written, agree on every transfer across their new year.
- Saving the files, with a full disk, a run that's cut off, or two runs at once.

One test draws whole parishes, with `every` and `transfer` lines, seasons, and clashes around Easter and the
new year. It reads back all that's published, and compares it with the separate model in src/model.tests.
Another does the same for `cancel` and `change` lines around a new year, with src/amended_model.tests.
