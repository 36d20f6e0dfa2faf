// Finds the services that start during another in the same place.
import unicode
import ./event { Event }
import ./parish { Times, minutes_per_day }

// A service that isn't cancelled. `end` is in minutes since 1970, by the parish's clock.
pub data Booking { event: read Event, times: Times, end: Int }

// Of the services that are under way when `later` starts, `earlier` is the last to end.
pub data Overlap { earlier: Booking, later: Booking }

// `events` are in order of time. An end that wasn't typed isn't guessed at.
pub fn find(events: [Event]) -> List<Overlap> {
  var overlaps = List<Overlap>(), last_to_end = Map<Text, Booking>()
  for event in events {
    times = event.held_times() else continue
    start = event.date.day_number() * minutes_per_day + times.start
    end = start + if times.end is none { 1 } else { times.minutes() }
    booking = Booking { event, times, end }
    place = unicode.name_key(event.place else "")
    if last_to_end.get(place) is some(earlier) and start < earlier.end {
      overlaps.push(Overlap { earlier, later: booking })
      if end <= earlier.end { continue }
    }

    last_to_end[place] = booking
  }

  overlaps
}
