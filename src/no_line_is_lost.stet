// Proves that each line of the parish's file shows in the calendar or in the note.
part of clash_note

// Each observance is an event or is in the note, unless it's unlisted and keeps its day.
pub proof fn no_observance_is_lost(
  parish: Parish,
  placements: Placements,
  typed: parish.Observance,
) {
  require parish.observances.has(typed)
  claim if agenda.draw_up(parish, placements) returns settled
      and amendments.apply(parish, placements.year, settled) returns planned
      and find(parish, placements, planned) returns clashes
      and not_due.find(parish, placements, planned.events) returns absent {
    absent.has(:observance(typed))
      or (any event in planned.events { event.label == typed.label })
      or any it in placements.all {
        it.observance.label == typed.label
          and if it.kept_on == it.due.date {
            placements.year.has(it.due.date) and not it.observance.is_listed
          } else {
            clashes.has(lost_day(parish, placements, it))
          }
      }
  }
}

// Each service that isn't indented is an event or is in the note.
pub proof fn no_service_is_lost(
  parish: Parish,
  placements: Placements,
  typed: parish.ScheduledService,
) {
  require parish.services.has(typed)
  claim if agenda.draw_up(parish, placements) returns settled
      and amendments.apply(parish, placements.year, settled) returns planned
      and find(parish, placements, planned) returns clashes
      and not_due.find(parish, placements, planned.events) returns absent {
    absent.has(:service(typed))
      or (any event in planned.events { event.label == typed.service.label })
      or any it in planned.replaced {
        it.service == typed.service and clashes.has(replaced_service(parish, placements, it))
      }
  }

  // Any one day that it's due will do.
  prove if agenda.draw_up(parish, placements) returns settled
      and typed.schedule.occurrences(placements.year).first() is some(due) {
    (any event in settled.events { event.label == typed.service.label })
      or any it in settled.replaced { it.date == due.date and it.service == typed.service }
  }
}

// Each `cancel` or `change` line is in the note, unless the file is refused.
pub proof fn no_amendment_is_lost(
  parish: Parish,
  placements: Placements,
  events: [Event],
  typed: Amendment,
) {
  require parish.amendments.has(typed)
  claim if changes(events) returns changed
      and not_due.find(parish, placements, events) returns absent {
    absent.has(:amendment(typed)) or any event in events {
      event.amended?.by == typed and changed.has(describe_change(event))
    }
  }
}

// Each `transfer` line is in the note: in its own year as a clash under its old day, and otherwise
// as not due.
pub proof fn no_transfer_is_lost(
  parish: Parish,
  year: dates.Year,
  planned: Agenda,
  typed: TransferLine,
) {
  require parish.transfers.has(typed)
  claim if observances.place(parish, year) returns placements
      and find(parish, placements, planned) returns clashes
      and not_due.find(parish, placements, planned.events) returns absent {
    if typed.due.year == year {
      any clash in clashes { tells_of(clash, typed) }
    } else {
      absent.has(:transfer(typed))
    }
  }
}
