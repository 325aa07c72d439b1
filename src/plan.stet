// Puts the steps together, from a day's volumes to its plan.
import ./backlog { Backlog, Ledger, adds_up, completes_none_early }
import ./choice
import ./clock { period_minutes }
import ./coverage {
  Duty, Headcount, Shortfall, are_in_order, is_counted, is_real, misses_no_shortage,
}
import ./demand { Demand, Limits }
import ./desk { Desk }
import ./rush { Rush }
import ./service { Service }
import ./shifts { Kept, is_permitted }
import ./ticket_work { work_done }
import ./volumes { Day }

pub data Plan {
  day: Day,
  duties: List<Duty>,
  minutes: List<Headcount>,  // One for each minute that the desk is open.
  shortfalls: List<Shortfall>,
  service: Service,
  opening: Backlog,
  ledger: Ledger,
  limits: Limits,
  kept: List<Kept>?,  // It's none without `--keep`, and may be empty with it.
}

// No minute is understaffed, and the backlog is within any limit.
pub spec fn Plan.is_on_target(self) -> Bool {
  (every each in @minutes { each.phones >= each.need })
    and if @limits.backlog is some(limit) { @ledger.closing.tickets <= limit }
}

pub spec fn Plan.has_no_break_in(self, rush: Rush) -> Bool {
  every duty in @duties {
    every span in duty.shift.breaks {
      every minute in span.start..span.end { not rush.covers(@day.opens + minute) }
    }
  }
}

pub fn Plan.meets_targets(self) -> Bool { @shortfalls.is_empty() and @tickets_over_limit() == 0 }

pub fn Plan.tickets_over_limit(self) -> Int {
  if @limits.backlog is some(limit) { max(@ledger.closing.tickets - limit, 0) } else { 0 }
}

pub fn Plan.late_calls(self) -> F64 { @service.late_calls(@minutes.map(each => each.phones)) }

pub fn plan_day(
  desk: Desk,
  day: Day,
  opening: Backlog,
  limits: Limits,
  kept: List<Kept>? = none,
  no_breaks: Rush? = none,
) -> Plan {
  proved require opening.handle_seconds == desk.ticket_handle_seconds
  claim identical(result.day, day) and result.opening == opening and result.limits == limits
  claim result.minutes.size == day.periods.size * period_minutes

  // These three hold because they're checked on every call.
  claim every duty in result.duties { is_permitted(duty.shift, desk.shifts, result.minutes.size) }
  claim if no_breaks is some(rush) { result.has_no_break_in(rush) }
  claim every each in result.minutes { each.tickets == 0 or each.phones >= each.need }

  // Every kept shift is there as many times as it was given, with its hours and any given breaks.
  claim result.kept == kept
  claim if kept is some(given) {
    every each in given {
      each.times_met(result.duties.map(duty => duty.shift)) >= each.times_in(given)
    }
  }

  // Nobody who's on a break or on tickets is counted as being on the phones.
  claim every minute, headcount in result.minutes { is_counted(headcount, result.duties, minute) }

  // The service and the need come from each half hour's calls and the desk's target.
  claim result.service.follows(desk, day, result.duties.size)
  claim every minute, headcount in result.minutes {
    period = day.periods[minute / period_minutes]
    desk.is_fewest(period, headcount.need) and desk.keeps_up(period, headcount.need)
  }

  // Every understaffed period is listed, and makes the plan miss its targets.
  claim misses_no_shortage(result.shortfalls, result.minutes) and are_in_order(result.shortfalls)
  claim every shortfall in result.shortfalls { is_real(shortfall, result.minutes) }
  claim result.meets_targets() == result.is_on_target()

  // Tickets carried forward equal the previous backlog plus arrivals minus completions.
  claim result.ledger.entries.size == day.periods.size
  claim every i, entry in result.ledger.entries { entry.arrived == day.periods[i].tickets }
  claim adds_up(result.ledger.entries, opening.tickets, result.ledger.closing.tickets)

  // A ticket is completed just when its work is done, and what's unfinished is handed on.
  claim result.ledger.follows(opening, work_done(result.minutes, day.arrivals()))
  claim completes_none_early(
    result.ledger.entries,
    opening,
    work_done(result.minutes, day.arrivals()),
  )

  need = day.periods.map(period => desk.people_needed(period))
  arrivals = day.arrivals()
  shifts = choice.choose_shifts(desk.shifts, Demand {
    need,
    arrivals,
    opening,
    limits,
    kept: kept else [],
    rush: no_breaks?.within(day.opens, day.minutes()) else [],
  })

  before_tickets = coverage.count(shifts.map(shift => Duty { shift, ticket_work: [] }), need)
  spare = before_tickets.map(each => each.spare())
  duties = ticket_work.assign(shifts, ticket_work.people_by_minute(spare, arrivals, opening))

  // Everything that's reported is counted afresh from the duties that are printed.
  minutes = coverage.count(duties, need)
  if minutes.any(each => each.tickets > 0 and each.phones < each.need) {
    panic("ticket work took someone whom the phones need")
  }

  Plan {
    day,
    duties,
    shortfalls: coverage.shortfalls(minutes),
    service: Service(desk, day, duties.size),
    opening,
    limits,
    kept,
    ledger: opening.ledger(ticket_work.flows(minutes, arrivals)),
    minutes,
  }
}
