// Puts the steps together, from a day's volumes to its plan.
import ./clock { period_minutes }
import ./coverage { Duty, Headcount, Shortfall, is_counted, is_real, misses_no_shortage }
import ./desk { Desk }
import ./search { Demand }
import ./service { Service }
import ./shifts { is_permitted }
import ./volumes { Day }

pub data Plan {
  day: Day,
  duties: List<Duty>,
  minutes: List<Headcount>,  // One for each minute that the desk is open.
  shortfalls: List<Shortfall>,
  service: Service,
}

pub fn Plan.meets_targets(self) -> Bool { @shortfalls.is_empty() }

pub fn Plan.late_calls(self) -> F64 { @service.late_calls(@minutes.map(each => each.phones)) }

pub fn plan_day(desk: Desk, day: Day) -> Plan {
  claim result.minutes.size == day.periods.size * period_minutes
  claim every duty in result.duties { is_permitted(duty.shift, desk.shifts, result.minutes.size) }
  claim every minute, headcount in result.minutes { is_counted(headcount, result.duties, minute) }
  claim misses_no_shortage(result.shortfalls, result.minutes)
  claim every shortfall in result.shortfalls { is_real(shortfall, result.minutes) }

  need = day.periods.map(period => desk.people_needed(period))
  shifts = search.choose_shifts(desk.shifts, Demand { need })
  duties = shifts.map(shift => Duty { shift, ticket_work: [] })
  minutes = coverage.count(duties, need)
  service = Service(desk, day, duties.size)
  Plan { day, duties, shortfalls: coverage.shortfalls(minutes), minutes, service }
}
