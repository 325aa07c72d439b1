// What a day loses with one fewer person. The other shifts and their breaks stay as planned, but
// ticket work is planned again, so that it gives way to the phones.
import ./coverage { Headcount }
import ./plan { Plan }
import ./shifts { Shift }
import ./ticket_work

// The whole day's figures if the shift at this position in the plan goes unfilled.
pub data Absence { duty: Size, late_calls: F64, short_minutes: Size, tickets_carried: Size }

// Of a run of identical shifts, only the first is tried.
pub fn of_each_shift(plan: Plan) -> List<Absence> {
  var found = List<Absence>()
  for index, duty in plan.duties {
    if index > 0 and duty.shift == plan.duties[index - 1].shift { continue }
    minutes = without(plan, duty.shift)
    ledger = plan.opening.ledger(ticket_work.flows(minutes, plan.day.arrivals()))
    found.push(Absence {
      duty: index,
      late_calls: plan.service.late_calls(minutes.map(each => each.phones)),
      short_minutes: minutes.count(each => each.short() > 0),
      tickets_carried: ledger.closing.tickets,
    })
  }

  found
}

// Adjusts the plan's headcounts, since counting every duty again is too slow on a large desk.
fn without(plan: Plan, absent: Shift) -> List<Headcount> {
  var minutes = plan.minutes
  for minute in 0..minutes.size {
    edit each = minutes[minute]
    (each.phones, each.tickets) = (each.phones + each.tickets, 0)
    if not absent.span.covers(minute) { continue }
    if absent.works_until(minute) is none { each.breaks -= 1 } else { each.phones -= 1 }
  }

  spare = minutes.map(each => each.spare())
  for minute, people in ticket_work.people_by_minute(spare, plan.day.arrivals(), plan.opening) {
    minutes[minute].phones -= people
    minutes[minute].tickets = people
  }

  minutes
}
