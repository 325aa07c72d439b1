import ./backlog { Backlog }
import ./coverage { Duty }
import ./demand { Limits }
import ./plan { plan_day }
import ./samples { Few, Scene, day_with, desk_with, rule }

test "someone on tickets covers the phones, so the tickets wait and the callers don't" {
  day = day_with([(100, 0), (100, 0)])
  planned = plan_day(desk_with([rule(60, [])]), day, Backlog(6, 600), Limits { backlog: 0 })
  expect planned.duties.size == 15 and planned.ledger.closing.tickets == 0
  expect of_each_shift(planned)
    == [Absence { duty: 0, late_calls: planned.late_calls(), short_minutes: 0, tickets_carried: 6 }]
}

test "with nobody to spare, the callers wait" {
  day = day_with([(100, 0), (100, 0)])
  lost = of_each_shift(plan_day(desk_with([rule(60, [])]), day, Backlog(0, 600), Limits {}))[0]

  // Thirteen people answer 79.56% of the 200 calls in time.
  expect lost.late_calls.to_fixed(1) == "40.9" and lost.short_minutes == 60
}

test "matches counting the other shifts afresh, and never helps" (scene: Scene, limit: Few?) {
  planned = scene.plan(Limits { backlog: limit })
  need = List.filled_by(planned.day.periods.size, period => planned.minutes[period * 30].need)
  for lost in of_each_shift(planned) {
    var others = planned.duties.map(duty => duty.shift)
    absent = others.remove(lost.duty)
    spare = coverage.count(others.map(shift => Duty { shift, ticket_work: [] }), need)
      .map(each => each.spare())
    people = ticket_work.people_by_minute(spare, planned.day.arrivals(), planned.opening)
    expect without(planned, absent) == coverage.count(ticket_work.assign(others, people), need)
    expect lost.late_calls >= planned.late_calls()
    expect lost.tickets_carried >= planned.ledger.closing.tickets
  }
}
