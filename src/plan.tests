import ./samples { Kinds, day_with, desk_with }

type Calls = Int where 0 <= it <= 25
type Few = Int where 0 <= it <= 9
type Volumes = List<(Calls, Few)> where 1 <= it.size <= 8

test "spare time goes to tickets until they run out" (
  kinds: Kinds,
  volumes: Volumes,
  waiting: Few,
  people: Few?,
) {
  desk = desk_with(kinds.map(kind => kind.rule()))
  day = day_with(volumes.map(each => (each.0, each.1)))
  plan = plan_day(desk, day, Backlog(waiting, 600), Limits { people: people else 1000 })
  for minute, headcount in plan.minutes {
    expect headcount.phones <= headcount.need or plan.ledger.entries[minute / 30].carried == 0
  }

  // Nobody is given tickets during a break, or outside their shift.
  expect plan.duties.sum(duty => duty.ticket_work.sum(span => span.length()))
    == plan.minutes.sum(headcount => headcount.tickets)
}

test "with enough people, the backlog's limit is met" (
  kinds: Kinds,
  volumes: Volumes,
  waiting: Few,
  limit: Few,
) {
  desk = desk_with(kinds.map(kind => kind.rule()))
  day = day_with(volumes.map(each => (each.0, each.1)))
  plan = plan_day(desk, day, Backlog(waiting, 600), Limits { backlog: limit })
  expect plan.ledger.closing.tickets <= limit
    or desk.shifts.all(rule => rule.length.minutes > day.minutes())
}
