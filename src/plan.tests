import ./samples { Few, Scene }

test "spare time goes to tickets until they run out" (scene: Scene, people: Few?) {
  plan = scene.plan(Limits { people: people else 1000 })
  for minute, headcount in plan.minutes {
    expect headcount.phones <= headcount.need or plan.ledger.entries[minute / 30].carried == 0
  }

  // Nobody is given tickets during a break, or outside their shift.
  expect plan.duties.sum(duty => duty.ticket_work.sum(span => span.length()))
    == plan.minutes.sum(headcount => headcount.tickets)
}

test "with enough people, the backlog's limit is met" (scene: Scene, limit: Few) {
  plan = scene.plan(Limits { backlog: limit })
  expect plan.ledger.closing.tickets <= limit
    or scene.kinds.all(kind => kind.rule().length.minutes > plan.day.minutes())
}
