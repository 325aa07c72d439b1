import ./rush { Rush }
import ./samples { Few, Kind, Scene, day_with, desk_with, rule }

test "spare time goes to tickets until they run out" (scene: Scene, people: Few?) {
  plan = scene.plan(Limits { people: people else 1000 })
  for minute, headcount in plan.minutes {
    expect headcount.phones <= headcount.need or plan.ledger.entries[minute / 30].carried == 0
  }

  // Nobody is given tickets during a break, or outside their shift.
  expect plan.duties.sum(duty => duty.ticket_work.sum(span => span.length()))
    == plan.minutes.sum(headcount => headcount.tickets)
}

test "with enough people, the backlog's limit is met" (scene: Scene, limit: Few) {
  plan = scene.plan(Limits { backlog: limit })
  expect plan.ledger.closing.tickets <= limit
    or scene.kinds.all(kind => kind.rule().length.minutes > plan.day.minutes())
}

test "a limit on the backlog doesn't leave the phones short, on a day with nobody to spare" {
  set_time_limit(120s)
  var rules = [Kind.fixed_break, :odd_minutes, :overlapping_windows].map(kind => kind.rule())
  for index, most in [3, 22, 2] { rules[index].max_people = most }
  desk = Desk { ..desk_with(rules), call_handle_seconds: 360, ticket_handle_seconds: 720 }
  day = day_with([(7, 4), (12, 1), (15, 1), (56, 4), (45, 4), (21, 1), (20, 3), (5, 2)])
  expect plan_day(desk, day, Backlog(0, 720), Limits {}).shortfalls == []
  expect plan_day(desk, day, Backlog(0, 720), Limits { backlog: 0 }).shortfalls == []
}

const example_desk: [u8] = embed "../examples/desk.json"
const example_day: [u8] = embed "../examples/monday.csv"

fn plan_example(limits: Limits, kept: List<Kept>? = none, no_breaks: Rush? = none) -> Plan {
  day = volumes.parse(example_day.utf8_lossy())[0]
  plan_day(desk.parse(example_desk.utf8_lossy()), day, Backlog(0, 720), limits, kept, no_breaks)
}

test "the example's shifts are enough when they're kept with blank breaks, in any order" {
  shifts = plan_example(Limits {}).duties.map(duty => {
    Kept { rule: duty.shift.rule, span: duty.shift.span, breaks: none }
  })

  first = each(0..14)
  plan = plan_example(Limits { may_add: each(false, true) }, shifts[first..] + shifts[..first])
  expect plan.duties.size == 14 and plan.shortfalls == []
}

test "eight people keep someone on the phones throughout the example" {
  expect plan_example(Limits { people: 8 }).minutes.count(each => each.phones == 0) == 0
}

test "limits on each kind of shift that the plan already keeps don't invent a shortage" {
  var rules = [
    rule(480, [(45, 90, 165)]),
    rule(450, [(30, 30, 120), (30, 30, 120), (30, 150, 240)]),
  ]
  for index, most in [0, 14] { rules[index].max_people = most }
  desk = Desk { ..desk_with(rules), call_handle_seconds: 360 }
  calls = [2, 4, 11, 0, 19, 0, 45, 36, 0, 45, 49, 0, 0, 27, 23, 27, 15, 11, 11, 11]
  plan = plan_day(desk, day_with(calls.map(count => (count, 0))), Backlog(0, 600), Limits {})
  expect plan.shortfalls == []
  expect plan.duties.map(duty => duty.shift.span.length()) == List.filled(14, 450)
}

test "the example is covered with nobody on a break from 10:00 to 11:00" {
  plan = plan_example(Limits {}, no_breaks: Rush { from: 600, until: 660 })
  expect plan.shortfalls == [] and plan.minutes[120..180].all(each => each.breaks == 0)
}

// A scene opens at 09:00. These spans begin and end around then, and half of them pass midnight.
test "nobody is on a break in the rush" (scene: Scene, first: Few, skipped: Few, limit: Few?) {
  set_time_limit(120s)
  (from, until) = (510 + first * 30, 510 + (first + 1 + skipped) % 11 * 30)
  plan = scene.plan(Limits { backlog: limit }, Rush { from, until })
  var time = from
  while time != until {
    if plan.minutes.get(time - 540) is some(headcount) { expect headcount.breaks == 0 }
    time = (time + 1) % 1440
  }
}

test "a rush that's outside the opening hours changes nothing" (scene: Scene, limit: Few?) {
  set_time_limit(120s)
  closed = Rush { from: 540 + scene.volumes.size * 30, until: 540 }
  expect scene.plan(Limits { backlog: limit }, closed).duties
    == scene.plan(Limits { backlog: limit }).duties
}
