// That no plan is wrongly ruled out is tested on generated days in choice.tests.
import ./demand { Demand, Limits }
import ./demands { Workload, demand_of, half_hour, hours, morning_only, with_people }
import ./samples { Kind, rule }

test "the plan without limits is ruled out just when the people are too few, by either limit" {
  people = each(0..=6)
  var too_long = rule(480, []), hour = rule(60, [])

  // Two more people would clear these.
  var asked = Demand { ..demand_of([3, 3]), arrivals: [0, 6] }
  asked.limits.backlog = each(none, some(Size(0)))
  if each(true, false) { hour.max_people = people } else { asked.limits.people = people }
  problem = Problem([too_long, hour], asked)
  enough = if asked.limits.backlog is none { 3 } else { 5 }
  expect might_keep_limits(problem.without_limits_on_people(), problem) == (people >= enough)
}

// The minutes of work that the phones and the backlog's limit ask for.
fn minutes_asked(asked: Demand) -> Int {
  tickets = asked.opening.tickets + asked.arrivals.sum()
  over = if asked.limits.backlog is some(most) { max(tickets - most, 0) } else { 0 }
  asked.need.sum() * 30 + over * asked.opening.handle_seconds / 60
}

test "no time goes into a plan that has more work than the limits have people for" (day: Workload) {
  asked = day.demand()
  most_each = day.rules()
      .map(each => each.length.minutes - each.breaks.sum(taken => taken.minutes))
      .max()
    else panic("a desk has a kind of shift")
  for people in 0..minutes_asked(asked).ceil_div(most_each) {
    problem = Problem(day.rules(), with_people(asked, people))
    expect not might_keep_limits(problem.without_limits_on_people(), problem)
  }
}

test "the hours that the limits have room for go by each kind's limit and breaks" {
  people = each(3..=9)
  var long = rule(120, [])
  long.max_people = each(0, 1)
  problem = Problem([rule(60, [(30, 15, 15)]), long], demand_of([2, 2, 2, 2], Limits { people }))
  enough = if long.max_people == 0 { 8 } else { 5 }
  expect might_keep_limits(problem.without_limits_on_people(), problem) == (people >= enough)
}

test "the plan without limits isn't ruled out by tickets that no shift can reach" {
  limits = Limits { people: 2, backlog: 0 }
  asked = Demand { ..morning_only(), arrivals: [0, 0, 0, 0, 9], limits }
  problem = Problem([Kind.fixed_break.rule()], asked)
  expect might_keep_limits(problem.without_limits_on_people(), problem)
}

test "the plan without limits isn't ruled out by a kept shift whose kind can't be added" {
  var hour = rule(60, [])
  hour.max_people = 0
  asked = Demand {
    ..demand_of([0, 1, 0, 0]),
    kept: [hours(15, 105)],
    rush: [half_hour(1), half_hour(3)],
  }

  problem = Problem([rule(90, [(30, 45, 45)]), hour], asked)
  expect problem.grid.shapes[0].starts == []
  expect might_keep_limits(problem.without_limits_on_people(), problem)
}
