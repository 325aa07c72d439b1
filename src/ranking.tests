// A slow, plain model of how a plan ranks. It goes by the minute, and doesn't use a Draft's scores.
import ./demand { Demand }
import ./shifts { Shift }

pub fn working(shifts: [Shift], minute: Int) -> Int {
  shifts.count(each => each.span.covers(minute) and not each.breaks.any(b => b.covers(minute)))
}

// First the minutes that need someone and have nobody. Then the people who are missing, where a
// minute that's two short counts as much as four that are one short. If all of the shifts' times
// keep to a longer `step`, giving it gets the same answer sooner.
pub fn shortage(chosen: [Shift], asked: Demand, step: Int = 1) -> (Int, Int) {
  var empty = 0, squares = 0
  for minute in 0..asked.open_minutes() by step {
    (need, people) = (asked.need[minute / 30], working(chosen, minute))
    if need > 0 and people == 0 { empty += step }
    squares += max(need - people, 0).pow(2) * step
  }

  (empty, squares)
}

// The seconds of ticket work that are left over the backlog's limit.
fn seconds_over(chosen: [Shift], asked: Demand) -> Int {
  most = asked.limits.backlog else return 0
  handle_seconds = asked.opening.handle_seconds
  var left = asked.opening.tickets * handle_seconds
  for minute in 0..asked.open_minutes() {
    if minute % 30 == 0 { left += asked.arrivals[minute / 30] * handle_seconds }
    left = max(left - max(working(chosen, minute) - asked.need[minute / 30], 0) * 60, 0)
  }

  max(left - most * handle_seconds, 0)
}

// The scheduled minutes, and then the people.
pub fn cost(chosen: [Shift]) -> (Int, Int) { (chosen.sum(each => each.span.length()), chosen.size) }

// How a plan ranks. Lower is better.
pub fn rank(chosen: [Shift], asked: Demand) -> ((Int, Int), Int, (Int, Int)) {
  (shortage(chosen, asked), seconds_over(chosen, asked), cost(chosen))
}
