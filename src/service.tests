import ./desk { Desk }
import ./samples { day_with, desk_with, rule }
import ./volumes { Day, Period }

test "the day's service is weighted by calls, and by the minutes at each headcount" {
  service = Service(desk_with([rule(60, [])]), day_with([(100, 0), (0, 0), (25, 0)]), 14)
  phones =
    List.filled_by(90, minute => Size(if minute < 10 { 12 } else if minute < 30 { 14 } else { 0 }))

  // A third of 100 calls get 64.0% and the rest get 88.8%. Nobody answers the last 25.
  late = service.late_calls(phones)
  expect late.to_fixed(1) == "44.4"
  expect percent(service.overall(late)) == "64.4%"
}

test "a day with no calls has no service level" {
  service = Service(desk_with([rule(60, [])]), day_with([(0, 0)]), 0)
  expect percent(service.overall(service.late_calls(List.filled(30, Size(0))))) == "-"
}

expect [0.0, 0.7996, 0.8, 1.0].map(share => percent(share)) == ["0.0%", "79.9%", "80.0%", "100.0%"]

// One person is busy for 3 calls of 3 minutes in 30, so just 70% of callers don't wait at all.
test "a day that's exactly on target isn't shown as below it" {
  desk = Desk { ..desk_with([rule(60, [])]), answer_percent: 70.0, answer_within_seconds: 0 }
  day = day_with([(3, 0), (3, 0)])
  expect desk.people_needed(day.periods[0]) == 1
  service = Service(desk, day, 1)
  expect percent(service.overall(service.late_calls(List.filled(60, Size(1))))) == "70.0%"
}

type Thousandths = Int where 1 <= it <= 999
type HalfHours = Int where 1 <= it <= 48

// With one person, the share of callers who don't wait is just the share of the time that's idle.
test "a share in whole tenths of a percent is shown as it is" (idle: Thousandths, size: HalfHours) {
  desk = Desk { ..desk_with([rule(60, [])]), answer_within_seconds: 0 }
  period = Period { calls: F64(1000 - idle) / 100.0, tickets: 0 }
  day = Day { name: "", opens: 0, periods: List.filled(size, period) }
  service = Service(desk, day, 1)
  late = service.late_calls(List.filled(day.minutes(), Size(1)))
  expect percent(service.overall(late)) == "{idle / 10}.{idle % 10}%"
  expect percent(service.level(0, 1)) == "{idle / 10}.{idle % 10}%"
}
