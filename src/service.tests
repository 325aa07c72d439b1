import ./samples { day_with, desk_with, rule }

test "the day's service is weighted by calls, and by the minutes at each headcount" {
  service = Service(desk_with([rule(60, [])]), day_with([(100, 0), (0, 0), (25, 0)]), 14)
  phones =
    List.filled_by(90, minute => Size(if minute < 10 { 12 } else if minute < 30 { 14 } else { 0 }))

  // A third of 100 calls get 64.0% and the rest get 88.8%. Nobody answers the last 25.
  late = service.late_calls(phones)
  expect late.to_fixed(1) == "44.4"
  expect percent(service.overall(late)) == "64.4%"
}

test "a day with no calls has no service level" {
  service = Service(desk_with([rule(60, [])]), day_with([(0, 0)]), 0)
  expect percent(service.overall(service.late_calls(List.filled(30, Size(0))))) == "-"
}

expect [0.0, 0.7996, 0.8, 1.0].map(share => percent(share)) == ["0.0%", "79.9%", "80.0%", "100.0%"]
