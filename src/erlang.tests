import ./samples { textbook_service }

type Calls = Int where 1 <= it <= 150
type Seconds = Int where 1 <= it <= 900
type Percent = Int where 1 <= it <= 99

test "the usual worked example: 100 calls of 3 minutes, 80% in 20 seconds" {
  queue = Queue { calls: 100.0, handle_seconds: 180, within_seconds: 20 }
  expect queue.people_needed(0.8) == 14
  expect queue.service_levels(14)[10..].map(level => level.to_fixed(3))
    == ["0.000", "0.390", "0.640", "0.796", "0.888"]
}

test "service levels match the textbook formula" (calls: Calls, handle: Seconds, within: u8) {
  queue = Queue { calls: F64(calls), handle_seconds: handle, within_seconds: within }
  for people, level in queue.service_levels(120) {
    expect (level - textbook_service(calls, handle, within, people)).abs() < 1e-9
  }
}

test "the need is the fewest people who meet the target" (
  calls: Calls,
  handle: Seconds,
  within: u8,
  percent: Percent,
) {
  target = F64(percent) / 100.0
  queue = Queue { calls: F64(calls), handle_seconds: handle, within_seconds: within }
  need = queue.people_needed(target)
  expect textbook_service(calls, handle, within, need) > target - 1e-9
  expect textbook_service(calls, handle, within, need - 1) < target - 1e-9
}

// With one person, the share of callers who don't wait is just the share of the time that's idle.
test "a target is met at a tie or within a billionth of one, and no further under" {
  for idle_thousandths in 1..1000 {
    calls = F64(1000 - idle_thousandths) / 100.0
    queue = Queue { calls, handle_seconds: 180, within_seconds: 0 }
    share = F64(idle_thousandths) / 1000.0
    expect [0.0, 0.9e-9, 1.1e-9].map(more => queue.people_needed(share + more)) == [1, 1, 2]
  }
}

test "no calls need nobody, and a fraction of a call needs someone" {
  expect Queue { calls: 0.0, handle_seconds: 300, within_seconds: 20 }.people_needed(0.8) == 0
  expect Queue { calls: 0.01, handle_seconds: 300, within_seconds: 20 }.people_needed(0.8) == 1
}

test "a target of nothing still needs enough people to keep up" {
  expect Queue { calls: 50.0, handle_seconds: 360, within_seconds: 20 }.people_needed(0.0) == 11
}

test "a huge load doesn't overflow" {
  queue = Queue { calls: 10_000.0, handle_seconds: 3600, within_seconds: 0 }

  // By the square-root staffing rule, a 20% chance of waiting takes about 20,000 + 1.06 * 141.4.
  expect 20_149 <= queue.people_needed(0.8) <= 20_152
}
