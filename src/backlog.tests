fn flow(arrived: Size, worked_minutes: Size) -> Flow {
  Flow { arrived, worked_seconds: worked_minutes * 60 }
}

test "a ticket that takes longer than a half hour is completed when its time is up" {
  ledger = Backlog(2, 45 * 60).ledger([flow(0, 30), flow(1, 30), flow(0, 29)])
  expect ledger.entries == [
    Entry { previous: 2, arrived: 0, completed: 0, carried: 2 },
    Entry { previous: 2, arrived: 1, completed: 1, carried: 2 },
    Entry { previous: 2, arrived: 0, completed: 0, carried: 2 },
  ]
  expect ledger.closing.started_seconds == 44 * 60
}

test "time with no tickets to work on isn't saved up for later ones" {
  ledger = Backlog(1, 600).ledger([flow(0, 300), flow(5, 0)])
  expect ledger.entries.map(entry => (entry.completed, entry.carried)) == [(1, 0), (0, 5)]
}

type Few = Int where 0 <= it <= 6

test "matches working a minute at a time" (opening: Few, handle: Few, periods: List<(Few, Few)>) {
  handle_minutes = handle + 1
  flows = periods.map(((arrived, worked)) => flow(arrived, worked * 3))
  ledger = Backlog(opening, handle_minutes * 60).ledger(flows)

  var waiting = List.filled(opening, handle_minutes)  // The minutes that each ticket has left.
  for i, (arrived, worked) in periods {
    waiting.grow_by(arrived, handle_minutes)
    for _ in 0..worked * 3 {
      if waiting.is_empty() { break }
      waiting[0] -= 1
      waiting.retain(left => left > 0)
    }

    expect ledger.entries[i].carried == waiting.size
  }
}
