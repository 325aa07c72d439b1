import ./samples { shift }

// Repeats each number for a quarter hour.
fn quarters(people: [Int]) -> List<Size> { people.flat_map(n => List.filled(15, Size(n))) }

test "a large backlog takes everyone who's spare, and nobody else" {
  expect people_by_minute(quarters([2, 0, 1, 3]), [0, 0], Backlog(100, 600))
    == quarters([2, 0, 1, 3])
}

test "a small backlog takes the smallest steady crew, until it's cleared" {
  // Four tickets are 40 minutes of work, which is too much for one person.
  expect people_by_minute(quarters([5, 5, 5, 5, 5, 5]), [1, 0, 3], Backlog(3, 600))
    == quarters([2, 2, 0, 0, 1, 1])
}

test "work that's already been done on a ticket isn't given out again" {
  var opening = Backlog(1, 45 * 60)
  _ = opening.advance(Flow { arrived: 0, worked_seconds: 15 * 60 })
  expect people_by_minute(quarters([2, 2, 2, 2]), [0, 0], opening) == quarters([1, 1, 0, 0])
}

test "ticket work goes to whoever can stay on it longest, and is handed over at a break" {
  shifts = [shift(0, 90, [(15, 30)]), shift(0, 90, [(45, 60)])]
  expect assign(shifts, quarters([1, 1, 1, 1, 1, 0])).map(duty => duty.ticket_work)
    == [[Span { start: 45, end: 75 }], [Span { start: 0, end: 45 }]]
}

test "someone who's on tickets isn't replaced by a later arrival" {
  expect assign([shift(0, 60, []), shift(30, 120, [])], quarters([1, 1, 1, 1, 0, 0, 0, 0]))
      .map(duty => duty.ticket_work.size)
    == [1, 0]
}
