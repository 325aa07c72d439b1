import ./backlog { Backlog }
import ./demand { Demand, Limits }
import ./samples { Kind }
import ./shifts { Span }

// Five half hours with no calls. Half an hour of tickets arrives in the first, and an hour in the
// last.
fn excess_with(working: [Size], rush: [Span] = []) -> Excess {
  asked = Demand {
    need: [0, 0, 0, 0, 0],
    arrivals: [3, 0, 0, 0, 6],
    opening: Backlog(0, 600),
    limits: Limits { backlog: 0 },
    rush,
  }

  Excess(Problem([Kind.fixed_break.rule()], asked), working)
}

test "time to spare isn't saved for later tickets, and no more is sought before them" {
  expect excess_with([2, 1, 0, 0, 1]) == Excess { seconds: 1800, first_slot: 2 }
}

test "just enough time only counts as enough if a rush keeps a kind from staying until closing" {
  expect excess_with([1, 0, 0, 0, 0]) == Excess { seconds: 3600, first_slot: 0 }
  expect excess_with([1, 0, 0, 0, 0], [Span { start: 60, end: 150 }])
    == Excess { seconds: 3600, first_slot: 4 }
}
