// How good the plans are is tested through `choose_shifts`, in choice.tests.
import ./demand { Demand, Limits }
import ./demands { Need, demand_of, small_rules }
import ./ranking { shortage }
import ./samples { rule }

test "a plan for the phones alone is topped up with the hours that the tickets need" {
  tickets = Demand { ..demand_of([1, 1, 0, 0], Limits { backlog: 0 }), arrivals: [0, 0, 12, 0] }
  problem = Problem([rule(60, [])], tickets)
  for_phones = local_search(problem.without_backlog_limit())
  expect for_phones.added.map(each => each.span.start) == [0]
  expect topped_up(for_phones, problem).added.map(each => each.span.start).sorted() == [0, 2, 2]
}

// The claims go by a draft's own counts.
test "a draft's shortage is that of its shifts, and topping it up never makes it worse" (
  need: [Need; 8],
  people: Need,
) {
  problem = Problem(small_rules(), demand_of(need, Limits { people }))
  found = local_search(problem)
  again = topped_up(found, problem)
  expect again.shortage(problem) <= found.shortage(problem)
  for draft in [found, again] {
    measured = draft.shortage(problem)
    step = problem.grid.slot_minutes
    expect (measured.empty_slots * step, measured.squares * step)
      == shortage(draft.added.map(each => problem.grid.in_minutes(each)), problem.demand)
  }
}
