// The ticket work that a day would leave beyond the backlog's limit, and when more people would
// help with it.
import ./clock { period_minutes }
import ./grid { Grid }
import ./problem { Problem }

// The search only looks for more time from `first_slot` on, since the day has enough until then.
pub data Excess { seconds: Int, first_slot: Int }

// `working` has the people who are at work in each slot. Those whom the phones don't need do
// tickets.
pub fn Excess.new(problem: Problem, working: [Size]) -> Excess {
  demand = problem.demand
  limit = demand.limits.backlog else return Excess { seconds: 0, first_slot: working.size }
  slots_per_period = period_minutes / problem.grid.slot_minutes
  slot_seconds = problem.grid.slot_minutes * 60
  var left = demand.opening.seconds_to_clear(0), first_slot = 0
  for period, arrived in demand.arrivals {
    end = (period + 1) * slots_per_period
    var spare = 0
    for slot in end - slots_per_period..end { spare += max(working[slot] - problem.need[slot], 0) }
    left += arrived * demand.opening.handle_seconds - spare * slot_seconds
    if has_enough_time(left, problem.grid) { (left, first_slot) = (0, end) }
  }

  Excess { seconds: max(left - limit * demand.opening.handle_seconds, 0), first_slot }
}

pub fn Excess.is_helped_at(self, slot: Size) -> Bool { @seconds > 0 and slot >= @first_slot }

// Whether to stop adding shifts for the tickets that have arrived so far. `seconds_left` is the
// work that they still need, and is below 0 if there was time to spare.
//
// At exactly 0, more time for those tickets is no use, but it's usually harmless to count it, since
// a shift that's added too early can be swapped for a later one of its kind. That isn't so if a
// rush keeps some kind from staying until closing, and the shift would then be left with nothing to
// do. Stopping at 0 on every day would be sound too, but would change which plans are chosen.
fn has_enough_time(seconds_left: Int, grid: Grid) -> Bool {
  // One comparison keeps a hot loop quick.
  seconds_left <= if grid.all_reach_closing { -1 } else { 0 }
}
