// Chooses a day's shifts, by a local search that finds good plans but can't promise the best.
// It works in the grid's slots, and returns minutes.
import random { Rng }
import ./desk { ShiftRule }
import ./draft { Cost, Demand, Draft, Problem }
import ./grid { Offer, Worth }
import ./shifts { Shift, is_permitted }

pub fn choose_shifts(rules: [ShiftRule], demand: Demand) -> List<Shift> {
  claim every shift in result { is_permitted(shift, rules, demand.open_minutes()) }

  problem = Problem(rules, demand)
  var rng = random.new(1)  // The seed is fixed, so the same input always gives the same plan.
  var best = explore(problem, edit rng)
  stagger(edit best, problem)
  var chosen = best.shifts.map(shift => problem.grid.in_minutes(shift))
  chosen.sort_by(shift => (shift.span.start, shift.span.end, shift.breaks.map(span => span.start)))
  if not chosen.all(shift => shift.follows(rules, demand.open_minutes())) {
    panic("the search proposed a shift that isn't permitted")
  }

  chosen
}

// Swaps a few shifts at a time, always staying under the cost of the best plan so far. A slot
// that's left short gains weight in each round, until covering it beats covering something else.
fn explore(problem: Problem, edit rng: Rng) -> Draft {
  var draft = Draft(problem), weights = List.filled(problem.grid.slots, 1)
  fill(edit draft, problem, weights, none, edit rng)
  var best = draft
  for _ in 0..rounds(draft) {
    for _ in 0..min(1 + rng.below(3), draft.shifts.size) {
      _ = draft.remove(least_missed(draft, problem, weights, edit rng))
    }

    fill(edit draft, problem, weights, best.cost(), edit rng)
    if draft.score(problem) < best.score(problem) { best = draft }
    for slot in 0..weights.size { weights[slot] += Int(draft.short(problem, slot) > 0) }
  }

  best
}

fn rounds(draft: Draft) -> Int { 1000 * min(draft.shifts.size, 40) + 10 * draft.shifts.size }

// Of a few shifts drawn at random, finds the one that does least for its length.
fn least_missed(draft: Draft, problem: Problem, weights: [Int], edit rng: Rng) -> Size {
  worth = Worth(weights.size, slot => {
    if draft.working[slot] <= problem.need[slot] { weights[slot] } else { 0 }
  })

  drawn = List.filled_by(1 + rng.below(10), _ => rng.below(draft.shifts.size))
  drawn.min_by(index => {
    shift = draft.shifts[index]
    F64(worth.of_shift(shift)) / F64(shift.span.length())
  }) else panic("some shifts were drawn")
}

// Adds shifts until none would help, or none would leave the cost under the budget.
fn fill(edit draft: Draft, problem: Problem, weights: [Int], budget: Cost?, edit rng: Rng) {
  grid = problem.grid
  loop {
    // The random part breaks ties, so that a round doesn't just put back what it took out.
    worth = Worth(grid.slots, slot => {
      if draft.short(problem, slot) > 0 { weights[slot] * (64 + rng.below(16)) } else { 0 }
    })

    var offers = List<Offer>()
    for rule, shape in grid.shapes {
      if budget is some(limit) and draft.cost().plus(shape) >= limit { continue }
      if grid.best_offer(rule, worth) is some(offer) { offers.push(offer) }
    }

    // Now and then length is ignored, since one long shift may do the job of two short ones.
    by_length = rng.chance(0.95)
    best = offers.max_by(offer => {
      F64(offer.worth) / if by_length { F64(grid.shapes[offer.rule].length) } else { 1.0 }
    }) else break

    draft.add(grid.shift(best.rule, best.start, worth))
  }
}

// Moves one shift's breaks at a time to where fewer others are on a break, until no move helps.
fn stagger(edit draft: Draft, problem: Problem) {
  outweighs_crowding = draft.shifts.size * problem.grid.slots
  loop {
    before_pass = draft.score(problem)
    for index in reverse 0..draft.shifts.size {
      before = draft.score(problem)
      shift = draft.remove(index)
      worth = Worth(problem.grid.slots, slot => {
        draft.short(problem, slot) * outweighs_crowding + draft.on_break[slot]
      })

      draft.add(problem.grid.shift(shift.rule, shift.span.start, worth))
      if draft.score(problem) >= before {
        _ = draft.remove(draft.shifts.size - 1)
        draft.add(shift)
      }
    }

    if draft.score(problem) == before_pass { return }
  }
}
