// The local search, which finds a good draft under one set of limits, but can't promise the best.
// It works in the grid's slots. Changing any constant here changes which plans are found.
import random { Rng }
import ./draft { Cost, Draft, Placing, Score, better }
import ./grid { Offer, Worth }
import ./problem { Problem }
import ./shifts { Shift }

const most_swapped = 3  // How many shifts a round may take out.
const retries = 3
const seed = 1  // It's fixed, so the same input always gives the same plan.

pub fn local_search(problem: Problem) -> Draft {
  var rng = random.new(seed)
  var best = attempt_with_retries(problem, edit rng)
  settle(edit best, problem, edit rng)
  stagger(edit best, problem)
  if best.shortage(problem).empty_slots == 0 { return best }

  // The busy times draw people away from the quiet ones. So span as much of the day as possible
  // with one person on the phones, and only then add the rest.
  spanning = attempt_with_retries(problem.with_need_of_one(), edit rng)
  better(problem, best, topped_up(spanning, problem))
}

// Adds any shifts that would help and that the limits have room for, and fits the rest around them.
pub fn topped_up(take draft: Draft, problem: Problem) -> Draft {
  var rng = random.new(seed)
  fill(edit draft, problem, Weights(problem), Round { measure: :per_hour, budget: none }, edit rng)
  settle(edit draft, problem, edit rng)
  stagger(edit draft, problem)
  draft
}

// A tight fit is easy to miss, so try again before telling the manager that she's short.
fn attempt_with_retries(problem: Problem, edit rng: Rng) -> Draft {
  claim every attempt(_, _) returned tried { result.score(problem) <= tried.score(problem) }
  claim result.score(problem).meets_demand() or attempt.calls.size > retries

  var best = attempt(problem, edit rng)
  for _ in 0..retries {
    if best.score(problem).meets_demand() { break }
    best = better(problem, best, attempt(problem, edit rng))
  }

  best
}

// Builds a draft from nothing but the kept shifts, and then swaps a few shifts at a time. Once a
// plan meets the demand, it only tries cheaper ones. A slot that's left short gains weight in each
// round, until covering it beats covering something else.
fn attempt(problem: Problem, edit rng: Rng) -> Draft {
  var draft = Draft(problem), weights = Weights(problem)
  for index in problem.movable { _ = refit(edit draft, problem, index, weights, edit rng) }
  fill(edit draft, problem, weights, Round { measure: :per_hour, budget: none }, edit rng)
  var best = Best { draft, score: draft.score(problem) }
  for _ in 0..rounds(draft, problem) {
    measure = choose_measure(problem, best.score, edit rng)
    var removed = List<Size>()
    for _ in 0..min(1 + rng.below(most_swapped), draft.added.size) {
      index = least_missed(draft, problem, weights, measure, edit rng)
      _ = draft.remove(index)
      removed.push(index)
    }

    staying = draft.added.size
    moved = shuffle_breaks(edit draft, problem, weights, edit rng)
    budget = if best.score.meets_demand() { some(best.score.cost) } else { none }
    fill(edit draft, problem, weights, Round { measure, budget }, edit rng)
    score = draft.score(problem)
    placed = moved.map(each => Placing { ..each, shift: draft.kept[each.index] })
    best.follow(draft, score, Swap { removed, placed, added: copy draft.added[staying..] })
    weights.raise(draft, problem, score)
  }

  best.draft
}

// The best draft so far. Copying a large draft at every improvement takes minutes, so this catches
// up by repeating the swaps that it has missed. Once a copy would be quicker, it stops noting them.
data Best { draft: Draft, score: Score, missed: List<Swap>? = some([]) }

data Swap { removed: List<Size>, placed: List<Placing>, added: List<Shift> }

fn Best.follow(edit self, latest: Draft, score: Score, take swap: Swap) {
  if @missed is some(swaps) and swaps.size > latest.people() { @missed = none }
  if edit @missed is some(swaps) { swaps.push(swap) }
  if score >= @score { return }

  @score = score
  swaps = replace(edit @missed, some([])) else {
    @draft = latest
    return
  }

  for each in swaps {
    for index in each.removed { _ = @draft.remove(index) }
    for placing in each.placed { @draft.place(placing) }
    for shift in each.added { @draft.add(shift) }
  }
}

// Swaps a few shifts at a time, and undoes any swap that makes the plan worse. Where the limits
// leave a shortage, this is what spreads it thinly.
fn settle(edit draft: Draft, problem: Problem, edit rng: Rng) {
  is_covered = draft.shortage(problem).is_zero()
  weights = if is_covered { Weights(problem) } else { Weights.for_shortage(problem) }
  for _ in 0..rounds(draft, problem) / 2 {
    before = draft.score(problem)
    var removed = List<Shift>()
    for _ in 0..min(1 + rng.below(most_swapped), draft.added.size) {
      removed.push(draft.remove(rng.below(draft.added.size)))
    }

    staying = draft.added.size
    moved = shuffle_breaks(edit draft, problem, weights, edit rng)
    round = Round { measure: if rng.chance(0.5) { :per_hour } else { :per_person }, budget: none }
    fill(edit draft, problem, weights, round, edit rng)
    if draft.score(problem) <= before { continue }
    draft.undo(staying, removed)
    for previous in reverse moved { draft.place(previous) }
  }
}

// Places a few kept shifts' breaks again, and returns where they were. The first sometimes goes
// anywhere, so that two people can trade breaks though neither would gain by moving alone. That's
// rarer in a large draft, which takes longer to recover from it.
fn shuffle_breaks(
  edit draft: Draft,
  problem: Problem,
  weights: Weights,
  edit rng: Rng,
) -> List<Placing> {
  if problem.movable.is_empty() { return [] }
  List.filled_by(rng.below(most_swapped + 1), turn => {
    index = problem.movable[rng.below(problem.movable.size)]
    if turn > 0 or rng.below(problem.movable.size + 1) > 0 {
      return refit(edit draft, problem, index, weights, edit rng)
    }

    draft.move_breaks(
      problem.grid,
      index,
      _ => Worth(problem.grid.slots, _ => rng.below(worth_scale)),
    )
  })
}

fn refit(
  edit draft: Draft,
  problem: Problem,
  index: Size,
  weights: Weights,
  edit rng: Rng,
) -> Placing {
  draft.move_breaks(problem.grid, index, rest => weighted_worth(rest, problem, weights, edit rng))
}

// Each of a draft's first few hundred shifts earns it many rounds, and the rest only a few. That
// keeps a day of 5,000 shifts to seconds. Giving 1,000 of them the full rounds takes over twice as
// long, and saves under 0.1% of the hours.
const most_fully_searched = 300
const rounds_per_shift = 10
const extra_rounds_if_full = 1000

// A fixed amount of work, and not a time limit, so that the plan doesn't depend on the machine.
fn rounds(draft: Draft, problem: Problem) -> Int {
  shifts = draft.added.size + problem.movable.size
  rounds_per_shift * shifts + extra_rounds_if_full * min(shifts, most_fully_searched)
}

// How much it matters to cover each slot, and to have spare time for tickets. `empty` is added to
// the gain of a slot that needs someone and has nobody.
data Weights { slots: List<Int>, tickets: Int, empty: Int = 0 }

// A slot's weight rises in steps of this, so that the phones start far ahead of tickets.
const slot_step = 16

fn Weights.new(problem: Problem) -> Weights {
  Weights { slots: List.filled(problem.grid.slots, slot_step), tickets: 1 }
}

// No slot's gain is more than twice its need, so one empty slot outweighs all the others.
fn Weights.for_shortage(problem: Problem) -> Weights {
  Weights { ..Weights(problem), empty: 2 * problem.need.sum() }
}

fn Weights.raise(edit self, draft: Draft, problem: Problem, score: Score) {
  for slot in 0..@slots.size {
    if draft.short(problem, slot) > 0 { @slots[slot] += slot_step }
  }

  if score.shortage.is_zero() and score.excess_seconds > 0 { @tickets += slot_step }
}

data Round { measure: Measure, budget: Cost? }

// How shifts of different lengths are compared.
type Measure = per_hour | per_person

fn Measure.value(self, worth: Int, length: Int) -> F64 {
  match self {
    :per_hour => F64(worth) / F64(length)
    :per_person => F64(worth)
  }
}

// Hours rank before people, so only one round in twenty usually goes by the person. That's enough
// to trade some short shifts for long ones, and without it, plans tend to have a few more people.
// If the demand is met with nobody to spare, neither measure is favored.
const per_person_chance = 0.05
const per_person_chance_if_scarce = 0.5

// It's usually hours that have to be saved, but when people run out, long shifts get more done.
fn choose_measure(problem: Problem, best: Score, edit rng: Rng) -> Measure {
  is_scarce = problem.demand.limits.people == best.cost.people
  if is_scarce and not best.meets_demand() { return :per_person }
  chance = if is_scarce { per_person_chance_if_scarce } else { per_person_chance }
  if rng.chance(chance) { :per_person } else { :per_hour }
}

// Of a few shifts drawn at random, finds the one that does least.
fn least_missed(
  draft: Draft,
  problem: Problem,
  weights: Weights,
  measure: Measure,
  edit rng: Rng,
) -> Size {
  excess = draft.excess(problem)
  worth = Worth(problem.grid.slots, slot => {
    if draft.working[slot] <= problem.need[slot] { return weights.slots[slot] }
    if slot >= excess.first_slot { weights.tickets } else { 0 }
  })

  drawn = List.filled_by(1 + rng.below(10), _ => rng.below(draft.added.size))
  drawn.min_by(index => {
    shift = draft.added[index]
    measure.value(worth.of_shift(shift), shift.span.length())
  }) else panic("some shifts were drawn")
}

// Adds shifts until none would help, or none would keep within the limits and under the budget.
fn fill(edit draft: Draft, problem: Problem, weights: Weights, round: Round, edit rng: Rng) {
  grid = problem.grid
  loop {
    worth = weighted_worth(draft, problem, weights, edit rng)
    var offers = List<Offer>()
    for rule, shape in grid.shapes {
      if not draft.has_room(problem, rule) { continue }
      if round.budget is some(limit) and draft.cost().plus(shape) >= limit { continue }
      if grid.best_offer(rule, worth) is some(offer) { offers.push(offer) }
    }

    best = offers.max_by(offer => round.measure.value(offer.worth, grid.shapes[offer.rule].length))
      else break
    draft.add(grid.shift(best.rule, best.start, worth))
  }
}

// A slot's worth is scaled up, so that a random part can be added in whole numbers. That part is
// under a quarter of the rest, so it only reorders slots whose worth is close. Its exact size
// matters little to the hours that are found.
const worth_scale = 64
const worth_noise = 16

// What one more person would be worth in each slot.
fn weighted_worth(draft: Draft, problem: Problem, weights: Weights, edit rng: Rng) -> Worth {
  excess = draft.excess(problem)
  Worth(problem.grid.slots, slot => {
    var value = weights.tickets
    if draft.short(problem, slot) > 0 {
      bonus = if draft.is_empty_at(problem, slot) { weights.empty } else { 0 }
      value = (draft.gain(problem, slot) + bonus) * weights.slots[slot]
    } else if not excess.is_helped_at(slot) {
      return 0
    }

    // The random part breaks ties, so that a round doesn't just put back what it took out.
    value * (worth_scale + rng.below(worth_noise))
  })
}

// Moves one shift's breaks at a time to where fewer others are on a break, until no move helps.
fn stagger(edit draft: Draft, problem: Problem) {
  outweighs_crowding = draft.people() * problem.grid.slots
  loop {
    before_pass = draft.score(problem)
    for index in reverse 0..draft.added.size {
      before = draft.score(problem)
      shift = draft.remove(index)
      worth = stagger_worth(draft, problem, outweighs_crowding)
      draft.add(problem.grid.shift(shift.rule, shift.span.start, worth))
      if draft.score(problem) >= before { draft.undo(draft.added.size - 1, [shift]) }
    }

    for index in problem.movable {
      before = draft.score(problem)
      previous = draft.move_breaks(
        problem.grid,
        index,
        rest => stagger_worth(rest, problem, outweighs_crowding),
      )
      if draft.score(problem) >= before { draft.place(previous) }
    }

    if draft.score(problem) == before_pass { return }
  }
}

fn stagger_worth(draft: Draft, problem: Problem, outweighs_crowding: Int) -> Worth {
  Worth(
    problem.grid.slots,
    slot => draft.gain(problem, slot) * outweighs_crowding + draft.on_break[slot],
  )
}
