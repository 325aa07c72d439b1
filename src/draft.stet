// A draft of a day's shifts, and how good it is. Its shifts' times are in slots.
import ./excess { Excess }
import ./grid { Grid, Shape, Worth }
import ./problem { Problem }
import ./shifts { Shift }

// These are compared a field at a time, in this order, and lower is better. `crowding` is lowest
// when breaks are spread evenly.
pub data Shortage { empty_slots: Size, squares: Size }
pub data Cost { slots: Int, people: Int }
pub data Score { shortage: Shortage, excess_seconds: Int, cost: Cost, crowding: Int }

pub Shortage is Ordered
pub Cost is Ordered
pub Score is Ordered

pub fn Shortage.is_zero(self) -> Bool { @empty_slots == 0 and @squares == 0 }

pub fn Score.meets_demand(self) -> Bool { @shortage.is_zero() and @excess_seconds == 0 }

pub fn Cost.plus(self, shape: Shape) -> Cost {
  Cost { slots: @slots + shape.length, people: @people + 1 }
}

// Some shifts, with the number of people who are working or on a break in each slot.
pub type Draft {
  pub readonly kept: List<Shift>,  // These stay in the problem's order.
  pub readonly added: List<Shift> = [],
  pub readonly working: List<Size>,
  pub readonly on_break: List<Size>,
  people_by_rule: List<Int>,
  scheduled_slots: Int = 0,
}

pub fn Draft.new(problem: Problem) -> Draft {
  nobody = List.filled(problem.grid.slots, Size(0))
  var draft = Draft {
    kept: problem.kept,
    working: nobody,
    on_break: nobody,
    people_by_rule: problem.grid.shapes.map(_ => 0),
  }

  for shift in problem.kept { draft.tally(shift, 1) }
  draft
}

pub fn Draft.people(self) -> Int { @kept.size + @added.size }

// The kept shift at this position, with one way to take its breaks.
pub data Placing { index: Size, shift: Shift }

// Moves a kept shift's breaks to where they lose least, and returns where they were. `worth_of` is
// given the draft without that shift.
pub fn Draft.move_breaks(
  edit self,
  grid: Grid,
  index: Size,
  worth_of: fn(Draft) -> Worth,
) -> Placing {
  before = @kept[index]
  @tally(before, -1)
  after = grid.shift(before.rule, before.span.start, worth_of(self))
  @tally(after, 1)
  @kept[index] = after
  Placing { index, shift: before }
}

pub fn Draft.place(edit self, placing: Placing) {
  @tally(replace(edit @kept[placing.index], placing.shift), -1)
  @tally(placing.shift, 1)
}

pub fn Draft.add(edit self, take shift: Shift) {
  @tally(shift, 1)
  @added.push(shift)
}

// The last shift takes the place of the one that's removed.
pub fn Draft.remove(edit self, index: Size) -> Shift {
  shift = @added.swap_remove(index)
  @tally(shift, -1)
  shift
}

// Drops the shifts that were added after the first `staying`, and puts back the removed ones.
pub fn Draft.undo(edit self, staying: Size, removed: [Shift]) {
  while @added.size > staying { _ = @remove(@added.size - 1) }
  for shift in removed { @add(shift) }
}

fn Draft.tally(edit self, shift: Shift, change: Int) {
  @people_by_rule[shift.rule] += change
  @scheduled_slots += change * shift.span.length()
  var from = shift.span.start
  for span in shift.breaks {
    for slot in from..span.start { @working[slot] += change }
    for slot in span.start..span.end { @on_break[slot] += change }
    from = span.end
  }

  for slot in from..shift.span.end { @working[slot] += change }
}

pub fn Draft.short(self, problem: Problem, slot: Size) -> Int {
  max(problem.need[slot] - @working[slot], 0)
}

pub fn Draft.is_empty_at(self, problem: Problem, slot: Size) -> Bool {
  problem.need[slot] > 0 and @working[slot] < 1
}

// How much one more person in this slot would take off the shortage's squares.
pub fn Draft.gain(self, problem: Problem, slot: Size) -> Int {
  max(2 * @short(problem, slot) - 1, 0)
}

pub fn Draft.excess(self, problem: Problem) -> Excess { Excess(problem, @working) }

// Whether the limits leave room for another shift of this rule.
pub fn Draft.has_room(self, problem: Problem, rule: Size) -> Bool {
  problem.allows_another(rule, @people(), @people_by_rule[rule])
}

pub fn Draft.keeps_limits(self, problem: Problem) -> Bool {
  @people() <= problem.demand.limits.people and every rule, limit in problem.people_by_rule {
    if limit is some(most) {
      @kept.count(shift => shift.rule == rule) + @added.count(shift => shift.rule == rule) <= most
    } else {
      true
    }
  }
}

pub fn Draft.cost(self) -> Cost { Cost { slots: @scheduled_slots, people: @people() } }

// The slots that need someone and have nobody working.
pub spec fn Draft.empty_slots(self, problem: Problem) -> Int {
  range_list(0, @working.size).count(slot => {
    problem.need.get(slot) is some(need) and need > 0 and @working[slot] < 1
  })
}

// How short the phones are. In `squares`, a slot that's two short counts as much as four that are
// one short.
pub fn Draft.shortage(self, problem: Problem) -> Shortage {
  claim result.empty_slots == @empty_slots(problem)

  var empty_slots: Size = 0, squares: Size = 0
  for slot in 0..@working.size {
    short = @short(problem, slot)
    if short == 0 { continue }
    if @is_empty_at(problem, slot) { empty_slots += 1 }
    squares += short.pow(2)
  }

  Shortage { empty_slots, squares }
}

pub fn Draft.score(self, problem: Problem) -> Score {
  Score {
    shortage: @shortage(problem),
    excess_seconds: @excess(problem).seconds,
    cost: @cost(),
    crowding: @on_break.sum(people => people * people),
  }
}

// A tie goes to the first.
pub fn better(problem: Problem, take one: Draft, take other: Draft) -> Draft {
  claim result.score(problem) <= one.score(problem)
    and result.score(problem) <= other.score(problem)
  claim result.shortage(problem) <= one.shortage(problem)
  claim result.empty_slots(problem) == min(one.empty_slots(problem), other.empty_slots(problem))

  if other.score(problem) < one.score(problem) { other } else { one }
}
