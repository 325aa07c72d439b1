// What the search is asked for, and how good a draft of the shifts is. Times are in slots.
import ./clock { period_minutes }
import ./desk { ShiftRule }
import ./grid { Grid, Shape }
import ./shifts { Shift }

// `need` has the people who have to be on the phones in each half hour.
pub data Demand { need: List<Size> }

pub fn Demand.open_minutes(self) -> Int { @need.size * period_minutes }

// `need` is by slot. It's 0 where no shift could be working, so that the search doesn't chase
// those slots. They're still reported as understaffed.
pub data Problem { grid: Grid, need: List<Size> }

pub fn Problem.new(rules: [ShiftRule], demand: Demand) -> Problem {
  grid = Grid(rules, demand.open_minutes())
  need = List.filled_by(grid.slots, slot => {
    if grid.can_cover(slot) { demand.need[slot * grid.slot_minutes / period_minutes] } else { 0 }
  })

  Problem { grid, need }
}

// Costs and scores are compared a field at a time, in this order, and lower is better. `crowding`
// is lowest when breaks are spread evenly.
pub data Cost { slots: Int, people: Int }
pub data Score { shortage: Int, cost: Cost, crowding: Int }

pub Cost is Ordered
pub Score is Ordered

pub fn Cost.plus(self, shape: Shape) -> Cost {
  Cost { slots: @slots + shape.length, people: @people + 1 }
}

// Some shifts, with the number of people who are working or on a break in each slot.
pub type Draft {
  pub readonly shifts: List<Shift> = [],
  pub readonly working: List<Int>,
  pub readonly on_break: List<Int>,
  scheduled_slots: Int = 0,
}

pub fn Draft.new(problem: Problem) -> Draft {
  nobody = List.filled(problem.grid.slots, 0)
  Draft { working: nobody, on_break: nobody }
}

pub fn Draft.add(edit self, take shift: Shift) {
  @tally(shift, 1)
  @shifts.push(shift)
}

// The last shift takes the place of the one that's removed.
pub fn Draft.remove(edit self, index: Size) -> Shift {
  shift = @shifts.swap_remove(index)
  @tally(shift, -1)
  shift
}

fn Draft.tally(edit self, shift: Shift, change: Int) {
  @scheduled_slots += change * shift.span.length()
  for slot in shift.span.start..shift.span.end { @working[slot] += change }
  for span in shift.breaks {
    for slot in span.start..span.end {
      @working[slot] -= change
      @on_break[slot] += change
    }
  }
}

pub fn Draft.short(self, problem: Problem, slot: Size) -> Int {
  max(problem.need[slot] - @working[slot], 0)
}

pub fn Draft.cost(self) -> Cost { Cost { slots: @scheduled_slots, people: @shifts.size } }

pub fn Draft.score(self, problem: Problem) -> Score {
  var shortage = 0
  for slot in 0..@working.size { shortage += @short(problem, slot) }
  Score { shortage, cost: @cost(), crowding: @on_break.sum(people => people * people) }
}
