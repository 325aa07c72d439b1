// Chooses a day's shifts. It works in the grid's slots, and returns minutes.
import ./clock { period_minutes }
import ./desk { ShiftRule }
import ./grid { Grid, Offer, Worth }
import ./shifts { Shift, Span, is_permitted }

// `need` has the people who have to be on the phones in each half hour.
pub data Demand { need: List<Size> }

pub fn Demand.open_minutes(self) -> Int { @need.size * period_minutes }

pub fn choose_shifts(rules: [ShiftRule], demand: Demand) -> List<Shift> {
  claim every shift in result { is_permitted(shift, rules, demand.open_minutes()) }

  problem = Problem(rules, demand)
  var draft = Draft(problem)
  draft.fill(problem)
  var chosen = draft.shifts.map(shift => problem.grid.in_minutes(shift))
  chosen.sort_by(shift => (shift.span.start, shift.span.end, shift.breaks.map(span => span.start)))
  if not chosen.all(shift => shift.follows(rules, demand.open_minutes())) {
    panic("the search proposed a shift that isn't permitted")
  }

  chosen
}

// `need` is by slot. It's 0 where no shift could be working, so that the search doesn't chase
// those slots. They're still reported as understaffed.
type Problem { grid: Grid, need: List<Size> }

fn Problem.new(rules: [ShiftRule], demand: Demand) -> Problem {
  grid = Grid(rules, demand.open_minutes())
  need = List.filled_by(grid.slots, slot => {
    if grid.can_cover(slot) { demand.need[slot * grid.slot_minutes / period_minutes] } else { 0 }
  })

  Problem { grid, need }
}

// Some shifts, with the number of people who are working in each slot.
type Draft { shifts: List<Shift>, working: List<Int> }

fn Draft.new(problem: Problem) -> Draft {
  Draft { shifts: [], working: List.filled(problem.grid.slots, 0) }
}

fn Draft.add(edit self, take shift: Shift) {
  @tally(shift, 1)
  @shifts.push(shift)
}

fn Draft.tally(edit self, shift: Shift, change: Int) {
  for slot in shift.span.start..shift.span.end { @working[slot] += change }
  for span in shift.breaks {
    for slot in span.start..span.end { @working[slot] -= change }
  }
}

fn Draft.short(self, problem: Problem, slot: Size) -> Int {
  max(problem.need[slot] - @working[slot], 0)
}

// Keeps adding the shift that's worth most for its length, until none would help.
fn Draft.fill(edit self, problem: Problem) {
  grid = problem.grid
  loop {
    worth = Worth(grid.slots, slot => @short(problem, slot))
    var offers = List<Offer>()
    for rule in 0..grid.shapes.size {
      if grid.best_offer(rule, worth) is some(offer) { offers.push(offer) }
    }

    best = offers.max_by(offer => F64(offer.worth) / F64(grid.shapes[offer.rule].length)) else break
    @add(grid.shift(best.rule, best.start, worth))
  }
}
