// A day's demand as the search sees it, cut into a grid's slots, and the easier forms of it that
// are searched too.
import ./clock { period_minutes }
import ./demand { Demand, Limits, default_people }
import ./desk { People, ShiftRule }
import ./grid { Grid }
import ./shifts { Shift }

// `need` is by slot. Where nobody else could be working, it stops at the kept people who are, so
// that the search doesn't chase those slots. They're still reported as understaffed.
pub data Problem {
  grid: Grid,
  need: List<Size>,
  demand: Demand,
  people_by_rule: List<People?>,
  kept: List<Shift>,    // The demand's kept shifts in slots, as each draft begins with them.
  movable: List<Size>,  // The positions of those whose breaks the search has to place.
}

pub fn Problem.new(rules: [ShiftRule], demand: Demand) -> Problem {
  grid = Grid(rules, demand.open_minutes(), demand.kept, demand.rush)
  kept = demand.kept.map(shift => grid.in_slots(shift))
  var movable = List<Size>()
  for index, shift in demand.kept {
    has_choice = grid.shapes[shift.rule].windows.any(window => window.earliest < window.latest)
    if shift.breaks is none and has_choice { movable.push(index) }
  }

  patterns = Set.of(movable.map(index => kept[index]))
  need: List<Size> = List.filled_by(grid.slots, slot => {
    wanted = demand.need[slot * grid.slot_minutes / period_minutes]
    if demand.limits.may_add and grid.can_cover(slot) { return wanted }
    if patterns.any(shift => grid.could_work(shift, slot)) { return wanted }
    min(wanted, kept.count(shift => shift.works_until(slot) is not none))
  })

  Problem { grid, need, demand, people_by_rule: rules.map(rule => rule.max_people), kept, movable }
}

// Whether a shift of this rule may be added to so many people, of whom `of_rule` already work it.
pub fn Problem.allows_another(self, rule: Size, people: Int, of_rule: Int) -> Bool {
  if not @demand.limits.may_add or people >= @demand.limits.people { return false }
  if @people_by_rule[rule] is some(most) { of_rule < most } else { true }
}

pub fn Problem.without_backlog_limit(self) -> Problem {
  limits = Limits { ..@demand.limits, backlog: none }
  Problem { ..self, demand: Demand { ..@demand, limits } }
}

pub fn Problem.without_total_limit(self) -> Problem {
  limits = Limits { ..@demand.limits, people: default_people }
  Problem { ..self, demand: Demand { ..@demand, limits } }
}

pub fn Problem.without_limits_on_people(self) -> Problem {
  Problem { ..@without_total_limit(), people_by_rule: @people_by_rule.map(_ => none) }
}

// The same day, if it were enough to have one person on the phones whenever there are calls.
pub fn Problem.with_need_of_one(self) -> Problem {
  Problem { ..@without_backlog_limit(), need: @need.map(people => min(people, 1)) }
}
