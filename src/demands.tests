// Demands that the tests of the search, and of the choice among its plans, share.
import ./backlog { Backlog }
import ./demand { Demand, Limits }
import ./desk { ShiftRule }
import ./samples { Kinds, rule }
import ./shifts { Kept, Shift, Span }

pub type Need = Int where 0 <= it <= 9
pub type Needs = List<Need> where 1 <= it.size <= 8

// A day with this need in each half hour, and no tickets.
pub fn demand_of(need: [Need], limits: Limits = Limits {}) -> Demand {
  Demand {
    need: need.map(people => Size(people)),
    arrivals: need.map(_ => Size(0)),
    opening: Backlog(0, 600),
    limits,
  }
}

pub fn with_people(asked: Demand, people: Size) -> Demand {
  Demand { ..asked, limits: Limits { ..asked.limits, people } }
}

// The same rules, with each kind limited to as many as this plan has, and `slack` more.
pub fn limited_to(chosen: [Shift], take rules: List<ShiftRule>, slack: Int = 0) -> List<ShiftRule> {
  for index, edit each in rules {
    each.max_people = chosen.count(one => one.rule == index) + slack
  }

  rules
}

// These are few enough that every plan can be tried on a small day, which has five half hours.
pub fn small_rules() -> List<ShiftRule> { [rule(60, []), rule(120, [(15, 30, 75)])] }

// A day for tests to generate. Shifts of half an hour are always permitted, so that there are
// hours to trade against people.
pub data Workload {
  kinds: Kinds,
  need: [Need; 5],
  arrivals: [Need; 5],
  waiting: Need,
  backlog: Need?,
}

pub fn Workload.rules(self) -> List<ShiftRule> { @kinds.map(kind => kind.rule()) + [rule(30, [])] }

pub fn Workload.demand(self) -> Demand {
  Demand {
    ..demand_of(@need, Limits { backlog: @backlog }),
    arrivals: @arrivals.map(tickets => Size(tickets)),
    opening: Backlog(@waiting, 600),
  }
}

// A kept shift of the first kind, with blank breaks.
pub fn hours(start: Int, end: Int) -> Kept {
  Kept { rule: 0, span: Span { start, end }, breaks: none }
}

pub fn exactly(given: Shift) -> Kept {
  Kept { rule: given.rule, span: given.span, breaks: given.breaks }
}

pub fn half_hour(period: Int) -> Span { Span { start: period * 30, end: period * 30 + 30 } }

// After the rush has begun, a shift of an hour and a half would have to take its break in it.
pub fn morning_only() -> Demand {
  Demand { ..demand_of([1, 0, 1, 0, 0]), rush: [Span { start: 60, end: 150 }] }
}
