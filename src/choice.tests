import ./backlog { Backlog, Flow }
import ./demand { Limits }
import ./demands {
  Need, Needs, Workload, demand_of, exactly, half_hour, hours, limited_to, morning_only,
  small_rules, with_people,
}
import ./ranking { cost, rank, shortage, working }
import ./samples {
  Kind, Kinds, QuarterHourBreaks, Staff, every_placing, kept_shifts, quarter_hour_rule, rule, shift,
}
import ./shifts { Span }

test "two people take their breaks in turn to keep one on the phones" {
  expect choose_shifts([rule(90, [(15, 30, 45)])], demand_of([1, 1, 1]))
    == [shift(0, 90, [(30, 45)]), shift(0, 90, [(45, 60)])]
}

test "breaks are staggered even when the phones could spare everyone" {
  chosen = choose_shifts([rule(120, [(15, 30, 75)])], demand_of([4, 0, 0, 4]))
  expect chosen.map(each => each.breaks[0].start) == [30, 45, 60, 75]
}

test "there are no shifts if nobody is needed, or if none fits in the day" {
  expect choose_shifts([rule(60, [])], demand_of([0, 0, 0])).is_empty()
  expect choose_shifts([rule(120, [])], demand_of([3, 3, 3])).is_empty()
}

test "the need is met wherever a shift could meet it" (kinds: Kinds, need: Needs) {
  rules = kinds.map(kind => kind.rule())
  chosen = choose_shifts(rules, demand_of(need))
  grid = Grid(rules, need.size * 30)
  for minute in 0..need.size * 30 {
    expect working(chosen, minute) >= need[minute / 30]
      or not grid.can_cover(minute / grid.slot_minutes)
  }
}

test "with few people, longer shifts are used to meet the need" {
  rules = [rule(60, []), rule(180, [])]
  need: List<Need> = [1, 1, 0, 0, 1, 1]
  expect choose_shifts(rules, demand_of(need)).map(each => each.span.length()) == [60, 60]
  expect choose_shifts(rules, demand_of(need, Limits { people: 1 })).map(each => each.span.length())
    == [180]
}

test "a shortage that can't be avoided is spread thinly" {
  chosen = choose_shifts([rule(60, [])], demand_of([4, 4, 2, 2], Limits { people: 4 }))
  expect chosen.map(each => each.span.start) == [0, 0, 0, 60]
}

test "a limit that long shifts could meet is met, though short ones would save hours" {
  need = List.filled_by(48, period => Need(2 + min(period, 47 - period) / 3))
  long = rule(480, [(15, 90, 150), (30, 210, 270), (15, 360, 405)])
  people = choose_shifts([long], demand_of(need)).size
  chosen = choose_shifts([long, rule(240, [(15, 90, 150)])], demand_of(need, Limits { people }))
  for minute in 0..1440 { expect working(chosen, minute) >= need[minute / 30] }
}

test "the limits on people are kept" (kinds: Kinds, need: Needs, total: Need, of_first: Need) {
  var rules = kinds.map(kind => kind.rule())
  rules[0].max_people = of_first
  chosen = choose_shifts(rules, demand_of(need, Limits { people: total }))
  expect chosen.size <= total and chosen.count(each => each.rule == 0) <= of_first
}

test "each kind of shift has its own limit, and is used up to it" {
  limits = [each(0..3), each(0..3), each(0..3)]
  var rules = [rule(60, []), rule(90, []), rule(120, [])]
  for index, most in limits { rules[index].max_people = most }
  chosen = choose_shifts(rules, demand_of([9, 9, 9, 9]))
  for index, most in limits { expect chosen.count(one => one.rule == index) == most }
}

test "limits on people that a plan keeps never get a worse one" (day: Workload, has_slack: Bool) {
  set_time_limit(120s)
  asked = day.demand()
  unlimited = choose_shifts(day.rules(), asked)
  total = with_people(asked, unlimited.size + Int(has_slack))
  limited = limited_to(unlimited, day.rules(), Int(has_slack))
  expect rank(choose_shifts(day.rules(), total), asked) <= rank(unlimited, asked)
  expect rank(choose_shifts(limited, asked), asked) <= rank(unlimited, asked)
  expect rank(choose_shifts(limited, total), asked) <= rank(unlimited, asked)
}

test "a total that a plan keeps never gets a worse one, whatever each kind's limit" (
  day: Workload,
  most: [Need?; 4],
) {
  set_time_limit(120s)
  asked = day.demand()
  var rules = day.rules()
  for index, edit each in rules { each.max_people = most[index] }
  before = choose_shifts(rules, asked)
  expect rank(choose_shifts(rules, with_people(asked, before.size)), asked) <= rank(before, asked)
}

test "a plan that keeps the limits is never ruled out unseen" (day: Workload, most: [Need?; 4]) {
  set_time_limit(120s)
  var rules = day.kinds.map(kind => kind.rule())
  for index, edit each in rules { each.max_people = most[index] }
  looser = Problem(rules, day.demand())
  found = choose_draft(looser)
  tightest = Problem(limited_to(found.added, rules), with_people(day.demand(), found.added.size))
  expect found.keeps_limits(tightest) and might_keep_limits(looser, tightest)
}

test "a limit on people may be as large as a number can be" {
  asked = demand_of([1, 1], Limits { people: Int.max_value() })
  expect choose_shifts([rule(60, [])], asked) == [shift(0, 60, [])]
}

test "hours are added for tickets only under a limit, and after the tickets arrive" {
  rules = [rule(60, [])]

  // Two hours of work.
  late_tickets = Demand { ..demand_of([1, 1, 0, 0]), arrivals: [0, 0, 12, 0] }
  people = [none, some(Size(6)), some(Size(5))].map(backlog => {
    choose_shifts(rules, Demand { ..late_tickets, limits: Limits { backlog } }).size
  })

  expect people == [1, 2, 3]
  expect choose_shifts(rules, Demand { ..late_tickets, limits: Limits { backlog: 0 } })
      .map(each => each.span.start)
    == [0, 60, 60]
}

test "the hours for tickets go by their handling time, less any work that's been done" {
  handle_minutes = each(25, 45, 90)
  started_minutes = each(0, 20)
  limit = each(0..=3)
  var opening = Backlog(1, handle_minutes * 60)
  _ = opening.advance(Flow { arrived: 0, worked_seconds: started_minutes * 60 })
  tickets = Demand { need: [0], arrivals: [2], opening, limits: Limits { backlog: limit } }
  minutes_to_do = max((3 - limit) * handle_minutes - started_minutes, 0)
  expect choose_shifts([rule(30, [])], tickets).size == minutes_to_do.ceil_div(30)
}

// Every way to give each of this many half hours one of these needs.
fn every_day(periods: Int, levels: [Need]) -> List<List<Need>> {
  if periods == 0 { return [[]] }
  every_day(periods - 1, levels).flat_map(earlier => levels.map(level => earlier + [level]))
}

// Every shift that may be added to a small day.
fn small_shifts(rush: [Span] = []) -> List<Shift> {
  var found = List<Shift>()
  for permitted in small_rules() {
    for start in 0..=150 - permitted.length.minutes by 30 {
      found += every_placing(permitted, start, rush)
    }
  }

  found
}

// Tries every way to finish the plan, to see whether any takes fewer minutes and people than
// `rival`.
fn can_beat(rival: [Shift], chosen: [Shift], options: [Shift], need: [Need]) -> Bool {
  if cost(chosen) >= cost(rival) { return false }
  quarters = List.filled_by(need.size * 2, quarter => quarter * 15)
  gap = quarters.first_where(time => working(chosen, time) < need[time / 30]) else return true
  options.any(next => working([next], gap) > 0 and can_beat(rival, chosen + [next], options, need))
}

test "on every small day, no plan has fewer hours, or as many hours and fewer people" {
  for need in every_day(5, [0, 1, 2]) {
    expect not can_beat(choose_shifts(small_rules(), demand_of(need)), [], small_shifts(), need)
  }
}

// Tries every way to add this many more of these shifts, which keep to quarter hours.
fn least_shortage(chosen: [Shift], options: [Shift], more: Int, asked: Demand) -> (Int, Int) {
  var least = shortage(chosen, asked, step: 15)
  if more == 0 { return least }
  for index, next in options {
    with_next = least_shortage(chosen + [next], options[index..], more - 1, asked)
    if with_next < least { least = with_next }
  }

  least
}

test "on every small day, two people can't be spread more thinly" {
  for need in every_day(5, [1, 2, 3]) {
    asked = demand_of(need, Limits { people: 2 })
    chosen = choose_shifts(small_rules(), asked)
    expect shortage(chosen, asked) == least_shortage([], small_shifts(), 2, asked)
  }
}

test "however quiet and busy times are mixed, no plan leaves the phones empty for less time" {
  set_time_limit(120s)
  people = each(1..=3)
  for need in every_day(5, [0, 1, 9]) {
    asked = demand_of(need, Limits { people })
    chosen = choose_shifts(small_rules(), asked)
    expect shortage(chosen, asked) == least_shortage([], small_shifts(), people, asked)
  }
}

test "people who can only just span the day are placed end to end" {
  need: List<Size> = [2, 2, 3, 4, 5, 7, 8, 7, 8, 12, 13, 12, 8, 11, 6, 6, 5, 5, 3, 2]
  var hour = rule(60, [])
  hour.max_people = 10
  chosen = choose_shifts([hour], Demand { ..demand_of([]), need, arrivals: need.map(_ => Size(0)) })
  expect chosen.map(each => each.span.start) == List.filled_by(10, index => index * 60)
}

// Of all the ways to place these five shifts, none that always has someone on the phones has a
// shortage below 1,185. The search only gets there by settling.
test "a shortage is spread as thinly as it can be when each kind of shift has a limit" {
  var rules = [Kind.one_break.rule(), Kind.overlapping_windows.rule()]
  for index, most in [4, 1] { rules[index].max_people = most }
  asked = demand_of([2, 3, 5, 3, 3, 5, 7, 5])
  expect shortage(choose_shifts(rules, asked), asked) == (0, 1185)
}

test "a kept shift stays though nothing needs it, and its breaks stay though that adds a shift" {
  fixed = shift(0, 120, [(60, 75)])
  rules = [rule(120, [(15, 30, 75)])]
  expect choose_shifts(rules, Demand { ..demand_of([0, 0, 0, 0]), kept: [exactly(fixed)] })
    == [fixed]
  expect choose_shifts(rules, Demand { ..demand_of([0, 0, 1, 0]), kept: [exactly(fixed)] })
    == [shift(0, 120, [(30, 45)]), fixed]
  expect choose_shifts(rules, Demand { ..demand_of([0, 0, 1, 0]), kept: [hours(0, 120)] }).size == 1
}

test "every kept shift is in the plan, and counts toward the limits" (
  day: Workload,
  staff: Staff,
  room: Need?,
  room_in_first: Need?,
  may_add: Bool,
) {
  set_time_limit(120s)
  var rules = day.rules(), asked = day.demand()
  asked.kept = kept_shifts(staff, rules, 150, 5)
  asked.limits.may_add = may_add
  if room is some(more) { asked.limits.people = asked.kept.size + more }
  if room_in_first is some(more) {
    rules[0].max_people = asked.kept.count(one => one.rule == 0) + more
  }

  // Those with given breaks are matched first, since they have less choice.
  var added = choose_shifts(rules, asked)
  for kept in asked.kept.sorted_by(one => one.breaks is none) {
    index = added.find_where(one => {
      one.rule == kept.rule
        and one.span == kept.span
        and (kept.breaks is none or kept.breaks == one.breaks)
    }) else panic("a kept shift is missing")

    _ = added.remove(index)
  }

  expect may_add or added.is_empty()
  if room is some(more) { expect added.size <= more }
  if room_in_first is some(more) { expect added.count(one => one.rule == 0) <= more }
  expect added.all(one => one.span.start % 30 == 0 or one.span.end == 150)
}

// Every way for these people to take their breaks.
fn every_crew(kept: [Kept], rules: [ShiftRule]) -> List<List<Shift>> {
  first = kept.first() else return [[]]
  ways = every_placing(rules[first.rule], first.span.start, [])
  every_crew(kept[1..], rules).flat_map(others => ways.map(one => others + [one]))
}

test "on every small day, no other breaks for the kept shifts leave less of a shortage" {
  set_time_limit(120s)
  more = each(0, 1)
  rules = small_rules().reversed()  // `hours` keeps a shift of the first kind.
  kept = copy [hours(0, 120), hours(15, 135), hours(0, 120)][more..]
  options = small_shifts()
  for need in every_day(5, [1, 2, 3]) {
    asked = Demand { ..demand_of(need, Limits { people: 3, may_add: more > 0 }), kept }
    tries = every_crew(kept, rules).map(crew => least_shortage(crew, options, more, asked))
    expect shortage(choose_shifts(rules, asked), asked) == tries.sorted()[0]
  }
}

test "under a limit on the backlog, a kept shift takes its break when there are no tickets" {
  asked = Demand {
    ..demand_of([0, 0, 0, 1], Limits { backlog: 0, may_add: each(false, true) }),
    arrivals: [0, 0, 9, 0],  // These take all of the last hour's spare time.
    kept: [hours(0, 120), hours(0, 120)],
  }

  expect choose_shifts([rule(120, [(30, 30, 60)])], asked)
    == List.filled(2, shift(0, 120, [(30, 60)]))
}

test "limits do no harm between runs that keep the same shifts" (
  day: Workload,
  staff: Staff,
  may_add: Bool,
) {
  set_time_limit(120s)
  rules = day.rules()
  var asked = day.demand()
  asked.kept = kept_shifts(staff, rules, 150, 15)
  asked.limits.may_add = may_add
  unlimited = choose_shifts(rules, asked)
  for_phones = choose_shifts(rules, Demand { ..asked, limits: Limits { may_add } })
  expect shortage(unlimited, asked) <= shortage(for_phones, asked)

  limited = limited_to(unlimited, rules)
  expect rank(choose_shifts(limited, with_people(asked, unlimited.size)), asked)
    <= rank(unlimited, asked)
}

test "a rush moves a blank break, even if that adds a shift" {
  rules = [rule(120, [(30, 30, 60)]), rule(30, [])]
  asked = Demand { ..demand_of([1, 0, 1, 1]), kept: [hours(0, 120)] }
  expect choose_shifts(rules, asked) == [shift(0, 120, [(30, 60)])]
  expect choose_shifts(rules, Demand { ..asked, rush: [half_hour(1)] })
    == [shift(0, 120, [(60, 90)]), Shift { ..shift(60, 90, []), rule: 1 }]
}

test "on every small day with a rush, three people can't be spread more thinly" {
  set_time_limit(120s)
  rush = [half_hour(each(1..=3))]
  for need in every_day(5, [1, 2, 3]) {
    asked = Demand { ..demand_of(need, Limits { people: 3 }), rush }
    chosen = choose_shifts(small_rules(), asked)
    expect shortage(chosen, asked) == least_shortage([], small_shifts(rush), 3, asked)
  }
}

test "no shift is added for tickets that arrive after it has ended" {
  asked = Demand { ..morning_only(), arrivals: [0, 0, 0, 0, 9], limits: Limits { backlog: 0 } }
  var short = rule(30, [])
  most = each(0..=2)
  short.max_people = most
  expect choose_shifts([Kind.fixed_break.rule(), short], asked).map(one => one.span.start)
    == [0] + List.filled(most, 120)
}

// The generated people, less those who'd be refused for having a break in the rush.
fn kept_outside(rush: Span, staff: Staff, rules: [ShiftRule]) -> List<Kept> {
  kept_shifts(staff, rules, 150, 15).filter(one => {
    grid.can_miss_rush(rules[one.rule], [rush.moved(-one.span.start)])
      and not one.shift([]).has_break_in([rush])
  })
}

test "limits do no harm between runs with the same rush" (day: Workload, staff: Staff, at: Need) {
  set_time_limit(120s)
  rules = day.kinds.map(kind => kind.rule())
  var asked = day.demand()
  rush = Span { start: at / 2 * 30, end: (at / 2 + 1 + at % 2) * 30 }
  asked.rush = [rush]
  asked.kept = kept_outside(rush, staff, rules)
  looser = Problem(rules, asked)
  unlimited = choose_shifts(rules, asked)
  for_phones = choose_shifts(rules, Demand { ..asked, limits: Limits {} })
  expect shortage(unlimited, asked) <= shortage(for_phones, asked)

  total = with_people(asked, unlimited.size)
  limited = limited_to(unlimited, rules)
  expect might_keep_limits(looser, Problem(limited, total))
  expect rank(choose_shifts(limited, total), asked) <= rank(unlimited, asked)
}

fn expect_best_breaks(permitted: ShiftRule, asked: Demand) {
  [added] = choose_shifts([permitted], asked) else return
  Span { start, end } = added.span
  least = every_placing(permitted, start, asked.rush).map(one => rank([one], asked)).sorted()[0]
  expect rank([added], asked) == least
  kept = choose_shifts([permitted], Demand { ..asked, kept: [hours(start, end)] })
  expect rank(kept, asked) == least
}

test "on every small day, one person's breaks can't be placed better, added or kept" {
  set_time_limit(120s)
  rush = half_hour(each(2..=4))
  for middle in every_day(4, [0, 1, 2]) {
    need = [Need(1)] + middle + [Need(1)]
    asked = Demand { ..demand_of(need, Limits { people: 1 }), rush: [rush] }
    expect_best_breaks(rule(180, [(15, 45, 90), (30, 60, 135)]), asked)
  }
}

test "whatever her windows and tickets, one person's breaks can't be placed better" (
  breaks: QuarterHourBreaks,
  periods: [(Need, Need); 13],
  backlog: Need?,
  busy: Need?,
) {
  set_time_limit(120s)
  expect_best_breaks(quarter_hour_rule(breaks), Demand {
    ..demand_of(periods.map(each => Need(each.0 % 3)), Limits { people: 1, backlog }),
    arrivals: periods.map(each => Size(each.1 % 3)),
    rush: if busy is some(period) { [half_hour(period + 1)] } else { [] },
  })
}
