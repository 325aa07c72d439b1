// The desk's settings: its handling times, its answer target and the shifts that it permits.
import json { Json }
import ./clock { Minutes, period_minutes }
import ./erlang { Queue, erlang_c }
import ./volumes { Period }

pub data Desk {
  call_handle_seconds: CallSeconds,
  ticket_handle_seconds: TicketSeconds,
  answer_percent: Percent,
  answer_within_seconds: WaitSeconds,
  shifts: ShiftRules,
}

type CallSeconds = Int where 1 <= it <= 7200
pub type TicketSeconds = Int where 1 <= it <= 86_400
type WaitSeconds = Int where 0 <= it <= 86_400
type ShiftRules = List<ShiftRule> where not it.is_empty(), "must permit at least one shift"

// Spreadsheets store 80% as 0.8, which mustn't be taken for 0.8%.
type Percent = F64 where 1.0 <= it < 100.0, "must be at least 1 and below 100: write 80 for 80%"

// A permitted shift. Its length includes its breaks, which are taken in the order that's given.
// `max_people` limits how many may work it in a day.
pub data ShiftRule { length: Hours, breaks: List<BreakRule> = [], max_people: People? }
  where length.minutes >= period_minutes, "a shift must last at least 0:30",
    breaks.all(rule => rule.is_inside(length)),
    "a break's window must leave work before and after it",
    can_take_in_order(breaks), "the breaks can't be taken in this order, within their windows"

// A required break. Its window is counted from the start of the shift.
pub data BreakRule { minutes: BreakMinutes, earliest_start: Hours, latest_start: Hours }
  where earliest_start.minutes <= latest_start.minutes, "earliest_start is after latest_start"

pub type People = Int where it >= 0
type BreakMinutes = Minutes where it >= 1

// A length of time that's written as hours and minutes.
pub data Hours { minutes: Minutes }

pub Hours is Shown {
  fn text(self) -> Text { clock.length_text(@minutes) }
}

pub Hours is FromText {
  misfit = "must be hours and minutes up to 24:00, like 7:30"
  fn read(text: Str) -> Hours? { Hours { minutes: try clock.parse(text) } }
}

Desk is Json

// A misspelled name is refused, since skipping `brakes` would plan shifts with no breaks.
pub fn parse(text: Str) -> Desk { json.decode_strict<Desk>(text) }

fn BreakRule.is_inside(self, length: Hours) -> Bool {
  @earliest_start.minutes > 0 and @latest_start.minutes + @minutes < length.minutes
}

fn can_take_in_order(breaks: [BreakRule]) -> Bool {
  var free_from = 0
  for rule in breaks {
    if free_from > rule.latest_start.minutes { return false }
    free_from = max(free_from, rule.earliest_start.minutes) + rule.minutes
  }

  true
}

pub fn Desk.queue(self, period: Period) -> Queue {
  Queue {
    calls: period.calls,
    handle_seconds: @call_handle_seconds,
    within_seconds: @answer_within_seconds,
  }
}

// The share of a half hour's calls that this many people answer in the desk's time. The claims go
// by this and not by `queue`, so that they'd catch a slip there.
pub spec fn Desk.answered(self, period: Period, people: Size) -> F64 {
  erlang_c(period.calls, F64(@call_handle_seconds), F64(@answer_within_seconds), people)
}

// They answer some calls in time, and are no more than a billionth under the target.
pub spec fn Desk.is_enough(self, period: Period, people: Size) -> Bool {
  @answered(period, people) > 0.0 and @answered(period, people) + 1e-9 >= @answer_percent / 100.0
}

pub spec fn Desk.is_fewest(self, period: Period, people: Size) -> Bool {
  @is_enough(period, people) and every fewer in 0..people { not @is_enough(period, fewer) }
}

// Whether these people have more time than the calls take, so that the queue doesn't keep growing.
pub spec fn Desk.keeps_up(self, period: Period, people: Size) -> Bool {
  period.calls == 0.0 or F64(people) > period.calls * F64(@call_handle_seconds) / 1800.0
}

// How many people have to be on the phones throughout this half hour.
pub fn Desk.people_needed(self, period: Period) -> Size {
  claim @is_fewest(period, result)
  claim @keeps_up(period, result)
  claim (result == 0) == (period.calls == 0.0)

  @queue(period).people_needed(@answer_percent / 100.0)
}
