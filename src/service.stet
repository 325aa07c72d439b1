// The service that callers get from the people who are on the phones.
import ./clock { period_minutes }
import ./desk { Desk }
import ./erlang { rounding_allowance }
import ./volumes { Day }

pub type Service { periods: List<PeriodService> }

// `levels` has the share that's answered in time, by the number of people on the phones.
type PeriodService { calls: F64, levels: List<F64> }

// Whether it has the desk's Erlang C figure for each half hour and each number of people.
pub spec fn Service.follows(self, desk: Desk, day: Day, most_people: Size) -> Bool {
  @periods.size == day.periods.size and every i, period in @periods {
    identical(period.calls, day.periods[i].calls)
      and period.levels.size == most_people + 1
      and every people, level in period.levels {
        identical(level, desk.answered(day.periods[i], people))
      }
  }
}

pub fn Service.new(desk: Desk, day: Day, most_people: Size) -> Service {
  claim result.follows(desk, day, most_people)

  periods = day.periods.map(period => PeriodService {
    calls: period.calls,
    levels: desk.queue(period).service_levels(most_people),
  })

  Service { periods }
}

pub fn Service.calls(self) -> F64 { @periods.sum(period => period.calls) }

// The share of this minute's calls that are answered in time.
pub fn Service.level(self, minute: Size, phones: Size) -> F64 {
  @periods[minute / period_minutes].levels[phones]
}

// How many of the day's calls wait too long, given the people on the phones in each minute.
pub fn Service.late_calls(self, phones: [Size]) -> F64 {
  var late = 0.0
  for minute, people in phones {
    calls = @periods[minute / period_minutes].calls / F64(period_minutes)
    late += calls * (1.0 - @level(minute, people))
  }

  late
}

// The share of the whole day's calls that are answered in time. It's none if there are no calls.
pub fn Service.overall(self, late_calls: F64) -> F64? {
  // Rounding in the sums can put the late calls a hair above all of them.
  if @calls() == 0.0 { none } else { max(1.0 - late_calls / @calls(), 0.0) }
}

// Rounds down, so that 79.96% doesn't look as if it met a target of 80%.
pub fn percent(share: F64?) -> Text {
  known = share else return "-"
  tenths = ((known + rounding_allowance) * 1000.0).floor()
  "{(tenths / 10.0).to_fixed(1)}%"
}
