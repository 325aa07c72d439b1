// The time of day that `--no-breaks` gives, when nobody may be on a break.
import ./clock { Minutes, day_minutes }
import ./shifts { Span }

// Both are counted from midnight. If `until` is the earlier, it passes midnight.
pub data Rush { from: Minutes, until: Minutes }
  where from < day_minutes, until < day_minutes, from != until

pub Rush is Shown {
  fn text(self) -> Text { clock.span_text(@from, @until) }
}

pub Rush is FromText {
  misfit = "must be two different half hours from 00:00 to 23:30, like 10:00-11:00"

  fn read(text: Str) -> Rush? {
    (first, second) = text.cut('-')
    from = try clock.parse_half_hour(first)
    until = try clock.parse_half_hour(try second)
    if from == until { none } else { Rush { from, until } }
  }
}

// Whether it includes the minute that begins this long after a midnight.
pub spec fn Rush.covers(self, minutes: Int) -> Bool {
  time = minutes % day_minutes
  if @from < @until { @from <= time < @until } else { time >= @from or time < @until }
}

// When it falls in the `minutes` that begin at the clock time `start`. The spans are counted from
// that start, and are in order. There are two if it's on at the start, and comes around again.
pub fn Rush.within(self, start: Minutes, minutes: Minutes) -> List<Span> {
  claim every minute in 0..minutes {
    result.any(span => span.covers(minute)) == @covers(start + minute)
  }

  wait = (@from - start).floor_mod(day_minutes)
  next = Span { start: wait, end: wait + (@until - @from).floor_mod(day_minutes) }
  [next.moved(-day_minutes), next]
    .map(span => Span { start: max(span.start, 0), end: min(span.end, minutes) })
    .filter(span => span.start < span.end)
}
