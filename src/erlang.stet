// The Erlang C queueing formula. Calls arrive at random, wait in one queue and never hang up.

// Rounding can leave a share of exactly 70% a hair under that, so shares get this much benefit of
// the doubt, both against the target and in print.
pub const rounding_allowance = 1e-9

// The calls of one half hour, and how soon they should be answered.
pub data Queue { calls: F64, handle_seconds: Int, within_seconds: Int }
  where calls >= 0.0, handle_seconds >= 1, within_seconds >= 0

// The share of calls that this many people answer in time, as the claims mean it. It's written
// apart from the code, so that one slip can't change both.
pub spec fn erlang_c(calls: F64, handle_seconds: F64, within_seconds: F64, people: Size) -> F64 {
  load = calls * handle_seconds / 1800.0
  headroom = F64(people) - load
  if calls == 0.0 { return 1.0 }
  if headroom <= 0.0 { return 0.0 }
  waiting = F64(people) * erlang_b(load, people) / (headroom + load * erlang_b(load, people))
  1.0 - waiting * (-headroom * within_seconds / handle_seconds).exp()
}

spec fn erlang_b(load: F64, people: Size) -> F64 {
  if people == 0 { return 1.0 }
  offered = load * erlang_b(load, people - 1)
  offered / (F64(people) + offered)
}

pub spec fn Queue.answered(self, people: Size) -> F64 {
  erlang_c(@calls, F64(@handle_seconds), F64(@within_seconds), people)
}

// The average number of calls in progress, in erlangs.
fn Queue.load(self) -> F64 { @calls * F64(@handle_seconds) / 1800.0 }

// One step of the Erlang B recurrence, which avoids the factorials that would overflow a float.
fn Queue.next_blocking(self, people: Int, previous: F64) -> F64 {
  offered = @load() * previous
  offered / (F64(people) + offered)
}

// The share of calls that are answered in time, given Erlang B's value for this many people.
fn Queue.service(self, people: Int, blocking: F64) -> F64 {
  if @calls == 0.0 { return 1.0 }
  load = @load()
  headroom = F64(people) - load
  if headroom <= 0.0 { return 0.0 }  // The queue grows without end.

  waiting = F64(people) * blocking / (headroom + load * blocking)
  1.0 - waiting * (-headroom * F64(@within_seconds) / F64(@handle_seconds)).exp()
}

// The share of calls that are answered in time, for each number of people from 0 to `most_people`.
pub fn Queue.service_levels(self, most_people: Size) -> List<F64> {
  claim result.size == most_people + 1
  claim every people, level in result { identical(level, @answered(people)) }

  var blocking = 1.0, levels: List<F64> = [@service(0, 1.0)]
  for people in 1..=most_people {
    invariant identical(blocking, erlang_b(@load(), people - 1))

    blocking = @next_blocking(people, blocking)
    levels.push(@service(people, blocking))
  }

  levels
}

// The fewest people who answer the share `target` of the calls in time, to within a billionth.
pub fn Queue.people_needed(self, target: F64) -> Size {
  require target < 1.0
  claim @answered(result) > 0.0 and @answered(result) + 1e-9 >= target
  claim not any fewer in 0..result { @answered(fewer) > 0.0 and @answered(fewer) + 1e-9 >= target }

  var blocking = 1.0, people: Size = 0
  while not meets(@service(people, blocking), target) {
    invariant identical(blocking, erlang_b(@load(), people))

    people += 1
    blocking = @next_blocking(people, blocking)
  }

  people
}

// Answering nothing is never enough, however low the target is.
fn meets(share: F64, target: F64) -> Bool { share > 0.0 and share + rounding_allowance >= target }
