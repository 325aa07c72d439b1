# Notes

## Open questions
- Should a number like 1.500 be refused between bars (`|`) too? Files with bars are read, though
  nobody asked for that. For now it's one and a half there, as it is between commas.

## Rules that must always hold
1. Someone who is on a break or on ticket work is never counted as being on the phones.
2. Every shift has a permitted length and all of its breaks, each within its window.
3. Every understaffed period is shown, however short it is.
4. Tickets carried forward equal the previous backlog plus arrivals minus completions.
5. No ticket is counted as done unless it has arrived and the pooled time on tickets has covered it.
6. Ticket work never takes someone whom the phones need.
7. The number needed on the phones is the fewest that meets the answer target, by Erlang C. An exact
   tie meets it, as does any share that's above 0 and no more than a billionth under it.
8. A limit on the backlog never makes the shortage on the phones worse, judged first by the empty
   minutes and then by how thinly it's spread.
9. No plan is chosen over another that was found, within the limits, with fewer empty minutes. Those
   are the minutes that need someone and have nobody on the phones.
10. If a day's plan without limits on people keeps all of those limits, the plan with them ranks at
    least as well, given the same opening backlog and `--max-backlog`. The same goes for adding just
    `--max-people` to a plan that keeps it. It needn't hold of a limit that's lowered, or of a
    `max_people` that's added to other limits. Rules 8 and 10 compare runs that keep the same shifts
    and have the same `--no-breaks`.
11. Every kept shift is in the plan, as many times as it was given, with the hours and any breaks
    that were given, even if nothing needs it.
12. A plan printed by `--csv`, and given back by `--keep` and `--keep-only` with the same inputs,
    gives the same CSV and exit code.
13. No plan that's printed has a break in the time given to `--no-breaks`, even for a minute.
14. No option's value is dropped without a word. An option that takes a value is refused if it's
    given twice, however it's spelled and even if the values agree.
15. No named column of the kept file but `ticket_work` is ignored without being named on standard
    error. That changes neither standard output nor the exit code.
16. Between tabs or semicolons, a number like 1.500, which may mean 1500, is never read as a
    fraction. The same numbers are refused between both.

## Other rules
- The answer target applies to every half hour, and not just to the day's average.
- A half hour with no calls needs nobody on the phones.
- A day is at most 24 hours with no gaps, and may pass midnight. A missing row is refused.
- A file that names the day in some rows and leaves it blank in others is refused. Names are
  compared exactly, so `Mon` and `mon` are two days.
- Each day is planned by itself, and no shift runs from one into the next. A desk that never closes
  should begin its days at a handover time.
- Shifts last at least half an hour. Those that the program adds start on a half hour, or end at
  closing time. A kept one starts at any minute, at the first such time from the day's opening on.
- Breaks and ticket work keep to the longest step that divides a half hour and every length and
  window in the desk's file, and that day's kept times. So if those are all in quarter hours, the
  plan is too.
- A break's window has to leave some work before and after it. Two breaks may run back to back if
  their windows allow it.
- A shift's breaks are placed together, so a short one doesn't take the quiet time that a long one
  needs. Added and kept shifts' breaks are placed in the same way.
- Tickets get the quiet periods, and add shifts only under `--max-backlog`. That limit counts the
  tickets that arrive in the last half hour too.
- Tickets can be worked on from the start of the half hour in which they arrive.
- Time on tickets is pooled, so several people can share one. Work on an unfinished ticket is kept
  for the next half hour or day.
- Once there are enough people on tickets to clear the backlog, the rest stay on the phones.
- Plans rank, in order, by: fewer empty minutes, a shortage that's spread more thinly, a backlog
  nearer its limit, fewer scheduled hours (breaks included), and fewer people. So the phones are
  answered even if that lowers the day's service. Limits and break windows still bind.
- A shortage that can't be avoided is spread thinly, so two periods that are one short are preferred
  to one that's two short. No hours are given up for better service in others.
- The search needn't be exact. Apart from rule 10, it may miss the best plan.
- "One fewer person" has two meanings, and the report gives both: one fewer on the phones at each
  moment, and one shift that nobody fills.
- When a shift goes unfilled, the other shifts and breaks stay put, and ticket work gives way to the
  phones.
- The service is 0% when the people on the phones can't keep up with the calls at all.
- Percentages are rounded down. The chart rounds calls to one decimal, so 0.04 calls show as 0, and
  still need someone.
- Tight limits stay quick. The example with `--backlog 1000000000 --max-backlog 0 --max-people 20`
  takes under a second. A plan without the limits on people isn't searched for if it has more work
  than they have hours for.
- The same input always gives the same plan.
- Volumes may be separated by commas, semicolons or tabs. Extra columns are ignored, but no two
  columns may have the same name.
- Fractions take a point. Between commas, 1.500 is one and a half.
- An unknown name in the desk's file is refused.
- A kept shift counts like any other: in the ranking, coverage, ticket work, "one fewer person",
  `--max-people` and its kind's `max_people`.
- Blank breaks are placed for each person separately. A `-`, as the report writes it, means that the
  shift has none. Given breaks have to be in the order they're taken.
- A blank `kind` is the first that fits the length and any given breaks, even if its `max_people` is
  used up and a later kind has room.
- `--keep-only` needs `--keep`. It adds no shifts, even under `--max-backlog`, but still places
  breaks and ticket work.
- The kept file is read as the volumes are. A header alone keeps nothing. A file with no `start` and
  `length` in its header is refused, even an empty one.
- Each ignored column of the kept file is named once, in lower case, even if a row is then refused.
  What it was meant to be is never guessed. The volumes' extra columns aren't named.
- A kept row that's malformed, names an unknown day, runs outside the hours of a day that it applies
  to or doesn't fit its kind is refused before any day is printed. So are kept shifts that alone
  exceed a limit on people, including the default `--max-people`.
- With `--keep`, every day's report counts its kept and added shifts, even if it keeps none.
- `--csv` prints its header even if there are no shifts, and writes a day's name just as it was read.
- `--no-breaks` takes one span of two different half hours, from 00:00 to 23:30. Anything else is
  refused.
- That span goes by the clock on every day, and may pass midnight, so one day can meet it twice. A
  break may end as it starts, or start as it ends. What's outside a day's hours has no effect on it.
- No shift is added whose breaks can't all miss that span, even if the day is then understaffed or
  over `--max-backlog`. Shifts may start and end in it, and ticket work may fall in it.
- A kept row is refused if a given break is in that span, or its blank breaks can't all miss it. The
  span has no say in which kind a blank `kind` means.
