# Notes

## Rules that must always hold
1. Someone who is on a break or on ticket work is never counted as being on the phones.
2. Every shift has a permitted length and all of its breaks, each within its window.
3. Every understaffed period is shown, however short it is.
4. Tickets carried forward equal the previous backlog plus arrivals minus completions.
5. No ticket is counted as done unless it has arrived and the pooled time on tickets has covered it.
6. Ticket work never takes someone whom the phones need.
7. The number needed on the phones is the fewest that meets the answer target, by Erlang C. An exact
   tie meets it, as does any share that's above 0 and no more than a billionth under it.
8. A limit on the backlog never makes the shortage on the phones worse, judged first by the empty
   minutes and then by how thinly it's spread.
9. No plan is chosen over another that was found, within the limits, with fewer empty minutes. Those
   are the minutes that need someone and have nobody on the phones.
10. If a day's plan without limits on people keeps all of those limits, the plan with them ranks at
    least as well, given the same opening backlog and `--max-backlog`. The same goes for adding just
    `--max-people` to a plan that keeps it. It needn't hold of a limit that's lowered, or of a
    `max_people` that's added to other limits. Rules 8 and 10 compare runs that keep the same shifts
    and have the same `--no-breaks`.
11. Every kept shift is in the plan, as many times as it was given, with the hours and any breaks
    that were given, even if nothing needs it.
12. A plan printed by `--csv`, and given back by `--keep` and `--keep-only` with the same inputs,
    gives the same CSV and exit code.
13. No plan that's printed has a break in the time given to `--no-breaks`, even for a minute.
14. No option's value is dropped without a word. An option that takes a value is refused if it's
    given twice, however it's spelled and even if the values agree.
15. No named column of the kept file but `ticket_work` is ignored without being named on standard
    error. That changes neither standard output nor the exit code.
16. Between tabs or semicolons, a number like 1.500, which may mean 1500, is never read as a
    fraction. The same numbers are refused between both.

## Other rules

### Reading the files
- A day is at most 24 hours, and may pass midnight. A missing row is refused.
- Volumes that name the day in some rows and leave it blank in others are refused. Names are
  compared exactly, so `Mon` and `mon` are two days.
- No two columns of a CSV file may have the same name. The volumes' extra columns are ignored without
  a word. Those of the kept file are named once each, in lower case, even if a row is then refused,
  and what they were meant to be is never guessed.
- An unknown name in the desk's file is refused. So is a shift of under half an hour, or a break's
  window that leaves no work before or after it.
- A kept file with no `start` and `length` in its header is refused, even an empty one.
- A kept shift's given breaks have to be in the order they're taken. A `-`, as the report writes it,
  means that it has none.
- Neither `max_people` nor `--no-breaks` has a say in which kind a blank `kind` means, even if a later
  kind would let the shift be kept.
- A kept row that's malformed, names an unknown day, or doesn't fit its kind or the hours of every
  day that it applies to is refused before any day is printed. So are kept shifts that alone exceed a
  limit on people, including the default `--max-people`.

### Planning
- The same input always gives the same plan.
- The answer target applies to each half hour by itself, so none is given up for better service in
  others. One with no calls needs nobody on the phones.
- Shifts that the program adds start on a half hour, or end at closing time.
- Breaks and ticket work keep to the longest step that divides a half hour and every length and
  window in the desk's file, and that day's kept times. So if those are all in quarter hours, the
  plan is too.
- A shift's breaks are placed together, whether it's added or kept, so a short one doesn't take the
  quiet time that a long one needs. Two may run back to back if their windows allow it.
- Tickets can be worked on from the start of the half hour in which they arrive, and add shifts only
  under `--max-backlog`. Once enough people are on tickets to clear them, the rest stay on the phones.
- A kept shift counts like any other in the ranking, coverage, ticket work and "one fewer person".
- Tight limits stay quick. The example with `--backlog 1000000000 --max-backlog 0 --max-people 20`
  takes under a second. A plan without the limits on people isn't searched for if it has more work
  than they have hours for.

### Printing
- When a shift goes unfilled, the other shifts and breaks stay put, and ticket work gives way to the
  phones.
- The service is 0% when the people on the phones can't keep up with the calls at all.
- Percentages are rounded down. The chart rounds calls to one decimal, so 0.04 calls show as 0, and
  still need someone.
- With `--keep`, every day's report counts its kept and added shifts, even if it keeps none.
- `--csv` prints its header even if there are no shifts, and writes a day's name just as it was read.
