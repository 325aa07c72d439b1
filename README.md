# Help Desk Shift Shapes

`shift-shapes` tells a help desk manager which shifts should exist, before she names anyone to a
schedule. You give it the calls and tickets that you expect in each half hour, and the shifts that your
desk permits. It estimates how many people the phones need, by the Erlang C queueing formula. Then it
chooses shifts and staggers their breaks to cover that need, and gives the quiet periods to the ticket
backlog.

## Your two files

**The volumes** are a CSV file, with a row for every half hour that the desk is open.
[examples/monday.csv](examples/monday.csv) begins like this:

    time,calls,tickets
    08:00,9,4
    08:30,18,5

A half hour may have up to 10,000 `calls`, including a fraction such as 12.5, and up to 1,000,000
`tickets`. To plan several days, name each row's day in a `day` column. The backlog is carried from one
day to the next.

Cells may be separated by commas, semicolons, tabs or bars (`|`). Fractions take a point, so **write
thousands with no point,** as in 1500. Between commas or bars, 1.500 is one and a half. Between tabs or
semicolons, a number like 1.500 is refused, since it may mean 1500.

**The desk** is a JSON file of your handling times, your answer target and the kinds of shift that you
permit. This one permits a single kind, and [examples/desk.json](examples/desk.json) permits two.

    {
      "call_handle_seconds": 360,
      "ticket_handle_seconds": 720,
      "answer_percent": 80,
      "answer_within_seconds": 20,
      "shifts": [
        {
          "length": "4:00",
          "breaks": [{ "minutes": 15, "earliest_start": "1:30", "latest_start": "2:30" }]
        }
      ]
    }

| Name | Meaning |
|-|-|
| `call_handle_seconds` | This is the average time that a call takes, with its wrap-up. It may be up to 2 hours. |
| `ticket_handle_seconds` | This is the average time that a ticket takes. It may be up to 24 hours. |
| `answer_percent`, `answer_within_seconds` | These are the target, such as 80% within 20 seconds. Write 80 for 80%: it has to be at least 1 and below 100. |
| `shifts` | Each has a `length` such as `"7:30"`, which includes its `breaks`, and may have a `max_people` for each day. |
| `breaks` | List these in the order they're taken. Each has `minutes`, and an `earliest_start` and `latest_start` that are counted from the start of the shift. |

## Planning a day

Build the command, and give it the volumes and then the desk. Here 25 tickets are already waiting.

    stet build -o tmp/shift-shapes
    tmp/shift-shapes examples/monday.csv examples/desk.json --backlog 25

The report begins like this:

    == Plan, 08:00-18:00 ==
    Shifts: 14, for 96:00 hours in all
    Service: 86.8% of calls answered within 20 s (target 80%)
    Understaffed: never
    Tickets: 25 waiting + 86 arrived - 55 completed = 56 carried forward
    With one fewer person: 80.2% to 84.8%, depending on the shift

Then come the shift patterns, each shift's breaks and ticket work, a coverage chart, any understaffed
periods, the ticket ledger, and what the day loses if a shift goes unfilled. Here are two rows of the
chart, where "1 fewer" is the service with one fewer on the phones and nobody stepping in.

    Coverage (# phones, ! short, t tickets, b break)
    Time   Calls  Need  Phones  Tickets  Breaks  Service  1 fewer
    11:00     29     9       9        1       3    85.9%    72.3%  #########tbbb
    11:15            9       9        2       2    85.9%    72.3%  #########ttbb

The exit code is 0 if the plan meets its targets, 1 if a period is understaffed or the backlog is over
its limit, 2 for bad input, and 3 if the report couldn't be written. A closed pipe, as with `| head`,
ends it by SIGPIPE.

## Options

| Option | Meaning |
|-|-|
| `--backlog N` | Start with N tickets waiting. The default is 0. |
| `--max-people N` | Plan at most N shifts a day. The default is 100,000. |
| `--max-backlog N` | Add hours until each day carries forward at most N tickets. |
| `--no-breaks SPAN` | Nobody is on a break during this time, such as `10:00-11:00`. |
| `--keep FILE` | Put the shifts in FILE in the plan, and add others around them. |
| `--keep-only` | Add no shifts to the kept ones, even under `--max-backlog`. Breaks and ticket work are still placed. It needs `--keep`. |
| `--csv` | Print the shifts as CSV in place of the report, with the same exit code. |

An option that takes a value is refused if it's given twice. To keep the shifts of two files, put them
in one.

### No breaks in the rush

    tmp/shift-shapes examples/monday.csv examples/desk.json --no-breaks 10:00-11:00

A break may then end at 10:00 or start at 11:00, but has no minute in between. Ticket work may still
fall in that time, and shifts may start and end in it. Give one span, of two different half hours from
00:00 to 23:30. It goes by the clock on every day, and `23:30-00:30` passes midnight. Any part that's
outside a day's opening hours has no effect on that day.

It can cost hours: the example takes 16 shifts and 112 hours, up from 14 and 96. No shift is added
whose break windows can't miss the span, so a long span can leave a day understaffed or over
`--max-backlog`. A kept shift is refused if it has a break in the span, or blank breaks that can't miss
it. So blank the `breaks` of a plan that was saved without the option.

### Starting from the shifts that you have

Save a plan, and then try it against another forecast. Here 11:00 has 40 calls and not 29.

    tmp/shift-shapes examples/monday.csv examples/desk.json --csv > tmp/plan.csv
    sed s/11:00,29/11:00,40/ examples/monday.csv > tmp/busier.csv
    tmp/shift-shapes tmp/busier.csv examples/desk.json --keep tmp/plan.csv --keep-only

The report shows how those shifts do, and "Shift patterns" gains a `Kept` column.

    == Plan, 08:00-18:00 ==
    Shifts: 14, for 96:00 hours in all
    Kept: 14, added: 0
    Service: 85.5% of calls answered within 20 s (target 80%)
    Understaffed: 30 minutes

Leave out `--keep-only` to see what to add. A saved plan fixes its breaks too, so blank that column
to have them placed again. The other forecast has to have any days that the plan names.

You can also write the file of kept shifts yourself. It's CSV, and is read as the volumes are. Only
`start` and `length` are required. Any column that isn't in this table is ignored, and is named on
standard error unless it's a saved plan's `ticket_work` or has no name. A header alone keeps nothing.

| Column | Meaning | If it's blank |
|-|-|-|
| `start` | Give any clock time, such as 08:15. It means the first such time from the day's opening on. | The row is refused. |
| `length` | Give hours and minutes, such as 7:30. | The row is refused. |
| `day` | Give a day's name from the volumes. | The shift is kept on every day. |
| `people` | Say how many work it. Repeated rows add up. | One person works it. |
| `breaks` | List all of its breaks, as in `10:15-10:30 12:00-12:30`. These never move. | They're placed for each person. |
| `kind` | Say which of the desk's `shifts` it is, counted from 1. | It's the first that fits its length and any breaks. |

A kept shift has to fit its kind and the opening hours, and counts toward `--max-people` and its
kind's `max_people`. Breaks and ticket work keep to a step that divides the kept times. So one shift
at 08:07 lets that day's breaks fall on any minute.

## How a plan is chosen

Of the plans that it finds within the limits and the break windows, it prefers, in this order:
1. The fewest empty minutes, which have calls and nobody on the phones. An open desk has to answer,
   even if that lowers the day's service. Any that remain are shown as understaffed.
2. The shortage that's spread most thinly. Two short is worse than one short for twice as long.
3. The backlog that's least over `--max-backlog`.
4. The fewest hours, and then the fewest people.

**The search doesn't promise the best plan.** It may use a few more hours than it has to. Under limits
on people that the plan without them doesn't keep, it may also show a shortage, or even empty minutes,
that another plan would avoid. So may `--keep-only` with blank breaks. If an understaffed plan has several
people, keeping it with blank breaks can now and then ease its shortage a little. Lowering a
limit, or adding a `max_people` to other limits, can get a worse plan even if the plan before kept it.

No shift runs from one day into the next. On a desk that never closes, everyone changes over at
once, so begin its days at a handover time.

Time on tickets is pooled, so eight people finish a 4-hour ticket in half an hour. **That flatters a
desk with few, long tickets,** where people can't really share the work.

**A plan can have far more people than another with about the same hours,** since hours come first and
the search isn't exact. One day got 21 shifts for 97:30 hours, where 13 would do it in 97:00. So before
you hire by the count, try a lower `--max-people`, which may find the smaller plan.

**Tickets that arrive just before closing can cost many hours under `--max-backlog`,** which counts
them too. With 60 tickets at 17:30 and not 1, the example with `--max-backlog 0` takes 288 hours and
not 104, since 12 hours of work have to fit in the last half hour. A higher limit lets them wait.

Erlang C assumes that nobody hangs up and that no queue is left over from earlier, so take its figures
as estimates, most of all during and just after an understaffed period.

## What makes a day slow

The example takes a twentieth of a second. Each of these makes a day slower, and they multiply:
- **Many shifts, long hours and many kinds of shift.** A desk that never closes and needs 170 people
  takes about 1.5 seconds.
- **Odd minutes.** The day is searched in the longest step that divides every length, break window and
  kept time. Shifts of 7:36 in place of 8:00 make that 3 minutes and not 15, and that day then takes 4
  seconds. One shift that's kept at 08:07 makes the example take about eight times as long.
- **Limits that leave the day short,** of people on the phones or of time for `--max-backlog`. The
  search then tries four times before it gives up. If the phones are short under `--max-backlog`, it
  does all that again for the phones alone. With `--max-people 168 --max-backlog 0`, the 7:36 day takes
  about 10 seconds.
- **Limits on people that are enough, or nearly so,** including the desk's `max_people`. The day is then
  searched without them too, which takes two or three times as long.

Each day is planned by itself, so a week takes about seven times as long as a day.

## How far to trust it

### What is proved

These hold of each day's plan, for every input:
- Every shift that's kept on that day is there, as many times as it was given, with its kind, its
  hours and any breaks that were given.
- In every minute, the count on the phones is exactly the people who are on shift and neither on a
  break nor on ticket work. The counts on breaks and on tickets are exact too.
- In every minute, the need is the fewest people who meet the desk's target for that half hour's
  calls, by Erlang C. To allow for rounding, a billionth under the target still meets it. Those people
  always have more time than the calls take, so any calls at all need at least one person.
- The table that the service is worked out from has the Erlang C figure for each half hour, and for
  each number of people up to the plan's.
- Every minute with fewer on the phones than are needed is in the list of understaffed periods, just
  once, and every period in that list is real, with the right numbers.
- In every half hour, tickets carried forward equal the previous backlog plus arrivals minus
  completions, and are never negative.
- Each half hour completes exactly the tickets that the pooled time on tickets has finished by then,
  at the desk's handling time. Time from before a ticket's half hour doesn't count toward it. The day
  closes with exactly the work that's left, including that on an unfinished ticket.

These hold of a whole run, once its files have been read and as long as its report can be written:
- Every day that was read is planned once and in order, by the desk's settings as they were read.
- The first day opens with `--backlog`, and each later one with just what the day before closed with.
- The exit code is 0 if no day has an understaffed minute or ends over `--max-backlog`, and otherwise 1.

These hold of the search, by the scores that it gives to plans:
- Its comparison of two finished plans always prefers the one with fewer empty minutes.
- `--max-backlog` never makes the shortage on the phones worse, judged first by the empty minutes and
  then by how thinly it's spread. There can still be more understaffed minutes, and lower service.
- Limits on people don't make a day's plan worse if the plan without any already keeps them all, given
  the same opening backlog and `--max-backlog`, and unless the search skips that plan. To save time, it
  skips one when it judges that the limits are too tight for it.

Those two promises about limits compare runs with the same kept shifts and the same `--no-breaks`.

**Where the proofs stop:** they start from what was read and end at the plan, before it's put into
words. They don't say that a run ends, or that it ends without a panic. By Erlang C they mean
`erlang_c` in [src/erlang.stet](src/erlang.stet), a recurrence in floating point.

### What is checked on every run

These are checked before a day's plan is printed. If a check failed, the run would panic.
- Every shift has a permitted length, is within opening hours, and has all of its breaks, in order
  and within their windows. The check is proved to accept exactly those shifts.
- No break has a minute in the span of `--no-breaks`, as it was read. The check is proved to catch
  any that does, by the clock, whenever the day opens and even past midnight.
- Nobody is on tickets while the phones are short.

### What is only tested

The proofs above rely on these, which are only tested:
- The recurrence agrees with the textbook's Erlang C formula.
- The options and the files are read rightly, and each day gets its own kept shifts from the file. That
  includes refusing a repeated option or a number like 1.500, and naming the kept file's ignored columns.
- The search's scores follow the order in "How a plan is chosen", and are true of the printed shifts and
  the real need.
- The promises about limits rely on planning the day again with a limit taken off. That limit is taken
  off rightly, and the new plan is rightly checked against the limits on people.
- The search never skips a plan that would have kept the limits on people.

These are only tested too:
- The search covers the need where it can, and keeps the limits on people and backlog. On small days
  it's compared with trying every plan.
- Like the comparison of finished plans, every other step of the search prefers fewer empty minutes.
- On a desk with its own `max_people`, adding a `--max-people` that the plan already keeps never makes
  it worse.
- Breaks are placed well. One person's are compared with trying every way, whether her shift is added
  or kept.
- `--no-breaks` rules out, or refuses, only the shifts whose breaks can't miss its span.
- `--keep-only` adds nothing.
- A plan printed by `--csv`, and given back by `--keep` and `--keep-only` with the same inputs, gives
  the same CSV and exit code.
- Spare time goes to tickets, and they're given to people who are at work.
- The printed service and the figures for one fewer person are worked out rightly from the table of
  Erlang C figures.
- The report says what the plan does. The tests read it back, for generated desks and days, and compare
  it with a plain model of the printed shifts.
- The exit code is 2 for bad input, and 3 if the report couldn't be written.
