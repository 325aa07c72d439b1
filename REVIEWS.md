# Reviews

## 2027-01-08, of 503efc5

### Bugs, worst first
"The example" is `tmp/main examples/monday.csv examples/desk.json`.

**1. A second `--keep` drops the first file's shifts, with no warning.**

    printf 'start,length,people\n08:15,8:00,3\n' > tmp/early.csv
    printf 'start,length\n10:00,8:00\n' > tmp/late.csv
    tmp/main examples/monday.csv examples/desk.json --keep tmp/early.csv --keep tmp/late.csv

- Right: keep all four shifts, or refuse with exit 2, as a second `--no-breaks` is refused. Rule 11
  says that every kept shift is in the plan, and neither README.md nor NOTES.md says that only the
  last file counts.
- Seen: exit 0, `Kept: 1, added: 13`, and no shift at 08:15. With `--csv` there isn't even that count.

**2. A week for 168 people takes six minutes.**

    awk 'BEGIN { print "day,time,calls,tickets"
      for (d = 1; d <= 7; d++) for (i = 0; i < 48; i++)
        printf "%d,%d:%02d,%d,20\n", d, i / 2, i % 2 * 30, 400 - 16 * (i < 24 ? 24 - i : i - 24)
    }' > tmp/week.csv
    sed 's/"8:00"/"7:36"/' examples/desk.json > tmp/desk.json
    tmp/main tmp/week.csv tmp/desk.json --max-people 168 --max-backlog 0 --no-breaks 10:00-11:00

- Right: a plan in seconds for each day. NOTES.md says "Tight limits stay quick". A 7:36 shift is a
  38-hour week, and 400 calls are far below the 10,000 that are allowed.
- Seen: 359 s on an idle machine. One of those days takes 50 s, against 5 s with no options. Without
  `--max-backlog` it takes 20 s, for the same hours and the same 913 tickets carried forward. With
  7:30 shifts it takes about 13 s.

### For the owner to decide
These are all as README.md or NOTES.md says, but could hurt a user.
- **A misnamed column of kept shifts is ignored.** With the header `start,length,break,count`, the row
  `08:00,4:00,09:30-09:45,3` keeps one person and not three, and `--keep-only` moves her break to
  09:45. Should ignored columns be named? The desk's file refuses an unknown name.
- **The report never says that `--no-breaks` caused a shortage.** On the example, `09:00-11:00` leaves
  nobody on the phones until 08:30. `12:00-1:00`, meant as lunch, is 13 hours and gives 0.0% service.
  Both show as understaffed, but the span isn't printed. Should it be?
- **A saved plan can't be tried with a span that its breaks fall in** (the open question in NOTES.md).
  The refusal is clear, and blanking `breaks` works. But a row with a blank `kind` is refused even if
  a later kind of that length has no breaks at all. Should that kind be taken?
- **`--max-backlog` can add understaffed minutes.** The example with `--backlog 25 --max-people 11
  --no-breaks 15:30-17:00` has 165, and 75.6% service. With `--max-backlog 0` it has 240, and 75.1%.
  The two shortages rank the same. Should a tie go to the phones?
- **Calls of `1.500` between tabs are read as 1.5.** Between semicolons they're refused, since they
  may mean 1500. Should tabs be treated alike?

### Tried, with nothing else wrong
- 7,000 generated runs against a separate model, with the textbook's Erlang C. They mixed spans, kept
  shifts, every limit, overlapping break windows, two days, and days that pass midnight or last 24
  hours. The model checked the breaks, limits, understaffed minutes, overall service, tickets carried
  forward, the shortage and tickets with one fewer person, the exit code and the CSV's round trip. No
  added shift was useless, and no shortage was left that another permitted shift could have eased.
- Rules 8 and 10 on 2,017 of those days, and on the example with 14 spans.
- The gaps that README.md names in the search. On the example, a lower `--max-people` never lost
  coverage that was found with as few people. Blanking a saved plan's breaks never added a shortage,
  even with wide windows.
- Odd numbers, quotes, separators, day names and spans, and a repeated name in the desk's file. A kept
  file that was cut short, doubled, linked or piped in.
- The largest volumes, handling times and backlog, with a span: 100,000 shifts in 96 s.
