# Reviews

## 2027-01-08, of 503efc5

### Bugs, worst first
"The example" is `tmp/main examples/monday.csv examples/desk.json`.

**1. A second `--keep` drops the first file's shifts, with no warning.**

    printf 'start,length,people\n08:15,8:00,3\n' > tmp/early.csv
    printf 'start,length\n10:00,8:00\n' > tmp/late.csv
    tmp/main examples/monday.csv examples/desk.json --keep tmp/early.csv --keep tmp/late.csv

- Right: keep all four shifts, or refuse with exit 2, as a second `--no-breaks` is refused. Rule 11
  says that every kept shift is in the plan, and neither README.md nor NOTES.md says that only the
  last file counts.
- Seen: exit 0, `Kept: 1, added: 13`, and no shift at 08:15. With `--csv` there isn't even that count.

**2. A week for 168 people takes six minutes.**

    awk 'BEGIN { print "day,time,calls,tickets"
      for (d = 1; d <= 7; d++) for (i = 0; i < 48; i++)
        printf "%d,%d:%02d,%d,20\n", d, i / 2, i % 2 * 30, 400 - 16 * (i < 24 ? 24 - i : i - 24)
    }' > tmp/week.csv
    sed 's/"8:00"/"7:36"/' examples/desk.json > tmp/desk.json
    tmp/main tmp/week.csv tmp/desk.json --max-people 168 --max-backlog 0 --no-breaks 10:00-11:00

- Right: a plan in seconds for each day. NOTES.md says "Tight limits stay quick". A 7:36 shift is a
  38-hour week, and 400 calls are far below the 10,000 that are allowed.
- Seen: 359 s on an idle machine. One of those days takes 50 s, against 5 s with no options. Without
  `--max-backlog` it takes 20 s, for the same hours and the same 913 tickets carried forward. With
  7:30 shifts it takes about 13 s.

### For the owner to decide
These are all as README.md or NOTES.md says, but could hurt a user.
- **A misnamed column of kept shifts is ignored.** With the header `start,length,break,count`, the row
  `08:00,4:00,09:30-09:45,3` keeps one person and not three, and `--keep-only` moves her break to
  09:45. Should ignored columns be named? The desk's file refuses an unknown name.
- **The report never says that `--no-breaks` caused a shortage.** On the example, `09:00-11:00` leaves
  nobody on the phones until 08:30. `12:00-1:00`, meant as lunch, is 13 hours and gives 0.0% service.
  Both show as understaffed, but the span isn't printed. Should it be?
- **A saved plan can't be tried with a span that its breaks fall in** (the open question in NOTES.md).
  The refusal is clear, and blanking `breaks` works. But a row with a blank `kind` is refused even if
  a later kind of that length has no breaks at all. Should that kind be taken?
- **`--max-backlog` can add understaffed minutes.** The example with `--backlog 25 --max-people 11
  --no-breaks 15:30-17:00` has 165, and 75.6% service. With `--max-backlog 0` it has 240, and 75.1%.
  The two shortages rank the same. Should a tie go to the phones?
- **Calls of `1.500` between tabs are read as 1.5.** Between semicolons they're refused, since they
  may mean 1500. Should tabs be treated alike?

### Tried, with nothing else wrong
- 7,000 generated runs against a separate model, with the textbook's Erlang C. They mixed spans, kept
  shifts, every limit, overlapping break windows, two days, and days that pass midnight or last 24
  hours. The model checked the breaks, limits, understaffed minutes, overall service, tickets carried
  forward, the shortage and tickets with one fewer person, the exit code and the CSV's round trip. No
  added shift was useless, and no shortage was left that another permitted shift could have eased.
- Rules 8 and 10 on 2,017 of those days, and on the example with 14 spans.
- The gaps that README.md names in the search. On the example, a lower `--max-people` never lost
  coverage that was found with as few people. Blanking a saved plan's breaks never added a shortage,
  even with wide windows.
- Odd numbers, quotes, separators, day names and spans, and a repeated name in the desk's file. A kept
  file that was cut short, doubled, linked or piped in.
- The largest volumes, handling times and backlog, with a span: 100,000 shifts in 96 s.

## 2027-01-08, of a23d12a

**No new bug.** The code hasn't changed since the review above, so its two bugs are still open. This
one looked mostly at how far the search falls short of the best plan.

### For the owner to decide
NOTES.md allows the first two, since the search needn't be exact, but they could hurt a user.

**1. A short break can take the quiet time that lunch needed.** One person has a call in every half
hour from 08:00 to 16:00, except from 12:00 to 13:00.

    awk 'BEGIN { print "time,calls,tickets"
      for (i = 16; i < 32; i++) printf "%d:%02d,%d,0\n", i / 2, i % 2 * 30, int(i / 2) != 12
    }' > tmp/quiet.csv
    echo '{"call_handle_seconds": 240, "ticket_handle_seconds": 720, "answer_percent": 80,
      "answer_within_seconds": 20, "shifts": [{"length": "8:00", "breaks": [
        {"minutes": 15, "earliest_start": "1:30", "latest_start": "4:00"},
        {"minutes": 60, "earliest_start": "3:30", "latest_start": "5:30"}]}]}' > tmp/one.json
    tmp/main tmp/quiet.csv tmp/one.json --max-people 1 --no-breaks 13:00-13:30

Her breaks are 12:00-12:15 and 13:30-14:30, which leaves 60 empty minutes and 75.0% service. Keep
that same shift with blank breaks, and lunch is at 12:00, with 15 empty minutes and 84.4%. Should an
added shift's breaks be placed as well as a kept one's?

**2. A plan can have far more people than a better one.** README.md warns only of "a few more hours".

    echo '{"call_handle_seconds": 360, "ticket_handle_seconds": 720, "answer_percent": 80,
      "answer_within_seconds": 20, "shifts": [
        {"length": "8:30", "breaks": [{"minutes": 30, "earliest_start": "3:00", "latest_start": "3:30"}]},
        {"length": "4:00", "breaks": [{"minutes": 15, "earliest_start": "1:30", "latest_start": "2:30"}]}
      ]}' > tmp/two.json
    tmp/main examples/monday.csv tmp/two.json --max-backlog 0

That's 21 shifts and 97:30 hours. Adding `--max-people 20` gives 13 shifts and 97:00, with every target
still met. A generated day had 54 shifts where 37 took fewer hours. A manager could hire by that count.
Should the search try harder for fewer people, or README.md tell her to try `--max-people`?

**3. Tickets that arrive just before closing can nearly triple the hours.** With 60 tickets at 17:30
and not 1, the example with `--max-backlog 0` goes from 15 shifts and 104 hours to 38 and 288. Those
tickets are 12 hours of work, but it all has to fit in the last half hour. That follows the rules, but
the report doesn't say why. Should it, or should the limit leave out the last arrivals?

### Tried, with nothing wrong
- The search against a separate optimizer, whose plans the program scored by `--keep-only`. That was
  1,200 generated days with up to three kinds of shift, 1,200 runs with five people at most, and the
  example at up to 15 times its volumes. The program never missed its targets where the other met them.
  - Of the first 1,200, it did as well or better on 1,131. On 41 it took more hours for the same cover.
    The worst were 345 for 333, and 25:30 for 22.
  - It had more empty minutes just once, as in question 1.
- About 4,000 runs with a known answer: the other's headcount as `--max-people`, its shifts kept with
  blank breaks, or just some of them kept. Wherever the other had met the targets, so did the program.
- Spreadsheet exports: a byte order mark, CRLF, blank columns, thousands marks, decimal commas, stray
  quotes, UTF-16 and Latin-1. Each was read rightly or refused.
- Other spellings of a second `--no-breaks`, empty values, swapped files and a folder, which are all
  refused. A report to a full disk or a closed output exits with 3.
- A year of the example takes 53 s, and its saved plan comes back the same. 100,000 kept shifts with
  blank breaks take 5 s. A 24-hour day with 25 kinds of shift takes 11 s, or 22 s with `max_people`.
