import ./samples

fn refusal(text: Str) -> Text {
  _ = parse(text) catch e { return e.message }
  "accepted"
}

fn row_refusal(rows: Str) -> Text { refusal("time,calls,tickets\n{rows}") }

test "a file with no day column is one day" {
  expect parse("time,calls,tickets\n9:00,12.5,3\n09:30,0,0\n") == [
    Day {
      name: "",
      opens: 540,
      periods: [Period { calls: 12.5, tickets: 3 }, Period { calls: 0.0, tickets: 0 }],
    },
  ]
}

test "each day has its own hours, which may pass midnight" {
  days = parse("day,time,calls,tickets\nFri,23:30,1,0\nFri,00:00,1,0\nSat,10:00,1,0\n")
  expect days.map(day => "{day.name} {day.time(0)}-{day.time(day.minutes())}")
    == ["Fri 23:30-00:30", "Sat 10:00-10:30"]
}

test "a spreadsheet's export is read as it is" {
  expect parse("\u{feff}Tickets; Time ;Note;Calls\r\n3; 09:00 ;busy;12.5\r\n;;;\r\n")
    == parse("time,calls,tickets\n09:00,12.5,3")
}

test "a decimal comma is refused, since it can't be told from a thousands separator" {
  expect refusal("time;calls;tickets\n09:00;1,500;3") == "calls: must be a number, on line 2"
}

fn doubtful_point(line: Int, separators: Str) -> Text {
  "line {line}: calls like 1.500 may mean 1500 in a file with {separators},"
    + " so write thousands with no point, and round fractions to two decimals"
}

test "a point that may mark thousands is refused, with what to do about it" {
  expect refusal("time;calls;tickets\n09:00;12.125;3") == doubtful_point(2, "semicolons")
}

test "between tabs, thousands are refused too, but other fractions are read" {
  busy = "time,calls,tickets\n09:00,950,0\n09:30,1.020,0\n10:00,1.100,0\n10:30,980,0\n"
  expect refusal(busy.replace(",", "\t")) == doubtful_point(3, "tabs")
  quiet = "time,calls,tickets\n09:00,1.5,0\n09:30,0.125,0\n10:00,4.75,0\n10:30,4.25,0\n"
  expect parse(quiet.replace(",", "\t"))[0].periods.map(period => period.calls)
    == [1.5, 0.125, 4.75, 4.25]
}

test "between commas or bars, 1.500 is one and a half" {
  text = "time,calls,tickets\n09:00,1.500,0".replace(",", each(",", "|"))
  expect parse(text)[0].periods[0].calls == 1.5
}

test "a half hour that's missing, repeated or out of order is refused" {
  expect row_refusal("09:00,1,1\n{each("10:00", "09:00", "08:30")},1,1")
    == "line 3: expected 09:30, as a day has a row for each half hour"
}

test "a time has to be a half hour" {
  expect row_refusal("{each("09:15", "24:00", "nine")},1,1")
    == "line 2: time must be a half hour, like 09:00 or 14:30"
}

test "a bad number is refused, with its line and column" {
  calls = row_refusal("09:00,{each("-1", "10001", "NaN", "inf", "many", "")},1")
  expect calls.contains("line 2") and calls.contains("calls")
  tickets = row_refusal("09:00,1,{each("-1", "1.5", "1000001", "")}")
  expect tickets.contains("line 2") and tickets.contains("tickets")
}

test "a day is at most 24 hours" {
  rows = List.filled_by(49, period => "{clock.time_text(period * 30)},1,1")
  expect row_refusal(rows[..48].join("\n")) == "accepted"
  expect row_refusal(rows.join("\n"))
    == "line 50: a day is over 24 hours, so name each in a day column"
}

test "a day's rows have to be together" {
  expect refusal("day,time,calls,tickets\nMon,09:00,1,1\nTue,09:00,1,1\nMon,09:30,1,1")
    == "line 4: this day came earlier, so keep its rows together"
}

test "a day that's named only in its first row, as in merged cells, is refused" {
  expect refusal("day,time,calls,tickets\nMon,09:00,1,1\n,09:30,1,1\n,10:00,1,1")
    == "line 3: name the day in every row, or in none"
}

test "a file needs its columns and a row" {
  expect refusal(each("", "time,calls,tickets\n")) == "there are no half hours to plan"
  expect refusal("time,calls\n09:00,1").contains("tickets")
}

type Slot = Int where 0 <= it < 48
type SomePeriods = List<Period> where 1 <= it.size <= 4
type SomeDays = List<(Slot, SomePeriods)> where 1 <= it.size <= 10

fn named(drawn: SomeDays) -> List<Day> {
  List.filled_by(drawn.size, i => Day {
    name: "Day {i}",
    opens: drawn[i].0 * 30,
    periods: drawn[i].1,
  })
}

fn cells_of(days: [Day]) -> List<List<Text>> {
  var rows = List<List<Text>>()
  for day in days {
    for i, period in day.periods {
      rows.push([day.name, day.time(i * 30), "{period.calls}", "{period.tickets}"])
    }
  }

  rows
}

fn file_of(rows: [List<Text>]) -> Text {
  "day,time,calls,tickets\n" + rows.map(row => row.join(",")).join("\n")
}

test "the days that are read are just the days that were written" (drawn: SomeDays) {
  days = named(drawn)
  expect parse(file_of(cells_of(days))) == days
}

test "a cell that's left blank is refused, or changes no day's hours or volumes" (drawn: SomeDays) {
  days = named(drawn)
  rows = cells_of(days)
  for row in 0..rows.size {
    for column in 0..4 {
      var damaged = copy rows
      damaged[row][column] = ""
      read = parse(file_of(damaged)) catch _ { continue }
      expect read.map(day => (day.opens, day.periods)) == days.map(day => (day.opens, day.periods))
    }
  }
}

type Whole = Int where 0 <= it <= 9999
type Decimals = List<samples.Few> where 1 <= it.size <= 5

test "a fraction is read as it's written, unless its point may mark thousands" (
  whole: Whole,
  decimals: Decimals,
) {
  (separator, name) = each((",", "commas"), (";", "semicolons"), ("\t", "tabs"))
  calls = "{whole}.{decimals.map(digit => "{digit}").join("")}"
  text = "time,calls,tickets\n09:00,{calls},0".replace(",", separator)
  if separator != "," and 1 <= whole <= 999 and decimals.size == 3 {
    expect refusal(text) == doubtful_point(2, name)
  } else {
    expect parse(text)[0].periods[0].calls == calls.to_float()
  }
}

test "however a number is spelled, it's read the same between tabs and semicolons" {
  number = each("", "+", "-", "0")
    + each("", "0", "1", "999", "1000")
    + each("", ".", ",")
    + each("", "0", "50", "000", "500", "5e1", "5000", "000.000")
  cell = each(number, " {number} ", "\"{number}\"")
  text = "time;calls;tickets\n09:00;{each("{cell};1", "1;{cell}")}"
  with_tabs = text.replace(";", "\t")
  expect refusal(with_tabs) == refusal(text).replace("semicolons", "tabs")
  if refusal(text) == "accepted" { expect parse(with_tabs) == parse(text) }
}

data Number { value: F64 }
Number is csv.Csv

test "the numbers that may mark thousands are those that the library doubts between semicolons" {
  number = each("", " ", "+", "-")
    + each("", "0", "1", "01", "12", "999", "1000")
    + each("5", ".5", ".50", ".000", ".500", ".500 ", ".5000", ".5e1", ".500e0")
  var is_doubted = false
  _ = csv.decode<Number>("value\n{number}", ';') catch _ { is_doubted = true }
  expect may_mark_thousands(number) == is_doubted
}
