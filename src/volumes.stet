// Reads the CSV file of calls and tickets by half hour.
import csv
import ./clock { Minutes, day_minutes, period_minutes }
import ./sheet { Invalid, Sheet }
import ./shifts { Span }

// Calls may have a fraction, since a forecast is often an average of past weeks.
pub type Calls = F64 where 0.0 <= it <= 10_000.0, "must be 0 to 10000"
pub type Arrivals = Int where 0 <= it <= 1_000_000

// One half hour.
pub data Period { calls: Calls, tickets: Arrivals }

// The half hours that the desk is open, with no gaps. They may run past midnight.
pub data Day { name: Text, opens: Minutes, periods: List<Period> }
  where 1 <= periods.size <= day_minutes / period_minutes

pub fn Day.minutes(self) -> Minutes { @periods.size * period_minutes }

pub fn Day.arrivals(self) -> List<Size> { @periods.map(period => Size(period.tickets)) }

// What the clock shows this many minutes after the desk opens.
pub fn Day.time(self, minute: Int) -> Text { clock.time_text(@opens + minute) }

// The clock times of a span that's counted from the desk's opening, as in 10:00-11:00.
pub fn Day.times(self, span: Span) -> Text {
  clock.span_text(@opens + span.start, @opens + span.end)
}

pub fn Day.opening_hours(self) -> Text { @times(Span { start: 0, end: @minutes() }) }

data Row { day: Text = "", time: Text, calls: Calls, tickets: Arrivals }
Row is csv.Csv

pub fn parse(text: Str) -> List<Day> {
  file = Sheet(text)
  separator = file.separator
  var days = List<Day>(), names = Set<Text>()
  for (line, row) in file.rows(reader => decode_row(reader, separator)) {
    time = clock.parse_half_hour(row.time)
      else fail Invalid { message: "line {line}: time must be a half hour, like 09:00 or 14:30" }
    if days.first() is some(first) and first.name.is_empty() != row.day.is_empty() {
      fail Invalid { message: "line {line}: name the day in every row, or in none" }
    }

    period = Period { calls: row.calls, tickets: row.tickets }
    if edit days.last() is some(day) and day.name == row.day {
      day.add(time, period, line)
    } else if names.has(row.day) {
      fail Invalid { message: "line {line}: this day came earlier, so keep its rows together" }
    } else {
      names.add(row.day)
      days.push(Day { name: row.day, opens: time, periods: [period] })
    }
  }

  if days.is_empty() { fail Invalid { message: "there are no half hours to plan" } }
  days
}

fn decode_row(reader: csv.Reader, separator: csv.Separator) -> Row {
  options = csv.RecordOptions { allow_missing: ["day"], trim_cells: true, decimal_mark: :point }
  row = reader.decode<Row>(options)

  // Where 1.500 means 1500, the comma marks fractions, so spreadsheets put these between cells.
  separators = match separator {
    ';' => "semicolons"
    '\t' => "tabs"
    else => return row
  }

  if reader.get("calls") is some(calls) and may_mark_thousands(calls) {
    fail Invalid {
      message: "line {reader.line}: calls like 1.500 may mean 1500 in a file with {separators},"
        + " so write thousands with no point, and round fractions to two decimals",
    }
  }

  row
}

// Whether a valid number is shaped like 1.500 or 12.125. After any sign, it has one to three digits
// that don't begin with 0, a point and exactly three more characters.
fn may_mark_thousands(number: Str) -> Bool {
  (whole, some(fraction)) =
    number.trim().trim_prefix("+").trim_prefix("-").cut('.') else return false
  1 <= whole.size <= 3 and not whole.starts_with("0") and fraction.size == 3
}

// A missing row is refused, since treating it as a quiet half hour would hide a shortage.
fn Day.add(edit self, time: Minutes, period: Period, line: Int) {
  if @minutes() == day_minutes {
    fail Invalid { message: "line {line}: a day is over 24 hours, so name each in a day column" }
  }

  if time != (@opens + @minutes()) % day_minutes {
    fail Invalid {
      message: "line {line}: expected {@time(@minutes())}, as a day has a row for each half hour",
    }
  }

  @periods.push(period)
}
