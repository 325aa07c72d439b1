import ./samples { rule }

// Two kinds last 2:00, and only two people may work the first of them.
fn permitted() -> List<ShiftRule> {
  var rules: List<ShiftRule> = [
    rule(60, []),
    rule(120, [(15, 30, 60)]),
    rule(120, [(15, 30, 75), (10, 30, 90)]),
  ]
  rules[1].max_people = 2
  rules
}

fn day_from(name: Str, opens: Int, hours: Int) -> Day {
  Day { name, opens, periods: List.filled(hours * 2, volumes.Period { calls: 1.0, tickets: 0 }) }
}

fn weekend() -> List<Day> { [day_from("Fri", 23 * 60, 3), day_from("Sat", 22 * 60, 24)] }

// Each day's shifts, as their kind, start and any given breaks, in minutes since it opened.
fn kept(text: Str) -> List<List<Text>> {
  roster = parse(text, permitted(), weekend(), 5)
  weekend().map(day => roster.kept_on(day).map(shift => {
    breaks = shift.breaks.map(given => " {given.map(span => (span.start, span.end))}") else ""
    "{shift.rule + 1} at {shift.span.start}{breaks}"
  }))
}

fn refusal(text: Str) -> Text {
  _ = kept(text) catch e { return e.message }
  "accepted"
}

fn row_refusal(rows: Str) -> Text { refusal("day,start,length,people,kind,breaks\n{rows}") }

test "a header alone keeps nothing" {
  expect kept("start{each(",", ";", "\t")}length{each("", "\n")}") == [[], []]
}

test "a file without its header is refused" {
  expect refusal(each("", "23:00,1:00", "start\n23:00", "start,hours"))
    == "line 1: the header needs the columns start and length"
}

test "a start is the first such time from each day's opening on" {
  expect kept("start,length\n23:00,1:00\n00:07,1:00")
    == [["1 at 0", "1 at 67"], ["1 at 60", "1 at 127"]]
  expect kept("day,start,length\nSat,21:00,1:00") == [[], ["1 at 1380"]]
}

test "people and repeated rows add up, on the days that they apply to" {
  expect kept("day,start,length,people\nFri,23:00,1:00,2\n,23:00,1:00,\nFri,23:00,1:00,2")
      .map(shifts => shifts.size)
    == [5, 1]
}

test "a spreadsheet's export is read as it is" {
  expect kept("\u{feff}Name; Length ;START;People\r\nAnn;1:00; 23:00 ; \r\n;;;\r\n")
    == kept("start,length\n23:00,1:00")
}

test "a blank kind is the first that fits the length and any breaks, which may pass midnight" {
  rows = ["2:00,,", "2:00,3,", "2:00,,23:50-00:05 00:05-00:15", "2:00,,23:45-00:00", "1:00,,-"]
  expect kept("start,length,kind,breaks\n" + rows.map(row => "23:00,{row}").join("\n"))[0]
    == ["2 at 0", "3 at 0", "3 at 0 [(50, 65), (65, 75)]", "2 at 0 [(45, 60)]", "1 at 0 []"]
}

test "a malformed cell is refused, with its line and column" {
  (row, column) = each(
    (",,1:00,,,", "start"),
    (",24:00,1:00,,,", "start"),
    (",23:00,,,,", "length"),
    (",23:00,1,,,", "length"),
    (",23:00,1:00,0,,", "people"),
    (",23:00,1:00,1.5,,", "people"),
    (",23:00,1:00,99999999999999999999,,", "people"),
    (",23:00,1:00,,0,", "kind"),
    (",23:00,1:00,,4,", "kind"),
    (",23:00,2:00,,,23:30", "breaks"),
    (",23:00,2:00,,,23:30 - 23:45", "breaks"),
  )
  expect row_refusal(row).contains("line 2") and row_refusal(row).contains(column)
}

test "an unknown day is refused" {
  expect row_refusal("\nfri,23:00,1:00,,,") == `line 3: the volumes have no day named "fri"`
}

test "a shift has to be within the hours of each day that it applies to" {
  expect row_refusal(",01:00,1:00,,,\nSat,01:01,1:00,,,") == "accepted"
  expect row_refusal(",01:01,1:00,,,")
    == "line 2: 01:01-02:01 runs outside the opening hours on Fri, 23:00-02:00"
  expect row_refusal("Sat,21:59,1:00,,,")
    == "line 2: 21:59-22:59 runs outside the opening hours on Sat, 22:00-22:00"
}

test "a shift has to have its kind's length" {
  expect row_refusal(",23:00,1:30,,,") == "line 2: no permitted shift has a length of 1:30"
  expect row_refusal(",23:00,1:00,,2,") == "line 2: kind 2 has a length of 2:00, not 1:00"
}

test "breaks that are early, late, short, missing, extra or out of order are refused" {
  breaks = each("23:29-23:44", "00:01-00:16", "23:30-23:44", "-", "23:30-23:45 23:45-00:00")
  expect row_refusal(",23:00,2:00,,2,{breaks}")
    == "line 2: the breaks don't fit kind 2, which has 15 minutes starting from 23:30 to 00:00"
  expect row_refusal(",23:00,1:00,,,23:30-23:45")
    == "line 2: the breaks don't fit kind 1, which has none"
  expect row_refusal(",23:00,2:00,,,23:30-23:40 23:45-00:00").contains("; or kind 3, which has")
}

test "shifts that alone exceed a limit on people are refused, with the limit and the day" {
  expect row_refusal(",23:00,2:00,2,,\n,23:00,2:00,3,3,") == "accepted"
  expect row_refusal(",23:00,2:00,2,,\nSat,09:00,2:00,,,")
    == "kept shifts of kind 2 come to 3 on Sat, but its max_people is 2"
  expect row_refusal(",23:00,2:00,2,,\nSat,09:00,1:00,4,,")
    == "kept shifts come to 6 on Sat, but --max-people is 5"
  expect row_refusal(",23:00,1:00,{Int.max_value()},,\n".repeat(2))
    == "kept shifts come to 18446744073709551614 on Fri, but --max-people is 5"
}

fn rush_refusal(row: Str) -> Text {
  text = "day,start,length,kind,breaks\n{row}"
  _ = parse(text, permitted(), weekend(), 5, Rush { from: 1410, until: 30 }) catch e {
    return e.message
  }

  "accepted"
}

test "a given break is refused if even a minute of it is in the rush" {
  expect rush_refusal("Sat,22:45,2:00,,23:15-23:30\n,23:45,2:00,,00:30-00:45") == "accepted"
  expect rush_refusal("Sat,22:45,2:00,,23:16-23:31")
    == "line 2: the break at 23:16-23:31 overlaps --no-breaks 23:30-00:30"
  expect rush_refusal(",23:45,2:00,,00:29-00:44")
    == "line 2: the break at 00:29-00:44 overlaps --no-breaks 23:30-00:30"
  expect rush_refusal("Sat,22:30,2:00,,23:00-23:15 23:55-00:05")
    == "line 2: the break at 23:55-00:05 overlaps --no-breaks 23:30-00:30"
}

test "blank breaks are refused just if they can't all miss the rush" {
  expect rush_refusal("Sat,22:45,2:00,,\n,23:30,2:00,,\n,23:30,1:00,,") == "accepted"
  expect rush_refusal("Sat,22:35,2:00,3,\n,23:29,2:00,3,") == "accepted"
  expect rush_refusal(each("Sat,22:46,2:00,,", "Sat,22:36,2:00,3,")).contains("leaves no room")
  expect rush_refusal(",23:29,2:00,,")
    == "line 2: --no-breaks 23:30-00:30 leaves no room for the breaks of kind 2,"
      + " which has 15 minutes starting from 23:59 to 00:29"
}
