const example: [u8] = embed "../examples/desk.json"

fn example_text() -> Text { example.utf8_lossy() }

// Why the example is refused once `old_text` is replaced in it.
fn refusal(old_text: Str, new_text: Str) -> Text {
  _ = parse(example_text().replace(old_text, new_text)) catch e { return "{e}" }
  "accepted"
}

test "the example is read" {
  desk = parse(example_text())
  expect desk.shifts.map(rule => rule.length.minutes) == [480, 240]
  expect desk.shifts[0].breaks[1] == BreakRule {
    minutes: 30,
    earliest_start: Hours { minutes: 210 },
    latest_start: Hours { minutes: 270 },
  }

  expect desk.people_needed(Period { calls: 50.0, tickets: 0 }) == 14
}

test "a shift with no breaks may leave them out, or give an empty list" {
  text = `{"call_handle_seconds": 180, "ticket_handle_seconds": 600, "answer_percent": 80, `
    + `"answer_within_seconds": 20, "shifts": [`
    + each(`{"length": "0:30"}`, `{"length": "0:30", "breaks": []}`)
    + "]}"
  expect parse(text).shifts == [ShiftRule { length: Hours { minutes: 30 }, max_people: none }]
}

fn need_for_50_calls(percent: Str, within_seconds: Int) -> Size {
  desk =
    parse(example_text().replace(": 20,", ": {within_seconds},").replace(": 80", ": {percent}"))
  desk.people_needed(Period { calls: 50.0, tickets: 0 })
}

// In 20 seconds, 11 to 18 people answer 35%, 60%, 76%, 86%, 92%, 96%, 98% and 99% of these calls.
test "the need follows the desk's percentage" {
  expect ["30", "50", "80", "90", "98.5"].map(percent => need_for_50_calls(percent, 20))
    == [11, 12, 14, 15, 18]
}

// To answer 80% of them, 11 people take 442 seconds, 12 take 146, 13 take 43 and 14 take none.
test "the need follows the desk's time to answer" {
  expect [442, 441, 146, 145, 43, 42, 0].map(seconds => need_for_50_calls("80", seconds))
    == [11, 12, 12, 13, 13, 14, 14]
}

test "a misspelled name is refused" {
  expect refusal("breaks", "brakes").contains("line 9: the name at column 7 isn't allowed")
}

test "a target that no number of people could meet is refused" {
  expect refusal(": 80", each(": 100", ": 0")).contains("must be at least 1 and below 100")
}

test "a target is read as written from 1% up, and one that could be a share is refused" {
  for hundredths in 0..10_000 {
    written = ": {hundredths / 100}.{(hundredths % 100).zero_pad(2)}"
    if hundredths < 100 {
      expect refusal(": 80", written).contains("write 80 for 80%")
    } else {
      desk = parse(example_text().replace(": 80", written))
      expect desk.answer_percent == F64(hundredths) / 100.0
    }
  }
}

test "a target just short of 100% can be met" {
  desk = parse(example_text().replace(": 80", ": 99.99999999999999"))
  expect desk.people_needed(Period { calls: 50.0, tickets: 0 }) < 60
}

test "the lowest target still needs enough people to keep up" {
  expect need_for_50_calls("1", 20) == 11
  expect refusal(": 80", each(": 0.9999999999", ": 1e-323", ": -80")).contains("at least 1")
}

test "a handling time can't be zero" {
  expect refusal(each(": 360", ": 720"), ": 0").contains("handle_seconds")
}

test "a length has to be hours and minutes, and fill a half hour" {
  expect refusal("8:00", "8h").contains("like 7:30")
  expect refusal("8:00", "0:29").contains("at least 0:30")
}

test "a break has to fit in its shift" {
  expect refusal("6:45", "7:44") == "accepted"
  expect refusal("6:45", "7:45").contains("leave work before and after")
  expect refusal("1:30", "0:00").contains("leave work before and after")
  expect refusal("6:45", "5:45").contains("earliest_start is after latest_start")
}

test "windows may overlap, if the breaks can still be taken in order" {
  lunch = `"3:30", "latest_start": "4:30"`
  expect refusal(lunch, `"1:00", "latest_start": "1:45"`) == "accepted"
  expect refusal(lunch, `"1:00", "latest_start": "1:44"`).contains("in this order")
}

test "a break that's pushed back by the one before it can leave no room for the next" {
  // The first break ends at 1:45 at the earliest, so lunch can't end until 2:15.
  early_lunch = example_text().replace("3:30", "1:00").replace("6:00", "2:00")
  expect parse(early_lunch.replace("6:45", "2:15")) succeeds
  expect parse(early_lunch.replace("6:45", "2:14")) fails
}
