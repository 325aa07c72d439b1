fn times(text: Str, start: Minutes, minutes: Minutes) -> List<(Int, Int)> {
  rush = Rush.read(text) else panic("expected a span")
  rush.within(start, minutes).map(span => (span.start, span.end))
}

test "any two different half hours are read, and written the same way" {
  for from in 0..1440 by 30 {
    for until in 0..1440 by 30 {
      text = "{clock.time_text(from)}-{clock.time_text(until)}"
      expect Rush.read(text)?.text() == if from == until { none } else { some(text) }
    }
  }

  expect Rush.read("9:00-9:30") == Rush { from: 540, until: 570 }
}

test "anything else is refused" {
  expect Rush.read(each("10:15-11:00", "10:00-11:01", "23:00-24:00", "24:00-01:00")) is none
  expect Rush.read("9:00-09:00") is none
  for text in ["", "10:00", "10:00-", "10-11", "10:00 - 11:00", "10:00-11:00,14:00-15:00"] {
    expect Rush.read(text) is none
  }
}

test "only the parts within the opening hours count" {
  expect times("10:00-11:00", 480, 600) == [(120, 180)]
  expect times("07:00-09:00", 480, 600) == [(0, 60)]
  expect times("18:00-08:00", 480, 600) == []
  expect times("17:00-09:00", 480, 600) == [(0, 60), (540, 600)]
  expect times("23:30-00:30", 1350, 180) == [(60, 120)]
  expect times("10:00-11:00", 630, 1440) == [(0, 30), (1410, 1440)]
}
