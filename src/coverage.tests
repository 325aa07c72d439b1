import ./samples { shift }

fn duty() -> Duty {
  Duty { shift: shift(30, 90, [(40, 41)]), ticket_work: [Span { start: 60, end: 75 }] }
}

test "each activity starts on its first minute, and has ended by its last" {
  expect [29, 30, 39, 40, 41, 59, 60, 74, 75, 89, 90]
      .map(minute => duty().activity(minute).name)
      .join(" ")
    == "off phones phones on_break phones phones tickets tickets phones phones off"
}

test "breaks and ticket work are counted apart from the phones" {
  minutes = count([duty(), Duty { shift: shift(0, 90, []), ticket_work: [] }], [1, 2, 2])
  expect minutes[30] == Headcount { need: 2, phones: 2, tickets: 0, breaks: 0 }
  expect minutes[40] == Headcount { need: 2, phones: 1, tickets: 0, breaks: 1 }
  expect minutes[60] == Headcount { need: 2, phones: 1, tickets: 1, breaks: 0 }
}

test "a shortage is found even if it lasts one minute, or ends the day" {
  expect shortfalls(count([duty()], [2, 1, 1, 1]))
      .map(each => (each.span.start, each.span.end, each.need - each.phones))
    == [(0, 30, 2), (40, 41, 1), (60, 75, 1), (90, 120, 1)]
}
