const mornings = Span { from: 16, until: 24 }
const evenings = Span { from: 35, until: 42 }
const nights = Span { from: 44, until: 17 }

test "a call has to end within both people's hours" {
  expect first_chance([mornings], [all_day], 11 * 60 + 55, 5) == 11 * 60 + 55
  expect first_chance([mornings], [all_day], 11 * 60 + 56, 5) == (24 + 8) * 60
  expect first_chance([all_day], [mornings, evenings], 11 * 60 + 56, 5) == 17 * 60 + 30
}

test "hours can run past midnight, and so can a call" {
  expect first_chance([nights], [nights], 23 * 60 + 58, 5) == 23 * 60 + 58
  expect first_chance([nights], [mornings], 8 * 60 + 1, 30) == (24 + 8) * 60
}

test "a call fits between two others only if there's room for all of it" {
  expect first_opening([mornings], [all_day], [550, 540], 541, 5) == 545
  expect first_opening([mornings], [all_day], [549, 540], 541, 5) == 554
  expect first_opening([mornings], [all_day], [11 * 60 + 52], 11 * 60 + 50, 5) == (24 + 8) * 60
}

test "hours that only touch don't overlap" {
  expect not overlap([mornings], [Span { from: 24, until: 16 }])
  expect not overlap([], [all_day])
  expect overlap([mornings], [nights])
}

test "people whose hours overlap can talk within a day" (
  first: Span,
  second: Span,
  earliest: u16,
  length: CallLength,
) {
  if overlap([first], [second]) {
    expect first_chance([first], [second], earliest, length) - earliest < 24 * 60
  }
}

expect describe([mornings, evenings]) == "8 am–12 pm, 5:30 pm–9 pm"
expect describe([mornings, all_day]) == "any time"
