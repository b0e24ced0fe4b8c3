test "hours are read on either clock, with a hyphen or a dash" {
  written = each(
    "9 am-5:30pm",
    "09:00-17:30",
    "9AM – 5:30 PM",
    "09:00—17:30",
    "9:00\u{202f}am-17:30",
    "09:00-05:30pm",
  )
  expect read(written) == Span { from: 18, until: 35 }
}

test read {
  "Any Time"    => hours.all_day
  "00:00-24:00" => hours.all_day
  "9am-9am"     => hours.all_day
  "22:00-02:00" => Span { from: 44, until: 4 }
  "18:00-24:00" => Span { from: 36, until: 0 }
  "10:00-12:00" => Span { from: 20, until: 24 }
  "12am-12pm"   => Span { from: 0, until: 24 }
}

test "hours that would need a guess aren't read" {
  written = each("9-5", "9:00-5:00", "9-5pm", "10:00-5:00", "6pm-11:00", "10:00-11:30 pm", "09-17")
  expect read(written) fails Mistake.unreadable
}

test "nor are times that no clock shows" {
  written = each("13pm-2pm", "0am-2am", "24:30-02:00", "09:60-17:00", "9:3am-5pm", "+9am-5pm")
  expect read(written) fails Mistake.unreadable
}

test "nor is anything but a span" {
  written = each("evenings", "9am", "9am-", "am-pm", "9am-1pm-5pm", "1 1am-5pm", "")
  expect read(written) fails Mistake.unreadable
}

expect read("9:15 am-5 pm") fails Mistake.off_the_half_hour
expect read("09:00-17:45") fails Mistake.off_the_half_hour

test "any hours read back as the page writes them" (span: Span) {
  expect read(hours.describe([span])) == if span.from == span.until { hours.all_day } else { span }
}
