// Reads hours as a spreadsheet has them, such as "9 am-5:30pm" or "09:00-17:30".
import unicode
import ./clock
import ./hours { Slot, Span }

pub type Mistake = unreadable | off_the_half_hour

data Time { minutes: Size, style: Style }

// "09:00" and "17:30" can only be on the 24-hour clock, but "11:00" could be on either.
type Style = twelve_hour | twenty_four_hour | either

// Reads "any time", or one span.
pub fn read(written: Str) -> Span {
  text = plain(written)
  if text == "any time" { return hours.all_day }
  (first, some(second)) = text.cut('-') else fail Mistake.unreadable
  from = read_time(first.trim()) else fail Mistake.unreadable
  until = read_time(second.trim()) else fail Mistake.unreadable

  // Whoever writes "6pm-11:00" may well mean eleven at night.
  styles = [from.style, until.style]
  if styles.has(:twelve_hour) and styles.has(:either) { fail Mistake.unreadable }
  span = Span { from: slot(from), until: slot(until) }
  if span.from == span.until { hours.all_day } else { span }
}

// In lower case, with single spaces, and with a hyphen for any dash.
fn plain(written: Str) -> Text {
  var text = ""
  for letter in unicode.words(written.lower_ascii()).join(" ").chars {
    text.push_char(if letter is '\u{2010}'..='\u{2015}' | '\u{2212}' { '-' } else { letter })
  }

  text
}

fn read_time(text: Str) -> Time? {
  if text.strip_suffix("am") is some(digits) { return on_twelve_hour_clock(digits.trim(), 0) }
  if text.strip_suffix("pm") is some(digits) { return on_twelve_hour_clock(digits.trim(), 12) }
  (hour_digits, some(minute_digits)) = text.cut(':') else return none
  minutes = (try two_digits(hour_digits, 24)) * 60 + (try two_digits(minute_digits, 59))
  if minutes > clock.minutes_a_day { return none }
  Time { minutes, style: if 10 <= minutes / 60 <= 12 { :either } else { :twenty_four_hour } }
}

fn on_twelve_hour_clock(digits: Str, first_hour: Size) -> Time? {
  (hour_digits, minute_digits) = digits.cut(':')
  hour = try two_digits(hour_digits.pad_start(2, fill: '0'), 12)
  if hour == 0 { return none }
  minute = try two_digits(minute_digits else "00", 59)
  Time { minutes: (first_hour + hour % 12) * 60 + minute, style: :twelve_hour }
}

fn two_digits(digits: Str, most: Int) -> Size? {
  number = try digits.parse_digits(10)
  if digits.size == 2 and number <= most { Size.of(number) } else { none }
}

fn slot(time: Time) -> Slot {
  if time.minutes % hours.slot_minutes != 0 { fail Mistake.off_the_half_hour }
  time.minutes / hours.slot_minutes % hours.slots_a_day
}
