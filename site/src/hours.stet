// When people can be on the phone. Hours are the same every day, and go by the half hour.
import ./clock

pub const slot_minutes = 30
pub const slots_a_day = 48

pub type Slot = Int where 0 <= it < slots_a_day

// A call is no longer than a slot, so it fits in any slot that two people share.
pub type CallLength = Int where 1 <= it <= slot_minutes, "A call takes from 1 to 30 minutes."

// A span runs past midnight if `until` isn't after `from`, and all day if they're equal.
pub data Span { from: Slot, until: Slot }

pub const all_day = Span { from: 0, until: 0 }

fn Span.covers(self, slot: Int) -> Bool {
  // Going forward from `from`, round midnight if need be, the slot comes before `until` does.
  claim if 0 <= slot < slots_a_day {
    result
      == (@from == @until
        or (slot - @from).floor_mod(slots_a_day) < (@until - @from).floor_mod(slots_a_day))
  }

  if @from < @until { @from <= slot < @until } else { slot >= @from or slot < @until }
}

fn has_slot(hours: [Span], slot: Int) -> Bool { hours.any(span => span.covers(slot)) }

pub fn is_free(hours: [Span], time: Int) -> Bool {
  claim if time >= 0 {
    result == any span in hours { span.covers(time % clock.minutes_a_day / slot_minutes) }
  }

  has_slot(hours, time / slot_minutes % slots_a_day)
}

pub fn overlap(first: [Span], second: [Span]) -> Bool {
  claim result == any slot in 0..slots_a_day { has_slot(first, slot) and has_slot(second, slot) }

  for slot in 0..slots_a_day {
    if has_slot(first, slot) and has_slot(second, slot) { return true }
  }

  false
}

// Whether someone is free for the whole of a call.
pub fn has_room(hours: [Span], start: Size, length: CallLength) -> Bool {
  claim result == every time in start..start + length { is_free(hours, time) }

  is_free(hours, start) and is_free(hours, start + length - 1)
}

// The first time, from `earliest` on, when a whole call suits both people.
pub fn first_chance(first: [Span], second: [Span], earliest: Size, length: CallLength) -> Size {
  claim result >= earliest and has_room(first, result, length) and has_room(second, result, length)
  claim every time in earliest..result {
    not (has_room(first, time, length) and has_room(second, time, length))
  }

  var start: Size = earliest
  while not (has_room(first, start, length) and has_room(second, start, length)) {
    if start > earliest + clock.minutes_a_day { panic("these hours never overlap") }
    start = (start / slot_minutes + 1) * slot_minutes
  }

  start
}

// The same, for a caller who has other calls that start at the times in `busy`.
pub fn first_opening(
  first: [Span],
  second: [Span],
  busy: [Size],
  earliest: Size,
  length: CallLength,
) -> Size {
  claim result >= earliest and is_open(first, second, busy, result, length)
  claim every time in earliest..result { not is_open(first, second, busy, time, length) }

  var start = earliest
  loop {
    // No time that has been passed over was open.
    invariant start >= earliest
    invariant every time in earliest..start { not is_open(first, second, busy, time, length) }

    start = first_chance(first, second, start, length)
    clash = busy.first_where(other => (other - start).abs() < length) else return start
    start = clash + length
  }
}

spec fn is_open(
  first: [Span],
  second: [Span],
  busy: [Size],
  start: Size,
  length: CallLength,
) -> Bool {
  has_room(first, start, length)
    and has_room(second, start, length)
    and every other in busy { other + length <= start or start + length <= other }
}

// Gives "9 am" or "9:30 am".
pub fn slot_name(slot: Int) -> Text { clock.time_of_day(slot * slot_minutes).replace(":00", "") }

pub fn describe(hours: [Span]) -> Text {
  if hours.any(span => span.from == span.until) { return "any time" }
  hours.map(span => "{slot_name(span.from)}–{slot_name(span.until)}").join(", ")
}
