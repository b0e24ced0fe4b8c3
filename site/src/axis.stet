// The time axis of the timeline. Hours may pass between calls, so a long wait is drawn short.
import ./schedule { Schedule }

// A time when nobody is on the phone.
pub data Wait { key from: Int, until: Int }

// Each wait is drawn as if it lasted `wait_width` minutes.
pub data Axis { begins: Int, ends: Int, waits: List<Wait>, wait_width: Int }

pub fn Axis.of(schedule: Schedule) -> Axis {
  var waits = List<Wait>(), busy_until: Int = schedule.begins
  for call in schedule.calls() {
    if call.start - busy_until > schedule.length {
      waits.push(Wait { from: busy_until, until: call.start })
    }

    busy_until = call.end
  }

  Axis { begins: schedule.begins, ends: busy_until, waits, wait_width: schedule.length }
}

// How far along a time is drawn, in minutes. The time mustn't be inside a wait.
pub fn Axis.offset(self, time: Int) -> Int {
  earlier = @waits.filter(wait => wait.until <= time)
  time - @begins - earlier.sum(wait => wait.until - wait.from - @wait_width)
}

// The times to label: starts of calls, with at least one call's length between them.
pub fn ticks(schedule: Schedule) -> List<Int> {
  var times = List<Int>()
  for call in schedule.calls() {
    if times.last() is some(last) and call.start < last + schedule.length { continue }
    times.push(call.start)
  }

  times
}
