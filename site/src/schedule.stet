// When each call of a relay happens. This file keeps the rules, and timing.stet books the calls.
import ./hours { CallLength }
import ./member { Id }
import ./relay { Link, Relay, are_matched }

pub type Schedule {
  pub readonly relay: Relay,
  pub readonly begins: Size,
  pub readonly length: CallLength,
  pub readonly starts: Map<Id, Size> = Map(),  // When each callee's phone rings.
}
  claim every callee, start in @starts {
    @relay.links.has(callee) and Size.of(start + @length) is not none
  }
  // Nobody passes the message on before the call that brings it to them has ended.
  claim every callee, start in @starts {
    caller = @relay.links[callee].caller
    if caller == @relay.tree.starter {
      start >= @begins
    } else {
      @starts.has(caller) and start >= @starts[caller] + @length
    }
  }
  // Everyone phones one person at a time.
  claim every first, first_start in @starts {
    every second, second_start in @starts {
      if first != second and @relay.links[first].caller == @relay.links[second].caller {
        first_start + @length <= second_start or second_start + @length <= first_start
      }
    }
  }
  // The whole of each call is within both people's hours.
  claim every callee, start in @starts {
    members = @relay.tree.members
    hours.has_room(members[callee].hours, start, @length)
      and hours.has_room(members[@relay.links[callee].caller].hours, start, @length)
  }
  // A backup doesn't phone until a call has gone unanswered, to the member whom they stand in for
  // or to someone above that member.
  claim every callee, start in @starts {
    if @relay.links[callee].covering is some(head) { @knows_of_gap(head, start) }
  }

pub spec fn Schedule.knows_of_gap(self, head: Id, time: Int) -> Bool {
  any missed in @relay.unreachable {
    @relay.tree.is_in_branch(head, missed)
      and @starts.get(missed) is some(start)
      and start + @length <= time
  }
}

pub fn Schedule.new(take relay: Relay, begins: Size, length: CallLength) -> Schedule {
  Schedule { relay, begins, length }
}

// No call changes, though more of them go unanswered.
pub fn Schedule.with_absences(self, unreachable: [Id]) -> Schedule {
  proved require @relay.can_do_without(unreachable)
  claim identical(result.relay.links, @relay.links) and identical(result.starts, @starts)

  Schedule { ..self, relay: @relay.with_absences(unreachable) }
}

fn Schedule.caller_of(self, callee: Id) -> Id { @relay.links[callee].caller }

fn Schedule.hours_of(self, id: Id) -> [hours.Span] { @relay.tree.members[id].hours }

// Someone has heard once the call to them is over.
pub fn Schedule.heard_at(self, id: Id) -> Int? {
  claim (result is not none) == (@is_phoned(id) and not @relay.unreachable.has(id))
  claim if result is some(time) { Size.of(time) is not none }

  if id == @relay.tree.starter { return @begins }
  if @relay.unreachable.has(id) { return none }
  (try @starts.get(id)) + @length
}

pub spec fn Schedule.is_phoned(self, id: Id) -> Bool {
  id == @relay.tree.starter or @starts.has(id)
}

// Once the call to this member is booked, so are the regular calls that they make.
pub spec fn Schedule.passes_on(self, caller: Id) -> Bool {
  every callee, link in @relay.links {
    if link == (Link { caller }) and @is_phoned(caller) { @starts.has(callee) }
  }
}

pub spec fn Schedule.is_complete(self) -> Bool {
  every callee, _ in @relay.links { @starts.has(callee) }
}

pub spec fn Schedule.adds_to(self, earlier: Schedule) -> Bool {
  identical(@relay, earlier.relay)
    and @begins == earlier.begins
    and @length == earlier.length
    and every callee, start in earlier.starts { @starts.get(callee) == start }
}

// Whether a call from a backup whom the coordinator didn't choose starts an hour or more after
// another backup was free to make it.
pub spec fn Schedule.is_left_late(self, callee: Id) -> Bool {
  @relay.links.get(callee) is some(link)
    and link.covering is some(head)
    and link.caller != @relay.tree.members.get(head)?.backup
    and any backup, _ in @relay.tree.members { @could_phone_sooner(backup, callee) }
}

// Whether `backup` could take over a backup call, and start it an hour or more sooner.
pub spec fn Schedule.could_phone_sooner(self, backup: Id, callee: Id) -> Bool {
  @starts.get(callee) is some(start)
    and @relay.links[callee].covering is some(head)
    and @starts.get(head) is some(tried)
    and backup != @relay.links[callee].caller
    and not @relay.tree.is_in_branch(backup, head)
    and are_matched(@relay.tree, backup, callee)
    and @relay.load(backup) < @relay.tree.members[backup].offered
    and any time: Size {
      tried + @length <= time <= start - 60 and @is_free_to_phone(backup, callee, time)
    }
}

// Whether `caller` has heard by `time`, and a call then suits them both and moves no other.
spec fn Schedule.is_free_to_phone(self, caller: Id, callee: Id, time: Size) -> Bool {
  @heard_at(caller) is some(heard)
    and heard <= time
    and hours.has_room(@relay.tree.members[caller].hours, time, @length)
    and hours.has_room(@relay.tree.members[callee].hours, time, @length)
    and every other, start in @starts {
      if @relay.links[other].caller == caller { start + @length <= time or time + @length <= start }
    }
}

// Gives the call to `callee` the caller's first free time from `not_before` on, and returns its
// end.
pub fn Schedule.book(edit self, callee: Id, not_before: Size) -> Size {
  require @relay.links.has(callee) and not @starts.has(callee)
  proved require @relay.links.has(callee) and not @starts.has(callee)
  proved require @is_phoned(@relay.links[callee].caller)
  proved require if @relay.links[callee].covering is some(head) { @knows_of_gap(head, not_before) }
  claim @adds_to(old self) and @starts.has(callee) and result >= not_before
  claim every id: Id {
    if id != callee { @starts.has(id) == (old @starts).has(id) }
  }

  claim every id: Id {
    if id != callee and (old self).passes_on(id) { @passes_on(id) }
  }

  caller = @caller_of(callee)
  heard = @heard_at(caller) else panic("a caller's own call is booked first")
  earliest: Size = max(heard, not_before)
  start =
    hours.first_opening(@hours_of(caller), @hours_of(callee), @busy(caller), earliest, @length)
  @starts[callee] = start
  start + @length
}

// When each of the calls that someone is booked to make starts.
pub fn Schedule.busy(self, caller: Id) -> List<Size> {
  claim every callee, start in @starts {
    if @relay.links[callee].caller == caller { result.has(start) }
  }

  claim every time in result { @has_call_at(caller, time) }

  var times = List<Size>()
  for callee, link in @relay.links {
    invariant every other, start in @starts {
      if @relay.links[other].caller == caller and not _rest.has(other) { times.has(start) }
    }

    if link.caller == caller and @starts.get(callee) is some(start) { times.push(start) }
  }

  times
}

pub spec fn Schedule.has_call_at(self, caller: Id, time: Size) -> Bool {
  any callee, start in @starts { @relay.links[callee].caller == caller and start == time }
}

pub spec fn Schedule.is_in_order(self, callees: [Id]) -> Bool {
  every at in 1..callees.size {
    if @starts.get(callees[at - 1]) is some(earlier) and @starts.get(callees[at]) is some(later) {
      earlier <= later
    }
  }
}

// These callees, in the order that their phones ring.
pub fn Schedule.in_order(self, callees: [Id]) -> List<Id> {
  claim is_permutation(result, callees) and @is_in_order(result)

  callees.sorted_by(id => @starts[id])
}

pub data Call { key callee: Id, caller: Id, covering: Id?, start: Int, end: Int, is_answered: Bool }

// Every call, from the earliest.
pub fn Schedule.calls(self) -> List<Call> {
  claim is_permutation(result.map(call => call.callee), @starts.keys())
  claim every at in 1..result.size { result[at - 1].start <= result[at].start }
  claim every call in result {
    @relay.links.get(call.callee) == (Link { caller: call.caller, covering: call.covering })
      and @starts.get(call.callee) == call.start
      and call.end == call.start + @length
      and call.is_answered == not @relay.unreachable.has(call.callee)
  }

  calls = @starts.map((callee, start) => Call {
    callee,
    caller: @caller_of(callee),
    covering: @relay.links[callee].covering,
    start,
    end: start + @length,
    is_answered: @relay.hears(callee),
  })

  calls.sorted_by(call => call.start)
}

// When the last of the people who hear does.
pub fn Schedule.finish(self) -> Int {
  claim every id, _ in @starts {
    if @heard_at(id) is some(time) { time <= result }
  }

  claim result == @begins or any id, _ in @starts { @heard_at(id) == result }

  @starts.keys().filter_map(id => @heard_at(id)).max() else @begins
}

// Nobody gets a busy signal: two calls that share a person, at either end, never overlap.
pub proof fn no_line_is_busy(schedule: Schedule, first: Id, second: Id, person: Id) {
  require schedule.starts.has(first) and schedule.starts.has(second) and first != second
  require person == first or person == schedule.relay.links[first].caller
  require person == second or person == schedule.relay.links[second].caller
  claim (schedule.starts[first] - schedule.starts[second]).abs() >= schedule.length
}

// Unless there's another absence above theirs, a backup waits for the very call that they make up
// for.
pub proof fn backups_wait_for_their_own_call(schedule: Schedule, callee: Id, head: Id) {
  require schedule.starts.has(callee) and schedule.relay.links[callee].covering == head
  require every other in schedule.relay.unreachable {
    not schedule.relay.tree.is_below(head, other)
  }

  claim schedule.starts.get(head) is some(tried)
    and tried + schedule.length <= schedule.starts[callee]
}
