// Backups are picked before any call has a time, so a pick can leave someone waiting for hours.
// This hands the late calls over to backups who are free, a round at a time.
import ./hours
import ./member { Id }
import ./ordering { Orderer }
import ./relay { Link, Relay, are_matched, losing_nobody_adds_up }
import ./routing
import ./schedule { Schedule }
import ./timing

// A smaller gain, in minutes, isn't worth splitting a branch up for.
const least_gain = 60

// A booked backup call, which `link` could make at `start` instead.
data Handover { callee: Id, link: Link, start: Size }

// One round of handovers, before it's given times. `backup_calls` has every backup call as it would
// then be, `relay` adds whatever follows from those, and `starts` has the times that they'd fit at.
data Round { callees: List<Id>, backup_calls: BackupCalls, relay: Relay, starts: Map<Id, Size> }

type BackupCalls = List<(Id, Link)>

// For each member who has a call to spare, when their other calls start.
type Diaries = Map<Id, List<Size>>

// `delay` is for `routing.route`, in case a handover frees a call for someone who was cut off.
pub fn hand_over_late_calls(
  take first: Schedule,
  edit orderer: Orderer,
  delay: fn(Id, Link) -> Int,
) -> Schedule {
  proved require is_whole_day(first, orderer)
  claim is_revision_of(result, old first, orderer) and orderer.is_set_like(old orderer)
  claim if result.relay.unreachable.size == 1 {
    every id: Id { not result.is_left_late(id) }
  }

  claim if result.relay.unreachable.size > 1 { result.relay.loses_nobody_of((old first).relay) }

  if first.relay.unreachable.size > 1 {
    for_several_absences(first, edit orderer, delay)
  } else {
    for_one_absence(first, edit orderer, delay)
  }
}

// Goes on until no call is late.
fn for_one_absence(
  take first: Schedule,
  edit orderer: Orderer,
  delay: fn(Id, Link) -> Int,
) -> Schedule {
  proved require is_whole_day(first, orderer)
  claim is_revision_of(result, old first, orderer) and orderer.is_set_like(old orderer)
  claim every id: Id { not result.is_left_late(id) }

  var booked = first, tried = List<BackupCalls>()
  while late_calls(booked) is some(late) {
    round = next_round(booked, late, delay)
    booked = round.with_times(booked.begins, edit orderer, is_repeat: tried.has(round.backup_calls))
    tried.push(round.backup_calls)
  }

  booked
}

// Rescues can get in each other's way. So this gives up on a round that would lose someone, or that
// has been undone twice, and leaves those calls late.
fn for_several_absences(
  take first: Schedule,
  edit orderer: Orderer,
  delay: fn(Id, Link) -> Int,
) -> Schedule {
  proved require is_whole_day(first, orderer)
  claim is_revision_of(result, old first, orderer) and orderer.is_set_like(old orderer)
  claim result.relay.loses_nobody_of((old first).relay)

  var booked = first, tried = List<BackupCalls>(), given_up = List<Id>()
  while late_calls(booked, except: given_up) is some(late) {
    invariant booked.relay.loses_nobody_of((old first).relay)

    round = next_round(booked, late, delay)
    repeats = tried.count(calls => calls == round.backup_calls)
    if repeats > 1 or not round.relay.loses_nobody_of(booked.relay) {
      given_up += round.callees
    } else {
      proof losing_nobody_adds_up((old first).relay, booked.relay, round.relay)
      booked = round.with_times(booked.begins, edit orderer, is_repeat: repeats > 0)
    }

    tried.push(round.backup_calls)
  }

  booked
}

fn next_round(booked: Schedule, late: [Id], delay: fn(Id, Link) -> Int) -> Round {
  proved require every id in late { booked.starts.has(id) }
  claim result.relay.has_the_absences_of(booked.relay) and routing.is_routed(result.relay)

  handovers = pick_handovers(booked, late)
  var links = copy booked.relay.links, starts = copy booked.starts
  for it in handovers {
    links[it.callee] = it.link
    starts[it.callee] = it.start
  }

  backup_calls =
    links.map((id, link) => (id, link)).filter(((_, link)) => link.covering is not none)
  relay = routing.route(booked.relay.tree, booked.relay.unreachable, delay, settled: backup_calls)
  Round { callees: handovers.map(it => it.callee), backup_calls, relay, starts }
}

// The backups put their calls in order afresh, and rarely that sends a call back and forth. So when
// a round is repeated they keep their order, in which no backup call gets later.
fn Round.with_times(self, begins: Size, edit orderer: Orderer, is_repeat: Bool) -> Schedule {
  proved require identical(orderer.tree, @relay.tree) and @relay.is_passed_on()

  if is_repeat {
    timing.give_times(@relay, begins, edit orderer, planned: @starts)
  } else {
    timing.give_times(@relay, begins, edit orderer)
  }
}

// Every call that could be made has its time, for the tree and the length of call that `orderer`
// has.
spec fn is_whole_day(booked: Schedule, orderer: Orderer) -> Bool {
  identical(booked.relay.tree, orderer.tree)
    and booked.length == orderer.length
    and routing.is_routed(booked.relay)
    and booked.is_complete()
}

spec fn is_revision_of(booked: Schedule, first: Schedule, orderer: Orderer) -> Bool {
  is_whole_day(booked, orderer)
    and booked.relay.has_the_absences_of(first.relay)
    and booked.begins == first.begins
}

// The callees of one absence whom another backup could phone much sooner. It begins with whoever
// would be saved the most waiting, counting everyone in their branch.
fn late_calls(booked: Schedule, except: [Id] = []) -> List<Id>? {
  claim if result is some(late) {
    every id in late { booked.starts.has(id) }
  }

  claim if result is none {
    every id: Id { except.has(id) or not booked.is_left_late(id) }
  }

  waiting = kept_waiting(booked).filter(id => not except.has(id))
  if waiting.is_empty() { return none }
  diaries = diaries_of(booked)
  var savings = Map<Id, Int>()
  for done, callee in waiting {
    invariant every id, _ in savings { booked.starts.has(id) }
    invariant if savings.is_empty() {
      every id in waiting[..done] { not booked.is_left_late(id) }
    }

    soonest = handovers_of(booked, callee, diaries).map(it => it.start).min() else continue
    savings[callee] = (booked.starts[callee] - soonest) * booked.relay.tree.branch_size(callee)
  }

  late = savings.keys().sorted_by(id => -savings[id])
  head = booked.relay.links[try late.first()].covering
  late.filter(id => booked.relay.links[id].covering == head)
}

// Gives each of `late` in turn to whoever can still phone them soonest, and on a tie to the nearest
// in the tree. Booking the whole day again after each one would be too slow for a long list.
fn pick_handovers(booked: Schedule, late: [Id]) -> List<Handover> {
  proved require every id in late { booked.starts.has(id) }

  tree = booked.relay.tree
  var diaries = diaries_of(booked), handovers = List<Handover>()
  for callee in late {
    possible = handovers_of(booked, callee, diaries)
    best = possible.min_by(it => (it.start, tree.distance(callee, it.link.caller))) else continue
    backup = best.link.caller
    diaries[backup].push(best.start)
    if diaries[backup].size == tree.members[backup].offered { _ = diaries.swap_remove(backup) }
    handovers.push(best)
  }

  handovers
}

fn kept_waiting(booked: Schedule) -> List<Id> {
  claim every id in result { booked.starts.has(id) }
  claim every id: Id {
    if booked.is_left_late(id) { result.has(id) }
  }

  booked.starts.keys().filter(id => is_kept_waiting(booked, id))
}

// Whether a backup whom the coordinator didn't choose phones long after the unanswered call.
fn is_kept_waiting(booked: Schedule, callee: Id) -> Bool {
  proved require booked.starts.has(callee)
  claim if booked.is_left_late(callee) { result }

  link = booked.relay.links[callee]
  head = link.covering else return false
  link.caller != booked.relay.tree.members[head].backup
    and booked.starts[callee] - timing.gap_found_at(booked, callee) >= least_gain
}

fn diaries_of(booked: Schedule) -> Diaries {
  claim are_the_diaries(booked, result)

  var diaries = Diaries()
  for id, person in booked.relay.tree.members {
    invariant every other, it in booked.relay.tree.members {
      if booked.relay.load(other) < it.offered and not _rest.has(other) { diaries.has(other) }
    }

    invariant every other, busy in diaries {
      every time in busy { booked.has_call_at(other, time) }
    }

    if booked.relay.load(id) < person.offered { diaries[id] = booked.busy(id) }
  }

  diaries
}

spec fn are_the_diaries(booked: Schedule, diaries: Diaries) -> Bool {
  every id, person in booked.relay.tree.members {
    if booked.relay.load(id) < person.offered { diaries.has(id) }
  }
    and every id, busy in diaries {
      every time in busy { booked.has_call_at(id, time) }
    }
}

// Every way for another backup to make this call much sooner, between their other calls.
fn handovers_of(booked: Schedule, callee: Id, diaries: Diaries) -> List<Handover> {
  proved require booked.starts.has(callee)
  claim if result.is_empty() and are_the_diaries(booked, diaries) {
    not booked.is_left_late(callee)
  }

  var handovers = List<Handover>()
  for backup, busy in diaries {
    invariant every other, _ in diaries {
      if handovers.is_empty() and are_the_diaries(booked, diaries) and not _rest.has(other) {
        not booked.could_phone_sooner(other, callee)
      }
    }

    if handover_to(booked, callee, backup, busy) is some(it) { handovers.push(it) }
  }

  handovers
}

fn handover_to(booked: Schedule, callee: Id, backup: Id, busy: [Size]) -> Handover? {
  proved require booked.starts.has(callee)
  claim if result is none and every time in busy { booked.has_call_at(backup, time) } {
    not booked.could_phone_sooner(backup, callee)
  }

  (tree, link) = (booked.relay.tree, booked.relay.links[callee])
  head = try link.covering
  heard = try booked.heard_at(backup)
  if backup == link.caller
      or tree.is_in_branch(backup, head)
      or not are_matched(tree, backup, callee) {
    return none
  }

  earliest: Size = max(heard, timing.gap_found_at(booked, callee))
  start = hours.first_opening(
    tree.members[backup].hours,
    tree.members[callee].hours,
    busy,
    earliest,
    booked.length,
  )
  if booked.starts[callee] - start < least_gain { return none }
  Handover { callee, link: Link { ..link, caller: backup }, start }
}
