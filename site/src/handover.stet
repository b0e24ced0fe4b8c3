// Backups are picked before any call has a time, so a pick can leave someone waiting for hours.
// This books the calls, and hands the late ones over to backups who are free, until none is left.
import ./hours
import ./member { Id }
import ./ordering { Orderer }
import ./relay { Link, Relay, are_matched, losing_nobody_adds_up }
import ./routing
import ./schedule { Schedule }
import ./timing

// A smaller gain, in minutes, isn't worth splitting a branch up for.
const least_gain = 60

// A booked backup call, which `link` could make at `start` instead.
data Handover { callee: Id, link: Link, start: Size }

// For each member who has a call to spare, when their other calls start.
type Diaries = Map<Id, List<Size>>

// `delay` is for `routing.route`, in case a handover frees a call for someone who was cut off.
pub fn book_promptly(
  relay: Relay,
  begins: Size,
  edit orderer: Orderer,
  delay: fn(Id, Link) -> Int,
) -> Schedule {
  proved require identical(orderer.tree, relay.tree) and routing.is_routed(relay)
  claim is_booking_of(result, relay, begins, orderer) and orderer.is_set_like(old orderer)
  claim if relay.unreachable.size == 1 {
    every id: Id { not result.is_left_late(id) }
  }

  claim if relay.unreachable.size > 1 { result.relay.loses_nobody_of(relay) }

  var booked = timing.book_all(relay, begins, edit orderer)
  var tried = List<List<(Id, Link)>>(), given_up = List<Id>()
  while late_calls(booked, given_up) is some(late) {
    invariant relay.unreachable.size > 1 or given_up.is_empty()
    invariant if relay.unreachable.size > 1 { booked.relay.loses_nobody_of(relay) }

    handovers = share_out(booked, late)
    var links = copy booked.relay.links, planned = copy booked.starts
    for it in handovers {
      links[it.callee] = it.link
      planned[it.callee] = it.start
    }

    calls = links.map((id, link) => (id, link)).filter(((_, link)) => link.covering is not none)
    changed = routing.route(relay.tree, relay.unreachable, delay, settled: calls)
    tries = tried.count(it => it == calls)
    tried.push(calls)

    // Rescues for several absences can get in each other's way, so handovers may not work out.
    if relay.unreachable.size > 1 and (tries > 1 or not changed.loses_nobody_of(booked.relay)) {
      given_up += handovers.map(it => it.callee)
      continue
    }

    // The backups put their calls in order afresh, and rarely that sends a call back and forth. So
    // the second time they keep their order, in which no backup call gets later.
    if tries == 0 { planned.clear() }
    prove if relay.unreachable.size > 1 { changed.loses_nobody_of(relay) } by {
      losing_nobody_adds_up(relay, booked.relay, changed)
    }

    booked = timing.book_all(changed, begins, edit orderer, planned: planned)
  }

  booked
}

spec fn is_booking_of(booked: Schedule, relay: Relay, begins: Size, orderer: Orderer) -> Bool {
  booked.relay.has_the_absences_of(relay)
    and routing.is_routed(booked.relay)
    and booked.is_complete()
    and booked.begins == begins
    and booked.length == orderer.length
}

// The callees of one absence whom another backup could phone much sooner. It begins with whoever
// would be saved the most waiting, counting everyone in their branch.
fn late_calls(booked: Schedule, given_up: [Id]) -> List<Id>? {
  claim if result is some(late) {
    every id in late { booked.starts.has(id) }
  }

  claim if result is none {
    every id: Id { given_up.has(id) or not booked.is_left_late(id) }
  }

  waiting = kept_waiting(booked).filter(id => not given_up.has(id))
  if waiting.is_empty() { return none }
  diaries = diaries_of(booked)
  var savings = Map<Id, Int>()
  for done, callee in waiting {
    invariant every id, _ in savings { booked.starts.has(id) }
    invariant if savings.is_empty() {
      every id in waiting[..done] { not booked.is_left_late(id) }
    }

    soonest = handovers_of(booked, callee, diaries).map(it => it.start).min() else continue
    savings[callee] = (booked.starts[callee] - soonest) * booked.relay.tree.branch_size(callee)
  }

  late = savings.keys().sorted_by(id => -savings[id])
  head = booked.relay.links[try late.first()].covering
  late.filter(id => booked.relay.links[id].covering == head)
}

// Gives each of `late` in turn to whoever can still phone them soonest, and on a tie to the nearest
// in the tree. Booking the whole day again after each one would be too slow for a long list.
fn share_out(booked: Schedule, late: [Id]) -> List<Handover> {
  proved require every id in late { booked.starts.has(id) }

  tree = booked.relay.tree
  var diaries = diaries_of(booked), handovers = List<Handover>()
  for callee in late {
    possible = handovers_of(booked, callee, diaries)
    best = possible.min_by(it => (it.start, tree.distance(callee, it.link.caller))) else continue
    backup = best.link.caller
    diaries[backup].push(best.start)
    if diaries[backup].size == tree.members[backup].offered { _ = diaries.swap_remove(backup) }
    handovers.push(best)
  }

  handovers
}

fn kept_waiting(booked: Schedule) -> List<Id> {
  claim every id in result { booked.starts.has(id) }
  claim every id: Id {
    if booked.is_left_late(id) { result.has(id) }
  }

  booked.starts.keys().filter(id => is_kept_waiting(booked, id))
}

// Whether a backup whom the coordinator didn't choose phones long after the unanswered call.
fn is_kept_waiting(booked: Schedule, callee: Id) -> Bool {
  proved require booked.starts.has(callee)
  claim if booked.is_left_late(callee) { result }

  link = booked.relay.links[callee]
  head = link.covering else return false
  link.caller != booked.relay.tree.members[head].backup
    and booked.starts[callee] - timing.gap_found_at(booked, callee) >= least_gain
}

fn diaries_of(booked: Schedule) -> Diaries {
  claim are_the_diaries(booked, result)

  var diaries = Diaries()
  for id, person in booked.relay.tree.members {
    invariant every other, it in booked.relay.tree.members {
      if booked.relay.load(other) < it.offered and not _rest.has(other) { diaries.has(other) }
    }

    invariant every other, busy in diaries {
      every time in busy { booked.has_call_at(other, time) }
    }

    if booked.relay.load(id) < person.offered { diaries[id] = booked.busy(id) }
  }

  diaries
}

spec fn are_the_diaries(booked: Schedule, diaries: Diaries) -> Bool {
  every id, person in booked.relay.tree.members {
    if booked.relay.load(id) < person.offered { diaries.has(id) }
  }
    and every id, busy in diaries {
      every time in busy { booked.has_call_at(id, time) }
    }
}

// Every way for another backup to make this call much sooner, between their other calls.
fn handovers_of(booked: Schedule, callee: Id, diaries: Diaries) -> List<Handover> {
  proved require booked.starts.has(callee)
  claim if result.is_empty() and are_the_diaries(booked, diaries) {
    not booked.is_left_late(callee)
  }

  var handovers = List<Handover>()
  for backup, busy in diaries {
    invariant every other, _ in diaries {
      if handovers.is_empty() and are_the_diaries(booked, diaries) and not _rest.has(other) {
        not booked.could_phone_sooner(other, callee)
      }
    }

    if handover_to(booked, callee, backup, busy) is some(it) { handovers.push(it) }
  }

  handovers
}

fn handover_to(booked: Schedule, callee: Id, backup: Id, busy: [Size]) -> Handover? {
  proved require booked.starts.has(callee)
  claim if result is none and every time in busy { booked.has_call_at(backup, time) } {
    not booked.could_phone_sooner(backup, callee)
  }

  (tree, link) = (booked.relay.tree, booked.relay.links[callee])
  head = try link.covering
  heard = try booked.heard_at(backup)
  if backup == link.caller
      or tree.is_in_branch(backup, head)
      or not are_matched(tree, backup, callee) {
    return none
  }

  earliest: Size = max(heard, timing.gap_found_at(booked, callee))
  start = hours.first_opening(
    tree.members[backup].hours,
    tree.members[callee].hours,
    busy,
    earliest,
    booked.length,
  )
  if booked.starts[callee] - start < least_gain { return none }
  Handover { callee, link: Link { ..link, caller: backup }, start }
}
