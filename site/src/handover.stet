// Backups are picked before any call has a time, so a pick can leave someone waiting for hours.
// This books the calls, and hands a late one over to a backup who is free, until none is left.
import ./hours
import ./member { Id }
import ./ordering { Orderer }
import ./relay { Link, Relay, are_matched }
import ./routing
import ./schedule { Schedule }
import ./timing

// A smaller gain, in minutes, isn't worth splitting a branch up for.
const least_gain = 60

// A booked backup call, which `link` could make at `start` instead.
data Handover { callee: Id, link: Link, start: Size }

// `delay` is for `routing.route`, in case a handover frees a call for someone who was cut off.
pub fn book_promptly(
  take relay: Relay,
  begins: Size,
  edit orderer: Orderer,
  delay: fn(Id, Link) -> Int,
) -> Schedule {
  proved require identical(orderer.tree, relay.tree) and routing.is_routed(relay)
  claim identical(result.relay.tree, (old relay).tree)
    and result.relay.unreachable == (old relay).unreachable
  claim routing.is_routed(result.relay) and result.is_complete()
  claim result.begins == begins
    and result.length == orderer.length
    and orderer.is_set_like(old orderer)
  claim if result.relay.unreachable.size == 1 {
    every id: Id { not result.is_left_late(id) }
  }

  var booked = timing.book_all(relay, begins, edit orderer)
  var tried = List<List<(Id, Link)>>(), given_up = List<Id>()
  while best_handover(booked, given_up) is some(handover) {
    invariant identical(booked.relay.tree, relay.tree)
      and booked.relay.unreachable == relay.unreachable
    invariant routing.is_routed(booked.relay) and booked.is_complete()
    invariant booked.begins == begins
      and booked.length == orderer.length
      and orderer.is_set_like(old orderer)
    invariant relay.unreachable.size > 1 or given_up.is_empty()

    calls = backup_calls_after(booked.relay, handover)
    changed = routing.route(relay.tree, relay.unreachable, delay, settled: calls)
    tries = tried.count(it => it == calls)
    tried.push(calls)

    // Rescues for several absences can get in each other's way, so a handover may not work out.
    if relay.unreachable.size > 1 and (tries > 1 or changed.reached() < booked.relay.reached()) {
      given_up.push(handover.callee)
      continue
    }

    // Both backups put their calls in order afresh, and rarely that sends a call back and forth. So
    // the second time they keep their order, and then no backup call gets later.
    var planned = Map<Id, Size>()
    if tries > 0 {
      planned = booked.starts
      planned[handover.callee] = handover.start
    }

    booked = timing.book_all(changed, begins, edit orderer, planned: planned)
  }

  booked
}

fn backup_calls_after(relay: Relay, handover: Handover) -> List<(Id, Link)> {
  calls =
    relay.links.map((id, link) => (id, if id == handover.callee { handover.link } else { link }))
  calls.filter(((_, link)) => link.covering is not none)
}

// The handover that saves the most waiting, counting everyone in the callee's branch. On a tie, it
// goes to whoever is nearest to them in the tree.
fn best_handover(booked: Schedule, given_up: [Id]) -> Handover? {
  claim if result is none {
    every id: Id { given_up.has(id) or not booked.is_left_late(id) }
  }

  tree = booked.relay.tree
  waiting = kept_waiting(booked).filter(id => not given_up.has(id))
  if waiting.is_empty() { return none }
  var handovers = List<Handover>()
  for backup, _ in tree.members {
    invariant every other, _ in tree.members {
      if handovers.is_empty() and not _rest.has(other) {
        every id in waiting { not booked.could_phone_sooner(other, id) }
      }
    }

    handovers += handovers_to(booked, backup, waiting)
  }

  sizes = Map.of(waiting, id => (id, tree.branch_size(id)))
  handovers.min_by(it => {
    saved = (booked.starts[it.callee] - it.start) * sizes[it.callee]
    (-saved, tree.distance(it.callee, it.link.caller))
  })
}

fn kept_waiting(booked: Schedule) -> List<Id> {
  claim every id in result { booked.starts.has(id) }
  claim every id: Id {
    if booked.is_left_late(id) { result.has(id) }
  }

  booked.starts.keys().filter(id => is_kept_waiting(booked, id))
}

// Whether a backup whom the coordinator didn't choose phones long after the unanswered call.
fn is_kept_waiting(booked: Schedule, callee: Id) -> Bool {
  proved require booked.starts.has(callee)
  claim if booked.is_left_late(callee) { result }

  link = booked.relay.links[callee]
  head = link.covering else return false
  link.caller != booked.relay.tree.members[head].backup
    and booked.starts[callee] - timing.gap_found_at(booked, callee) >= least_gain
}

// Those of the calls to `waiting` that `backup` could make much sooner, between their other calls.
fn handovers_to(booked: Schedule, backup: Id, waiting: [Id]) -> List<Handover> {
  proved require every id in waiting { booked.starts.has(id) }
  claim if result.is_empty() {
    every id in waiting { not booked.could_phone_sooner(backup, id) }
  }

  if booked.relay.load(backup) >= booked.relay.tree.members[backup].offered { return [] }
  busy = booked.busy(backup)
  waiting.filter_map(callee => handover_of(booked, callee, backup, busy))
}

fn handover_of(booked: Schedule, callee: Id, backup: Id, busy: [Size]) -> Handover? {
  proved require booked.starts.has(callee)
    and every time in busy { booked.has_call_at(backup, time) }
  claim if result is none { not booked.could_phone_sooner(backup, callee) }

  (tree, link) = (booked.relay.tree, booked.relay.links[callee])
  head = try link.covering
  heard = try booked.heard_at(backup)
  if backup == link.caller
      or tree.is_in_branch(backup, head)
      or not are_matched(tree, backup, callee) {
    return none
  }

  earliest: Size = max(heard, timing.gap_found_at(booked, callee))
  start = hours.first_opening(
    tree.members[backup].hours,
    tree.members[callee].hours,
    busy,
    earliest,
    booked.length,
  )
  if booked.starts[callee] - start < least_gain { return none }
  Handover { callee, link: Link { ..link, caller: backup }, start }
}
