// Gives every call of a relay its time. It changes no caller, even if that leaves a call late.
import ./hours
import ./member { Id }
import ./ordering { Orderer }
import ./relay { Link, Relay }
import ./schedule { Schedule }
import ./tree { below_means_in_the_callers_branch, branches_nest, callers_are_one_step_up }

part proofs/timing

// A backup whose calls have times in `planned` keeps to that order, and doesn't look for the best.
pub fn give_times(
  take relay: Relay,
  begins: Size,
  edit orderer: Orderer,
  planned: Map<Id, Size> = Map(),
) -> Schedule {
  proved require identical(orderer.tree, relay.tree) and relay.is_passed_on()
  claim identical(result.relay, old relay) and result.is_complete()

  // No call is ever left with nobody ready to make it. Those that are let off work out times.
  claim never panics except [
    "deep recursion",
    hours.first_chance,
    hours.first_opening,
    Schedule.book,
    Orderer.can_put_off,
    Orderer.end_of_call,
    Orderer.extended,
    Orderer.most_urgent,
    Orderer.starting_with,
    Orderer.whole_branch,
  ]
  claim result.begins == begins
    and result.length == orderer.length
    and orderer.is_set_like(old orderer)

  var booked = Schedule(relay, begins, orderer.length)
  if relay.tree.members.is_empty() { return booked }
  book_branch(edit booked, edit orderer, relay.tree.starter, begins)

  // A backup takes one absence at a time.
  var waiting = relay.links.keys().filter(id => relay.links.get(id)?.covering is not none)
  spec regular = booked
  while not waiting.is_empty() {
    invariant booked.adds_to(regular) and orderer.is_set_like(old orderer)
    invariant every id: Id { booked.passes_on(id) }
    invariant are_waiting(booked, waiting)

    callees = next_duty(booked, waiting)
    book_duty(edit booked, edit orderer, callees, planned)
    proof filter_stays_distinct(waiting, id => not callees.has(id))
    waiting.retain(id => not callees.has(id))
  }

  prove every id, _ in relay.links { booked.starts.has(id) } by { regular_calls_follow(booked, id) }
  booked
}

// The waiting calls to book next, which one backup makes for one absence.
fn next_duty(booked: Schedule, waiting: [Id]) -> List<Id> {
  proved require booked.relay.is_passed_on() and every id: Id { booked.passes_on(id) }
  proved require not waiting.is_empty() and are_waiting(booked, waiting)
  claim is_ready_duty(booked, result)
  claim never panics

  links = booked.relay.links
  prove every id in waiting {
    links.has(id) and links[id].covering is some(head) and has_missed_call(booked, head)
  } by {
    some_call_is_missed(booked, id)
  }

  if waiting.first_where(id => can_go_ahead(booked, id)) is some(next) {
    proof filter_stays_distinct(waiting, id => links.get(id) == links.get(next))
    return waiting.filter(id => links.get(id) == links.get(next))
  }

  // The calls are waiting for each other, so the first whose backup has heard goes ahead.
  proof some_backup_has_heard(booked, waiting[0])
  [waiting.first_where(id => backup_has_heard(booked, id)) else panic("calls go in no circle")]
}

// Books the calls that one backup makes for one absence, around those that they have already.
fn book_duty(edit booked: Schedule, edit orderer: Orderer, callees: [Id], planned: Map<Id, Size>) {
  proved require identical(orderer.tree, booked.relay.tree)
  proved require is_ready_duty(booked, callees)
  claim booked.adds_to(old booked) and orderer.is_set_like(old orderer)
  claim every id: Id {
    if (old booked).passes_on(id) { booked.passes_on(id) }
  }

  claim every id, link in booked.relay.links {
    if link.covering is not none {
      booked.starts.has(id) == ((old booked).starts.has(id) or callees.has(id))
    }
  }

  backup = booked.relay.links[callees[0]].caller
  heard_at = booked.heard_at(backup) else panic("a backup's own call is booked first")
  var time: Size = max(heard_at, gap_found_at(booked, callees[0]))
  order = planned_order(callees, planned)
    else orderer.backup_order(backup, callees, time, booked.busy(backup))
  for done, callee in order {
    invariant booked.adds_to(old booked) and orderer.is_set_like(old orderer)
    invariant every id: Id {
      if (old booked).passes_on(id) { booked.passes_on(id) }
    }

    invariant every id, link in booked.relay.links {
      if link.covering is not none {
        booked.starts.has(id) == ((old booked).starts.has(id) or order[..done].has(id))
      }
    }

    invariant if booked.relay.links[callees[0]].covering is some(head) {
      booked.knows_of_gap(head, time)
    }

    // This step keeps the proof quick.
    prove callees.has(callee)
      and booked.relay.links[callee].caller == backup
      and booked.is_phoned(backup)
    time = booked.book(callee, time)
    spec with_callee = booked
    book_branch(edit booked, edit orderer, callee, time)

    // The rest of the branch is phoned as usual, so no other backup call has been booked.
    prove every id, link in booked.relay.links {
      if link.covering is not none { booked.starts.has(id) == with_callee.starts.has(id) }
    }
  }
}

fn planned_order(callees: [Id], planned: Map<Id, Size>) -> List<Id>? {
  proved require callees.all_distinct(id => id)
  claim if result is some(order) {
    order.all_distinct(id => id) and every id: Id { order.has(id) == callees.has(id) }
  }

  if callees.all(id => planned.has(id)) { callees.sorted_by(id => planned[id]) } else { none }
}

// A caller can't know who won't pick up, so their order is the best one if everybody does.
fn book_branch(edit booked: Schedule, edit orderer: Orderer, caller: Id, heard_at: Size) {
  proved require identical(orderer.tree, booked.relay.tree) and orderer.tree.members.has(caller)
  proved require booked.is_phoned(caller)
  proved require every id, _ in booked.starts { booked.relay.links[id].caller != caller }
  claim booked.adds_to(old booked) and orderer.is_set_like(old orderer)

  // It books only regular calls, by this caller and by the people whom it reaches.
  claim every id, link in booked.relay.links {
    if booked.starts.has(id) and not (old booked).starts.has(id) {
      link.covering is none and (link.caller == caller or not (old booked).is_phoned(link.caller))
    }
  }

  claim every id: Id {
    if id == caller or (old booked).passes_on(id) { booked.passes_on(id) }
  }

  var time = heard_at
  order = orderer.order(caller, heard_at)
  for done, callee in order {
    invariant booked.adds_to(old booked) and orderer.is_set_like(old orderer)
    invariant every id: Id {
      if (old booked).passes_on(id) { booked.passes_on(id) }
    }

    invariant every id in order[..done] {
      if booked.relay.links.get(id) == (Link { caller }) { booked.starts.has(id) }
    }

    invariant every id, link in booked.relay.links {
      if booked.starts.has(id) and not (old booked).starts.has(id) {
        link.covering is none
          and if link.caller == caller {
            order[..done].has(id)
          } else {
            not (old booked).is_phoned(link.caller)
          }
      }
    }

    if booked.relay.links.get(callee) != (Link { caller }) { continue }
    time = booked.book(callee, time)
    book_branch(edit booked, edit orderer, callee, time)
  }
}

// Whether a backup call's caller has been reached, and the call that it makes up for is booked.
fn can_go_ahead(booked: Schedule, callee: Id) -> Bool {
  backup_has_heard(booked, callee)
    and missed_calls(booked.relay, callee).first() is some(missed)
    and booked.starts.has(missed)
}

fn backup_has_heard(booked: Schedule, callee: Id) -> Bool {
  booked.heard_at(booked.relay.links[callee].caller) is not none
}

// Nobody knows that a backup is needed until a call has gone unanswered.
pub fn gap_found_at(booked: Schedule, callee: Id) -> Size {
  proved require booked.relay.links.get(callee)?.covering is some(head)
    and has_missed_call(booked, head)
  claim never panics
  claim booked.relay.links.get(callee)?.covering is some(head) and booked.knows_of_gap(head, result)
  claim if booked.relay.links[callee].covering is some(head)
      and booked.starts.get(head) is some(tried) {
    result == tried + booked.length
  }

  missed = missed_calls(booked.relay, callee).first_where(id => booked.starts.has(id))
    else panic("the highest unreachable member is phoned as usual")
  booked.starts[missed] + booked.length
}

// The calls that go unanswered, from the member whom this callee's backup stands in for upward.
fn missed_calls(relay: Relay, callee: Id) -> List<Id> {
  claim every id: Id {
    result.has(id)
      == (relay.links.get(callee)?.covering is some(head)
        and relay.tree.is_in_branch(head, id)
        and relay.links.has(id)
        and relay.unreachable.has(id))
  }

  claim if relay.links.get(callee)?.covering is some(head) and result.has(head) {
    result[0] == head
  }

  head = relay.links[callee].covering else panic("this is a backup call")
  upward = [head] + relay.tree.callers_above(head)
  upward.filter(id => relay.links.has(id) and not relay.hears(id))
}
