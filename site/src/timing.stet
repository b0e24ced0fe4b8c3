// Books every call of a relay.
import ./member { Id }
import ./ordering { Orderer }
import ./relay { Link, Relay }
import ./schedule { Schedule }
import ./tree { callers_are_one_step_up }

part proofs/timing

pub fn book_all(take relay: Relay, begins: Size, edit orderer: Orderer) -> Schedule {
  proved require identical(orderer.tree, relay.tree)
  claim identical(result.relay, old relay) and result.is_complete()
  claim result.begins == begins
    and result.length == orderer.length
    and orderer.is_set_like(old orderer)

  var booked = Schedule(relay, begins, orderer.length)
  if relay.tree.members.is_empty() { return booked }
  book_branch(edit booked, edit orderer, relay.tree.starter, begins)

  // A backup takes one absence at a time.
  var waiting = relay.links.keys().filter(id => relay.links[id].covering is not none)
  spec regular = booked
  while not waiting.is_empty() {
    invariant booked.adds_to(regular) and orderer.is_set_like(old orderer)
    invariant every id: Id { booked.passes_on(id) }
    invariant every id, link in relay.links {
      link.covering is none or waiting.has(id) or booked.starts.has(id)
    }

    callees = match waiting.first_where(id => can_go_ahead(booked, id)) {
      some(next) => waiting.filter(id => relay.links[id] == relay.links[next])
      // The calls are waiting for each other. The first that was found has a backup who has heard.
      none => [waiting[0]]
    }

    book_duty(edit booked, edit orderer, callees)
    waiting.retain(id => not callees.has(id))
  }

  prove every id, _ in relay.links { booked.starts.has(id) } by { regular_calls_follow(booked, id) }
  booked
}

// Books the calls that one backup makes for one absence, around those that they have already.
fn book_duty(edit booked: Schedule, edit orderer: Orderer, callees: [Id]) {
  proved require identical(orderer.tree, booked.relay.tree)
  proved require every id in callees {
    booked.relay.links.get(id) == booked.relay.links.get(callees[0])
  }

  claim booked.adds_to(old booked) and orderer.is_set_like(old orderer)
  claim every id: Id {
    if (old booked).passes_on(id) { booked.passes_on(id) }
  }

  claim every id in callees { booked.starts.has(id) }

  backup = booked.relay.links[callees[0]].caller
  heard_at = booked.heard_at(backup) else panic("a backup's own call is booked first")
  var time: Size = max(heard_at, gap_found_at(booked, callees[0]))
  order = orderer.backup_order(backup, callees, time, booked.busy(backup))
  for done, callee in order {
    invariant booked.adds_to(old booked) and orderer.is_set_like(old orderer)
    invariant every id: Id {
      if (old booked).passes_on(id) { booked.passes_on(id) }
    }

    invariant every id in order[..done] { booked.starts.has(id) }
    invariant if booked.relay.links[callees[0]].covering is some(head) {
      booked.knows_of_gap(head, time)
    }

    time = booked.book(callee, time)
    book_branch(edit booked, edit orderer, callee, time)
  }
}

// A caller can't know who won't pick up, so their order is the best one if everybody does.
fn book_branch(edit booked: Schedule, edit orderer: Orderer, caller: Id, heard_at: Size) {
  proved require identical(orderer.tree, booked.relay.tree) and orderer.tree.members.has(caller)
  claim booked.adds_to(old booked) and orderer.is_set_like(old orderer)
  claim every id: Id {
    if id == caller or (old booked).passes_on(id) { booked.passes_on(id) }
  }

  var time = heard_at
  order = orderer.order(caller, heard_at)
  for done, callee in order {
    invariant booked.adds_to(old booked) and orderer.is_set_like(old orderer)
    invariant every id: Id {
      if (old booked).passes_on(id) { booked.passes_on(id) }
    }

    invariant every id in order[..done] {
      if booked.relay.links.get(id) == (Link { caller }) { booked.starts.has(id) }
    }

    if booked.relay.links.get(callee) != (Link { caller }) { continue }
    time = booked.book(callee, time)
    book_branch(edit booked, edit orderer, callee, time)
  }
}

// Whether a backup call's caller has been reached, and the call that it makes up for is booked.
fn can_go_ahead(booked: Schedule, callee: Id) -> Bool {
  booked.heard_at(booked.relay.links[callee].caller) is not none
    and booked.starts.has(missed_calls(booked.relay, callee)[0])
}

// Nobody knows that a backup is needed until a call has gone unanswered.
fn gap_found_at(booked: Schedule, callee: Id) -> Size {
  claim booked.relay.links.get(callee)?.covering is some(head) and booked.knows_of_gap(head, result)

  missed = missed_calls(booked.relay, callee).first_where(id => booked.starts.has(id))
    else panic("the highest unreachable member is phoned as usual")
  booked.starts[missed] + booked.length
}

// The calls that go unanswered, from the member whom this callee's backup stands in for upward.
fn missed_calls(relay: Relay, callee: Id) -> List<Id> {
  head = relay.links[callee].covering else panic("this is a backup call")
  ([head] + relay.tree.callers_above(head)).filter(
    id => relay.links.has(id) and not relay.hears(id)
  )
}
