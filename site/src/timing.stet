// Books every call of a relay.
import ./member { Id }
import ./ordering { Orderer }
import ./relay { Link, Relay }
import ./schedule { Schedule }

pub fn book_all(take relay: Relay, begins: Size, edit orderer: Orderer) -> Schedule {
  var booked = Schedule(relay, begins, orderer.length)
  if relay.tree.members.is_empty() { return booked }
  book_branch(edit booked, edit orderer, relay.tree.starter, begins)

  // A backup takes one absence at a time. The calls are in the order that they were found, so each
  // backup has already been reached.
  var waiting = relay.links.keys().filter(id => relay.links[id].covering is not none)
  while waiting.first() is some(first) {
    callees = if booked.starts.has(missed_call(relay, first)) {
      waiting.filter(id => relay.links[id] == relay.links[first])
    } else {
      [first]
    }

    book_duty(edit booked, edit orderer, callees)
    waiting.retain(id => not callees.has(id))
  }

  booked
}

// Books the calls that one backup makes for one absence, around those that they have already.
fn book_duty(edit booked: Schedule, edit orderer: Orderer, callees: [Id]) {
  backup = booked.relay.links[callees[0]].caller
  heard_at = booked.heard_at(backup) else panic("a backup's own call is booked first")
  var time: Size = max(heard_at, gap_found_at(booked, callees[0]))
  for callee in orderer.backup_order(backup, callees, time, booked.busy(backup)) {
    time = booked.book(callee, time)
    book_branch(edit booked, edit orderer, callee, time)
  }
}

// A caller can't know who won't pick up, so their order is the best one if everybody does.
fn book_branch(edit booked: Schedule, edit orderer: Orderer, caller: Id, heard_at: Size) {
  var time = heard_at
  for callee in orderer.order(caller, heard_at) {
    if booked.relay.links.get(callee) != (Link { caller }) { continue }
    time = booked.book(callee, time)
    book_branch(edit booked, edit orderer, callee, time)
  }
}

// Nobody knows that a backup is needed until a call has gone unanswered.
fn gap_found_at(booked: Schedule, callee: Id) -> Size {
  above = booked.relay.tree.callers_above(callee)
  missed = above.first_where(id => booked.starts.has(id) and not booked.relay.hears(id))
    else panic("the highest unreachable member is phoned as usual")
  booked.starts[missed] + booked.length
}

// The nearest member above someone who is phoned and doesn't answer.
fn missed_call(relay: Relay, callee: Id) -> Id {
  relay.tree.callers_above(callee).first_where(id => relay.links.has(id) and not relay.hears(id))
    else panic("the highest unreachable member is phoned as usual")
}
