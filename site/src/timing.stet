// Books every call of a relay.
import ./member { Id }
import ./ordering { Orderer }
import ./relay { Link, Relay }
import ./schedule { Schedule }

pub fn book_all(take relay: Relay, begins: Size, edit orderer: Orderer) -> Schedule {
  var booked = Schedule(relay, begins, orderer.length)
  if relay.tree.members.is_empty() { return booked }
  book_branch(edit booked, edit orderer, relay.tree.starter, begins)

  // A backup takes one absence at a time.
  var waiting = relay.links.keys().filter(id => relay.links[id].covering is not none)
  while not waiting.is_empty() {
    callees = match waiting.first_where(id => can_go_ahead(booked, id)) {
      some(next) => waiting.filter(id => relay.links[id] == relay.links[next])
      // The calls are waiting for each other. The first that was found has a backup who has heard.
      none => [waiting[0]]
    }

    book_duty(edit booked, edit orderer, callees)
    waiting.retain(id => not callees.has(id))
  }

  booked
}

// Books the calls that one backup makes for one absence, around those that they have already.
fn book_duty(edit booked: Schedule, edit orderer: Orderer, callees: [Id]) {
  backup = booked.relay.links[callees[0]].caller
  heard_at = booked.heard_at(backup) else panic("a backup's own call is booked first")
  var time: Size = max(heard_at, gap_found_at(booked, callees[0]))
  for callee in orderer.backup_order(backup, callees, time, booked.busy(backup)) {
    time = booked.book(callee, time)
    book_branch(edit booked, edit orderer, callee, time)
  }
}

// A caller can't know who won't pick up, so their order is the best one if everybody does.
fn book_branch(edit booked: Schedule, edit orderer: Orderer, caller: Id, heard_at: Size) {
  var time = heard_at
  for callee in orderer.order(caller, heard_at) {
    if booked.relay.links.get(callee) != (Link { caller }) { continue }
    time = booked.book(callee, time)
    book_branch(edit booked, edit orderer, callee, time)
  }
}

// Whether a backup call's caller has been reached, and the call that it makes up for is booked.
fn can_go_ahead(booked: Schedule, callee: Id) -> Bool {
  booked.heard_at(booked.relay.links[callee].caller) is not none
    and booked.starts.has(missed_calls(booked.relay, callee)[0])
}

// Nobody knows that a backup is needed until a call has gone unanswered.
fn gap_found_at(booked: Schedule, callee: Id) -> Size {
  missed = missed_calls(booked.relay, callee).first_where(id => booked.starts.has(id))
    else panic("the highest unreachable member is phoned as usual")
  booked.starts[missed] + booked.length
}

// Those above someone who are phoned and don't answer, from the nearest.
fn missed_calls(relay: Relay, callee: Id) -> List<Id> {
  relay.tree.callers_above(callee).filter(id => relay.links.has(id) and not relay.hears(id))
}
