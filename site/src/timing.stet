// Books every call of a relay.
import ./member { Id }
import ./ordering { Orderer }
import ./relay { Link, Relay }
import ./schedule { Schedule }

pub fn book_all(take relay: Relay, begins: Size, edit orderer: Orderer) -> Schedule {
  var booked = Schedule(relay, begins, orderer.length)
  if relay.tree.members.is_empty() { return booked }
  book_branch(edit booked, edit orderer, relay.tree.starter, begins)

  // Backup calls fit around the regular ones. They're in the order that they were found, so each
  // backup has already been reached.
  for callee, link in relay.links {
    if link.covering is none { continue }
    heard_at = booked.book(callee, gap_found_at(booked, callee))
    book_branch(edit booked, edit orderer, callee, heard_at)
  }

  booked
}

// A caller can't know who won't pick up, so their order is the best one if everybody does.
fn book_branch(edit booked: Schedule, edit orderer: Orderer, caller: Id, heard_at: Size) {
  var time = heard_at
  for callee in orderer.order(caller, heard_at) {
    if booked.relay.links.get(callee) != (Link { caller }) { continue }
    time = booked.book(callee, time)
    book_branch(edit booked, edit orderer, callee, time)
  }
}

// Nobody knows that a backup is needed until a call has gone unanswered.
fn gap_found_at(booked: Schedule, callee: Id) -> Size {
  above = booked.relay.tree.callers_above(callee)
  missed = above.first_where(id => booked.starts.has(id) and not booked.relay.hears(id))
    else panic("the highest unreachable member is phoned as usual")
  booked.starts[missed] + booked.length
}
