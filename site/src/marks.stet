// The day with the coordinator's marks. Picking backups afresh for each new mark would reshuffle
// rescues that it has no part in, so this starts from the day that they had without it.
import ./member { Id }
import ./ordering { Orderer }
import ./plan { Usual }
import ./relay { Link, Relay, only_absences_change_calls }
import ./routing
import ./schedule { Schedule }
import ./tree { Tree, below_means_in_the_callers_branch, call_count, leaves_have_nobody_below }

part proofs/marks

pub fn book(usual: Usual, marked: [Id], edit orderer: Orderer) -> Schedule {
  proved require identical(orderer.tree, usual.relay.tree) and not marked.has(orderer.tree.starter)
  proved require marked.all_distinct(id => id)
  claim result.relay.unreachable == marked and routing.is_routed(result.relay)

  // With one caller marked, marking outsiders who make no calls changes no call or time.
  claim every head in marked {
    if day_without(usual, head, old orderer) is some(alone)
        and adds_idle_outsiders(alone.relay, head, marked) {
      result.relay.links == alone.relay.links and result.starts == alone.starts
    }
  }

  // Nor is anybody else lost by marking such outsiders, or people who are cut off, or both.
  claim every head in marked {
    if day_without(usual, head, old orderer) is some(alone)
        and adds_only_the_idle(alone.relay, head, marked) {
      result.relay.loses_nobody_of(alone.relay)
    }
  }

  involved = marked.filter(id => not is_bystander(usual.relay.tree, marked, id))
  prove every head in marked {
    if day_without(usual, head, orderer) is some(alone)
        and adds_idle_outsiders(alone.relay, head, marked) {
      involved == [head] and alone.relay.can_do_without(marked)
    }
  } by {
    if day_without(usual, head, orderer) is some(alone) {
      only_the_head_is_involved(alone.relay, head, marked)
    }
  }

  if marked.size > 1 and involved.size < marked.size {
    day = plan.book_without(usual, involved, edit orderer)
    prove every head in marked {
      if involved == [head] { identical(some(day), day_without(usual, head, old orderer)) }
    }

    if day.relay.can_do_without(marked) {
      proof leaves_change_no_route(day.relay, marked)
      return day.with_absences(marked)
    }
  }

  plan.book_without(usual, marked, edit orderer)
}

// The day with just one mark, for the claims to compare with.
fn day_without(usual: Usual, head: Id, orderer: Orderer) -> Schedule? {
  proved require identical(orderer.tree, usual.relay.tree) and head != orderer.tree.starter

  var own = copy orderer
  plan.book_without(usual, [head], edit own)
}

spec fn adds_idle_outsiders(alone: Relay, head: Id, marked: [Id]) -> Bool {
  opaque

  call_count(alone.tree.members, head) > 0
    and every id in marked { id == head or is_idle_outsider(alone, head, id) }
}

spec fn adds_only_the_idle(alone: Relay, head: Id, marked: [Id]) -> Bool {
  opaque

  call_count(alone.tree.members, head) > 0 and every id in marked {
    id == head or is_idle_outsider(alone, head, id) or alone.is_cut_off(id)
  }
}

spec fn is_idle_outsider(relay: Relay, head: Id, id: Id) -> Bool {
  not relay.tree.is_in_branch(id, head) and relay.load(id) == 0
}

// A bystander is phoned as usual and has no regular calls, so they'd only be missed as a backup.
fn is_bystander(tree: Tree, marked: [Id], id: Id) -> Bool {
  call_count(tree.members, id) == 0
    and not marked.any(head => head != id and tree.is_in_branch(id, head))
}
