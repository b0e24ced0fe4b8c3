// The day with the coordinator's marks. Picking backups afresh for each new mark can undo a rescue
// that it has no part in, so this also looks at the day without such marks.
import ./days { Usual }
import ./member { Id }
import ./ordering { Orderer }
import ./relay { Link, Relay, only_absences_change_calls }
import ./routing
import ./schedule { Schedule }
import ./tree {
  Tree, below_means_in_the_callers_branch, branches_nest, call_count, leaves_have_nobody_below,
}

part proofs/marks

pub fn day_with(usual: Usual, marked: [Id], edit orderer: Orderer) -> Schedule {
  proved require identical(orderer.tree, usual.relay.tree) and are_marks_in(orderer.tree, marked)
  claim is_day_with(result, usual, marked, old orderer)

  // With one caller marked, marking outsiders who make no calls changes no call or time.
  claim every head in marked {
    if day_without(usual, head, old orderer) is some(alone)
        and adds_idle_outsiders(alone.relay, head, marked) {
      result.relay.links == alone.relay.links and result.starts == alone.starts
    }
  }

  // Nobody else is lost by marking such outsiders, or people who are cut off, or both.
  claim every head in marked {
    if day_without(usual, head, old orderer) is some(alone)
        and adds_idle_or_cut_off(alone.relay, head, marked) {
      result.relay.loses_nobody_of(alone.relay)
    }
  }

  found = marked.first_where(head => is_only_absent_branch(usual.relay.tree, head, marked))
  prove every head in marked {
    if day_without(usual, head, orderer) is some(alone) {
      is_told_apart(alone.relay, head, marked, found)
    }
  } by {
    if day_without(usual, head, orderer) is some(alone) {
      marks_are_told_apart(alone.relay, head, marked, found)
    }
  }

  top = found else return book_past_bystanders(usual, marked, edit orderer)
  first = days.rerouted(usual, [top], edit orderer)
  prove identical(some(first), day_without(usual, top, old orderer))
  afresh = book_past_bystanders(usual, marked, edit orderer)
  if afresh.relay.loses_nobody_of(first.relay) or not have_no_part_in(first.relay, top, marked) {
    return afresh
  }

  days.rerouted(usual, marked, edit orderer, keeping: first.relay)
}

// The day with just one mark, for the claims to compare with.
fn day_without(usual: Usual, head: Id, orderer: Orderer) -> Schedule? {
  proved require identical(orderer.tree, usual.relay.tree) and head != orderer.tree.starter

  var own = copy orderer
  days.rerouted(usual, [head], edit own)
}

spec fn adds_idle_outsiders(alone: Relay, head: Id, marked: [Id]) -> Bool {
  opaque

  call_count(alone.tree.members, head) > 0
    and every id in marked { id == head or is_idle_outsider(alone, head, id) }
}

spec fn adds_idle_or_cut_off(alone: Relay, head: Id, marked: [Id]) -> Bool {
  opaque

  call_count(alone.tree.members, head) > 0 and every id in marked {
    id == head or is_idle_outsider(alone, head, id) or alone.is_cut_off(id)
  }
}

spec fn is_idle_outsider(relay: Relay, head: Id, id: Id) -> Bool {
  not relay.tree.is_in_branch(id, head) and relay.load(id) == 0
}

// Whether there are marks below `head`, and none on a regular caller outside that branch.
fn is_only_absent_branch(tree: Tree, head: Id, marked: [Id]) -> Bool {
  marked.any(id => id != head and tree.is_in_branch(id, head))
    and marked.all(id => tree.is_in_branch(id, head) or call_count(tree.members, id) == 0)
}

// Whether those who are marked make no calls in this rescue of `head`, and aren't reached by it.
fn have_no_part_in(rescue: Relay, head: Id, marked: [Id]) -> Bool {
  rescue.can_do_without(marked)
    and not marked.any(id => rescue.hears(id) and rescue.tree.is_in_branch(id, head))
}

// Plans without the marks on bystanders, and keeps that day unless one of them is a backup in it.
fn book_past_bystanders(usual: Usual, marked: [Id], edit orderer: Orderer) -> Schedule {
  proved require identical(orderer.tree, usual.relay.tree) and are_marks_in(orderer.tree, marked)
  claim is_day_with(result, usual, marked, old orderer)
  claim every head in marked {
    if day_without(usual, head, old orderer) is some(alone)
        and adds_idle_outsiders(alone.relay, head, marked) {
      result.relay.links == alone.relay.links and result.starts == alone.starts
    }
  }

  involved = marked.filter(id => not is_bystander(usual.relay.tree, marked, id))
  prove every head in marked {
    if day_without(usual, head, orderer) is some(alone)
        and adds_idle_outsiders(alone.relay, head, marked) {
      involved == [head] and alone.relay.can_do_without(marked)
    }
  } by {
    if day_without(usual, head, orderer) is some(alone) {
      only_the_head_is_involved(alone.relay, head, marked)
    }
  }

  if marked.size > 1 and involved.size < marked.size {
    day = days.rerouted(usual, involved, edit orderer)
    prove every head in marked {
      if involved == [head] { identical(some(day), day_without(usual, head, old orderer)) }
    }

    if day.relay.can_do_without(marked) {
      proof leaves_change_no_route(day.relay, marked)
      return day.with_absences(marked)
    }
  }

  days.rerouted(usual, marked, edit orderer)
}

// A bystander is phoned as usual and has no regular calls, so they'd only be missed as a backup.
fn is_bystander(tree: Tree, marked: [Id], id: Id) -> Bool {
  call_count(tree.members, id) == 0
    and not marked.any(head => head != id and tree.is_in_branch(id, head))
}
