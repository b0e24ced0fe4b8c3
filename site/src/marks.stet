// The day with the coordinator's marks. Picking backups afresh for each new mark can undo a rescue
// that it has no part in, so this also looks at the day without such marks.
import ./days { Usual }
import ./member { Id }
import ./ordering { Orderer }
import ./relay { Link, Relay, only_absences_change_calls }
import ./routing
import ./schedule { Schedule }
import ./tree {
  Tree, below_means_in_the_callers_branch, branches_nest, call_count, leaves_have_nobody_below,
}

part proofs/marks

pub fn day_with(usual: Usual, marked: [Id], edit orderer: Orderer) -> Schedule {
  proved require identical(orderer.tree, usual.relay.tree) and are_marks_in(orderer.tree, marked)
  claim is_day_with(result, usual, marked, old orderer)
  claim idle_outsiders_change_nothing(result, usual, marked, old orderer)
  claim idle_or_cut_off_lose_nobody(result, usual, marked, old orderer)

  found = marked.first_where(head => is_only_absent_branch(usual.relay.tree, head, marked))
  proof all_marks_are_told_apart(usual, marked, orderer, found)
  top = found else return ignoring_bystanders(usual, marked, edit orderer)

  // There are further marks below `top`. If they have no part in its rescue, they mustn't undo it.
  first = days.rerouted(usual, [top], edit orderer)
  afresh = ignoring_bystanders(usual, marked, edit orderer)
  if afresh.relay.loses_nobody_of(first.relay) or not have_no_part_in(first.relay, top, marked) {
    return afresh
  }

  days.rerouted(usual, marked, edit orderer, keeping: first.relay)
}

// Whether there are marks below `head`, and none on a regular caller outside that branch.
fn is_only_absent_branch(tree: Tree, head: Id, marked: [Id]) -> Bool {
  marked.any(id => id != head and tree.is_in_branch(id, head))
    and marked.all(id => tree.is_in_branch(id, head) or call_count(tree.members, id) == 0)
}

// Whether those who are marked make no calls in this rescue of `head`, and aren't reached by it.
fn have_no_part_in(rescue: Relay, head: Id, marked: [Id]) -> Bool {
  rescue.can_do_without(marked)
    and not marked.any(id => rescue.hears(id) and rescue.tree.is_in_branch(id, head))
}

// Plans without the marks on bystanders, and keeps that day unless one of them is a backup in it.
fn ignoring_bystanders(usual: Usual, marked: [Id], edit orderer: Orderer) -> Schedule {
  proved require identical(orderer.tree, usual.relay.tree) and are_marks_in(orderer.tree, marked)
  claim is_day_with(result, usual, marked, old orderer)
  claim idle_outsiders_change_nothing(result, usual, marked, old orderer)

  involved = marked.filter(id => not is_bystander(usual.relay.tree, marked, id))
  proof idle_outsiders_are_bystanders(usual, marked, orderer, involved)
  if marked.size > 1 and involved.size < marked.size {
    day = days.rerouted(usual, involved, edit orderer)
    if day.relay.can_do_without(marked) {
      proof leaves_change_no_route(day.relay, marked)
      return day.with_absences(marked)
    }
  }

  days.rerouted(usual, marked, edit orderer)
}

// A bystander is phoned as usual and has no regular calls, so they'd only be missed as a backup.
fn is_bystander(tree: Tree, marked: [Id], id: Id) -> Bool {
  call_count(tree.members, id) == 0
    and not marked.any(head => head != id and tree.is_in_branch(id, head))
}

// The rest of this file never runs. It says what the claims above mean.

pub spec fn are_marks_in(tree: Tree, marked: [Id]) -> Bool {
  marked.all_distinct(id => id)
    and every id in marked { tree.members.has(id) and id != tree.starter }
}

pub spec fn is_day_with(day: Schedule, usual: Usual, marked: [Id], orderer: Orderer) -> Bool {
  identical(day.relay.tree, usual.relay.tree)
    and day.relay.unreachable == marked
    and routing.is_routed(day.relay)
    and day.is_complete()
    and day.begins == usual.begins
    and day.length == orderer.length
    and (marked.size != 1 or every id: Id { not day.is_left_late(id) })
}

// With one caller marked, marking outsiders who make no calls changes no call or time.
spec fn idle_outsiders_change_nothing(
  day: Schedule,
  usual: Usual,
  marked: [Id],
  orderer: Orderer,
) -> Bool {
  require identical(orderer.tree, usual.relay.tree) and are_marks_in(orderer.tree, marked)

  every head in marked {
    if day_with_one_mark(usual, head, orderer) is some(alone)
        and adds_idle_outsiders(alone.relay, head, marked) {
      day.relay.links == alone.relay.links and day.starts == alone.starts
    }
  }
}

// Nobody else is lost by marking such outsiders, or people who are cut off, or both.
spec fn idle_or_cut_off_lose_nobody(
  day: Schedule,
  usual: Usual,
  marked: [Id],
  orderer: Orderer,
) -> Bool {
  require identical(orderer.tree, usual.relay.tree) and are_marks_in(orderer.tree, marked)

  every head in marked {
    if day_with_one_mark(usual, head, orderer) is some(alone)
        and adds_idle_or_cut_off(alone.relay, head, marked) {
      day.relay.loses_nobody_of(alone.relay)
    }
  }
}

// The day that those two rules compare with. Only claims and proofs call this. It would be a
// `spec fn`, but one of those can't assume that `rerouted` returns.
fn day_with_one_mark(usual: Usual, head: Id, orderer: Orderer) -> Schedule? {
  proved require identical(orderer.tree, usual.relay.tree) and head != orderer.tree.starter

  var own = copy orderer
  days.rerouted(usual, [head], edit own)
}

spec fn adds_idle_outsiders(alone: Relay, head: Id, marked: [Id]) -> Bool {
  opaque

  call_count(alone.tree.members, head) > 0
    and every id in marked { id == head or is_idle_outsider(alone, head, id) }
}

spec fn adds_idle_or_cut_off(alone: Relay, head: Id, marked: [Id]) -> Bool {
  opaque

  call_count(alone.tree.members, head) > 0 and every id in marked {
    id == head or is_idle_outsider(alone, head, id) or alone.is_cut_off(id)
  }
}

spec fn is_idle_outsider(relay: Relay, head: Id, id: Id) -> Bool {
  not relay.tree.is_in_branch(id, head) and relay.load(id) == 0
}
