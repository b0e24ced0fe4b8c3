// Why a mark that has no part in a rescue doesn't undo it.
part of marks

// An absence that has nobody below it leaves no call to be made.
proof fn leaves_change_no_route(relay: Relay, unreachable: [Id]) {
  require routing.is_routed(relay) and relay.can_do_without(unreachable)
  require every id in unreachable {
    relay.unreachable.has(id) or call_count(relay.tree.members, id) == 0
  }

  claim routing.is_routed(relay.with_absences(unreachable))

  prove every head in unreachable {
    every id: Id {
      relay.unreachable.has(head) or not relay.tree.is_below(id, head)
    }
  } by {
    if not relay.unreachable.has(head) { leaves_have_nobody_below(relay.tree, id, head) }
  }
}

proof fn idle_outsiders_are_bystanders(
  usual: Usual,
  marked: [Id],
  orderer: Orderer,
  involved: [Id],
) {
  require identical(orderer.tree, usual.relay.tree) and are_marks_in(orderer.tree, marked)
  require involved == marked.filter(id => not is_bystander(usual.relay.tree, marked, id))
  claim every head in marked {
    if day_with_one_mark(usual, head, orderer) is some(alone)
        and adds_idle_outsiders(alone.relay, head, marked) {
      involved == [head] and alone.relay.can_do_without(marked)
    }
  } by {
    if day_with_one_mark(usual, head, orderer) is some(alone) {
      only_the_head_is_involved(alone.relay, head, marked)
    }
  }
}

proof fn only_the_head_is_involved(alone: Relay, head: Id, marked: [Id]) {
  require alone.unreachable == [head] and alone.is_passed_on()
  require marked.has(head) and marked.all_distinct(id => id)
  require not marked.has(alone.tree.starter) and adds_idle_outsiders(alone, head, marked)
  claim alone.can_do_without(marked)
  claim marked.filter(id => not is_bystander(alone.tree, marked, id)) == [head]

  prove alone.load(head) == 0
  prove every id in marked { id == head or call_count(alone.tree.members, id) == 0 } by {
    if id != head { idle_outsiders_are_leaves(alone, head, id) }
  }

  prove every id in marked {
    every other in marked { id == head or not alone.tree.is_below(id, other) }
  } by {
    if other != head { leaves_have_nobody_below(alone.tree, id, other) }
  }
}

proof fn idle_outsiders_are_leaves(alone: Relay, head: Id, id: Id) {
  require alone.unreachable == [head] and alone.is_passed_on() and is_idle_outsider(alone, head, id)
  claim call_count(alone.tree.members, id) == 0

  only_absences_change_calls(alone)
  prove every callee, person in alone.tree.members { person.caller != id } by {
    below_means_in_the_callers_branch(alone.tree, callee)
    if person.caller == id { prove alone.links.get(callee) == (Link { caller: id }) }
  }
}

// Whether `found` leads `day_with` to the step that keeps each of its claims about `head`.
spec fn is_told_apart(alone: Relay, head: Id, marked: [Id], found: Id?) -> Bool {
  if adds_idle_outsiders(alone, head, marked) {
    found is none
  } else if adds_idle_or_cut_off(alone, head, marked) {
    found == head and have_no_part_in(alone, head, marked)
  } else {
    true
  }
}

proof fn all_marks_are_told_apart(usual: Usual, marked: [Id], orderer: Orderer, found: Id?) {
  require identical(orderer.tree, usual.relay.tree) and are_marks_in(orderer.tree, marked)
  require found == marked.first_where(it => is_only_absent_branch(usual.relay.tree, it, marked))
  claim every head in marked {
    if day_with_one_mark(usual, head, orderer) is some(alone) {
      is_told_apart(alone.relay, head, marked, found)
    }
  } by {
    if day_with_one_mark(usual, head, orderer) is some(alone) {
      marks_are_told_apart(alone.relay, head, marked, found)
    }
  }
}

proof fn marks_are_told_apart(alone: Relay, head: Id, marked: [Id], found: Id?) {
  require alone.unreachable == [head] and alone.is_passed_on()
  require marked.has(head) and are_marks_in(alone.tree, marked)
  require found == marked.first_where(it => is_only_absent_branch(alone.tree, it, marked))
  claim is_told_apart(alone, head, marked, found)

  tree = alone.tree
  if adds_idle_or_cut_off(alone, head, marked) or adds_idle_outsiders(alone, head, marked) {
    prove every id in marked {
      tree.is_in_branch(id, head) or call_count(tree.members, id) == 0
    } by {
      if not tree.is_in_branch(id, head) { idle_outsiders_are_leaves(alone, head, id) }
    }

    prove every other in marked {
      other == head or not is_only_absent_branch(tree, other, marked)
    } by {
      if tree.is_below(other, head) {
        branches_nest(tree)
      } else if other != head {
        prove every id in marked { not tree.is_below(id, other) } by {
          leaves_have_nobody_below(tree, id, other)
        }
      }
    }

    prove every id in marked { alone.load(id) == 0 }
  }
}
