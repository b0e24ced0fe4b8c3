// Why a mark on a bystander leaves the day as it was.
part of marks

// An absence that has nobody below it leaves no call to be made.
proof fn leaves_change_no_route(relay: Relay, unreachable: [Id]) {
  require routing.is_routed(relay) and relay.can_do_without(unreachable)
  require every id in unreachable {
    relay.unreachable.has(id) or call_count(relay.tree.members, id) == 0
  }

  claim routing.is_routed(relay.with_absences(unreachable))

  prove every head in unreachable {
    every id: Id {
      relay.unreachable.has(head) or not relay.tree.is_below(id, head)
    }
  } by {
    if not relay.unreachable.has(head) { leaves_have_nobody_below(relay.tree, id, head) }
  }
}

proof fn only_the_head_is_involved(alone: Relay, head: Id, marked: [Id]) {
  require alone.unreachable == [head] and alone.is_passed_on()
  require marked.has(head) and marked.all_distinct(id => id)
  require not marked.has(alone.tree.starter) and adds_idle_outsiders(alone, head, marked)
  claim alone.can_do_without(marked)
  claim marked.filter(id => not is_bystander(alone.tree, marked, id)) == [head]

  prove alone.load(head) == 0
  prove every id in marked { id == head or call_count(alone.tree.members, id) == 0 } by {
    if id != head { idle_outsiders_are_leaves(alone, head, id) }
  }

  prove every id in marked {
    every other in marked { id == head or not alone.tree.is_below(id, other) }
  } by {
    if other != head { leaves_have_nobody_below(alone.tree, id, other) }
  }

  involved = marked.filter(id => not is_bystander(alone.tree, marked, id))
  prove involved.has(head) and every id in involved { id == head }
  pigeonhole(involved, id => id, [head])
}

proof fn idle_outsiders_are_leaves(alone: Relay, head: Id, id: Id) {
  require alone.unreachable == [head] and alone.is_passed_on() and is_idle_outsider(alone, head, id)
  claim call_count(alone.tree.members, id) == 0

  only_absences_change_calls(alone)
  prove every callee, person in alone.tree.members { person.caller != id } by {
    below_means_in_the_callers_branch(alone.tree, callee)
    if person.caller == id { prove alone.links.get(callee) == (Link { caller: id }) }
  }
}
