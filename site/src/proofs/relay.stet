// Steps towards the claims about regular calls.
part of relay

proof fn only_an_absence_above_changes_a_call(relay: Relay, id: Id) {
  require relay.is_passed_on() and relay.tree.members.has(id)
  require every head in relay.unreachable { not relay.tree.is_below(id, head) }
  claim if relay.tree.members[id].caller is some(caller) {
    relay.links.get(id) == (Link { caller })
  }

  decreases relay.tree.depth(id)

  callers_are_one_step_up(relay.tree, id)
  below_means_in_the_callers_branch(relay.tree, id)
  if relay.tree.members[id].caller is some(caller) {
    only_an_absence_above_changes_a_call(relay, caller)
    prove relay.passes_on(caller)
  }
}

pub proof fn regular_calls_are_allowed(relay: Relay, caller: Id, callee: Id) {
  require relay.tree.members.get(callee)?.caller == caller
  require relay.tree.members.get(caller) is some(person) and relay.load(caller) < person.offered
  claim relay.allows(callee, Link { caller })
    == (relay.hears(caller) and not relay.links.has(callee))
}
