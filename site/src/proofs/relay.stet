// Steps towards the claims about regular calls and backups.
part of relay

proof fn only_an_absence_above_changes_a_call(relay: Relay, id: Id) {
  require relay.is_passed_on() and relay.tree.members.has(id)
  require every head in relay.unreachable { not relay.tree.is_below(id, head) }
  claim if relay.tree.members[id].caller is some(caller) {
    relay.links.get(id) == (Link { caller })
  }

  decreases relay.tree.depth(id)

  callers_are_one_step_up(relay.tree, id)
  below_means_in_the_callers_branch(relay.tree, id)
  if relay.tree.members[id].caller is some(caller) {
    only_an_absence_above_changes_a_call(relay, caller)
    prove relay.passes_on(caller)
  }
}

pub proof fn regular_calls_are_allowed(relay: Relay, caller: Id, callee: Id) {
  require relay.tree.members.get(callee)?.caller == caller
  require relay.tree.members.get(caller) is some(person) and relay.load(caller) < person.offered
  claim relay.allows(callee, Link { caller })
    == (relay.hears(caller) and not relay.links.has(callee))
}

pub proof fn losing_nobody_adds_up(first: Relay, second: Relay, last: Relay) {
  require second.has_the_absences_of(first) and last.has_the_absences_of(first)
  require second.loses_nobody_of(first) and last.loses_nobody_of(second)
  claim last.loses_nobody_of(first)
}

pub proof fn spreading_adds_up(
  first: Relay,
  second: Relay,
  third: Relay,
  last: Relay,
  caller: Id,
  callee: Id,
) {
  require second.spreads_from(first, caller) and last.spreads_from(third, callee)
  require third.adds_to(second) and not second.hears(callee) and last.passes_on(callee)
  require every id: Id {
    if id != caller { third.load(id) == second.load(id) }
  }

  require every id: Id {
    if id != callee and second.passes_on(id) { third.passes_on(id) }
  }

  claim last.spreads_from(first, caller)

  prove every id: Id {
    if first.hears(id) { second.hears(id) }
  }

  prove every id: Id {
    if second.hears(id) { third.hears(id) }
  }
}

// Whoever is outside a branch is outside the branches within it.
pub proof fn the_nearest_absence_will_do(relay: Relay, head: Id, id: Id) {
  require relay.is_nearest_absence(head, id)
  claim relay.is_needlessly_cut_off(id)
    == (relay.is_cut_off(id)
      and any caller, _ in relay.tree.members { relay.allows(id, Link { caller, covering: head }) })

  prove every other in relay.unreachable {
    every caller, _ in relay.tree.members {
      if relay.tree.is_below(id, other) and relay.tree.is_in_branch(caller, head) {
        relay.tree.is_in_branch(caller, other)
      }
    }
  } by {
    branches_nest(relay.tree)
  }

  prove every caller, person in relay.tree.members {
    if relay.is_cut_off(id) {
      relay.allows(id, Link { caller, covering: head })
        == (not relay.tree.is_in_branch(caller, head)
          and relay.hears(caller)
          and are_matched(relay.tree, caller, id)
          and calls_by(relay.links, caller) < person.offered)
    }
  }
}
