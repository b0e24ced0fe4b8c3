// Why a share of one absence keeps the rules, on top of its backup's regular calls.
part of rescues

proof fn shares_keep_the_rules(booked: Schedule, head: Id, share: Share) {
  require booked.relay.unreachable == [head] and booked.relay.is_passed_on()
  require not share.callees.is_empty() and is_share_of(booked, head, share)
  claim keeps_the_rules(booked.relay.tree, head, share)

  relay = booked.relay
  prove relay.links.get(share.callees[0]) == (Link { caller: share.backup, covering: head })
  outsiders_keep_their_calls(relay, head, share.backup)
  backup_calls_come_on_top(relay, share.backup, share.callees)
}

proof fn outsiders_keep_their_calls(relay: Relay, head: Id, caller: Id) {
  require relay.unreachable == [head] and relay.is_passed_on()
  require not relay.tree.is_in_branch(caller, head)
  claim every id, person in relay.tree.members {
    if person.caller == caller { relay.links.get(id) == (Link { caller }) }
  } by {
    only_absences_change_calls(relay)
    below_means_in_the_callers_branch(relay.tree, id)
  }
}

proof fn backup_calls_come_on_top(relay: Relay, caller: Id, callees: [Id]) {
  require relay.tree.members.has(caller) and callees.all_distinct(id => id)
  require every id in callees {
    relay.links.get(id) is some(link) and link.caller == caller and link.covering is not none
  }

  require every id, person in relay.tree.members {
    if person.caller == caller { relay.links.get(id) == (Link { caller }) }
  }

  claim call_count(relay.tree.members, caller) + callees.size <= relay.tree.members[caller].offered

  regular =
    relay.tree.members.entry_list().filter(it => it.value.caller == caller).map(it => it.key)
  booked = relay.links.entry_list().filter(it => it.value.caller == caller).map(it => it.key)
  prove regular.size == call_count(relay.tree.members, caller)
  prove regular.all_distinct(id => id)
  prove every id in regular { relay.links.get(id) == (Link { caller }) }
  pigeonhole(regular + callees, id => id, booked)
}

proof fn nobody_is_forgotten(booked: Schedule, rescue: Rescue, id: Id) {
  require booked.relay.unreachable == [rescue.head]
  require are_shares_of(booked, rescue.head, rescue.shares)
    and lists_the_cut_off(booked.relay, rescue)
  claim is_accounted_for(booked.relay.tree, rescue, id)

  relay = booked.relay
  below_means_in_the_callers_branch(relay.tree, id)
  if relay.tree.members.get(id)?.caller is some(caller)
      and (caller == rescue.head or is_stranded(rescue, caller)) {
    prove relay.is_nearest_absence(rescue.head, id) and not relay.hears(caller)
    if relay.links.get(id) is some(link) {
      prove link.covering == rescue.head
      prove every share in rescue.shares {
        if share.backup == link.caller { share.callees.has(id) }
      }
    } else {
      prove is_stranded(rescue, id)
    }
  }
}

proof fn usual_callers_have_calls(usual: Usual, id: Id) {
  claim if usual.relay.tree.members.get(id)?.caller is some(caller) { usual.relay.load(caller) > 0 }

  if usual.relay.tree.members.get(id)?.caller is some(caller) {
    prove usual.heard_at(id) is not none
    prove usual.relay.links.get(id) == (Link { caller })
    callers_have_a_load(usual.relay, id)
  }
}

proof fn callers_have_a_load(relay: Relay, callee: Id) {
  require relay.links.has(callee)
  claim relay.load(relay.links[callee].caller) > 0
}
