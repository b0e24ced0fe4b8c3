// Why booking leaves no call out.
part of timing

proof fn regular_calls_follow(booked: Schedule, callee: Id) {
  require every id: Id { booked.passes_on(id) }
  require every id, link in booked.relay.links { link.covering is none or booked.starts.has(id) }
  require booked.relay.links.has(callee)
  claim booked.starts.has(callee)
  decreases booked.relay.tree.depth(callee)

  link = booked.relay.links[callee]
  callers_are_one_step_up(booked.relay.tree, callee)
  if link.covering is none and link.caller != booked.relay.tree.starter {
    regular_calls_follow(booked, link.caller)
  }
}

// Whether `waiting` has each backup call that isn't booked yet, once.
spec fn are_waiting(booked: Schedule, waiting: [Id]) -> Bool {
  waiting.all_distinct(id => id) and every id: Id {
    waiting.has(id)
      == (booked.relay.links.get(id)?.covering is not none and not booked.starts.has(id))
  }
}

// Whether these are unbooked calls for one absence, by one backup who has heard and can be alerted.
spec fn is_ready_duty(booked: Schedule, callees: [Id]) -> Bool {
  not callees.is_empty()
    and callees.all_distinct(id => id)
    and booked.relay.links.get(callees[0]) is some(link)
    and booked.is_phoned(link.caller)
    and link.covering is some(head)
    and has_missed_call(booked, head)
    and every id in callees {
      booked.relay.links.get(id) == link and not booked.starts.has(id)
    }
}

spec fn has_missed_call(booked: Schedule, head: Id) -> Bool {
  any missed in booked.relay.unreachable {
    booked.relay.tree.is_in_branch(head, missed) and booked.starts.has(missed)
  }
}

// The highest absence at or above any other is phoned by a chain of regular calls.
proof fn some_call_is_missed(booked: Schedule, callee: Id) {
  require booked.relay.is_passed_on() and every id: Id { booked.passes_on(id) }
  claim if booked.relay.links.get(callee)?.covering is some(head) { has_missed_call(booked, head) }

  branches_nest(booked.relay.tree)
  if booked.relay.links.get(callee)?.covering is some(head) {
    is_phoned_or_below_a_missed_call(booked, head)
  }
}

proof fn is_phoned_or_below_a_missed_call(booked: Schedule, id: Id) {
  require booked.relay.is_passed_on() and every other: Id { booked.passes_on(other) }
  require booked.relay.tree.members.has(id)
  claim has_missed_call(booked, id)
    or (booked.is_phoned(id)
      and every head in booked.relay.unreachable { not booked.relay.tree.is_in_branch(id, head) })
  decreases booked.relay.tree.depth(id)

  callers_are_one_step_up(booked.relay.tree, id)
  below_means_in_the_callers_branch(booked.relay.tree, id)
  if booked.relay.tree.members[id].caller is some(caller) {
    is_phoned_or_below_a_missed_call(booked, caller)
    prove booked.relay.passes_on(caller) and booked.passes_on(caller)
  }
}

// The first call that isn't booked is a backup's, and comes after the call to that backup.
proof fn some_backup_has_heard(booked: Schedule, unbooked: Id) {
  require every id: Id { booked.passes_on(id) }
  require booked.relay.links.has(unbooked) and not booked.starts.has(unbooked)
  claim any id, link in booked.relay.links {
    link.covering is not none and not booked.starts.has(id) and booked.is_phoned(link.caller)
  }

  callees = booked.relay.links.keys()
  at = callees.find_where(id => not booked.starts.has(id)) else never
  prove booked.passes_on(booked.relay.links[callees[at]].caller)
  prove booked.is_phoned(booked.relay.links[callees[at]].caller)
}

proof fn filter_stays_distinct(ids: [Id], keep: fn(Id) -> Bool) {
  require ids.all_distinct(id => id)
  claim ids.filter(keep).all_distinct(id => id)
}
