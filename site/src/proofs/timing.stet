// Why booking leaves no call out.
part of timing

proof fn regular_calls_follow(booked: Schedule, callee: Id) {
  require every id: Id { booked.passes_on(id) }
  require every id, link in booked.relay.links { link.covering is none or booked.starts.has(id) }
  require booked.relay.links.has(callee)
  claim booked.starts.has(callee)
  decreases booked.relay.tree.depth(callee)

  link = booked.relay.links[callee]
  callers_are_one_step_up(booked.relay.tree, callee)
  if link.covering is none and link.caller != booked.relay.tree.starter {
    regular_calls_follow(booked, link.caller)
  }

  prove booked.passes_on(link.caller)
}
