// Passes the message down the tree, and finds backups for the branches that are cut off.
import ./matching
import ./member { Id }
import ./relay {
  Link, Relay, regular_calls_are_allowed, spreading_adds_up, the_nearest_absence_will_do,
}
import ./tree { Tree, branches_nest, call_lists_fit }

// `delay` estimates how long a backup call would have to wait, in any unit. The backup calls in
// `settled` are made as soon as the rules allow, and backups are picked only for whoever is left.
// Of those, the people in `wanted` go first.
pub fn route(
  tree: Frozen<Tree>,
  unreachable: [Id],
  delay: fn(Id, Link) -> Int,
  settled: [(Id, Link)] = [],
  wanted: [Id] = [],
) -> Relay {
  proved require not unreachable.has(tree.starter)
  claim identical(result.tree, tree) and result.unreachable == unreachable
  claim is_routed(result)
  claim terminates

  var relay = Relay(tree, unreachable)
  lists = tree.call_lists()
  if not tree.members.is_empty() { pass_down(edit relay, lists, tree.starter) }
  add_backups(edit relay, lists, settled, wanted, delay)
  relay
}

// Keeps every call of `earlier`, and finds backups for whomever the further absences let them
// phone.
pub fn resume(earlier: Relay, unreachable: [Id], delay: fn(Id, Link) -> Int) -> Relay {
  proved require earlier.is_passed_on() and earlier.can_do_without(unreachable)
  claim identical(result.tree, earlier.tree) and result.unreachable == unreachable
  claim is_routed(result) and result.loses_nobody_of(earlier)

  var relay = earlier.with_absences(unreachable)
  for callee, link in earlier.links {
    invariant identical(relay.tree, earlier.tree) and relay.unreachable == unreachable
    invariant every id: Id { relay.links.has(id) == earlier.links.has(id) }

    // A backup call belongs to the rescue of the nearest absence above its callee, which may now be
    // a lower one. That decides whom the page says it's for, and which unanswered call it waits
    // for.
    if link.covering is not none and nearest_absence(relay, callee) is some(head) {
      relay.count_towards(callee, head)
    }
  }

  prove every caller: Id { relay.passes_on(caller) } by { prove earlier.passes_on(caller) }
  add_backups(edit relay, earlier.tree.call_lists(), [], [], delay)
  relay
}

fn add_backups(
  edit relay: Relay,
  lists: Map<Id, List<Id>>,
  settled: [(Id, Link)],
  wanted: [Id],
  delay: fn(Id, Link) -> Int,
) {
  proved require relay.tree.has_call_lists(lists) and relay.is_passed_on()
  claim relay.adds_to(old relay) and is_routed(relay)
  claim terminates

  while next_call(relay, settled, wanted, delay) is some((callee, link)) {
    invariant relay.adds_to(old relay) and relay.is_passed_on()
    decreases relay.tree.members.size - relay.links.size

    if not relay.add(callee, link) { panic("the rules allowed this backup") }
    pass_down(edit relay, lists, callee)
  }
}

// Every regular call is made, and no backup could be added.
pub spec fn is_routed(relay: Relay) -> Bool {
  relay.is_passed_on() and every id, _ in relay.tree.members { not relay.is_needlessly_cut_off(id) }
}

// Someone's regular calls are added as soon as they hear, so a backup only gives what's left over.
fn pass_down(edit relay: Relay, lists: Map<Id, List<Id>>, caller: Id) {
  proved require relay.tree.has_call_lists(lists) and relay.tree.members.has(caller)
  proved require relay.load(caller) == 0
  decreases relay.tree.members.size - relay.links.size
  claim never panics except ["deep recursion"]
  claim terminates
  claim relay.spreads_from(old relay, caller) and relay.passes_on(caller)

  callees = lists[caller]
  proof call_lists_fit(relay.tree, caller, callees)
  for done, callee in callees {
    invariant relay.spreads_from(old relay, caller) and relay.load(caller) <= done
    invariant not relay.hears(caller) or every id in callees[..done] { relay.links.has(id) }

    proof regular_calls_are_allowed(relay, caller, callee)
    spec earlier = relay
    if relay.add(callee, Link { caller }) {
      prove earlier.hears(caller) and not earlier.hears(callee)
      spec added = relay
      pass_down(edit relay, lists, callee)
      proof spreading_adds_up(old relay, earlier, added, relay, caller, callee)
    }

    // These two steps keep the proof quick.
    prove relay.adds_to(earlier) and relay.hears(caller) == earlier.hears(caller)
    prove not relay.hears(caller) or relay.links.has(callee)
  }
}

fn next_call(
  relay: Relay,
  settled: [(Id, Link)],
  wanted: [Id],
  delay: fn(Id, Link) -> Int,
) -> (Id, Link)? {
  claim if result is some((callee, link)) { relay.allows(callee, link) }
  claim if result is none {
    every id, _ in relay.tree.members { not relay.is_needlessly_cut_off(id) }
  }

  if settled.first_where(((id, link)) => relay.allows(id, link)) is some(call) { return call }
  waiting = to_rescue_now(relay, wanted)
  callee = try next_to_rescue(relay, waiting)
  others = needing_backups(relay, waiting).filter(id => id != callee)
  (callee, best_backup(relay, callee, others, it => delay(callee, it)))
}

// As many of `wanted` as the spare calls go round, or if there are none, all who can be rescued.
fn to_rescue_now(relay: Relay, wanted: [Id]) -> List<Id> {
  claim every id in result { relay.is_needlessly_cut_off(id) }
  claim if result.is_empty() {
    every id, _ in relay.tree.members { not relay.is_needlessly_cut_off(id) }
  }

  ready = wanted.filter(id => can_be_rescued(relay, id))
  fitting = matching.those_who_fit(ready, choices_for(relay, ready), offers_left(relay, none))
  if not fitting.is_empty() { return fitting }
  relay.tree.members.keys().filter(id => can_be_rescued(relay, id))
}

// People at the top of a branch go first, since they'll phone the rest of it. Among those, whoever
// has the fewest possible backups does, so that a rare language isn't spent on someone else, and
// then whoever has the largest branch.
fn next_to_rescue(relay: Relay, waiting: [Id]) -> Id? {
  claim never panics except ["deep recursion"]
  claim if result is some(id) { waiting.has(id) } else { waiting.is_empty() }

  if waiting.is_empty() { return none }
  least_depth = waiting.map(id => depth_in_gap(relay, id)).min()
  highest = waiting.filter(id => depth_in_gap(relay, id) == least_depth)
  highest.min_by(id => (possible_backups(relay, id).size, -relay.tree.branch_size(id)))
    else panic("someone is highest")
}

fn depth_in_gap(relay: Relay, id: Id) -> Size {
  relay.tree.callers_above(id).count(above => relay.is_cut_off(above))
}

// The nearest unreachable member above someone, whose branch a backup would be rescuing.
pub fn nearest_absence(relay: Relay, id: Id) -> Id? {
  claim every head: Id { (result == head) == relay.is_nearest_absence(head, id) }
  claim if result is none {
    every head in relay.unreachable { not relay.tree.is_below(id, head) }
  }

  proof branches_nest(relay.tree)
  relay.tree.callers_above(id).first_where(above => relay.unreachable.has(above))
}

fn can_be_rescued(relay: Relay, id: Id) -> Bool {
  claim result == relay.is_needlessly_cut_off(id)

  if not relay.is_cut_off(id) { return false }
  covering = nearest_absence(relay, id) else return false
  proof the_nearest_absence_will_do(relay, covering, id)
  relay.tree.members.any((caller, _) => relay.allows(id, Link { caller, covering }))
}

fn possible_backups(relay: Relay, callee: Id) -> List<Link> {
  claim every link in result { relay.allows(callee, link) }
  claim every link in result { link.covering == nearest_absence(relay, callee) }
  claim if relay.is_needlessly_cut_off(callee) { not result.is_empty() }

  covering = nearest_absence(relay, callee)
  prove if relay.is_needlessly_cut_off(callee) {
    any caller, _ in relay.tree.members { relay.allows(callee, Link { caller, covering }) }
  } by {
    the_nearest_absence_will_do(relay, covering else never, callee)
  }

  links = relay.tree.members.map((caller, _) => Link { caller, covering })
  links.filter(link => relay.allows(callee, link))
}

// Those who are waiting, apart from any who would hear through another of them.
fn needing_backups(relay: Relay, waiting: [Id]) -> List<Id> {
  waiting.filter(id => {
    head = nearest_absence(relay, id)
    not relay.tree.callers_above(id)
      .any(above => waiting.has(above) and nearest_absence(relay, above) == head)
  })
}

// The calls that the coordinator's choices could make for these callees.
fn chosen_links(relay: Relay, callees: [Id]) -> List<Link> {
  claim never panics except ["deep recursion"]

  callees.filter_map(callee => {
    head = try nearest_absence(relay, callee)
    link = Link { caller: try relay.tree.members.get(head)?.backup, covering: head }
    if relay.allows(callee, link) { link } else { none }
  })
}

// Leaving a backup for everyone else who needs one comes before any preference.
fn best_backup(relay: Relay, callee: Id, others: [Id], delay: fn(Link) -> Int) -> Link {
  proved require relay.is_needlessly_cut_off(callee)
  claim relay.allows(callee, result)

  ranked = ranked_backups(relay, callee, others, delay)
  first_to_leave_enough(relay, ranked, others) else ranked[0]
}

// The key lists the preferences, from the strongest. Preferring someone nearby in the tree shares
// the standby duties out, which keeps the cards small.
fn ranked_backups(relay: Relay, callee: Id, others: [Id], delay: fn(Link) -> Int) -> List<Link> {
  proved require relay.is_needlessly_cut_off(callee)
  claim not result.is_empty() and every link in result { relay.allows(callee, link) }

  members = relay.tree.members
  head = nearest_absence(relay, callee) else panic("only an unreachable caller cuts someone off")
  prove members.has(head) by { branches_nest(relay.tree) }
  helping = relay.links.values().filter(link => link.covering == head)
  calls_left = members.count((id, person) => person.caller == head and relay.is_cut_off(id))
  promised = chosen_links(relay, others).filter(link => link.covering != head)
  possible_backups(relay, callee).sorted_by(link => {
    is_chosen = members[head].backup == link.caller
    found_the_gap = members[head].caller == link.caller
    offer_left = members[link.caller].offered - relay.load(link.caller)
    is_needed_elsewhere = offer_left <= promised.count(other => other.caller == link.caller)
    (
      not is_chosen,
      is_needed_elsewhere,
      delay(link),
      not helping.has(link),
      not found_the_gap,
      offer_left < calls_left,
      relay.tree.distance(head, link.caller),
    )
  })
}

// The first of these calls that leaves a backup for every one of `others`, if any does.
fn first_to_leave_enough(relay: Relay, links: [Link], others: [Id]) -> Link? {
  claim if result is some(link) { links.has(link) }

  choices = choices_for(relay, others)
  if not matching.goes_round(choices, offers_left(relay, none)) { return none }
  links.first_where(link => matching.goes_round(choices, offers_left(relay, link.caller)))
}

fn choices_for(relay: Relay, callees: [Id]) -> matching.Choices {
  Map.of(callees, id => (id, possible_backups(relay, id).map(link => link.caller)))
}

// What's left of each offer on the day, after backup calls too, once `busier` has taken one more.
fn offers_left(relay: Relay, busier: Id?) -> Map<Id, Int> {
  var left = Map<Id, Int>()
  for id, person in relay.tree.members {
    left[id] = person.offered - relay.load(id) - Int(id == busier)
  }

  left
}
