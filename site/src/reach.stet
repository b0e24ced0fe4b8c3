// When calls are short, finds whom the backups should phone so that the most people hear.
//
// A call to someone reaches their whole branch, so a call further down is only worth making if they
// are passed over. Once that's decided, the best calls are to the largest branches that fit. So the
// search is over whom to pass over.
import ./matching { Choices }
import ./member { Id }
import ./relay { Link, Relay, are_matched }
import ./routing
import ./tree { Tree, spare_calls }

// With 12 people below an absence, there are at most 81 ways to pass some of them over.
const most_tries = 100

// Someone below the absence of `head`, whom a backup could phone. `above` has the candidates who
// would otherwise pass them the message, and `branch` has everyone whom a call to them reaches.
data Candidate { id: Id, head: Id, above: List<Id>, branch: List<Id>, suits_the_chosen: Bool }

// The candidates come in the order that they should be given calls.
data Survey { candidates: List<Candidate>, choices: Choices, spare: Map<Id, Int> }

// The best calls if these candidates are passed over, and how many people they reach.
data Proposal { passed_over: List<Id>, callees: List<Candidate>, reached: Size }

// `first` stands unless other backups reach more people. `delay` is for `routing.route`.
pub fn widen(first: Relay, delay: fn(Id, Link) -> Int) -> Relay {
  proved require routing.is_routed(first)
  claim result.has_the_absences_of(first) and routing.is_routed(result)
  claim identical(result, first) or result.reached() > first.reached()
  claim terminates

  var relay = first
  while reaching_more(relay, delay) is some(better) {
    invariant relay.has_the_absences_of(first) and routing.is_routed(relay)
    decreases first.tree.members.size - relay.reached()

    relay = better
  }

  relay
}

fn reaching_more(relay: Relay, delay: fn(Id, Link) -> Int) -> Relay? {
  claim if result is some(better) {
    better.has_the_absences_of(relay)
      and routing.is_routed(better)
      and better.reached() > relay.reached()
  }

  ids = relay.tree.members.keys()
  if not ids.any(id => relay.is_cut_off(id)) { return none }
  hearing = ids.filter(id => relay.hears(id))
  unaffected = hearing.filter(id => routing.nearest_absence(relay, id) is none)

  // Someone who was rescued can be a backup for another absence, but a proposal may count on them
  // and drop their own rescue. So it's tried out, and the search is made without them too.
  var pools: List<List<Id>> = [unaffected]
  if relay.unreachable.size > 1 { pools.insert(0, hearing) }
  for backups in pools {
    survey = survey_of(relay, backups)
    for head in relay.unreachable {
      proposal = survey.best_for(relay, head) else continue
      if proposal.reached <= hearing.size - unaffected.size { continue }
      wanted = proposal.callees.map(it => it.id)
      tried = routing.route(relay.tree, relay.unreachable, delay, wanted: wanted)
      if tried.reached() > relay.reached() { return tried }
    }
  }

  none
}

fn survey_of(relay: Relay, backups: [Id]) -> Survey {
  tree = relay.tree
  var spare = Map<Id, Int>()
  for id in backups {
    left = spare_calls(tree.members, id)
    if left > 0 { spare[id] = left }
  }

  places = tree.members.keys().filter_map(id => place_of(relay, id))
  var choices = Choices()
  for place in places {
    callers = spare.keys()
      .filter(id => are_matched(tree, id, place.id) and not tree.is_in_branch(id, place.head))
    if not callers.is_empty() { choices[place.id] = callers }
  }

  candidates = places.filter_map(place => {
    callers = try choices.get(place.id)
    Candidate {
      id: place.id,
      head: place.head,
      above: place.above.filter(id => choices.has(id)),
      branch: places.filter(it => it.id == place.id or it.above.has(place.id)).map(it => it.id),
      suits_the_chosen: callers.any(id => id == tree.members.get(place.head)?.backup),
    }
  })

  ranked =
    candidates.sorted_by(it => (-it.branch.size, not it.suits_the_chosen, not relay.hears(it.id)))
  Survey { candidates: ranked, choices, spare }
}

// Someone who would pick up, the nearest absence above them, and the people between the two.
data Place { id: Id, head: Id, above: List<Id> }

fn place_of(relay: Relay, id: Id) -> Place? {
  if relay.unreachable.has(id) { return none }
  head = try routing.nearest_absence(relay, id)
  callers = relay.tree.callers_above(id)
  between = callers.find(head) else panic("the nearest absence is above them")
  Place { id, head, above: callers[..between] }
}

// Starts from the relay's rescue, and changes whom it passes over below `head` for as long as that
// reaches more people. It's none if no backup could phone anyone who is cut off there.
fn Survey.best_for(self, relay: Relay, head: Id) -> Proposal? {
  theirs = @candidates.filter(it => it.head == head)
  if theirs.all(it => relay.hears(it.id)) { return none }
  callers = theirs.filter(caller => theirs.any(it => it.above.first() == caller.id))
  skipped =
    @candidates.filter(it => not relay.hears(it.id) and it.branch.any(id => relay.hears(id)))
  var best = @proposal(skipped.map(it => it.id).sorted())
  for _ in 0..relay.tree.members.size {
    proposals = variations(best.passed_over, callers).map(passed_over => @proposal(passed_over))
    next = try proposals.max_by(it => (it.reached, @chosen_calls(it, relay.tree, head)))
    if next.reached <= best.reached { return next }
    best = next
  }

  best
}

fn Survey.proposal(self, passed_over: List<Id>) -> Proposal {
  highest =
    @candidates.filter(it => not passed_over.has(it.id) and it.above.all(id => passed_over.has(id)))
  fitting = matching.those_who_fit(highest.map(it => it.id), @choices, @spare)
  callees = highest.filter(it => fitting.has(it.id))
  Proposal { passed_over, callees, reached: callees.flat_map(it => it.branch).size }
}

// How many of a proposal's calls the coordinator's choice for `head` could take.
fn Survey.chosen_calls(self, proposal: Proposal, tree: Tree, head: Id) -> Int {
  chosen = tree.members.get(head)?.backup else return 0
  min(
    @spare.get(chosen) else 0,
    proposal.callees.count(it => it.head == head and it.suits_the_chosen),
  )
}

// Every way to change `passed_over` for one of `callers`, then for two, and so on up to the limit.
fn variations(passed_over: List<Id>, callers: [Candidate]) -> List<List<Id>> {
  var found: List<List<Id>> = [passed_over]
  for at in 0..most_tries {
    if at >= found.size or found.size >= most_tries { break }
    for changed in callers.map(caller => switched(found[at], caller)) {
      if not found.has(changed) { found.push(changed) }
    }
  }

  found
}

// Whoever is passed over, so is everyone above them.
fn switched(passed_over: [Id], caller: Candidate) -> List<Id> {
  if passed_over.has(caller.id) { return passed_over.filter(id => not caller.branch.has(id)) }
  (passed_over + [caller.id] + caller.above.filter(id => not passed_over.has(id))).sorted()
}
