// Who phones whom on the day, when some people can't be reached. This file keeps the rules, and
// routing.stet chooses among the calls that they allow.
import ./member { Id, can_talk }
import ./tree { Tree, below_means_in_the_callers_branch, branches_nest, callers_are_one_step_up }

part proofs/relay

// `covering` is the unreachable member whom the caller stands in for, or none for a regular call.
pub data Link { caller: Id, covering: Id? = none }

pub type Relay {
  pub readonly tree: Frozen<Tree>,
  pub readonly unreachable: List<Id>,
  // The key is who is phoned, so nobody is phoned twice.
  pub readonly links: Map<Id, Link> = Map(),
  loads: Map<Id, Int> = Map(),
}
  // Only someone who gets the message passes it on, and only to someone they can talk to.
  claim every callee, link in @links { callee != @tree.starter and @hears(link.caller) }
  claim every callee, link in @links { are_matched(@tree, link.caller, callee) }
  // Regular, unanswered and backup calls together are never more than someone offered.
  claim every id, person in @tree.members { calls_by(@links, id) <= person.offered }
  // A call is from the regular caller, or from a backup who is outside the branch being rescued.
  claim every callee, link in @links { is_entitled(@tree, @unreachable, callee, link) }
  // The calls never go round in a circle.
  claim callers_come_first(@links, @tree.starter)
  claim not @unreachable.has(@tree.starter)
  claim @links.size <= @tree.members.size
  claim every id: Id { (@loads.get(id) else 0) == calls_by(@links, id) }

spec fn calls_by(links: Map<Id, Link>, id: Id) -> Int {
  links.count((_, link) => link.caller == id)
}

pub spec fn callers_come_first(links: Map<Id, Link>, starter: Id) -> Bool {
  opaque

  every at, callee in links.keys() {
    links[callee].caller == starter or links.keys()[..at].has(links[callee].caller)
  }
}

pub fn are_matched(tree: Tree, caller: Id, callee: Id) -> Bool {
  tree.members.get(caller) is some(first)
    and tree.members.get(callee) is some(second)
    and can_talk(first, second)
}

fn is_entitled(tree: Tree, unreachable: [Id], callee: Id, link: Link) -> Bool {
  head = link.covering else return tree.members.get(callee)?.caller == link.caller
  unreachable.has(head)
    and callee != head
    and tree.is_in_branch(callee, head)
    and not tree.is_in_branch(link.caller, head)
}

// At first only the starter knows.
pub fn Relay.new(tree: Frozen<Tree>, unreachable: [Id]) -> Relay {
  proved require not unreachable.has(tree.starter)

  Relay { tree, unreachable }
}

pub fn Relay.hears(self, id: Id) -> Bool {
  id == @tree.starter or (@links.has(id) and not @unreachable.has(id))
}

// How many people get the message.
pub fn Relay.reached(self) -> Size { @tree.members.count((id, _) => @hears(id)) }

// Whether someone could pick up, but has nobody to phone them.
pub fn Relay.is_cut_off(self, id: Id) -> Bool { not @hears(id) and not @unreachable.has(id) }

// Whether everyone who hears in `earlier` still does, unless they don't pick up.
pub fn Relay.loses_nobody_of(self, earlier: Relay) -> Bool {
  earlier.links.all((id, _) => not (earlier.hears(id) and @is_cut_off(id)))
}

// If this member has the message, then each of their regular callees is phoned.
pub spec fn Relay.passes_on(self, caller: Id) -> Bool {
  every callee, person in @tree.members {
    if person.caller == caller and @hears(caller) { @links.has(callee) }
  }
}

pub spec fn Relay.is_passed_on(self) -> Bool {
  every caller: Id { @passes_on(caller) }
}

pub spec fn Relay.has_the_absences_of(self, other: Relay) -> Bool {
  identical(@tree, other.tree) and @unreachable == other.unreachable
}

pub spec fn Relay.adds_to(self, earlier: Relay) -> Bool {
  identical(@tree, earlier.tree)
    and @unreachable == earlier.unreachable
    and @links.size >= earlier.links.size
    and every callee, link in earlier.links { @links.get(callee) == link }
}

// Since `earlier`, the only new calls are by `caller` and by people who hadn't heard, and all of
// those people have passed the message on.
pub spec fn Relay.spreads_from(self, earlier: Relay, caller: Id) -> Bool {
  @adds_to(earlier)
    and every id: Id {
      if id != caller and earlier.hears(id) { @load(id) == earlier.load(id) }
    }
    and every id: Id {
      if earlier.passes_on(id) { @passes_on(id) }
    }
}

// Whether `head` is unreachable and above `id`, with no other absence between them.
pub spec fn Relay.is_nearest_absence(self, head: Id, id: Id) -> Bool {
  @unreachable.has(head) and @tree.is_below(id, head) and every other in @unreachable {
    if @tree.is_below(id, other) { @tree.is_in_branch(head, other) }
  }
}

// Whether someone is cut off below an absence, although a member outside that branch has the
// message, could talk to them and has a call to spare.
pub spec fn Relay.is_needlessly_cut_off(self, id: Id) -> Bool {
  @is_cut_off(id) and any head in @unreachable {
    @tree.is_in_branch(id, head) and any backup, person in @tree.members {
      not @tree.is_in_branch(backup, head)
        and @hears(backup)
        and are_matched(@tree, backup, id)
        and calls_by(@links, backup) < person.offered
    }
  }
}

pub fn Relay.load(self, id: Id) -> Int {
  claim 0 <= result <= @links.size

  @loads.get(id) else 0
}

pub fn Relay.allows(self, callee: Id, link: Link) -> Bool {
  caller = @tree.members.get(link.caller) else return false
  callee != @tree.starter
    and not @links.has(callee)
    and @load(link.caller) < caller.offered
    and @hears(link.caller)
    and are_matched(@tree, link.caller, callee)
    and is_entitled(@tree, @unreachable, callee, link)
}

// Adds a call if the rules allow it.
pub fn Relay.add(edit self, callee: Id, link: Link) -> Bool {
  claim result == old @allows(callee, link)
  claim if result { @links.get(callee) == link } else { identical(self, old self) }
  claim @adds_to(old self)
  claim every id: Id {
    @load(id) == (old self).load(id) + Int(result and id == link.caller)
  }

  claim if result { @load(callee) == 0 and @links.size == (old @links).size + 1 }
  claim every id: Id {
    if id != callee and (old self).passes_on(id) { @passes_on(id) }
  }

  if not @allows(callee, link) { return false }
  prove every _, other in @links { other.caller != callee }
  prove calls_by(@links, callee) == 0
  @loads[link.caller] = @load(link.caller) + 1
  @links[callee] = link
  proof pigeonhole(@links.keys(), id => id, @tree.members.keys())
  true
}

// Whether these calls could all still be made if `unreachable` were the absences, and not just
// some.
pub fn Relay.can_do_without(self, unreachable: [Id]) -> Bool {
  @unreachable.all(id => unreachable.has(id))
    and unreachable.all(id => id != @tree.starter and @load(id) == 0)
}

pub fn Relay.with_absences(self, unreachable: [Id]) -> Relay {
  proved require @can_do_without(unreachable)
  claim identical(result.tree, @tree) and identical(result.links, @links)
  claim result.unreachable == unreachable

  Relay { ..self, unreachable }
}

// Counts the backup call to `callee` as part of the rescue of `head`, if the rules allow it.
pub fn Relay.count_towards(edit self, callee: Id, head: Id) {
  require @links.has(callee)
  claim @has_the_absences_of(old self)
  claim every id: Id { @links.has(id) == (old @links).has(id) }

  link = Link { caller: @links[callee].caller, covering: head }
  if is_entitled(@tree, @unreachable, callee, link) { @links[callee] = link }
}

// The message is never left with someone who isn't picking up, or who offered to make no calls.
pub proof fn callers_are_willing_and_able(relay: Relay, callee: Id) {
  require relay.links.has(callee)

  spec caller = relay.links[callee].caller
  claim caller == relay.tree.starter or not relay.unreachable.has(caller)
  claim relay.tree.members[caller].offered > 0
}

// Relay's claims share their helpers with `allows`, so this says the same without them.
pub proof fn calls_keep_to_the_brief(relay: Relay, callee: Id) {
  require relay.links.has(callee)

  spec link = relay.links[callee]
  spec members = relay.tree.members
  claim any language in members[callee].languages { members[link.caller].languages.has(language) }
  claim match link.covering {
    none => members[callee].caller == link.caller
    some(head) => relay.unreachable.has(head)
      and relay.tree.is_below(callee, head)
      and not relay.tree.is_in_branch(link.caller, head)
  }
}

// An absence changes nothing outside its own branch. So if everyone answers, everyone is phoned.
pub proof fn only_absences_change_calls(relay: Relay) {
  require relay.is_passed_on()
  claim every id, person in relay.tree.members {
    if person.caller is some(caller)
        and every head in relay.unreachable { not relay.tree.is_below(id, head) } {
      relay.links.get(id) == (Link { caller })
    }
  } by {
    only_an_absence_above_changes_a_call(relay, id)
  }
}
