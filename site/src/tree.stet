// Who regularly calls whom. The only way to get a Tree with people in it is `Tree.of`, so every
// edit, saved copy and opened file is held to the same rules.
import ./hours
import ./member { Id, Member, can_talk, share_language }

part proofs/tree

pub type Members = Map<Id, Member>

pub type Tree { pub readonly members: Members, pub readonly starter: Id }
  // Everyone has one regular caller, apart from the starter, and following callers leads there.
  claim @members.is_empty() or @members.has(@starter)
  claim every id, person in @members { (person.caller is none) == (id == @starter) }
  claim every id, _ in @members { leads_to(@members, id, @starter) }
  // That caller is a member, with whom they share a language and some hours.
  claim every _, person in @members { has_fitting_caller(@members, person) }
  // Nobody has more calls than they offered.
  claim every id, person in @members { call_count(@members, id) <= person.offered }
  // A backup is a member from outside the branch.
  claim every id, person in @members { has_outside_backup(@members, id, person) }

fn has_fitting_caller(members: Members, person: Member) -> Bool {
  id = person.caller else return true
  members.get(id) is some(caller) and can_talk(caller, person)
}

fn has_outside_backup(members: Members, id: Id, person: Member) -> Bool {
  backup = person.backup else return true
  members.has(backup) and not leads_to(members, backup, id)
}

pub fn call_count(members: Members, id: Id) -> Size {
  members.count((_, person) => person.caller == id)
}

// What's left of someone's offer after their regular calls.
pub fn spare_calls(members: Members, id: Id) -> Int {
  members[id].offered - call_count(members, id)
}

// Whether following callers leads from `id` to `head`.
pub fn leads_to(members: Members, id: Id, head: Id) -> Bool {
  is_within(members, id, head, members.size)
}

// The steps are limited because members that haven't been checked yet may form a circle.
fn is_within(members: Members, id: Id, head: Id, steps: Size) -> Bool {
  if id == head { return true }
  if steps == 0 { return false }
  person = members.get(id) else return false
  caller = person.caller else return false
  is_within(members, caller, head, steps - 1)
}

// Each case holds the names of the people that it's about, with the caller's first.
pub type Refusal =
  | no_starter
  | second_starter(name: Text)
  | missing_member
  | circle(name: Text)
  | no_language(caller: Text, callee: Text)
  | no_hours(caller: Text, callee: Text)
  | too_many_calls(name: Text, offered: Size, needed: Size)
  | backup_inside(backup: Text, name: Text)
  | no_caller_left(name: Text)

pub fn Tree.empty() -> Tree { Tree { members: Map(), starter: 0 } }

pub fn Tree.of(take members: Members) -> Tree {
  claim if succeeds { identical(result.members, members) }

  // Nothing that keeps the rules is refused.
  claim every tree: Tree {
    if identical(tree.members, members) { succeeds }
  }

  if members.is_empty() { return Tree { members, starter: 0 } }
  starter = find_starter(members) else fail Refusal.no_starter
  for id, person in members {
    check_place(members, starter, id, person)
    check_caller(members, person)
    check_load(members, id, person)
    check_backup(members, id, person)
  }

  Tree { members, starter }
}

pub fn find_starter(members: Members) -> Id? {
  claim if result is some(id) { members.has(id) and members[id].caller is none }
  claim if result is none {
    every _, person in members { person.caller is not none }
  }

  for id, person in members {
    if person.caller is none { return id }
  }

  none
}

fn check_place(members: Members, starter: Id, id: Id, person: Member) {
  if person.caller is none and id != starter { fail Refusal.second_starter(person.name) }
  if person.caller is some(caller) and not members.has(caller) { fail Refusal.missing_member }
  if not leads_to(members, id, starter) { fail Refusal.circle(person.name) }
}

pub fn check_caller(members: Members, person: Member) {
  claim succeeds == has_fitting_caller(members, person)

  caller = members.get(person.caller else return) else fail Refusal.missing_member
  if not share_language(caller, person) { fail Refusal.no_language(caller.name, person.name) }
  if not hours.overlap(caller.hours, person.hours) {
    fail Refusal.no_hours(caller.name, person.name)
  }
}

pub fn check_load(members: Members, id: Id, person: Member) {
  needed = call_count(members, id)
  if needed > person.offered {
    fail Refusal.too_many_calls(person.name, person.offered, needed)
  }
}

fn check_backup(members: Members, id: Id, person: Member) {
  claim succeeds == has_outside_backup(members, id, person)

  backup = person.backup else return
  if not members.has(backup) { fail Refusal.missing_member }
  if leads_to(members, backup, id) {
    fail Refusal.backup_inside(members[backup].name, person.name)
  }
}

pub fn Tree.name(self, id: Id) -> Str { @members[id].name }

// Someone's branch is themselves, and everyone who regularly hears through them.
pub fn Tree.is_in_branch(self, id: Id, head: Id) -> Bool { leads_to(@members, id, head) }

pub spec fn Tree.is_below(self, id: Id, head: Id) -> Bool { id != head and @is_in_branch(id, head) }

pub fn Tree.branch_size(self, head: Id) -> Size {
  @members.count((id, _) => @is_in_branch(id, head))
}

// Someone's caller, their caller's caller, and so on up to the starter.
pub fn Tree.callers_above(self, id: Id) -> List<Id> {
  claim never panics
  claim terminates
  claim result.size == @depth(id)
  claim every other: Id { result.has(other) == @is_below(id, other) }
  claim every far in 0..result.size {
    every near in 0..far { @is_below(result[near], result[far]) }
  }

  var above = List<Id>(), current = id
  while @members.get(current)?.caller is some(caller) {
    decreases @depth(current)

    // `above` has everyone from the caller of `id` up to `current`, in that order.
    invariant @is_in_branch(id, current) and above.size + @depth(current) == @depth(id)
    invariant every other: Id {
      @is_below(id, other) == (above.has(other) or @is_below(current, other))
    }

    invariant every other in above { @is_in_branch(other, current) }
    invariant every far in 0..above.size {
      every near in 0..far { @is_below(above[near], above[far]) }
    }

    proof branches_nest(self)
    proof callers_are_one_step_up(self, current)
    proof below_means_in_the_callers_branch(self, current)
    above.push(caller)
    current = caller
  }

  // The starter is below nobody.
  proof below_means_in_the_callers_branch(self, current)
  above
}

// How many regular calls lie between two members.
pub fn Tree.distance(self, first: Id, second: Id) -> Int {
  (one, other) = ([first] + @callers_above(first), [second] + @callers_above(second))
  one.size + other.size - 2 * one.count(id => other.has(id))
}

// Each member's regular callees, in the order that they joined.
pub fn Tree.call_lists(self) -> Map<Id, List<Id>> {
  claim @has_call_lists(result)

  var lists = Map.of(@members.keys(), id => (id, List<Id>()))
  for id, person in @members {
    invariant every caller, _ in @members { lists.has(caller) }
    invariant every caller, list in lists {
      every other: Id {
        list.has(other) == (@members.get(other)?.caller == caller and not _rest.has(other))
      }
    }

    invariant every _, list in lists { list.all_distinct(it => it) }

    if person.caller is some(caller) { lists[caller].push(id) }
  }

  lists
}

pub spec fn Tree.has_call_lists(self, lists: Map<Id, List<Id>>) -> Bool {
  every caller, _ in @members {
    lists.get(caller) is some(list) and @is_call_list(caller, list)
  }
}

// Whether `list` has each of someone's regular callees once, and nobody else.
pub spec fn Tree.is_call_list(self, caller: Id, list: [Id]) -> Bool {
  list.all_distinct(id => id)
    and every id: Id { list.has(id) == (@members.get(id)?.caller == caller) }
}

pub Tree is StandIn {
  rejection = "breaks a rule of the phone tree"

  fn stand_in(self) -> Members { @members }

  fn from_stand_in(take members: Members) -> Tree? {
    Tree.of(members) catch _ { return none }
  }
}

// Tree's claims share their helpers with its check, so this says the same without them.
pub proof fn trees_keep_to_the_brief(tree: Tree, id: Id) {
  require tree.members.has(id)

  spec person = tree.members[id]
  claim id == tree.starter
    or (person.caller is some(caller)
      and any language in person.languages { tree.members[caller].languages.has(language) })
  claim tree.members.count((_, other) => other.caller == id) <= person.offered
  claim if person.backup is some(backup) { not tree.is_in_branch(backup, id) }
}

// Limiting the steps loses nobody: whoever is below `head`, however far, is in that branch.
pub proof fn branches_are_whole(tree: Tree, id: Id, head: Id, steps: Size) {
  require tree.members.has(id) and is_within(tree.members, id, head, steps)
  claim tree.is_in_branch(id, head)

  is_passed_on_the_way_up(tree, id, head, steps, tree.members.size)
}
