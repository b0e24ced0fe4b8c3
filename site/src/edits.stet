// Changes to a tree. Each one proposes new members, and `Tree.of` accepts or refuses them.
import ./member { Id, Member, can_talk }
import ./tree { Members, Refusal, Tree, call_count, find_starter, leads_to }

pub type Edit =
  | add(Member)
  | update(Id, Member)
  | move(id: Id, caller: Id)
  | make_starter(Id)
  | remove(Id)

pub fn apply(tree: Tree, change: Edit) -> Tree {
  // No edit loses a member but the one who is removed, or changes what anyone else volunteered.
  claim if succeeds {
    every id, person in tree.members {
      match change {
        :remove(other) if other == id => not result.members.has(id)
        :update(other, _) if other == id => result.members.has(id)
        else => is_kept(result.members, id, person)
      }
    }
  }

  var members = copy tree.members
  match change {
    :add(person) => members[next_id(tree)] = person
    :update(id, person) => update(edit members, id, person)
    :move(id, caller) => update(edit members, id, Member { ..find(tree.members, id), caller })
    :make_starter(id) => make_starter(edit members, id, tree.starter)
    :remove(id) => remove(edit members, id)
  }

  Tree.of(members)
}

spec fn is_kept(members: Members, id: Id, person: Member) -> Bool {
  members.get(id) is some(now)
    and now == (Member { ..person, caller: now.caller, backup: now.backup })
}

// The id that the next member to be added will get.
pub fn next_id(tree: Tree) -> Id {
  claim not tree.members.has(result)

  var id = 1
  while tree.members.has(id) { id += 1 }
  id
}

// Another tab may have removed someone who is still on this one's screen.
fn find(members: Members, id: Id) -> Member { members.get(id) else fail Refusal.missing_member }

fn update(edit members: Members, id: Id, person: Member) {
  is_new_backup = find(members, id).backup != person.backup
  members[id] = person
  drop_stale_backups(edit members)

  // If a backup that was only just chosen won't do, the edit should be refused.
  if is_new_backup { members[id].backup = person.backup }
}

// The new starter calls the old one, and everyone else keeps their caller.
fn make_starter(edit members: Members, id: Id, old_starter: Id) {
  if find(members, id).caller is none { return }
  members[id].caller = none
  members[old_starter].caller = id
  drop_stale_backups(edit members)
}

// Only that member goes. The people whom they called get new callers.
fn remove(edit members: Members, id: Id) {
  their_caller = find(members, id).caller
  members.retain((other, _) => other != id)
  if their_caller is none and not members.is_empty() { fail Refusal.no_starter }

  for callee in members.keys() {
    if members[callee].caller != id { continue }
    members[callee].caller = new_caller(members, members[callee], their_caller else continue)
  }

  drop_stale_backups(edit members)
}

// Picks `preferred` if that's allowed, and otherwise whoever has the most calls to spare.
fn new_caller(members: Members, person: Member, preferred: Id) -> Id {
  starter = find_starter(members) else fail Refusal.no_starter
  able = members.keys().filter(id => {
    can_talk(members[id], person)
      and spare_calls(members, id) > 0
      and leads_to(members, id, starter)
  })

  able.min_by(id => (id != preferred, -spare_calls(members, id)))
    else fail Refusal.no_caller_left(person.name)
}

pub fn spare_calls(members: Members, id: Id) -> Int {
  members[id].offered - call_count(members, id)
}

// A chosen backup lapses when they leave, or end up inside the branch that they were to rescue.
fn drop_stale_backups(edit members: Members) {
  claim every id, person in old members { is_kept(members, id, person) }
  claim every id, _ in members { (old members).has(id) }

  for id in members.keys() {
    backup = members[id].backup else continue
    if not members.has(backup) or leads_to(members, backup, id) { members[id].backup = none }
  }
}
