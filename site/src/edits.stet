// Changes to a tree. Each one proposes new members, and `Tree.of` accepts or refuses them.
import ./matching
import ./member { Id, Member, can_talk }
import ./tree {
  Members, Refusal, Tree, call_count, find_starter, have_same_callers, leads_to,
  same_callers_same_branches, spare_calls,
}

pub type Edit =
  | add(Member)
  | update(Id, Member)
  | move(id: Id, caller: Id)
  | make_starter(Id)
  | remove(Id)

pub fn apply(tree: Tree, change: Edit) -> Tree {
  // No edit loses a member but the one who is removed, or changes what anyone else volunteered.
  claim if succeeds {
    every id, person in tree.members {
      match change {
        :remove(other) if other == id => not result.members.has(id)
        :update(other, _) if other == id => result.members.has(id)
        else => is_kept(result.members, id, person)
      }
    }
  }

  var members = copy tree.members
  match change {
    :add(person) => members[next_id(tree)] = person
    :update(id, person) => update(edit members, id, person)
    :move(id, caller) => update(edit members, id, Member { ..find(tree.members, id), caller })
    :make_starter(id) => make_starter(edit members, id, tree.starter)
    :remove(id) => remove(edit members, id)
  }

  Tree.of(members)
}

spec fn is_kept(members: Members, id: Id, person: Member) -> Bool {
  members.get(id) is some(now)
    and now == (Member { ..person, caller: now.caller, backup: now.backup })
}

// The id that the next member to be added will get.
pub fn next_id(tree: Tree) -> Id {
  claim not tree.members.has(result)

  var id = 1
  while tree.members.has(id) { id += 1 }
  id
}

// Another tab may have removed someone who is still on this one's screen.
fn find(members: Members, id: Id) -> Member { members.get(id) else fail Refusal.missing_member }

fn update(edit members: Members, id: Id, person: Member) {
  is_new_backup = find(members, id).backup != person.backup
  members[id] = person
  drop_stale_backups(edit members)

  // If a backup that was only just chosen won't do, the edit should be refused.
  if is_new_backup { members[id].backup = person.backup }
}

// The new starter calls the old one, and everyone else keeps their caller.
fn make_starter(edit members: Members, id: Id, old_starter: Id) {
  if find(members, id).caller is none { return }
  members[id].caller = none
  members[old_starter].caller = id
  drop_stale_backups(edit members)
}

// Only that member goes. The people whom they called, their orphans, get new callers.
fn remove(edit members: Members, id: Id) {
  their_caller = find(members, id).caller
  members.retain((other, _) => other != id)
  if their_caller is none and not members.is_empty() { fail Refusal.no_starter }

  orphans = members.keys().filter(other => members[other].caller == id)
  var dead_ends = 0
  found = new_callers(members, orphans, their_caller, edit dead_ends)
    else fail Refusal.no_caller_left(hardest_to_place(members, orphans))
  for orphan, caller in found { members[orphan].caller = caller }
  drop_stale_backups(edit members)
}

// Orphans may phone each other, so there's no quick way to be sure that they can't all be placed.
const most_dead_ends = 200

// Joins the orphans to the tree one at a time, and goes back on a choice that leaves one out. Each
// goes to `preferred` if they can, and otherwise to whoever has the most calls to spare.
fn new_callers(
  members: Members,
  orphans: [Id],
  preferred: Id?,
  edit dead_ends: Int,
) -> Map<Id, Id>? {
  if orphans.is_empty() { return Map() }
  starter = find_starter(members) else panic("the starter is the last to go")
  choices = Map.of(orphans, id => (id, possible_callers(members, id)))
  spare = Map.of(members.keys(), id => (id, spare_calls(members, id)))
  if matching.goes_round(choices, spare) {
    for orphan, callers in choices {
      joined = callers.filter(id => leads_to(members, id, starter))
      for caller in joined.sorted_by(id => (id != preferred, -spare[id])) {
        var tried = copy members
        tried[orphan].caller = caller
        rest = orphans.filter(id => id != orphan)
        if new_callers(tried, rest, preferred, edit dead_ends) is some(others) {
          var found = others
          found[orphan] = caller
          return found
        }

        if dead_ends >= most_dead_ends { return none }
      }
    }
  }

  dead_ends += 1
  none
}

fn possible_callers(members: Members, callee: Id) -> List<Id> {
  members.keys().filter(id => {
    can_talk(members[id], members[callee])
      and spare_calls(members, id) > 0
      and not leads_to(members, id, callee)
  })
}

fn hardest_to_place(members: Members, orphans: [Id]) -> Text {
  id = orphans.min_by(it => possible_callers(members, it).size) else panic("an orphan was left out")
  members[id].name
}

// Whether someone has the backup that they had, or else has none because that one has lapsed.
pub spec fn keeps_backup(members: Members, id: Id, earlier: Member) -> Bool {
  members.get(id) is some(now)
    and (now.backup == earlier.backup
      or (now.backup is none
        and earlier.backup is some(backup)
        and (not members.has(backup) or leads_to(members, backup, id))))
}

// A chosen backup lapses when they leave, or end up inside the branch that they were to rescue.
pub fn drop_stale_backups(edit members: Members) {
  claim every id, person in old members { is_kept(members, id, person) }
  claim every id, _ in members { (old members).has(id) }
  claim have_same_callers(members, old members)
  claim every id, person in old members { keeps_backup(members, id, person) }

  for id in members.keys() {
    invariant have_same_callers(members, old members)
    invariant every other, person in old members {
      members[other].backup == person.backup
        or (members[other].backup is none
          and person.backup is some(it)
          and (not members.has(it) or leads_to(old members, it, other)))
    }

    proof same_callers_same_branches(members, old members)
    backup = members[id].backup else continue
    if not members.has(backup) or leads_to(members, backup, id) { members[id].backup = none }
  }

  proof same_callers_same_branches(members, old members)
}
