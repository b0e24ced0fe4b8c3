// Merges a list's rows into a tree. They're all applied before any rule is checked, so their order
// doesn't matter.
import ./edits
import ./member { Id, Member, can_talk }
import ./member_list { Problem, Problems, Row, Rows, stop }
import ./tree {
  Members, Refusal, Tree, call_count, check_caller, check_load, find_starter, leads_to,
}

// Everyone in the tree or the list, as the rows would have them. Whoever has no caller here, and
// isn't the starter, needs one to be found.
pub data Roll { members: Members, starter: Id }

// Fails if the rows break a rule, even in a branch that may then be left out.
pub fn roll_of(tree: Tree, rows: Rows) -> Roll {
  var members = copy tree.members
  for id, row in rows {
    members[id] = updated(tree.members.get(id) else newcomer(row), row)
  }

  starter = if tree.members.is_empty() {
    find_starter(members) else stop(none, :broken_rule(:no_starter))
  } else {
    tree.starter
  }

  if members[starter].caller is not none { stop(rows[starter].line, :broken_rule(:no_starter)) }

  found =
    members.keys().flat_map(id => broken_rules(members, rows, id)).sorted_by(it => it.line else 0)
  if not found.is_empty() { fail Problems { found } }
  Roll { members, starter }
}

fn newcomer(row: Row) -> Member { Member { name: row.name, languages: [], offered: 0 } }

fn updated(person: Member, row: Row) -> Member {
  Member {
    ..person,
    phone: row.phone else person.phone,
    languages: row.languages else person.languages,
    hours: row.hours else person.hours,
    offered: row.offered else person.offered,
    caller: if row.caller is none { person.caller } else { row.caller },
  }
}

// A member who has no row can only have been let down by their caller's, or by a new callee's.
fn broken_rules(members: Members, rows: Rows, id: Id) -> List<Problem> {
  person = members[id]
  var found = List<Problem>()
  if person.caller is some(caller) {
    line = rows.get(if rows.has(id) { id } else { caller })?.line
    if rows.get(id)?.caller is not none and leads_to(members, caller, id) {
      found.push(Problem { line, fault: :broken_rule(:circle(person.name)) })
    }

    check_caller(members, person) catch refusal {
      found.push(Problem { line, fault: :broken_rule(refusal) })
    }
  }

  check_load(members, id, person) catch refusal {
    culprit = rows.keys().last_where(other => rows[other].caller == id)
    line = rows.get(if rows.get(id)?.offered is none { culprit else id } else { id })?.line
    found.push(Problem { line, fault: :broken_rule(refusal) })
  }

  found
}

// The tree of everyone who can be joined to the starter. Those who need a caller get the one that's
// proposed, or else the first who can phone them.
pub fn settle(roll: Roll, proposed: Map<Id, Id>) -> Tree {
  var callers = copy proposed
  loop {
    settled = joined(roll, callers)
    (callee, caller) = missed_chance(roll, settled) else return settled
    callers[callee] = caller
  }
}

pub fn joined(roll: Roll, callers: Map<Id, Id>) -> Tree {
  var linked = copy roll.members
  for id, caller in callers {
    if roll.members[id].caller is none { linked[id].caller = caller }
  }

  var members = linked.filter((id, _) => leads_to(linked, id, roll.starter))
  edits.drop_stale_backups(edit members)
  Tree.of(members) catch _ {
    panic("the rows keep the rules, and so do the callers that are found")
  }
}

// Someone who still needs a caller, and a member who could phone them.
fn missed_chance(roll: Roll, tree: Tree) -> (Id, Id)? {
  for caller, volunteer in tree.members {
    if call_count(tree.members, caller) >= volunteer.offered { continue }
    for id, person in roll.members {
      if person.caller is none and not tree.members.has(id) and can_talk(volunteer, person) {
        return (id, caller)
      }
    }
  }

  none
}

// Fails if a member was moved into a newcomer's branch, and that has been left out.
pub fn check_nobody_is_lost(before: Tree, roll: Roll, rows: Rows, after: Tree) {
  lost = before.members.keys().filter(id => not after.members.has(id))
  if lost.is_empty() { return }

  var found = List<Problem>()
  for id, row in rows {
    if lost.has(id) and row.caller is some(caller) and not lost.has(caller) {
      fault = member_list.Fault.member_left_out(before.name(id), roll.members[caller].name)
      found.push(Problem { line: row.line, fault })
    }
  }

  fail Problems { found }
}
