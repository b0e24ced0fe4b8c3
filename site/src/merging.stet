// Merges a list's rows into a tree. They're all applied before any rule is checked, so their order
// doesn't matter.
import ./edits
import ./hours
import ./list_problems { Fault, Problem, Problems, stop }
import ./member { Id, Member, can_talk }
import ./member_list { Row, Rows }
import ./tree {
  Members, Refusal, Tree, call_count, check_caller, check_load, find_starter, leads_to,
}

// Everyone in the tree or the list, as the rows would have them. Whoever has no caller here, and
// isn't the starter, needs one to be found.
pub data Roll { members: Members, starter: Id }

// Fails if the rows break a rule, even in a branch that may then be left out.
pub fn roll_of(tree: Tree, rows: Rows) -> Roll {
  claim if succeeds { is_roll_of(result, tree, rows) }

  var members = copy tree.members
  for id, row in rows {
    members[id] = updated(tree.members.get(id) else newcomer(row), row)
  }

  starter = if tree.members.is_empty() {
    find_starter(members) else stop(none, :broken_rule(:no_starter))
  } else {
    tree.starter
  }

  if members[starter].caller is not none { stop(rows[starter].line, :broken_rule(:no_starter)) }

  found =
    members.keys().flat_map(id => broken_rules(members, rows, id)).sorted_by(it => it.line else 0)
  if not found.is_empty() { fail Problems { found } }
  Roll { members, starter }
}

pub spec fn is_roll_of(roll: Roll, tree: Tree, rows: Rows) -> Bool {
  (tree.members.is_empty() or roll.starter == tree.starter)
    and roll.members.get(roll.starter) is some(first)
    and first.caller is none
    and every id: Id {
      roll.members.get(id) == match rows.get(id) {
        some(row) => some(updated(tree.members.get(id) else newcomer(row), row))
        none => tree.members.get(id)
      }
    }
}

fn newcomer(row: Row) -> Member { Member { name: row.name, languages: [], offered: 0 } }

fn updated(person: Member, row: Row) -> Member {
  Member {
    ..person,
    phone: row.phone else person.phone,
    languages: row.languages else person.languages,
    hours: row.hours else person.hours,
    offered: row.offered else person.offered,
    caller: if row.caller is none { person.caller } else { row.caller },
  }
}

// A member who has no row can only have been let down by their caller's, or by a new callee's.
fn broken_rules(members: Members, rows: Rows, id: Id) -> List<Problem> {
  person = members[id]
  var found = List<Problem>()
  if person.caller is some(caller) {
    line = rows.get(if rows.has(id) { id } else { caller })?.line
    if rows.get(id)?.caller is not none and leads_to(members, caller, id) {
      found.push(Problem { line, fault: :broken_rule(:circle(person.name)) })
    }

    check_caller(members, person) catch refusal {
      found.push(Problem { line, fault: :broken_rule(refusal) })
    }
  }

  check_load(members, id, person) catch refusal {
    culprit = rows.keys().last_where(other => rows[other].caller == id)
    line = rows.get(if rows.get(id)?.offered is none { culprit else id } else { id })?.line
    found.push(Problem { line, fault: :broken_rule(refusal) })
  }

  found
}

// The tree of everyone who can be joined to the starter. Those who need a caller get the one that's
// proposed, or else the first who can phone them.
pub fn settle(roll: Roll, proposed: Map<Id, Id>) -> Tree {
  claim is_drawn_from(result, roll)
  claim every id, person in roll.members {
    if person.caller is none and not result.members.has(id) {
      not could_be_phoned(result, person.languages, person.hours)
    }
  }

  var callers = copy proposed
  loop {
    settled = joined(roll, callers)
    (callee, caller) = missed_chance(roll, settled) else return settled
    callers[callee] = caller
  }
}

// Everyone in the tree is as the roll has them, but for a caller that was found or a lapsed backup.
pub spec fn is_drawn_from(tree: Tree, roll: Roll) -> Bool {
  every id, now in tree.members {
    roll.members.get(id) is some(person)
      and now == (Member { ..person, caller: now.caller, backup: now.backup })
      and (person.caller is none or now.caller == person.caller)
      and (id != roll.starter or now.caller == person.caller)
      and edits.keeps_backup(tree.members, id, person)
  }
}

// Whether a member who has a call to spare has one of these languages and some of these hours.
pub spec fn could_be_phoned(tree: Tree, languages: [Text], free: [hours.Span]) -> Bool {
  any id, volunteer in tree.members {
    call_count(tree.members, id) < volunteer.offered
      and hours.overlap(volunteer.hours, free)
      and any language in volunteer.languages { languages.has(language) }
  }
}

pub fn joined(roll: Roll, callers: Map<Id, Id>) -> Tree {
  claim is_drawn_from(result, roll)

  var linked = copy roll.members
  for id, caller in callers {
    invariant every other, now in linked {
      roll.members.get(other) is some(person) and is_linked(now, person, other == roll.starter)
    }

    if roll.members[id].caller is none and id != roll.starter { linked[id].caller = caller }
  }

  var members = linked.filter((id, _) => leads_to(linked, id, roll.starter))
  spec kept = members
  prove every id, now in kept { linked.get(id) == now }
  edits.drop_stale_backups(edit members)
  prove every id, _ in members {
    kept.has(id) and edits.keeps_backup(members, id, roll.members[id])
  }

  Tree.of(members) catch _ {
    panic("the rows keep the rules, and so do the callers that are found")
  }
}

spec fn is_linked(now: Member, person: Member, is_starter: Bool) -> Bool {
  now == (Member { ..person, caller: now.caller })
    and ((person.caller is none and not is_starter) or now.caller == person.caller)
}

// Someone who still needs a caller, and a member who could phone them.
fn missed_chance(roll: Roll, tree: Tree) -> (Id, Id)? {
  claim if result is none {
    every id, person in roll.members {
      if person.caller is none and not tree.members.has(id) {
        not could_be_phoned(tree, person.languages, person.hours)
      }
    }
  }

  for id, person in roll.members {
    if person.caller is not none or tree.members.has(id) { continue }
    if first_to_fit(tree, person) is some(caller) { return (id, caller) }
  }

  none
}

fn first_to_fit(tree: Tree, person: Member) -> Id? {
  claim if result is none { not could_be_phoned(tree, person.languages, person.hours) }

  for id, volunteer in tree.members {
    if call_count(tree.members, id) < volunteer.offered and can_talk(volunteer, person) {
      return id
    }
  }

  none
}

// Fails if a member was moved into a newcomer's branch, and that has been left out.
pub fn check_nobody_is_lost(before: Tree, roll: Roll, rows: Rows, after: Tree) {
  claim succeeds == every id, _ in before.members { after.members.has(id) }

  lost = before.members.keys().filter(id => not after.members.has(id))
  if lost.is_empty() { return }

  var found = List<Problem>()
  for id, row in rows {
    if lost.has(id) and row.caller is some(caller) and not lost.has(caller) {
      fault = Fault.member_left_out(before.name(id), roll.members[caller].name)
      found.push(Problem { line: row.line, fault })
    }
  }

  fail Problems { found }
}
