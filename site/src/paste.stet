// What pasting a list would do to a plan, worked out in full before anything is changed.
import ./example
import ./hours
import ./member { Id, Member, can_talk, share_language }
import ./member_list { LongRow, Row, Rows }
import ./merging { Roll }
import ./plan { Plan }
import ./tree { Tree }
import ./placing

pub table Detail | label: Str {
  phone          | "number"
  languages      | "languages"
  hours          | "hours"
  offered        | "calls offered"
  caller         | "regular caller"
  backup         | "chosen backup"
}

// Why someone is left out.
pub type Reason =
  | no_language
  | no_language_in_tree
  | no_hours
  | offers_used_up
  | caller_left_out(caller: Text)

pub data LeftOut { id: Id, name: Text, reason: Reason }

// `base` is the tree that the rows are added to, which is empty if the example is being replaced.
pub type Preview {
  pub readonly before: Plan,
  pub readonly base: Tree,
  rows: Rows,
  pub readonly ignored: List<Text>,
  pub readonly long_rows: List<LongRow>,
  pub readonly left_out: List<LeftOut>,
  pub readonly after: Plan,
}
  // No member is removed, or changed except as their row says or by a lapsed backup.
  claim every id, was in @base.members { changes_as_written(@after.tree, @rows, id, was) }
  // Everyone else is as their row says, with no number, any time and no calls where it's silent.
  claim every id, now in @after.tree.members {
    @base.members.has(id)
      or (@rows.get(id) is some(row)
        and now.name == row.name
        and now.backup is none
        and is_as_written(now, row, Member {
          name: "",
          phone: "",
          languages: [],
          hours: [hours.all_day],
          offered: 0,
        }))
  }
  // Each row is in the tree or is named as left out, and never both.
  claim every id, row in @rows {
    @after.tree.members.has(id) or any it in @left_out { it.id == id and it.name == row.name }
  }
  claim every it in @left_out { not @after.tree.members.has(it.id) }
  // Nobody who needs a caller is left out while someone in the tree could still phone them.
  claim every id, row in @rows {
    if row.caller is none and not @after.tree.members.has(id) {
      not merging.could_be_phoned(
        @after.tree,
        row.languages else [],
        row.hours else [hours.all_day],
      )
    }
  }

spec fn changes_as_written(after: Tree, rows: Rows, id: Id, was: Member) -> Bool {
  after.members.get(id) is some(now)
    and now.name == was.name
    and is_as_written(now, rows.get(id) else Row { line: 0, name: was.name }, was)
    and (now.caller == was.caller or rows.get(id)?.caller is not none)
    and (now.backup == was.backup
      or (now.backup is none and was.backup is some(it) and after.is_in_branch(it, id)))
}

// Whether someone has each detail that the row gives, and the others as `otherwise` has them.
spec fn is_as_written(person: Member, row: Row, otherwise: Member) -> Bool {
  person.phone == (row.phone else otherwise.phone)
    and person.languages == (row.languages else otherwise.languages)
    and person.hours == (row.hours else otherwise.hours)
    and person.offered == (row.offered else otherwise.offered)
    and (row.caller is none or person.caller == row.caller)
}

// Fails with all of the list's problems.
pub fn preview(current: Plan, text: Str) -> Preview {
  claim if succeeds { identical(result.before, current) }

  // Only the example is ever replaced. Any other plan keeps its name, its times and its marks.
  claim if succeeds and current.tree != example.cooperative().tree {
    identical(result.base, current.tree)
      and identical(result.after, Plan {
        ..current,
        tree: result.after.tree,
        unreachable: result.after.unreachable,
      })
      and every id: Id {
        result.after.unreachable.has(id)
          == (current.unreachable.has(id)
            and current.tree.members.has(id)
            and id != current.tree.starter)
      }
  }

  base = if current.tree == example.cooperative().tree { afresh(current) } else { current }
  list = member_list.read(text, base.tree.members)
  roll = merging.roll_of(base.tree, list.rows)
  tree = merging.settle(roll, placing.find_callers(roll, base))
  merging.check_nobody_is_lost(base.tree, roll, list.rows, tree)

  proof members_change_as_written(base.tree, list.rows, roll, tree)
  prove base.tree.members.is_empty() or tree.members.has(base.tree.starter)
  prove base.tree.members.is_empty() or tree.members[base.tree.starter].caller is none
  prove base.tree.members.is_empty() or tree.starter == base.tree.starter
  var after = copy base
  after.change_tree(tree)
  Preview {
    before: current,
    base: base.tree,
    rows: list.rows,
    ignored: list.ignored,
    long_rows: list.long_rows,
    left_out: left_out_of(tree, roll, list.rows),
    after,
  }
}

proof fn members_change_as_written(base: Tree, rows: Rows, roll: Roll, after: Tree) {
  require merging.is_roll_of(roll, base, rows) and merging.is_drawn_from(after, roll)
  require every id, _ in base.members { after.members.has(id) }
  claim every id, was in base.members { changes_as_written(after, rows, id, was) }
}

// The times are kept, and so is a name that the coordinator has given.
fn afresh(shown: Plan) -> Plan {
  empty = Plan { tree: Tree.empty(), begins: shown.begins, call_length: shown.call_length }
  if shown.title == example.cooperative().title {
    empty
  } else {
    Plan { ..empty, title: shown.title }
  }
}

fn left_out_of(tree: Tree, roll: Roll, rows: Rows) -> List<LeftOut> {
  claim every it in result { not tree.members.has(it.id) }
  claim every id, row in rows {
    tree.members.has(id) or any it in result { it.id == id and it.name == row.name }
  }

  var left_out = List<LeftOut>()
  for id, row in rows {
    invariant every other, earlier in rows {
      _rest.has(other)
        or tree.members.has(other)
        or any it in left_out { it.id == other and it.name == earlier.name }
    }

    if not tree.members.has(id) {
      left_out.push(LeftOut { id, name: row.name, reason: why_left_out(roll, tree, id) })
    }
  }

  left_out
}

fn why_left_out(roll: Roll, tree: Tree, id: Id) -> Reason {
  person = roll.members[id]
  if person.caller is some(caller) { return :caller_left_out(roll.members[caller].name) }
  if tree.members.any((_, other) => can_talk(other, person)) { return :offers_used_up }
  if tree.members.any((_, other) => share_language(other, person)) { return :no_hours }
  is_understood = roll.members.any((other, them) => other != id and share_language(them, person))
  if is_understood { :no_language_in_tree } else { :no_language }
}

pub fn Preview.changes_nothing(self) -> Bool { @after.tree == @base }

pub fn Preview.replaces_example(self) -> Bool { @base != @before.tree }

pub fn Preview.added(self) -> List<Id> {
  claim every id: Id {
    result.has(id) == (@after.tree.members.has(id) and not @base.members.has(id))
  }

  @after.tree.members.keys().filter(id => not @base.members.has(id))
}

// Each member who would change, and in what.
pub fn Preview.changes(self) -> List<(Id, Detail)> {
  claim every id, was in @base.members {
    every detail: Detail {
      result.has((id, detail)) == differ(was, @after.tree.members[id], detail)
    }
  }

  var changes = List<(Id, Detail)>()
  for id, was in @base.members {
    invariant every other: Id, detail: Detail {
      changes.has((other, detail))
        == (@base.members.get(other) is some(it)
          and not _rest.has(other)
          and differ(it, @after.tree.members[other], detail))
    }

    now = @after.tree.members[id]
    changes += Detail.all.filter(detail => differ(was, now, detail)).map(detail => (id, detail))
  }

  changes
}

fn differ(was: Member, now: Member, detail: Detail) -> Bool {
  match detail {
    :phone => was.phone != now.phone
    :languages => was.languages != now.languages
    :hours => was.hours != now.hours
    :offered => was.offered != now.offered
    :caller => was.caller != now.caller
    :backup => was.backup != now.backup
  }
}

// There's no way for a member to change that isn't one of the details.
pub proof fn details_cover_a_member(was: Member, now: Member) {
  require was.name == now.name
  claim (was == now) == every detail: Detail { not differ(was, now, detail) }
}

// The plan has been changed since the preview was made.
pub type Outdated {}

pub fn Preview.carry_out(self, edit current: Plan) {
  claim succeeds == (old current == @before)
  claim identical(current, if succeeds { @after } else { old current })

  if current != @before { fail Outdated {} }
  current = copy @after
}

pub fn explain(person: LeftOut) -> Text {
  name = person.name
  "{name} is left out, because " + match person.reason {
    :no_language => "nobody shares a language with {name}."
    :no_language_in_tree => "everyone who shares a language with {name} is left out too."
    :no_hours => "nobody in the tree who shares a language with {name} is free at the same time."
    :offers_used_up => "everyone who could phone {name} has used up their offer."
    :caller_left_out(caller) => "their caller, {caller}, is left out."
  }
}
