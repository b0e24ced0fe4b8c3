// What pasting a list would do to a plan, worked out in full before anything is changed.
import ./example
import ./member { Id, Member, can_talk, share_language }
import ./member_list { Rows }
import ./merging { Roll }
import ./plan { Plan }
import ./tree { Tree }
import ./placing

pub table Detail | label: Str {
  phone          | "number"
  languages      | "languages"
  hours          | "hours"
  offered        | "calls offered"
  caller         | "regular caller"
  backup         | "chosen backup"
}

// Why someone is left out.
pub type Reason =
  | no_language
  | no_language_in_tree
  | no_hours
  | offers_used_up
  | caller_left_out(caller: Text)

pub data LeftOut { id: Id, name: Text, reason: Reason }

// `base` is the tree that the rows are added to, which is empty if the example is being replaced.
pub type Preview {
  pub readonly before: Plan,
  pub readonly base: Tree,
  rows: Rows,
  pub readonly ignored: List<Text>,
  pub readonly left_out: List<LeftOut>,
  pub readonly after: Plan,
}

// Fails with all of the list's problems.
pub fn preview(current: Plan, text: Str) -> Preview {
  base = if current.tree == example.cooperative().tree { afresh(current) } else { current }
  list = member_list.read(text, base.tree.members)
  roll = merging.roll_of(base.tree, list.rows)
  tree = merging.settle(roll, placing.find_callers(roll, base))
  merging.check_nobody_is_lost(base.tree, roll, list.rows, tree)

  left_out = list.rows.keys().filter(id => not tree.members.has(id)).map(id => {
    LeftOut { id, name: list.rows[id].name, reason: why_left_out(roll, tree, id) }
  })

  var after = copy base
  after.change_tree(tree)
  Preview {
    before: current,
    base: base.tree,
    rows: list.rows,
    ignored: list.ignored,
    left_out,
    after,
  }
}

// The times are kept, and so is a name that the coordinator has given.
fn afresh(shown: Plan) -> Plan {
  empty = Plan { tree: Tree.empty(), begins: shown.begins, call_length: shown.call_length }
  if shown.title == example.cooperative().title {
    empty
  } else {
    Plan { ..empty, title: shown.title }
  }
}

fn why_left_out(roll: Roll, tree: Tree, id: Id) -> Reason {
  person = roll.members[id]
  if person.caller is some(caller) { return :caller_left_out(roll.members[caller].name) }
  if tree.members.any((_, other) => can_talk(other, person)) { return :offers_used_up }
  if tree.members.any((_, other) => share_language(other, person)) { return :no_hours }
  is_understood = roll.members.any((other, them) => other != id and share_language(them, person))
  if is_understood { :no_language_in_tree } else { :no_language }
}

pub fn Preview.changes_nothing(self) -> Bool { @after.tree == @before.tree }

pub fn Preview.replaces_example(self) -> Bool { @base != @before.tree }

pub fn Preview.added(self) -> List<Id> {
  @after.tree.members.keys().filter(id => not @base.members.has(id))
}

// Each member who would change, and in what.
pub fn Preview.changes(self) -> List<(Id, Detail)> {
  @base.members.keys().flat_map(id => {
    (was, now) = (@base.members[id], @after.tree.members[id])
    Detail.all.filter(detail => differ(was, now, detail)).map(detail => (id, detail))
  })
}

fn differ(was: Member, now: Member, detail: Detail) -> Bool {
  match detail {
    :phone => was.phone != now.phone
    :languages => was.languages != now.languages
    :hours => was.hours != now.hours
    :offered => was.offered != now.offered
    :caller => was.caller != now.caller
    :backup => was.backup != now.backup
  }
}

// The plan has been changed since the preview was made.
pub type Outdated {}

pub fn Preview.carry_out(self, edit current: Plan) {
  if current != @before { fail Outdated {} }
  current = copy @after
}

pub fn explain(person: LeftOut) -> Text {
  name = person.name
  "{name} is left out, because " + match person.reason {
    :no_language => "nobody shares a language with {name}."
    :no_language_in_tree => "everyone who shares a language with {name} is left out too."
    :no_hours => "nobody in the tree who shares a language with {name} is free at the same time."
    :offers_used_up => "everyone who could phone {name} has used up their offer."
    :caller_left_out(caller) => "their caller, {caller}, is left out."
  }
}
