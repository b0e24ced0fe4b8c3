// Reads a plan from a file, which may have been written by hand. The form's checks are made here
// and not by Tree, so that a tree which a browser has saved already is never lost to them.
import json { Json }
import unicode
import ./entry { Problem, is_filled_in, is_same }
import ./plan { Plan }
import ./tree { Members, Tree }

pub type Fault = not_a_tree | bad_member(name: Text, problem: Problem)

// A file's members, as they were written.
data Roster { tree: Members }

Roster is Json

pub fn read(text: Str) -> Plan {
  claim if succeeds { would_pass_the_form(result.tree.members) }

  // The tree's rules compare spellings, so the members are tidied before they're made into one.
  roster = json.try_decode<Roster>(text) else fail Fault.not_a_tree
  members = tidy_all(roster.tree)
  checked = Tree.of(members) catch _ { fail Fault.not_a_tree }
  Plan { ..(without_members(text) else fail Fault.not_a_tree), tree: checked }
}

// The rest of the plan that a file holds.
fn without_members(text: Str) -> Plan? {
  var fields = try json.Tree.read_json(text)
  if not fields.put("tree", :list([])) { return none }
  json.try_decode<Plan>(fields.json())
}

// Everyone has a language, some hours and a name of their own. A card knows people by name alone.
spec fn would_pass_the_form(members: Members) -> Bool {
  every id, person in members {
    is_filled_in(person) and every other_id, other in members {
      other_id == id or not is_same(other.name, person.name)
    }
  }
}

// Takes the members as if they had been typed in one after another.
fn tidy_all(members: Members) -> Members {
  claim if succeeds { would_pass_the_form(result) }

  var tidied = Members()
  for id, person in members {
    tidied[id] = entry.tidy(tidied, id, person) catch problem {
      fail Fault.bad_member(unicode.trim(person.name), problem)
    }
  }

  tidied
}

pub fn explain(fault: Fault) -> Text {
  match fault {
    :not_a_tree => "That file isn’t a phone tree that keeps the rules"
    :bad_member(_, :no_name) => "A member in that file has no name"
    :bad_member(name, :name_taken) => "Two members in that file are called {name}"
    :bad_member(name, :no_language) => "{name} has no language in that file"
    :bad_member(name, :no_hours) => "{name} has no hours in that file"
  }
}
