import json
import random
import ./day_helpers { plan_of }
import ./helpers { random_tree }
import ./hours
import ./list_helpers { as_list }
import ./paste
import ./plan_file

const spaces: List<Text> = [" ", "\u{a0}", "\u{2003}", "\u{2009}", "\u{202f}", "\u{3000}"]

fn respaced(edit rng: random.Rng, text: Str) -> Text {
  text.replace(" ", List.filled_by(1 + rng.below(3), _ => spaces[rng.below(spaces.size)]).join(""))
}

fn respaced_member(edit rng: random.Rng, person: Member) -> Member {
  Member {
    ..person,
    name: respaced(edit rng, person.name),
    languages: person.languages.map(it => respaced(edit rng, it)),
  }
}

test "the form, a paste and a file know a name or a language, however it's spaced" (seed: u32) {
  var rng = random.new(seed)
  var members = random_tree(edit rng, 6).members
  for id in members.keys() {
    members[id].languages = Set.of(members[id].languages).map(it => "Old High {it}")

    // A list has just one way to say "any time".
    if members[id].hours.any(span => span.from == span.until) {
      members[id].hours = [hours.all_day]
    }
  }

  before = plan_of(members)
  typed: Members = Map.of(members.keys(), id => (id, respaced_member(edit rng, members[id])))
  for id, person in typed {
    expect tidy(members, none, person) fails Problem.name_taken
    expect tidy(members, id, person).languages == members[id].languages
  }

  pasted =
    paste.preview(before, as_list(members.values().map(it => respaced_member(edit rng, it)), typed))
  expect pasted.changes_nothing() and pasted.left_out.is_empty()

  file = json.encode(before)
  for id, person in members {
    if id == 1 { continue }
    expect plan_file.read(
      file.replace(person.name, typed[1].name)
    ) fails plan_file.Fault.bad_member(_, :name_taken)
  }

  // Each language in the file is spaced afresh.
  parts = file.split_text("Old High ").list()
  written = parts[0] + parts[1..].map(rest => respaced(edit rng, "Old High ") + rest).join("")
  opened = plan_file.read(written).tree.members
  expect Set.of(opened.values().flat_map(it => it.languages)).size
    == Set.of(members.values().flat_map(it => it.languages)).size
}

test "a space still tells two names apart" {
  expect not is_same("Di Lee", each("DiLee", "Dil ee", "Di L ee"))
}
