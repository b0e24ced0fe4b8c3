// Sentences that several views share.
import ./member { Id }
import ./tree { Members, Refusal }

// Gives "Ann", "Ann and Bo" or "Ann, Bo and Cy".
fn listed(take items: List<Text>) -> Text {
  last = items.pop() else return ""
  if items.is_empty() { last } else { "{items.join(", ")} and {last}" }
}

pub fn names(members: Members, ids: [Id]) -> Text { listed(ids.map(id => members[id].name)) }

pub fn explain(refusal: Refusal) -> Text {
  match refusal {
    :no_starter => "Someone has to start the calls. Make another member the starter first."
    :second_starter(name) => "Only one person starts the calls, so {name} needs a caller."
    :missing_member => "That member is no longer in the tree."
    :circle(name) => "{name} would never hear, because the calls would go round in a circle."
    :no_language(caller, callee) => "{caller} can’t phone {callee}: they would share no language."
    :no_hours(caller, callee) => "{caller} can’t phone {callee}: their hours would never overlap."
    :too_many_calls(name, offered, needed) =>
      "{name} would have {needed.with_noun("call", "calls")} to make, but offered {offered}."
    :backup_inside(backup, name) => "{backup} is in {name}’s own branch, so can’t be its backup."
    :no_caller_left(name) => "No new caller was found for {name}. Move them to one first."
  }
}

// Says what an edit did. That includes each new caller and lapsed backup, since the coordinator may
// not have asked for those.
pub fn changes(before: Members, after: Members) -> Text {
  var sentences = List<Text>()
  for id, person in before {
    if not after.has(id) { sentences.push("Removed {person.name}.") }
  }

  for id, person in after {
    earlier = before.get(id) else continue
    if person.caller != earlier.caller {
      sentences.push(match person.caller {
        some(caller) => "{after[caller].name} now phones {person.name}."
        none => "{person.name} now starts the calls."
      })
    }

    if person.backup is none and earlier.backup is some(backup) {
      sentences.push("{before[backup].name} is no longer {person.name}’s backup.")
    }
  }

  sentences.join(" ")
}

pub fn first_name(name: Str) -> Str { name.cut(' ').0 }

pub fn initials(name: Str) -> Text {
  var letters = ""
  for word in name.split(' ') {
    for letter in word.chars {
      if letters.char_count() < 2 { letters.push_char(letter) }
      break
    }
  }

  letters
}

expect initials("Émile  de la Tour") == "Éd"
