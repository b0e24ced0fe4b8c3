import random
import ./day_helpers { day_without }
import ./example
import ./helpers { ann, bo, cy, di, flo, random_tree, six, volunteer }
import ./member { Member }

fn reopened(members: Members) -> Plan { read(json.encode(Plan { tree: Tree.of(members) })) }

// As if by hand, so its members needn't keep the rules.
fn written(members: Members) -> Text { json.encode(Roster { tree: members }) }

fn complaint(members: Members) -> Text {
  _ = read(written(members)) catch Fault(fault) { return explain(fault) }
  "none"
}

fn with_flo_called(name: Str) -> Members {
  var members = six()
  members[flo].name = name
  members
}

fn alone(starter: Member) -> Members { Map.of([starter], it => (ann, it)) }

test "a file can't repeat a name, however it's typed" {
  expect complaint(with_flo_called("Bo")) == "Two members in that file are called Bo"
  expect complaint(with_flo_called(" ANN ")) == "Two members in that file are called ANN"
  expect complaint(with_flo_called("Bo B")) == "none"
}

test "a file can't leave out a name" {
  expect complaint(with_flo_called(each("", " \t"))) == "A member in that file has no name"
}

test "a starter who is alone in a file still needs a language and some hours" {
  starter = volunteer("Ann", none, 2)
  expect complaint(alone(starter)) == "none"
  expect complaint(alone(Member { ..starter, languages: [] })) == "Ann has no language in that file"
  expect complaint(alone(Member { ..starter, languages: [" "] }))
    == "Ann has no language in that file"
  expect complaint(alone(Member { ..starter, hours: [] })) == "Ann has no hours in that file"
}

test "someone who has a caller is refused by name for having no language or hours" {
  var members = six()
  members[flo].languages = []
  expect complaint(members) == "Flo has no language in that file"
  members[di].hours = []
  expect complaint(members) == "Di has no hours in that file"
}

test "a caller and their callee may spell a language differently" {
  var members = six()
  members[flo].languages = ["english"]
  expect read(written(members)).tree == Tree.of(six())
}

test "a blank language isn't one that two people share" {
  var members = six()
  members[ann].languages = ["English", ""]
  members[bo].languages = ["", "Somali"]
  expect reopened(members) fails Fault.not_a_tree
}

test "a file's languages are respelled, so that a backup who speaks one is found" {
  var members = six()
  members[bo].languages.push(" twi")
  members[cy].languages.push("Twi")
  members[di].languages = ["Twi", "TWI"]
  opened = reopened(members)
  expect opened.tree.members[di].languages == ["twi"]
  expect day_without(opened, [cy]).relay.links[di].caller == bo
}

test "the example and an empty tree come back from a file as they were" {
  saved = each(example.cooperative(), Plan { tree: Tree.empty() })
  expect read(json.encode(saved)) == saved
}

test "any tree that the form made comes back from a file as it was" (seed: u32) {
  var rng = random.new(seed)
  var members = random_tree(edit rng, 10).members
  for id in members.keys() { members[id] = entry.tidy(members, id, members[id]) }
  saved = Plan {
    title: "Elm Street",
    tree: Tree.of(members),
    begins: 1,
    call_length: 7,
    unreachable: [2],
  }

  opened = read(json.encode(saved))
  expect opened == saved and opened.tree.members.keys() == members.keys()
}

test "a file opens however its languages are typed, or else says whose entry is empty" (seed: u32) {
  var rng = random.new(seed)
  tree = random_tree(edit rng, 10)
  var members = copy tree.members
  for id, person in tree.members {
    members[id].languages = person.languages.map(it => match rng.below(3) {
      0 => it.lower_ascii()
      1 => " {it.upper_ascii()} "
      else => it
    })
  }

  expect read(written(members)) == reopened(tree.members)
  for id, person in tree.members {
    var damaged = copy members
    damaged[id].hours = []
    expect complaint(damaged) == "{person.name} has no hours in that file"
    damaged[id] = Member { ..person, languages: [] }
    expect complaint(damaged) == "{person.name} has no language in that file"
  }
}
