import random
import ./helpers { ann, bo, cy, di, ed, flo, random_tree, six, speaker, stretched_tree, volunteer }
import ./member { Member, can_talk }
import ./tree { Members }

// Calls have no times yet, so this lists each as "caller>callee", with the person whom a backup
// stands in for.
fn links(members: Members, unreachable: [Id]) -> List<Text> {
  relay = route(Frozen.of(Tree.of(members)), unreachable, (_, _) => 0)
  relay.links.map((callee, link) => {
    reason = link.covering.map(head => " for {members[head].name}") else ""
    "{members[link.caller].name}>{members[callee].name}{reason}"
  })
}

test "when everyone answers, every call is a regular one" {
  expect links(six(), []) == ["Ann>Bo", "Ann>Cy", "Cy>Di", "Cy>Ed", "Ed>Flo"]
  expect links(Members(), []) == []
}

test "a backup takes over the calls, and the rest of the branch carries on" {
  expect links(six(), [cy]) == ["Ann>Bo", "Ann>Cy", "Bo>Ed for Cy", "Ed>Flo", "Bo>Di for Cy"]
}

test "with one call to spare, a backup phones the larger branch" {
  var members = six()
  members[bo].offered = 1
  members[ed].offered = 5

  // Ed now has the message and calls to spare, but is inside Cy's branch.
  expect links(members, [cy]) == ["Ann>Bo", "Ann>Cy", "Bo>Ed for Cy", "Ed>Flo"]
}

test "the chosen backup goes first, and otherwise the caller who got no answer" {
  var members = six()
  members[ann].offered = 4
  members[bo].offered = 9
  expect links(members, [cy]).has("Ann>Di for Cy")
  members[cy].backup = bo
  expect links(members, [cy]).has("Bo>Di for Cy")
  expect links(members, [cy, bo]).has("Ann>Di for Cy")
}

test "the only speaker of a language is kept for the person who needs them" {
  var members = six()
  members[ann].offered = 3
  members[bo].offered = 1
  members[cy].backup = bo
  for id in [bo, cy] { members[id].languages.push("Somali") }
  members[di].languages = ["Somali"]
  expect links(members, [cy])[2..] == ["Bo>Di for Cy", "Ann>Ed for Cy", "Ed>Flo"]
}

// Each of Cy's three callees has two possible backups, but Ed and Flo have the same two.
test "a backup isn't spent on someone who has another, if that cuts somebody off" {
  var members = Members()
  members[ann] = volunteer("Ann", none, 4)
  members[bo] = speaker("Bo", ann, 1, ["English", "Somali", "Spanish"])
  members[cy] = speaker("Cy", ann, 3, ["English", "Somali", "Spanish"])
  members[di] = speaker("Di", cy, 0, ["Somali"])
  members[ed] = speaker("Ed", cy, 0, ["Spanish"])
  members[flo] = speaker("Flo", cy, 0, ["Spanish"])
  members[7] = speaker("Gus", ann, 1, ["English", "Somali"])
  members[8] = speaker("Hal", ann, 1, ["English", "Spanish"])
  expect links(members, [cy])[4..] == ["Gus>Di for Cy", "Bo>Ed for Cy", "Hal>Flo for Cy"]
}

test "someone's chosen backup isn't used up on another branch" {
  var members = six()
  members[ann].offered = 4
  members[7] = volunteer("Gus", ann, 2)
  members[8] = Member { ..volunteer("Hal", ann, 1), backup: bo }
  members[9] = volunteer("Ivy", 8, 0)
  expect links(members, [cy, 8]).has("Bo>Ivy for Hal")
}

test "a backup spends no call on someone who is known to be unreachable" {
  expect links(six(), [cy, ed])[2..] == ["Bo>Di for Cy", "Di>Flo for Ed"]
}

test "the people below someone who can't be rescued still are" {
  var members = six()
  for id in [cy, flo] { members[id].languages.push("Somali") }
  members[ed].languages = ["Somali"]
  expect links(members, [cy])[2..] == ["Bo>Di for Cy", "Bo>Flo for Cy"]
}

test "an absence harms only its own branch, and breaks no rule" (seed: u32) {
  var rng = random.new(seed)
  tree = random_tree(edit rng, 14)
  unreachable = tree.members.keys().filter(id => id != tree.starter and rng.below(4) == 0)
  relay = route(Frozen.of(tree), unreachable, (_, _) => 0)
  for id, person in tree.members {
    expect relay.links.count((_, link) => link.caller == id) <= person.offered
    if not tree.callers_above(id).any(above => unreachable.has(above)) {
      expect relay.links.get(id)?.caller == person.caller
    }

    link = relay.links.get(id) else continue
    expect person.languages.any(it => tree.members[link.caller].languages.has(it))
    expect not tree.callers_above(link.caller).any(above => above == id or above == link.covering)
  }
}

// Whether some choice of backups, on top of the `busy` ones, gets the message to all of `left`. It
// tries every choice.
fn can_cover(tree: Tree, head: Id, left: [Id], busy: List<Id>) -> Bool {
  callee = left.first() else return true
  tree.members.any((id, person) => {
    load = tree.members.count((_, other) => other.caller == id) + busy.count(other => other == id)
    load < person.offered
      and not tree.is_in_branch(id, head)
      and can_talk(person, tree.members[callee])
      and can_cover(tree, head, left[1..], busy + [id])
  })
}

test "one absence cuts someone off only if no choice of backups reaches everyone" (seed: u32) {
  var rng = random.new(seed)
  for _ in 0..30 {
    tree = stretched_tree(edit rng)
    ids = tree.members.keys()
    for head in ids.filter(id => id != tree.starter) {
      relay = route(Frozen.of(tree), [head], (_, link) => link.caller % 3)
      callees = ids.filter(id => tree.members[id].caller == head)
      expect ids.all(id => id == head or relay.hears(id)) == can_cover(tree, head, callees, [])
    }
  }
}
