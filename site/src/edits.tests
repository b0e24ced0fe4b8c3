import random
import ./helpers { ann, bo, cy, di, ed, flo, random_tree, six, speaker, stretched_tree, volunteer }

fn callers(tree: Tree) -> List<Id?> { tree.members.values().map(person => person.caller) }

test "a move takes the whole branch along" {
  moved = apply(Tree.of(six()), :move(ed, bo))
  expect callers(moved) == [none, ann, ann, cy, bo, ed]
  expect apply(moved, :move(bo, ed)) fails :circle("Bo")
}

test "a backup who is moved into the branch stops being its backup" {
  var members = six()
  members[cy].backup = bo
  members[ed].backup = bo
  moved = apply(Tree.of(members), :move(bo, di))
  expect moved.members[cy].backup is none and moved.members[ed].backup == bo
}

test "choosing a backup from inside the branch is refused" {
  tree = Tree.of(six())
  expect apply(tree, :update(cy, Member { ..tree.members[cy], backup: di })) fails :backup_inside(
    "Di",
    "Cy",
  )
}

test "a removed member's calls go to their own caller first, and then to anyone with room" {
  smaller = apply(Tree.of(six()), :remove(cy))
  expect smaller.members.keys() == [ann, bo, di, ed, flo]
  expect callers(smaller) == [none, ann, ann, bo, ed]
}

test "a member stays if nobody else could call one of their people" {
  var members = six()
  members[ed].languages.push("Somali")
  members[flo].languages = ["Somali"]
  expect apply(Tree.of(members), :remove(ed)) fails :no_caller_left("Flo")
}

test "a removed member's callee can go to someone who was phoned by that member too" {
  var members = six()
  members[bo].offered = 0
  members[di].offered = 0
  members[ed].offered = 2
  expect callers(apply(Tree.of(members), :remove(cy))) == [none, ann, ed, ann, ed]
}

test "a removed member's first callee doesn't take the only caller whom a later one could have" {
  var members = six()
  members[di].offered = 0
  for id in [ann, cy, flo] { members[id].languages.push("Somali") }
  members[ed].languages = ["Somali"]
  expect callers(apply(Tree.of(members), :remove(cy))) == [none, ann, bo, ann, ed]
}

// Bo has one call for two pairs, and each pair could only go on to phone each other.
test "a removal that can't work is refused without trying every caller for everyone else" {
  var members = six()
  for id in [bo, cy] { members[id].languages += ["Somali", "Twi"] }
  members[ann].offered = 60
  members[bo].offered = 1
  members[cy].offered = 20
  for id in 7..40 {
    members[id] = volunteer("Extra {id}", if id < 13 { cy } else { ann }, 2)
  }

  for id in 40..44 {
    members[id] = speaker("Extra {id}", cy, 1, [if id < 42 { "Somali" } else { "Twi" }])
  }

  expect apply(Tree.of(members), :remove(cy)) fails :no_caller_left("Extra 40")
}

test "the starter is the last to go" {
  expect apply(Tree.of(six()), :remove(ann)) fails :no_starter
  alone = apply(Tree.empty(), :add(volunteer("Ann", none, 2)))
  expect apply(alone, :remove(alone.starter)).members.is_empty()
}

test "a new starter calls the old one, if they have a call to spare" {
  tree = Tree.of(six())
  expect callers(apply(tree, :make_starter(di))) == [di, ann, ann, none, cy, ed]
  expect apply(tree, :make_starter(ann)) == tree
  expect apply(tree, :make_starter(cy)) fails :too_many_calls("Cy", 2, 3)
}

test "an edit to someone who has gone is refused" {
  change =
    each(Edit.update(99, volunteer("Gus", bo, 0)), :move(99, bo), :make_starter(99), :remove(99))
  expect apply(Tree.of(six()), change) fails :missing_member
}

test "a removed member's callee isn't handed to someone in their own branch" {
  var members = six()
  members[ed].offered = 9
  members[flo].offered = 9
  expect callers(apply(Tree.of(members), :remove(cy))) == [none, ann, ann, bo, ed]
}

test "a chosen backup lapses just when they leave or end up in the branch, and never blocks an edit" (
  seed: u32,
) {
  var rng = random.new(seed)
  tree = random_tree(edit rng, 10)
  ids = tree.members.keys()
  for id in ids {
    for change in [Edit.remove(id), :make_starter(id), :move(id, ids[rng.below(ids.size)])] {
      changed = apply(tree, change) catch refusal {
        expect refusal is not (:backup_inside(_, _) | :missing_member)
        continue
      }

      for head, person in changed.members {
        chosen = tree.members[head].backup else continue
        can_stay = changed.members.has(chosen) and not changed.is_in_branch(chosen, head)
        expect person.backup == if can_stay { chosen } else { none }
      }
    }
  }
}

// Whether any new callers for `orphans` make a tree that keeps the rules. It tries every choice.
fn can_be_mended(members: Members, orphans: [Id]) -> Bool {
  orphan = orphans.first() else {
    _ = Tree.of(copy members) catch _ { return false }
    return true
  }

  members.any((id, person) => {
    if call_count(members, id) == person.offered or not can_talk(person, members[orphan]) {
      return false
    }

    var tried = members
    tried[orphan].caller = id
    can_be_mended(tried, orphans[1..])
  })
}

fn can_be_removed(tree: Tree, id: Id) -> Bool {
  _ = apply(tree, :remove(id)) catch _ { return false }
  true
}

test "a member can be removed just when their callees can all be given new callers" (seed: u32) {
  var rng = random.new(seed)
  tree = if rng.below(2) == 0 { stretched_tree(edit rng) } else { random_tree(edit rng, 8) }
  for id in tree.members.keys().filter(it => it != tree.starter) {
    var rest = copy tree.members
    rest.retain((other, _) => other != id)
    for other in rest.keys() { rest[other].backup = none }
    orphans = rest.keys().filter(other => rest[other].caller == id)
    expect can_be_removed(tree, id) == can_be_mended(rest, orphans)
  }
}
