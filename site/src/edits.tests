import random
import ./helpers { ann, bo, cy, di, ed, flo, random_tree, six, volunteer }

fn callers(tree: Tree) -> List<Id?> { tree.members.values().map(person => person.caller) }

test "a move takes the whole branch along" {
  moved = apply(Tree.of(six()), :move(ed, bo))
  expect callers(moved) == [none, ann, ann, cy, bo, ed]
  expect apply(moved, :move(bo, ed)) fails :circle("Bo")
}

test "a backup who is moved into the branch stops being its backup" {
  var members = six()
  members[cy].backup = bo
  members[ed].backup = bo
  moved = apply(Tree.of(members), :move(bo, di))
  expect moved.members[cy].backup is none and moved.members[ed].backup == bo
}

test "choosing a backup from inside the branch is refused" {
  tree = Tree.of(six())
  expect apply(tree, :update(cy, Member { ..tree.members[cy], backup: di })) fails :backup_inside(
    "Di",
    "Cy",
  )
}

test "a removed member's calls go to their own caller first, and then to anyone with room" {
  smaller = apply(Tree.of(six()), :remove(cy))
  expect smaller.members.keys() == [ann, bo, di, ed, flo]
  expect callers(smaller) == [none, ann, ann, bo, ed]
}

test "a member stays if nobody else could call one of their people" {
  var members = six()
  members[ed].languages.push("Somali")
  members[flo].languages = ["Somali"]
  expect apply(Tree.of(members), :remove(ed)) fails :no_caller_left("Flo")
}

test "a removed member's callee can go to someone who was phoned by that member too" {
  var members = six()
  members[bo].offered = 0
  members[di].offered = 0
  members[ed].offered = 2
  expect callers(apply(Tree.of(members), :remove(cy))) == [none, ann, ed, ann, ed]
}

test "a removed member's first callee doesn't take the only caller whom a later one could have" {
  var members = six()
  members[di].offered = 0
  for id in [ann, cy, flo] { members[id].languages.push("Somali") }
  members[ed].languages = ["Somali"]
  expect callers(apply(Tree.of(members), :remove(cy))) == [none, ann, bo, ann, ed]
}

test "the starter is the last to go" {
  expect apply(Tree.of(six()), :remove(ann)) fails :no_starter
  alone = apply(Tree.empty(), :add(volunteer("Ann", none, 2)))
  expect apply(alone, :remove(alone.starter)).members.is_empty()
}

test "a new starter calls the old one, if they have a call to spare" {
  tree = Tree.of(six())
  expect callers(apply(tree, :make_starter(di))) == [di, ann, ann, none, cy, ed]
  expect apply(tree, :make_starter(ann)) == tree
  expect apply(tree, :make_starter(cy)) fails :too_many_calls("Cy", 2, 3)
}

test "an edit to someone who has gone is refused" {
  change =
    each(Edit.update(99, volunteer("Gus", bo, 0)), :move(99, bo), :make_starter(99), :remove(99))
  expect apply(Tree.of(six()), change) fails :missing_member
}

test "a removed member's callee isn't handed to someone in their own branch" {
  var members = six()
  members[ed].offered = 9
  members[flo].offered = 9
  expect callers(apply(Tree.of(members), :remove(cy))) == [none, ann, ann, bo, ed]
}

test "a chosen backup lapses just when they leave or end up in the branch, and never blocks an edit" (
  seed: u32,
) {
  var rng = random.new(seed)
  tree = random_tree(edit rng, 10)
  ids = tree.members.keys()
  for id in ids {
    for change in [Edit.remove(id), :make_starter(id), :move(id, ids[rng.below(ids.size)])] {
      changed = apply(tree, change) catch refusal {
        expect refusal is not (:backup_inside(_, _) | :missing_member)
        continue
      }

      for head, person in changed.members {
        chosen = tree.members[head].backup else continue
        can_stay = changed.members.has(chosen) and not changed.is_in_branch(chosen, head)
        expect person.backup == if can_stay { chosen } else { none }
      }
    }
  }
}
