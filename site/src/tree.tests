import ./helpers { ann, bo, cy, di, ed, flo, six }

fn with_change(id: Id, change: fn(edit Member)) -> Tree {
  var members = six()
  change(edit members[id])
  Tree.of(members)
}

test "a tree knows its starter, its branches and its call lists" {
  tree = Tree.of(six())
  expect tree.starter == ann
  expect tree.members.keys().filter(id => tree.is_in_branch(id, cy)) == [cy, di, ed, flo]
  expect tree.call_lists().values() == [[bo, cy], [], [di, ed], [], [flo], []]
}

test "everyone but one starter needs a caller who leads to that starter" {
  expect with_change(ann, it => it.caller = bo) fails :no_starter
  expect with_change(bo, it => it.caller = none) fails :second_starter("Bo")
  expect with_change(bo, it => it.caller = 99) fails :missing_member
  expect with_change(bo, it => it.caller = bo) fails :circle("Bo")
  expect with_change(cy, it => it.caller = di) fails :circle("Cy")
}

test "a caller needs a language and some hours in common with each callee" {
  expect with_change(di, it => it.languages = ["Somali"]) fails :no_language("Cy", "Di")
  expect with_change(di, it => it.hours = []) fails :no_hours("Cy", "Di")
  _ = with_change(di, it => it.languages = ["Somali", "English"])
}

test "nobody has more calls than they offered" {
  expect with_change(di, it => it.caller = ann) fails :too_many_calls("Ann", 2, 3)
  expect with_change(ed, it => it.offered = 0) fails :too_many_calls("Ed", 0, 1)
}

test "a backup comes from outside the branch" {
  expect with_change(cy, it => it.backup = flo) fails :backup_inside("Flo", "Cy")
  expect with_change(cy, it => it.backup = cy) fails :backup_inside("Cy", "Cy")
  expect with_change(cy, it => it.backup = 99) fails :missing_member
  _ = with_change(cy, it => it.backup = ann)
}
