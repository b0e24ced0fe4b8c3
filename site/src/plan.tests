import ./day_helpers { plan_of }
import ./helpers { ann, bo, di, flo, gus, six, volunteer }

test "a mark goes when its member leaves or becomes the starter" {
  var plan = plan_of(six())
  for id in [ann, bo, di, flo, flo, 99] { plan.mark(id, true) }
  expect plan.unreachable == [bo, di, flo]
  plan.apply(:remove(flo))
  plan.apply(:make_starter(bo))
  expect plan.unreachable == [di]
}

test "a newcomer doesn't inherit a mark that a file made up" {
  var plan = plan_of(six(), without: [gus])
  plan.apply(:add(volunteer("Gus", bo, 0)))
  expect plan.tree.name(gus) == "Gus" and plan.unreachable == []
}
