import random
import ./clock { TimeOfDay }
import ./day_helpers { calls, plan_of, today_of }
import ./helpers { between, di, ed, random_tree, six }
import ./plan { Plan }

test "a backup who is free now is preferred to one who isn't" {
  var members = six()
  expect calls(plan_of(members, without: [ed])).has("9:15 am Di>Flo")
  members[di].hours = between(17, 21)
  expect calls(plan_of(members, without: [ed])).has("9:10 am Bo>Flo")
}

fn callers_outside(plan: Plan, head: Id) -> Map<Id, Link> {
  var links = today_of(plan).relay.links
  links.retain((id, _) => not plan.tree.is_in_branch(id, head))
  links
}

test "a chosen backup who has calls enough is as free to help other branches as anyone" (
  seed: u32,
  begins: TimeOfDay,
) {
  var rng = random.new(seed)
  var members = random_tree(edit rng, 12).members
  for id in members.keys() { members[id].offered += 12 }
  plan = Plan {
    tree: Tree.of(members),
    begins,
    unreachable: members.keys().filter(_ => rng.below(3) == 0),
  }

  for head in plan.unreachable {
    var without_choice = members
    without_choice[head].backup = none
    other = Plan { ..plan, tree: Tree.of(without_choice) }
    expect callers_outside(plan, head) == callers_outside(other, head)
  }
}
