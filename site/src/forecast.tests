import json
import random
import ./clock { TimeOfDay }
import ./day_helpers { plan_of, today_of }
import ./helpers { ann, di, flo, random_tree, six }
import ./hours { CallLength }

test "an unanswered last call doesn't count as someone hearing" {
  expect today_of(plan_of(six(), without: [di, flo])).finish() == 9 * 60 + 10
}

test "marks that a file repeats or makes up are ignored" {
  expect today_of(plan_of(six(), without: [di, ann, 99, di])).relay.unreachable == [di]
}

test "every call is booked, and everyone hears if everyone answers" (
  seed: u32,
  begins: TimeOfDay,
  call_length: CallLength,
) {
  var rng = random.new(seed)
  size = rng.below(14)
  var plan = Plan { tree: random_tree(edit rng, size), begins, call_length }
  for id in plan.tree.members.keys() { plan.mark(id, rng.below(4) == 0) }
  Forecast { usual, today } = Forecast.of(plan)

  expect today.starts.keys().sorted() == today.relay.links.keys().sorted()
  for id, _ in plan.tree.members {
    expect usual.heard_at(id) is not none

    // An absence delays nobody outside its own branch.
    if not ([id] + plan.tree.callers_above(id)).any(it => plan.unreachable.has(it)) {
      expect today.heard_at(id) == usual.heard_at(id)
    }
  }

  expect json.try_decode<Plan>(json.encode(plan)) == plan
}
