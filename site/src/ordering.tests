import random
import ./helpers { ann, between, bo, cy, di, ed, random_tree, six, slow_end_of_call, volunteer }
import ./tree { Members }

fn order_at_nine(members: Members, caller: Id) -> List<Id> {
  var orderer = Orderer(Frozen.of(Tree.of(members)), 5)
  orderer.order(caller, 9 * 60)
}

test "the longest branch is phoned first" {
  expect order_at_nine(six(), ann) == [cy, bo]
  expect order_at_nine(six(), cy) == [ed, di]
  expect order_at_nine(six(), bo) == []
}

test "nobody waits behind someone who isn't free yet" {
  var members = six()
  members[cy].hours = between(17, 21)
  expect order_at_nine(members, ann) == [bo, cy]
}

test "someone who is about to go out is phoned before a longer branch" {
  var members = six()
  members[bo].hours = between(8, 10)
  var orderer = Orderer(Frozen.of(Tree.of(members)), 5)
  expect orderer.order(ann, 9 * 60 + 50) == [cy, bo]
  expect orderer.order(ann, 9 * 60 + 55) == [bo, cy]
}

test "a long list begins with its longest branch, and leaves nobody out" {
  var members = six()
  members[ann].offered = 30
  for id in 7..=30 { members[id] = volunteer("Extra {id}", ann, 0) }
  order = order_at_nine(members, ann)
  expect order[0] == cy and order.sorted() == [bo, cy] + List.filled_by(24, i => i + 7)
}

test "a long list catches someone who is about to go out" {
  var members = six()
  members[ann].offered = 30
  for id in 7..=30 { members[id] = volunteer("Extra {id}", ann, 0) }
  members[30].hours = between(8, 10)
  expect order_at_nine(members, ann)[..12].has(30)
}

test "a long list begins with whoever goes out first" {
  var members = Members()
  members[ann] = volunteer("Ann", none, 10)
  for id in 2..=11 { members[id] = volunteer("Extra {id}", ann, 0) }
  for id in 2..5 { members[id].hours = [hours.Span { from: 18, until: 37 }] }
  members[5].hours = between(9, 18)

  // Three people go out at 6:30 pm, and the fourth at six.
  var orderer = Orderer(Frozen.of(Tree.of(members)), 5)
  expect finish_in_order(edit orderer, ann, 17 * 60 + 45) == 18 * 60 + 35
}

// The earliest finish over every order of every call list.
fn slow_finish(tree: Tree, caller: Id, done: List<Id>, time: Int, length: Int) -> Int {
  left = tree.members.keys().filter(id => tree.members[id].caller == caller and not done.has(id))
  finishes = left.map(callee => {
    end = slow_end_of_call(tree, caller, callee, time, length)
    max(
      slow_finish(tree, callee, [], end, length),
      slow_finish(tree, caller, done + [callee], end, length),
    )
  })

  finishes.min() else time
}

fn finish_in_order(edit orderer: Orderer, caller: Id, heard_at: Int) -> Int {
  var time = heard_at, finish = heard_at
  for callee in orderer.order(caller, heard_at) {
    time = slow_end_of_call(orderer.tree, caller, callee, time, orderer.length)
    finish = max(finish, finish_in_order(edit orderer, callee, time))
  }

  finish
}

test "no other order gets the word to the last person sooner" (seed: u32, length: CallLength) {
  var rng = random.new(seed)
  tree = random_tree(edit rng, 8)
  start = rng.below(24 * 60)
  var orderer = Orderer(Frozen.of(tree), length)
  expect finish_in_order(edit orderer, tree.starter, start)
    == slow_finish(tree, tree.starter, [], start, length)
}

// Member 0 can phone `count` people in some order with no waiting. Most go out soon after their
// turn in it, or with `depth` 2, the one person whom they phone does.
fn closing_time(edit rng: random.Rng, count: Size, depth: Int, start: Int, length: Int) -> Tree {
  var turns = List.filled_by(count, index => index + 1)
  rng.shuffle(edit turns)
  var members = Members()
  members[0] = volunteer("Caller", none, count)
  for turn in turns {
    for level in 0..depth {
      id = members.size
      members[id] = volunteer("Member {id}", if level == 0 { 0 } else { id - 1 }, 1)
    }

    until = (start + (turn + depth - 1) * length).ceil_div(hours.slot_minutes)
    if rng.below(4) > 0 {
      members[members.size - 1].hours = [hours.Span { from: 16, until }]
    }
  }

  Tree.of(members) catch _ { panic("everyone is in at eight") }
}

test "a long list misses nobody who is in now, if some order catches them all" (
  seed: u32,
  length: CallLength,
) {
  var rng = random.new(seed)
  (count, depth, start) = (7 + rng.below(8), 1 + rng.below(2), 9 * 60 + rng.below(30))
  tree = closing_time(edit rng, count, depth, start, length)
  var orderer = Orderer(Frozen.of(tree), length)
  callees = tree.call_lists()[0]
  for order in [orderer.order(0, start), orderer.backup_order(0, callees, start, [])] {
    var time = start, finish = start
    for callee in order {
      time = slow_end_of_call(tree, 0, callee, time, length)
      finish = max(finish, finish_in_order(edit orderer, callee, time))
    }

    expect finish == start + (count + depth - 1) * length
  }
}
