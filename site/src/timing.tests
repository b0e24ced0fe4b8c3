import random
import ./card
import ./edits
import ./helpers { random_tree, slow_end_of_call, volunteer }
import ./hours { CallLength, Span }
import ./plan { Plan }
import ./rescues
import ./tree { Tree }

// A morning when the order matters. Member 2 has up to six callees, the few backups have regular
// calls of their own, and people come and go while the calls are being made.
fn busy_morning(edit rng: random.Rng) -> Tree {
  callers: List<Id?> = [none, 1, 1, 3, 3]
  var tree = Tree.empty()
  for index in 0..16 {
    size = tree.members.size
    caller = callers.get(index) else (if index < 11 { 2 } else { 1 + rng.below(size) })
    offered = if index < 3 { 6 + rng.below(3) } else { rng.below(3) }
    var person = volunteer("Member {size + 1}", caller, offered)
    if index >= 3 and rng.below(4) > 0 {
      person.hours = [Span { from: 16 + rng.below(5), until: 19 + rng.below(6) }]
    }

    tree = edits.apply(tree, :add(person)) catch _ { continue }
  }

  tree
}

fn random_plan(edit rng: random.Rng, call_length: CallLength) -> Plan {
  if rng.below(3) == 0 {
    Plan { tree: random_tree(edit rng, 12), begins: rng.below(24 * 60), call_length }
  } else {
    Plan { tree: busy_morning(edit rng), begins: 8 * 60 + rng.below(120), call_length }
  }
}

fn every_order(ids: [Id]) -> List<List<Id>> {
  if ids.is_empty() { return [[]] }
  ids.flat_map(first => every_order(ids.filter(id => id != first)).map(rest => [first] + rest))
}

// A model of one absence, which tries out the orders that a backup could take.
type Rehearsal {
  usual: Schedule,
  head: Id,
  orderer: Orderer,
  ends: Map<(Id, Id, Int), Int> = Map(),
}

// The end of the first call from `from` on that suits both people, and overlaps none of `busy`.
fn Rehearsal.end_of_call(edit self, caller: Id, callee: Id, from: Int, busy: [Int]) -> Int {
  if @ends.get((caller, callee, from)) is some(end) { return end }
  (tree, length) = (@usual.relay.tree, @usual.length)
  var end = slow_end_of_call(tree, caller, callee, from, length)
  while busy.any(other_end => (other_end - end).abs() < length) {
    end = slow_end_of_call(tree, caller, callee, end - length + 1, length)
  }

  @ends[(caller, callee, from)] = end
  end
}

// When each of these callees hears, and each person in their branches.
fn Rehearsal.times(edit self, caller: Id, order: [Id], from: Int, busy: [Int]) -> List<Int> {
  var times = List<Int>(), time = from
  for callee in order {
    time = @end_of_call(caller, callee, time, busy)
    times += [time] + @times(callee, @orderer.order(callee, time), time, [])
  }

  times
}

// The least (last, sum) of the times when these callees and their branches could hear.
fn Rehearsal.best(edit self, backup: Id, callees: [Id]) -> (Int, Int)? {
  from = max(plan.usual_time(@usual, backup), plan.usual_time(@usual, @head))
  busy = @usual.calls().filter(call => call.caller == backup).map(call => call.end)
  every_order(callees).map(order => last_and_sum(@times(backup, order, from, busy))).min()
}

fn last_and_sum(times: [Int]) -> (Int, Int) { (times.max() else 0, times.sum()) }

test "with one absence, no other order of a backup's calls is better" (
  seed: u32,
  call_length: CallLength,
) {
  set_time_limit(120s)
  var rng = random.new(seed)
  drawn = random_plan(edit rng, call_length)
  tree = drawn.tree
  for head in tree.members.keys() {
    forecast = Plan { ..drawn, unreachable: [head] }.forecast()
    var model = Rehearsal {
      usual: forecast.usual,
      head,
      orderer: Orderer(Frozen.of(tree), call_length),
    }

    for backup in tree.members.keys() {
      callees = backup_calls(forecast.today, backup)
      if not (1 <= callees.size <= 6) { continue }
      reached = tree.members.keys().filter(id => callees.any(it => tree.is_in_branch(id, it)))
      times = reached.filter_map(id => forecast.today.heard_at(id))
      expect last_and_sum(times) == model.best(backup, callees)
    }
  }
}

fn backup_calls(today: Schedule, backup: Id) -> List<Id> {
  today.calls().filter(it => it.caller == backup and it.covering is not none).map(it => it.callee)
}

test "each duty on a card has the calls of that one absence, in their order" (
  seed: u32,
  call_length: CallLength,
) {
  var rng = random.new(seed)
  drawn = random_plan(edit rng, call_length)
  usual = drawn.forecast().usual
  cards = card.deal(usual, rescues.on_standby(usual))
  for head in drawn.tree.members.keys() {
    today = Plan { ..drawn, unreachable: [head] }.forecast().today
    for it in cards {
      duty = it.duties.filter(duty => duty.head == head).flat_map(duty => duty.callees)
      expect duty == backup_calls(today, it.owner)
    }
  }
}
