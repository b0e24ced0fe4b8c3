import random
import ./card
import ./day_helpers { day_without }
import ./days
import ./edits
import ./forecast { Forecast }
import ./helpers { random_tree, short_tree, slow_end_of_call, volunteer }
import ./hours { CallLength, Span }
import ./member { can_talk }
import ./plan { Plan }
import ./rescues
import ./routing
import ./tree { Members, Tree }

// A morning when the order matters. Member 2 has up to six callees, the few backups have regular
// calls of their own, and people come and go while the calls are being made.
fn busy_morning(edit rng: random.Rng) -> Tree {
  callers: List<Id?> = [none, 1, 1, 3, 3]
  var tree = Tree.empty()
  for index in 0..16 {
    size = tree.members.size
    caller = callers.get(index) else (if index < 11 { 2 } else { 1 + rng.below(size) })
    offered = if index < 3 { 6 + rng.below(3) } else { rng.below(3) }
    var person = volunteer("Member {size + 1}", caller, offered)
    if index >= 3 and rng.below(4) > 0 {
      person.hours = [Span { from: 16 + rng.below(5), until: 19 + rng.below(6) }]
    }

    tree = edits.apply(tree, :add(person)) catch _ { continue }
  }

  tree
}

fn random_plan(edit rng: random.Rng, call_length: CallLength) -> Plan {
  if rng.below(3) == 0 {
    Plan { tree: random_tree(edit rng, 12), begins: rng.below(24 * 60), call_length }
  } else {
    Plan { tree: busy_morning(edit rng), begins: 8 * 60 + rng.below(120), call_length }
  }
}

fn every_order(ids: [Id]) -> List<List<Id>> {
  if ids.is_empty() { return [[]] }
  ids.flat_map(first => every_order(ids.filter(id => id != first)).map(rest => [first] + rest))
}

// A model of one absence, which tries out the orders that a backup could take.
type Rehearsal {
  usual: Schedule,
  head: Id,
  orderer: Orderer,
  ends: Map<(Id, Id, Int), Int> = Map(),
}

// The end of the first call from `from` on that suits both people, and overlaps none of `busy`.
fn Rehearsal.end_of_call(edit self, caller: Id, callee: Id, from: Int, busy: [Int]) -> Int {
  if @ends.get((caller, callee, from)) is some(end) { return end }
  (tree, length) = (@usual.relay.tree, @usual.length)
  var end = slow_end_of_call(tree, caller, callee, from, length)
  while busy.any(other_end => (other_end - end).abs() < length) {
    end = slow_end_of_call(tree, caller, callee, end - length + 1, length)
  }

  @ends[(caller, callee, from)] = end
  end
}

// When each of these callees hears, and each person in their branches.
fn Rehearsal.times(edit self, caller: Id, order: [Id], from: Int, busy: [Int]) -> List<Int> {
  var times = List<Int>(), time = from
  for callee in order {
    time = @end_of_call(caller, callee, time, busy)
    times += [time] + @times(callee, @orderer.order(callee, time), time, [])
  }

  times
}

// The least (last, sum) of the times when these callees and their branches could hear.
fn Rehearsal.best(edit self, backup: Id, callees: [Id]) -> (Int, Int)? {
  from = max(days.usual_time(@usual, backup), days.usual_time(@usual, @head))
  busy = @usual.calls().filter(call => call.caller == backup).map(call => call.end)
  every_order(callees).map(order => last_and_sum(@times(backup, order, from, busy))).min()
}

fn last_and_sum(times: [Int]) -> (Int, Int) { (times.max() else 0, times.sum()) }

test "with one absence, no other order of a backup's calls is better" (
  seed: u32,
  call_length: CallLength,
) {
  set_time_limit(120s)
  var rng = random.new(seed)
  drawn = random_plan(edit rng, call_length)
  (tree, usual) = (drawn.tree, Forecast.of(drawn).usual)
  for head in tree.members.keys() {
    today = day_without(drawn, [head])
    var model = Rehearsal { usual, head, orderer: Orderer(Frozen.of(tree), call_length) }

    for backup in tree.members.keys() {
      callees = backup_calls(today, backup)
      if not (1 <= callees.size <= 6) { continue }
      reached = tree.members.keys().filter(id => callees.any(it => tree.is_in_branch(id, it)))
      times = reached.filter_map(id => today.heard_at(id))
      expect last_and_sum(times) == model.best(backup, callees)
    }
  }
}

fn backup_calls(today: Schedule, backup: Id) -> List<Id> {
  today.calls().filter(it => it.caller == backup and it.covering is not none).map(it => it.callee)
}

// Whoever waits an hour or more for a backup whom the coordinator didn't choose, while another is
// free. It tries every minute.
fn kept_waiting(today: Schedule, head: Id) -> List<Id> {
  (tree, calls) = (today.relay.tree, today.calls())
  late = calls.filter(call => {
    if call.covering != head or call.caller == tree.members[head].backup { return false }
    tree.members.any((backup, person) => {
      theirs = calls.filter(it => it.caller == backup)
      is_allowed = backup != call.caller
        and theirs.size < person.offered
        and not tree.is_in_branch(backup, head)
        and can_talk(person, tree.members[call.callee])
      if not is_allowed { return false }
      from = max(today.heard_at(backup) else return false, today.starts[head] + today.length)
      var end = slow_end_of_call(tree, backup, call.callee, from, today.length)
      while theirs.any(it => (it.end - end).abs() < today.length) {
        end = slow_end_of_call(tree, backup, call.callee, end - today.length + 1, today.length)
      }

      end + 60 <= call.end
    })
  })

  late.map(call => call.callee)
}

test "with one absence, nobody waits an hour for a call that another backup was free to make" (
  seed: u32,
  call_length: CallLength,
) {
  set_time_limit(120s)
  var rng = random.new(seed)
  var drawn = random_plan(edit rng, call_length)
  if each(false, true) { drawn.tree = short_tree(edit rng, 12) }
  for head in drawn.tree.members.keys() {
    expect kept_waiting(day_without(drawn, [head]), head) == []
  }
}

test "marking outsiders who make no calls changes no other call, whatever they offered" (
  seed: u32,
  call_length: CallLength,
) {
  set_time_limit(120s)
  var rng = random.new(seed)
  var drawn = random_plan(edit rng, call_length)
  if each(false, true) { drawn.tree = short_tree(edit rng, 12) }
  tree = drawn.tree
  alone = day_without(drawn, [2])
  idle =
    tree.members.keys().filter(id => alone.relay.load(id) == 0 and not tree.is_in_branch(id, 2))
  for others in idle.map(id => List.filled(1, id)) + [idle, idle.filter(_ => rng.below(2) == 0)] {
    both = day_without(drawn, others + [2])
    expect both.relay.links == alone.relay.links and both.starts == alone.starts
  }
}

test "a pick that keeps nobody waiting stands, and otherwise only an unchosen backup changes" (
  seed: u32,
  call_length: CallLength,
) {
  set_time_limit(120s)
  var rng = random.new(seed)
  drawn = random_plan(edit rng, call_length)
  usual = Forecast.of(drawn).usual
  var orderer = Orderer(Frozen.of(drawn.tree), call_length)
  for head, person in drawn.tree.members {
    if person.caller is none { continue }
    today = day_without(drawn, [head])
    relay = days.pick_backups(orderer.tree, [head], (callee, link) => {
      days.likely_delay(usual, callee, link)
    })

    picked = give_times(relay, drawn.begins, edit orderer)
    if kept_waiting(picked, head).is_empty() { expect today.calls() == picked.calls() }
    expect today.starts.keys().sorted() == picked.starts.keys().sorted()
    for callee, link in picked.relay.links {
      if link.covering is none or link.caller == person.backup {
        expect today.relay.links[callee] == link
      }
    }
  }
}

test "each duty on a card has the calls of that one absence, in their order" (
  seed: u32,
  call_length: CallLength,
) {
  var rng = random.new(seed)
  drawn = random_plan(edit rng, call_length)
  usual = Forecast.of(drawn).usual
  cards = card.deal(rescues.on_standby(usual))
  for head in drawn.tree.members.keys() {
    today = day_without(drawn, [head])
    for it in cards {
      duty = it.duties.filter(duty => duty.head == head).flat_map(duty => duty.errands)
      expect duty.map(errand => errand.callee) == backup_calls(today, it.owner)
    }
  }
}

// Three long chains with many absences, whose rescues are found in any order that the rules allow.
// Routing gets to such orders too, but only with a rare mix of languages.
fn tangled_relay(edit rng: random.Rng) -> Relay {
  var members = Members()
  for id in 0..24 {
    members[id] = volunteer("Member {id}", if id == 0 { none } else { max(id - 3, 0) }, 3)
  }

  unreachable = members.keys().filter(id => id > 0 and rng.below(3) == 0)
  var tangle = Relay(Frozen.of(Tree.of(members)), unreachable)
  for _ in 0..100 {
    for id in 1..24 { _ = tangle.add(id, Link { caller: max(id - 3, 0) }) }
    callee = rng.below(24)
    covering = routing.missing_caller(tangle, callee) else continue
    if tangle.is_cut_off(callee) {
      _ = tangle.add(callee, Link { caller: rng.below(24), covering })
    }
  }

  tangle
}

// The unanswered calls above someone, from the nearest.
fn unanswered_above(relay: Relay, id: Id) -> List<Id> {
  relay.tree.callers_above(id).filter(it => relay.links.has(it) and relay.unreachable.has(it))
}

// Who would be phoned if every backup waited. It leaves out calls that wait for each other.
fn phoned_in_turn(relay: Relay) -> List<Id> {
  var phoned: List<Id> = [relay.tree.starter]
  for _ in 0..relay.links.size {
    for callee, link in relay.links {
      is_alerted = link.covering is none or phoned.has(unanswered_above(relay, callee)[0])
      if is_alerted and phoned.has(link.caller) and not phoned.has(callee) { phoned.push(callee) }
    }
  }

  phoned
}

test "with many absences, every backup waits until the call has gone unanswered" (seed: u32) {
  var rng = random.new(seed)
  tangle = tangled_relay(edit rng)
  var orderer = Orderer(tangle.tree, 5)
  today = give_times(tangle, 9 * 60, edit orderer)
  expect today.starts.keys().sorted() == today.relay.links.keys().sorted()
  in_turn = phoned_in_turn(today.relay)
  for call in today.calls().filter(it => it.covering is not none) {
    ends = unanswered_above(today.relay, call.callee).map(id => today.starts[id] + today.length)
    expect ends.any(end => end <= call.start)
    if in_turn.has(call.callee) { expect ends[0] <= call.start }
  }
}
