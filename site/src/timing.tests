import random
import ./clock { TimeOfDay }
import ./day_helpers {
  backup_calls, calls, day_without, example_without, last_hears, plan_of, random_plan, today_of,
}
import ./days
import ./forecast { Forecast }
import ./helpers { ann, between, bo, cy, di, ed, flo, gus, hal, six, slow_end_of_call, volunteer }
import ./hours { CallLength, Span }
import ./plan { Plan }
import ./routing
import ./tree { Members, Tree }

test "each caller begins once they've heard, and phones one person at a time" {
  plan = plan_of(six())
  expect calls(plan)
    == ["9:00 am Ann>Cy", "9:05 am Cy>Ed", "9:05 am Ann>Bo", "9:10 am Ed>Flo", "9:10 am Cy>Di"]
  expect today_of(plan).finish() == 9 * 60 + 15
}

test "a backup has to hear before they can help" {
  expect calls(plan_of(six(), without: [cy]))
    == ["9:00 am Ann>Cy", "9:05 am Ann>Bo", "9:10 am Bo>Ed", "9:15 am Ed>Flo", "9:15 am Bo>Di"]
}

test "a backup waits until the call has gone unanswered" {
  var members = six()
  members[cy].hours = between(17, 21)
  expect calls(plan_of(members, without: [cy]))[..3]
    == ["9:00 am Ann>Bo", "5:00 pm Ann>Cy", "5:05 pm Bo>Ed"]
}

test "a backup call fits in while the backup waits to make a regular one" {
  var members = six()
  members[bo].offered = 3
  members[7] = volunteer("Gus", bo, 0)
  members[7].hours = between(7, 8)
  listed = calls(plan_of(members, without: [cy]))
  expect listed.has("9:10 am Bo>Ed") and listed.has("7:00 am next day Bo>Gus")
}

test "a backup catches Walt before his hours end" {
  plan = example_without("Marcus Bell", 17 * 60 + 30)
  expect calls(plan).has("5:55 pm Linh Tran>Walt Jensen")
  expect calls(plan).has("6:00 pm Linh Tran>Carlos Vega")
  expect last_hears(plan) == "6:15 pm"
}

// Bo stands in for Cy, and Di goes out at ten.
fn racing_di(begins: TimeOfDay) -> Plan {
  var members = six()
  members[di].hours = between(8, 10)
  members[di].offered = 0
  plan_of(members, without: [cy], begins: begins)
}

test "a backup phones someone who is about to go out before a longer branch" {
  plan = racing_di(9 * 60 + 45)
  expect calls(plan)
    == ["9:45 am Ann>Cy", "9:50 am Ann>Bo", "9:55 am Bo>Di", "10:00 am Bo>Ed", "10:05 am Ed>Flo"]
  expect last_hears(plan) == "10:10 am"
}

test "a backup with time for both phones the longer branch first" {
  plan = racing_di(9 * 60)
  expect calls(plan)[2..] == ["9:10 am Bo>Ed", "9:15 am Ed>Flo", "9:15 am Bo>Di"]
  expect last_hears(plan) == "9:20 am"
}

test "nobody waits behind someone whom a backup has already missed" {
  expect calls(racing_di(9 * 60 + 50))[2..]
    == ["10:00 am Bo>Ed", "10:05 am Ed>Flo", "8:00 am next day Bo>Di"]
}

test "a backup's order allows for the regular call that they have to stop for" {
  var members = racing_di(0).tree.members
  members[bo].offered = 3
  members[7] = volunteer("Gus", bo, 0)
  members[7].hours = [Span { from: 19, until: 20 }]

  // Bo has time for one call before Gus is free at 9:30. After Gus, there's none left for Di.
  plan = plan_of(members, without: [cy], begins: 8 * 60 + 30, call_length: 20)
  expect calls(plan)[2..] == ["9:10 am Bo>Di", "9:30 am Bo>Gus", "9:50 am Bo>Ed", "10:10 am Ed>Flo"]
}

test "a backup's long list catches someone who is about to go out, and then its longest branch" {
  var members = six()
  for id in [bo, cy] { members[id].offered = 30 }
  for id in 7..=30 { members[id] = volunteer("Extra {id}", cy, 0) }
  members[30].hours = between(8, 10)
  plan = plan_of(members, without: [cy])
  expect calls(plan)[2..4] == ["9:10 am Bo>Extra 30", "9:15 am Bo>Ed"]
  expect last_hears(plan) == "11:20 am"
}

// Bo has six regular calls that begin at `regular_slot`, and ten as a backup. Extra 20 goes out
// at `leaving_slot`.
fn long_list_around(regular_slot: hours.Slot, leaving_slot: hours.Slot) -> Plan {
  var members = six()
  for id in [bo, cy] { members[id].offered = 30 }
  for id in 7..=20 {
    members[id] = volunteer("Extra {id}", if id < 13 { bo } else { cy }, 0)
  }

  for id in 7..13 { members[id].hours = [Span { from: regular_slot, until: 0 }] }
  members[20].hours = [Span { from: 16, until: leaving_slot }]
  plan_of(members, without: [cy])
}

test "a backup's long list catches someone who would go out during the regular calls" {
  expect calls(long_list_around(19, 20)).has("9:10 am Bo>Extra 20")
}

test "a backup's long list doesn't wait behind someone who went out during the regular calls" {
  listed = calls(long_list_around(18, 19))
  expect listed.has("9:40 am Bo>Ed")
  expect listed.filter(call => call.contains("next day")) == ["8:00 am next day Bo>Extra 20"]
}

test "a backup for two absences takes them one at a time, and orders each" {
  var members = racing_di(0).tree.members
  members[ann].offered = 3
  members[bo].offered = 4
  members[7] = volunteer("Gus", ann, 2)
  members[8] = volunteer("Hal", 7, 0)
  members[9] = volunteer("Ivy", 7, 0)
  members[9].hours = [Span { from: 16, until: 21 }]
  plan = plan_of(members, without: [cy, 7], call_length: 15)
  expect calls(plan).filter(call => call.contains("Bo>"))
    == ["9:45 am Bo>Di", "10:00 am Bo>Ed", "10:15 am Bo>Ivy", "10:30 am Bo>Hal"]
}

fn every_order(ids: [Id]) -> List<List<Id>> {
  if ids.is_empty() { return [[]] }
  ids.flat_map(first => every_order(ids.filter(id => id != first)).map(rest => [first] + rest))
}

// A model of one absence, which tries out the orders that a backup could take.
type Rehearsal {
  usual: Schedule,
  head: Id,
  orderer: Orderer,
  ends: Map<(Id, Id, Int), Int> = Map(),
}

// The end of the first call from `from` on that suits both people, and overlaps none of `busy`.
fn Rehearsal.end_of_call(edit self, caller: Id, callee: Id, from: Int, busy: [Int]) -> Int {
  if @ends.get((caller, callee, from)) is some(end) { return end }
  (tree, length) = (@usual.relay.tree, @usual.length)
  var end = slow_end_of_call(tree, caller, callee, from, length)
  while busy.any(other_end => (other_end - end).abs() < length) {
    end = slow_end_of_call(tree, caller, callee, end - length + 1, length)
  }

  @ends[(caller, callee, from)] = end
  end
}

// When each of these callees hears, and each person in their branches.
fn Rehearsal.times(edit self, caller: Id, order: [Id], from: Int, busy: [Int]) -> List<Int> {
  var times = List<Int>(), time = from
  for callee in order {
    time = @end_of_call(caller, callee, time, busy)
    times += [time] + @times(callee, @orderer.order(callee, time), time, [])
  }

  times
}

// The least (last, sum) of the times when these callees and their branches could hear.
fn Rehearsal.best(edit self, backup: Id, callees: [Id]) -> (Int, Int)? {
  from = max(days.usual_time(@usual, backup), days.usual_time(@usual, @head))
  busy = @usual.calls().filter(call => call.caller == backup).map(call => call.end)
  every_order(callees).map(order => last_and_sum(@times(backup, order, from, busy))).min()
}

fn last_and_sum(times: [Int]) -> (Int, Int) { (times.max() else 0, times.sum()) }

test "with one absence, no other order of a backup's calls is better" (
  seed: u32,
  call_length: CallLength,
) {
  set_time_limit(120s)
  var rng = random.new(seed)
  drawn = random_plan(edit rng, call_length)
  (tree, usual) = (drawn.tree, Forecast.of(drawn).usual)
  for head in tree.members.keys() {
    today = day_without(drawn, [head])
    var model = Rehearsal { usual, head, orderer: Orderer(Frozen.of(tree), call_length) }

    for backup in tree.members.keys() {
      callees = backup_calls(today, backup)
      if not (1 <= callees.size <= 6) { continue }
      reached = tree.members.keys().filter(id => callees.any(it => tree.is_in_branch(id, it)))
      times = reached.filter_map(id => today.heard_at(id))
      expect last_and_sum(times) == model.best(backup, callees)
    }
  }
}

const jo = 9
const kit = 10
const lu = 11

// Cy, Flo and Jo are unreachable. Ed, who phones Flo, can only be rescued by Lu, and Lu is the last
// to be rescued from Jo's branch. Bo stands in for Flo.
fn with_a_late_rescue() -> Members {
  var members = six()
  members[gus] = volunteer("Gus", flo, 0)
  members[hal] = volunteer("Hal", flo, 0)
  members[jo] = volunteer("Jo", ann, 1)
  members[kit] = volunteer("Kit", jo, 1)
  members[lu] = volunteer("Lu", kit, 1)
  for id in [cy, flo, lu] { members[id].languages.push("Somali") }
  for id in [jo, lu] { members[id].languages.push("Spanish") }
  members[ed].languages = ["Somali"]
  members[kit].languages = ["Spanish"]
  members[ann].offered = 3
  members[bo].offered = 4
  members[di].offered = 0
  members[flo].offered = 2
  members
}

test "a backup waits for an unanswered call that comes of a later rescue" {
  expect calls(plan_of(with_a_late_rescue(), without: [cy, flo, jo]))[3..] == [
    "9:15 am Bo>Di",
    "9:20 am Bo>Lu",
    "9:25 am Lu>Ed",
    "9:30 am Ed>Flo",
    "9:35 am Bo>Gus",
    "9:40 am Bo>Hal",
  ]
}

test "when backups would wait for each other, one call goes ahead and the rest still wait" {
  var members = with_a_late_rescue()

  // Now only Gus can rescue Lu, so Flo isn't tried until Gus has heard.
  members[lu].languages = ["Spanish", "Somali"]
  members[kit].languages = ["Arabic"]
  for id in [jo, lu] { members[id].languages.push("Arabic") }
  members[gus].languages.push("Spanish")
  members[gus].offered = 1
  expect calls(plan_of(members, without: [cy, flo, jo]))[3..] == [
    "9:15 am Bo>Di",
    "9:20 am Bo>Gus",
    "9:25 am Gus>Lu",
    "9:30 am Lu>Ed",
    "9:35 am Ed>Flo",
    "9:40 am Bo>Hal",
  ]
}

// Three long chains with many absences, whose rescues are found in any order that the rules allow.
// Routing gets to such orders too, but only with a rare mix of languages.
fn tangled_relay(edit rng: random.Rng) -> Relay {
  var members = Members()
  for id in 0..24 {
    members[id] = volunteer("Member {id}", if id == 0 { none } else { max(id - 3, 0) }, 3)
  }

  unreachable = members.keys().filter(id => id > 0 and rng.below(3) == 0)
  var tangle = Relay(Frozen.of(Tree.of(members)), unreachable)
  for _ in 0..100 {
    for id in 1..24 { _ = tangle.add(id, Link { caller: max(id - 3, 0) }) }
    callee = rng.below(24)
    covering = routing.nearest_absence(tangle, callee) else continue
    if tangle.is_cut_off(callee) {
      _ = tangle.add(callee, Link { caller: rng.below(24), covering })
    }
  }

  tangle
}

// The unanswered calls above someone, from the nearest.
fn unanswered_above(relay: Relay, id: Id) -> List<Id> {
  relay.tree.callers_above(id).filter(it => relay.links.has(it) and relay.unreachable.has(it))
}

// Who would be phoned if every backup waited. It leaves out calls that wait for each other.
fn phoned_in_turn(relay: Relay) -> List<Id> {
  var phoned: List<Id> = [relay.tree.starter]
  for _ in 0..relay.links.size {
    for callee, link in relay.links {
      is_alerted = link.covering is none or phoned.has(unanswered_above(relay, callee)[0])
      if is_alerted and phoned.has(link.caller) and not phoned.has(callee) { phoned.push(callee) }
    }
  }

  phoned
}

test "with many absences, every backup waits until the call has gone unanswered" (seed: u32) {
  var rng = random.new(seed)
  tangle = tangled_relay(edit rng)
  var orderer = Orderer(tangle.tree, 5)
  today = give_times(tangle, 9 * 60, edit orderer)
  expect today.starts.keys().sorted() == today.relay.links.keys().sorted()
  in_turn = phoned_in_turn(today.relay)
  for call in today.calls().filter(it => it.covering is not none) {
    ends = unanswered_above(today.relay, call.callee).map(id => today.starts[id] + today.length)
    expect ends.any(end => end <= call.start)
    if in_turn.has(call.callee) { expect ends[0] <= call.start }
  }
}
