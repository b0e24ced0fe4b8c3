import random
import ./clock { TimeOfDay }
import ./edits
import ./example
import ./forecast { Forecast }
import ./helpers { random_tree, volunteer }
import ./hours { CallLength, Span }
import ./member { Id }
import ./outlook
import ./plan { Plan }
import ./schedule { Schedule }
import ./tree { Members, Tree }

// Plans, and questions about their days, that the tests share.

// The first call is at nine, unless a test says otherwise.
pub fn plan_of(
  members: Members,
  without: List<Id> = [],
  begins: TimeOfDay = 9 * 60,
  call_length: CallLength = 5,
) -> Plan {
  Plan { tree: Tree.of(members), begins, call_length, unreachable: without }
}

pub fn id_of(plan: Plan, name: Str) -> Id {
  plan.tree.members.keys().first_where(id => plan.tree.name(id) == name) else panic("no {name}")
}

// The day with the plan's own marks.
pub fn today_of(plan: Plan) -> Schedule { Forecast.of(plan).today }

// The day with these marks in place of the plan's own.
pub fn day_without(plan: Plan, unreachable: List<Id>) -> Schedule {
  today_of(Plan { ..plan, unreachable })
}

// Each of today's calls, as "9:05 am Ann>Bo", with the time that the phone rings.
pub fn calls(plan: Plan) -> List<Text> {
  today_of(plan).calls().map(call => {
    "{clock.time_and_day(call.start)} {plan.tree.name(call.caller)}>{plan.tree.name(call.callee)}"
  })
}

pub fn last_hears(plan: Plan) -> Text { clock.time_and_day(today_of(plan).finish()) }

pub fn cut_off(plan: Plan) -> List<Id> { outlook.with_status(today_of(plan), :cut_off) }

// A morning when the order matters. Member 2 has up to six callees, the few backups have regular
// calls of their own, and people come and go while the calls are being made.
fn busy_morning(edit rng: random.Rng) -> Tree {
  callers: List<Id?> = [none, 1, 1, 3, 3]
  var tree = Tree.empty()
  for index in 0..16 {
    size = tree.members.size
    caller = callers.get(index) else (if index < 11 { 2 } else { 1 + rng.below(size) })
    offered = if index < 3 { 6 + rng.below(3) } else { rng.below(3) }
    var person = volunteer("Member {size + 1}", caller, offered)
    if index >= 3 and rng.below(4) > 0 {
      person.hours = [Span { from: 16 + rng.below(5), until: 19 + rng.below(6) }]
    }

    tree = edits.apply(tree, :add(person)) catch _ { continue }
  }

  tree
}

pub fn random_plan(edit rng: random.Rng, call_length: CallLength) -> Plan {
  if rng.below(3) == 0 {
    Plan { tree: random_tree(edit rng, 12), begins: rng.below(24 * 60), call_length }
  } else {
    Plan { tree: busy_morning(edit rng), begins: 8 * 60 + rng.below(120), call_length }
  }
}

// Whom someone phones as a backup, in order.
pub fn backup_calls(today: Schedule, backup: Id) -> List<Id> {
  today.calls().filter(it => it.caller == backup and it.covering is not none).map(it => it.callee)
}

pub fn example_without(name: Str, begins: TimeOfDay) -> Plan {
  usual = example.cooperative()
  unreachable = usual.tree.members.keys().filter(id => usual.tree.name(id) == name)
  Plan { ..usual, begins, unreachable }
}
