// Plans, and questions about their days, that the tests share.
import ./clock { TimeOfDay }
import ./forecast { Forecast }
import ./hours { CallLength }
import ./member { Id }
import ./outlook
import ./plan { Plan }
import ./schedule { Schedule }
import ./tree { Members, Tree }

// The first call is at nine, unless a test says otherwise.
pub fn plan_of(
  members: Members,
  without: List<Id> = [],
  begins: TimeOfDay = 9 * 60,
  call_length: CallLength = 5,
) -> Plan {
  Plan { tree: Tree.of(members), begins, call_length, unreachable: without }
}

pub fn id_of(plan: Plan, name: Str) -> Id {
  plan.tree.members.keys().first_where(id => plan.tree.name(id) == name) else panic("no {name}")
}

// The day with the plan's own marks.
pub fn today_of(plan: Plan) -> Schedule { Forecast.of(plan).today }

// The day with these marks in place of the plan's own.
pub fn day_without(plan: Plan, unreachable: List<Id>) -> Schedule {
  today_of(Plan { ..plan, unreachable })
}

// Each of today's calls, as "9:05 am Ann>Bo", with the time that the phone rings.
pub fn calls(plan: Plan) -> List<Text> {
  today_of(plan).calls().map(call => {
    "{clock.time_and_day(call.start)} {plan.tree.name(call.caller)}>{plan.tree.name(call.callee)}"
  })
}

pub fn last_hears(plan: Plan) -> Text { clock.time_and_day(today_of(plan).finish()) }

pub fn cut_off(plan: Plan) -> List<Id> { outlook.with_status(today_of(plan), :cut_off) }
