// What comes of a plan: the usual day, and the day with its marks.
import ./days { Usual }
import ./marks
import ./member { Id }
import ./ordering { Orderer }
import ./plan { Plan, can_be_marked }
import ./relay { only_absences_change_calls }
import ./schedule { Schedule }

// `today` is what happens with the plan's marks.
pub data Forecast { usual: Usual, today: Schedule }

pub fn Forecast.of(plan: Plan) -> Forecast {
  claim follows(result.usual, plan) and follows(result.today, plan)
  claim every id: Id {
    result.today.relay.unreachable.has(id)
      == (plan.unreachable.has(id) and can_be_marked(plan.tree, id))
  }

  // Whoever picks up and doesn't hear is below an absence, and no backup could help.
  claim every id, _ in plan.tree.members {
    relay = result.today.relay
    if result.today.heard_at(id) is none and not relay.unreachable.has(id) {
      not relay.is_needlessly_cut_off(id)
        and any head in relay.unreachable { plan.tree.is_below(id, head) }
    }
  }

  // With one absence, nobody waits an hour for a call that another backup was free to make, unless
  // the coordinator chose their backup.
  claim if result.today.relay.unreachable.size == 1 {
    every id: Id { not result.today.is_left_late(id) }
  }

  tree = Frozen.of(plan.tree)
  var orderer = Orderer(tree, plan.call_length)
  usual: Usual = days.as_usual(plan.begins, edit orderer)

  // A file may have been edited by hand, so its marks could be repeated or name nobody.
  marked =
    plan.tree.members.keys().filter(id => plan.unreachable.has(id) and can_be_marked(plan.tree, id))
  today = marks.day_with(usual, marked, edit orderer)
  proof only_absences_change_calls(today.relay)
  Forecast { usual, today }
}

// Every call is booked, for this plan's tree, start and length of call.
spec fn follows(booked: Schedule, plan: Plan) -> Bool {
  identical(booked.relay.tree, Frozen.of(plan.tree))
    and booked.begins == plan.begins
    and booked.length == plan.call_length
    and booked.is_complete()
}
