// Works out one day's calls: who phones whom, and when. `as_usual` is the day when everyone
// answers, and `rerouted` is a day when some people don't. For the coordinator's marks, use
// `marks.day_with`.
import ./handover
import ./hours
import ./member { Id }
import ./ordering { Orderer }
import ./reach
import ./relay { Link, Relay, only_absences_change_calls }
import ./routing
import ./schedule { Schedule }
import ./timing
import ./tree { Tree }

// What happens if everyone answers.
pub type Usual = Schedule
  where it.relay.unreachable.is_empty()
    and every id, _ in it.relay.tree.members { it.heard_at(id) is not none }

pub fn as_usual(begins: Size, edit orderer: Orderer) -> Schedule {
  // When everyone answers, everyone hears.
  claim every id, _ in orderer.tree.members { result.heard_at(id) is not none }
  claim result.relay.unreachable.is_empty()

  usual = timing.give_times(routing.route(orderer.tree, [], (_, _) => 0), begins, edit orderer)
  proof only_absences_change_calls(usual.relay)
  usual
}

pub fn usual_time(usual: Usual, id: Id) -> Int {
  require usual.relay.tree.members.has(id)
  claim never panics

  usual.heard_at(id) else panic("everyone hears if everyone answers")
}

// The day on which these people don't pick up. Its backups are picked afresh, unless it's `keeping`
// the calls of a day that has only some of these absences. Then whoever hears in that day still
// does.
pub fn rerouted(
  usual: Usual,
  unreachable: [Id],
  edit orderer: Orderer,
  keeping: Relay? = none,
) -> Schedule {
  proved require identical(orderer.tree, usual.relay.tree)
    and not unreachable.has(orderer.tree.starter)
  proved require if keeping is some(earlier) {
    identical(orderer.tree, earlier.tree)
      and earlier.is_passed_on()
      and earlier.can_do_without(unreachable)
  }

  claim if keeping is some(earlier) and unreachable.size > 1 {
    result.relay.loses_nobody_of(earlier)
  }

  route_and_time(usual.begins, unreachable, keeping, edit orderer, (callee, link) => {
    likely_delay(usual, callee, link)
  })
}

fn route_and_time(
  begins: Size,
  unreachable: [Id],
  keeping: Relay?,
  edit orderer: Orderer,
  delay: fn(Id, Link) -> Int,
) -> Schedule {
  relay = match keeping {
    some(earlier) => routing.resume(earlier, unreachable, delay)
    none => pick_backups(orderer.tree, unreachable, delay)
  }

  first = timing.give_times(relay, begins, edit orderer)
  handover.hand_over_late_calls(first, edit orderer, delay)
}

// The first pick of backups, or a better one if that cuts someone off.
pub fn pick_backups(tree: Frozen<Tree>, unreachable: [Id], delay: fn(Id, Link) -> Int) -> Relay {
  proved require not unreachable.has(tree.starter)

  // The two that are let off only estimate a delay, to choose among the backups.
  claim never panics except ["deep recursion", likely_delay, hours.first_chance]

  reach.widen(routing.route(tree, unreachable, delay), delay)
}

// How long a backup call would have to wait, going by the usual day. It counts quarters of an hour,
// so that a few minutes' gain doesn't split a branch up.
pub fn likely_delay(usual: Usual, callee: Id, link: Link) -> Int {
  members = usual.relay.tree.members
  needed_at = usual_time(usual, link.covering else panic("a backup covers for someone"))
  ready_at = max(needed_at, usual_time(usual, link.caller))
  start =
    hours.first_chance(members[link.caller].hours, members[callee].hours, ready_at, usual.length)
  (start - needed_at) / 15
}
