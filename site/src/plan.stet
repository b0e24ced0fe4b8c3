// All that a coordinator enters, and the forecast that's worked out from it.
import json { Json }
import ./clock { TimeOfDay }
import ./edits { Edit }
import ./handover
import ./hours { CallLength }
import ./marks
import ./member { Id }
import ./ordering { Orderer }
import ./reach
import ./relay { Link, Relay, only_absences_change_calls }
import ./routing
import ./schedule { Schedule }
import ./timing
import ./tree { Tree }

pub data Plan {
  title: Text = "Our phone tree",
  tree: Tree,
  begins: TimeOfDay = 17 * 60,
  call_length: CallLength = 5,
  unreachable: List<Id> = [],
}

pub Plan is Json

pub fn Plan.apply(edit self, change: Edit) { @change_tree(edits.apply(@tree, change)) }

pub fn Plan.change_tree(edit self, take changed: Tree) {
  claim identical(self, Plan { ..old self, tree: old changed, unreachable: @unreachable })
  claim every id: Id {
    @unreachable.has(id)
      == ((old @unreachable).has(id) and can_be_marked(old @tree, id) and can_be_marked(@tree, id))
  }

  // Ids are used again, so a mark mustn't outlast its member.
  @unreachable = @unreachable.filter(id => can_be_marked(@tree, id) and can_be_marked(changed, id))
  @tree = changed
}

// The starter has the news already, and nobody is outside their branch to stand in for them.
fn can_be_marked(tree: Tree, id: Id) -> Bool { tree.members.has(id) and id != tree.starter }

pub fn Plan.mark(edit self, id: Id, is_unreachable: Bool) {
  @unreachable.retain(other => other != id)
  if is_unreachable and can_be_marked(@tree, id) { @unreachable.push(id) }
}

// What happens if everyone answers.
pub type Usual = Schedule
  where it.relay.unreachable.is_empty()
    and every id, _ in it.relay.tree.members { it.heard_at(id) is not none }

// `today` is what happens with the plan's marks.
pub data Forecast { usual: Usual, today: Schedule }

pub fn Plan.forecast(self) -> Forecast {
  claim @is_followed_by(result.usual) and @is_followed_by(result.today)
  claim every id: Id {
    result.today.relay.unreachable.has(id) == (@unreachable.has(id) and can_be_marked(@tree, id))
  }

  // Whoever picks up and doesn't hear is below an absence, and no backup could help.
  claim every id, _ in @tree.members {
    relay = result.today.relay
    if result.today.heard_at(id) is none and not relay.unreachable.has(id) {
      not relay.is_needlessly_cut_off(id)
        and any head in relay.unreachable { @tree.is_below(id, head) }
    }
  }

  // With one absence, nobody waits an hour for a call that another backup was free to make, unless
  // the coordinator chose their backup.
  claim if result.today.relay.unreachable.size == 1 {
    every id: Id { not result.today.is_left_late(id) }
  }

  tree = Frozen.of(@tree)
  var orderer = Orderer(tree, @call_length)
  usual: Usual = book_as_usual(@begins, edit orderer)

  // A file may have been edited by hand, so its marks could be repeated or name nobody.
  marked = @tree.members.keys().filter(id => @unreachable.has(id) and can_be_marked(@tree, id))
  today = marks.book(usual, marked, edit orderer)
  proof only_absences_change_calls(today.relay)
  Forecast { usual, today }
}

fn book_as_usual(begins: Size, edit orderer: Orderer) -> Schedule {
  // When everyone answers, everyone hears.
  claim every id, _ in orderer.tree.members { result.heard_at(id) is not none }
  claim result.relay.unreachable.is_empty()

  usual = timing.book_all(routing.route(orderer.tree, [], (_, _) => 0), begins, edit orderer)
  proof only_absences_change_calls(usual.relay)
  usual
}

// Every call is booked, for this plan's tree, start and length of call.
spec fn Plan.is_followed_by(self, booked: Schedule) -> Bool {
  identical(booked.relay.tree, Frozen.of(@tree))
    and booked.begins == @begins
    and booked.length == @call_length
    and booked.is_complete()
}

// The day on which these people don't pick up.
pub fn book_without(usual: Usual, unreachable: [Id], edit orderer: Orderer) -> Schedule {
  proved require identical(orderer.tree, usual.relay.tree)
    and not unreachable.has(orderer.tree.starter)

  handover.book_promptly(
    reroute(usual, unreachable),
    usual.begins,
    edit orderer,
    (callee, link) => likely_delay(usual, callee, link),
  )
}

// The same, but whoever hears in `earlier`, which has only some of these absences, still does.
pub fn book_onward(
  usual: Usual,
  earlier: Relay,
  unreachable: [Id],
  edit orderer: Orderer,
) -> Schedule {
  proved require identical(orderer.tree, usual.relay.tree) and identical(orderer.tree, earlier.tree)
  proved require earlier.is_passed_on() and earlier.can_do_without(unreachable)
  claim if unreachable.size > 1 { result.relay.loses_nobody_of(earlier) }

  handover.book_promptly(
    routing.resume(earlier, unreachable, (callee, link) => likely_delay(usual, callee, link)),
    usual.begins,
    edit orderer,
    (callee, link) => likely_delay(usual, callee, link),
  )
}

pub fn reroute(usual: Usual, unreachable: [Id]) -> Relay {
  proved require not unreachable.has(usual.relay.tree.starter)

  // The two that are let off only estimate a delay, to choose among the backups.
  claim never panics except ["deep recursion", likely_delay, hours.first_chance]

  first = routing.route(
    usual.relay.tree,
    unreachable,
    (callee, link) => likely_delay(usual, callee, link),
  )
  reach.widen(first, (callee, link) => likely_delay(usual, callee, link))
}

// This counts quarters of an hour, so that a few minutes' gain doesn't split a branch up.
fn likely_delay(usual: Usual, callee: Id, link: Link) -> Int {
  members = usual.relay.tree.members
  needed_at = usual_time(usual, link.covering else panic("a backup covers for someone"))
  ready_at = max(needed_at, usual_time(usual, link.caller))
  start =
    hours.first_chance(members[link.caller].hours, members[callee].hours, ready_at, usual.length)
  (start - needed_at) / 15
}

pub fn usual_time(usual: Usual, id: Id) -> Int {
  require usual.relay.tree.members.has(id)
  claim never panics

  usual.heard_at(id) else panic("everyone hears if everyone answers")
}
