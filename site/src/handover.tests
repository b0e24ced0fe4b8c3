import random
import ./clock
import ./day_helpers {
  calls, day_without, example_without, id_of, last_hears, plan_of, random_plan, today_of,
}
import ./days
import ./forecast { Forecast }
import ./helpers {
  ann, between, bo, cy, di, ed, gus, hal, ivy, short_tree, slow_end_of_call, speaker, volunteer,
  with_a_busy_starter,
}
import ./hours { CallLength, Span }
import ./member { Member, can_talk }
import ./outlook
import ./plan { Plan }
import ./tree { Members }

fn call_to(plan: Plan, callee: Id) -> Text {
  today = today_of(plan)
  "{clock.time_and_day(today.starts[callee])} {plan.tree.name(today.relay.links[callee].caller)}"
}

test "a call is handed over for a gain of an hour, and not for a minute less" {
  var members = with_a_busy_starter()
  members[di].hours = between(0, 0)
  members[bo].hours = between(9, 10)
  members[ann].offered = 70
  for id in 9..66 { members[id] = volunteer("Extra {id}", ann, 0) }
  members[cy].hours = between(9, 10)
  expect call_to(plan_of(members, without: [cy], call_length: 1), di) == "10:01 am Ann"
  members[66] = volunteer("Extra 66", ann, 0)
  expect call_to(plan_of(members, without: [cy], call_length: 1), di) == "9:02 am Bo"
}

test "of the backups who are free, the one who can phone soonest takes the call" {
  var members = with_a_busy_starter()
  members[bo].hours = [Span { from: 19, until: 0 }]
  for id in [gus, hal] { members[id].offered = 1 }
  expect call_to(plan_of(members, without: [cy], begins: 9 * 60 + 40), di) == "9:50 am Bo"
}

test "a last spare call goes where it saves the most waiting" {
  var members = with_a_busy_starter()
  members[ann].offered = 6
  members[cy].offered = 2
  members[ed] = Member { ..volunteer("Ed", cy, 0), hours: between(8, 10) }
  longer = each(di, ed)
  members[longer].offered = 1
  members[9] = volunteer("Ivy", longer, 0)
  expect call_to(plan_of(members, without: [cy], begins: 9 * 60 + 40), longer) == "9:50 am Bo"
}

// Adds someone who is in for just these half hours, of which 18 begins at 9 am.
fn add(edit members: Members, id: Id, person: Member, slots: [hours.Slot]) {
  members[id] = Member { ..person, hours: slots.map(from => Span { from, until: from + 1 }) }
}

// Bo and Gus can each phone Di at 9:30 or at eleven, and each has two calls that nobody else can
// make. The best order for those two leaves 9:30 free. But Di's branch finishes last either way,
// and then the best order for all three takes 9:30 for someone else.
fn with_no_settled_order() -> Members {
  var members = Members()
  members[ann] = volunteer("Ann", none, 3)
  members[cy] = speaker("Cy", ann, 5, ["English", "Somali", "Spanish"])
  add(edit members, di, volunteer("Di", cy, 1), [19, 22, 44])
  add(edit members, ed, volunteer("Ed", di, 0), [44])
  for (id, name, language) in [(bo, "Bo", "Somali"), (gus, "Gus", "Spanish")] {
    (early, late) = (id * 10, id * 10 + 1)
    add(edit members, id, speaker(name, ann, 3, ["English", language]), [12, 13, 18, 19, 22, 23])
    add(edit members, early, speaker("{name} 1", cy, 1, [language]), [18, 19, 26])
    add(edit members, late, speaker("{name} 2", cy, 2, [language]), [18, 20, 21, 23, 24, 25])
    add(edit members, early + 2, speaker("{name} 3", early, 0, [language]), [19, 26])
    for extra in 4..=5 {
      members[early + extra] = speaker("{name} {extra}", late, 0, [language])
    }
  }

  members
}

test "a call that would be late in either backup's best order is still made on time" {
  plan = plan_of(with_no_settled_order(), without: [cy], begins: 5 * 60 + 30, call_length: 30)
  expect call_to(plan, di).starts_with("9:30 am")
  expect today_of(plan).relay.reached() == 15
}

test "an absence that has no part in a handover doesn't undo it" {
  busy = plan_of(with_a_busy_starter(), without: [cy, hal], begins: 9 * 60 + 40)
  expect call_to(busy, di) == "9:50 am Bo"

  var members = with_no_settled_order()
  members[ann].offered = 4
  members[hal] = volunteer("Hal", ann, 0)
  unsettled = plan_of(members, without: [cy, hal], begins: 5 * 60, call_length: 30)
  expect call_to(unsettled, di).starts_with("9:30 am")
}

test "with two absent callers, a call that's late in either best order is still made on time" {
  var members = with_no_settled_order()
  members[ann].offered = 4
  members[hal] = speaker("Hal", ann, 1, ["English", "Twi"])
  members[ivy] = speaker("Ivy", hal, 0, ["Twi"])
  plan = plan_of(members, without: [cy, hal], begins: 5 * 60, call_length: 30)
  expect call_to(plan, di).starts_with("9:30 am")
}

test "a backup whose own calls would keep someone waiting overnight gives way" {
  plan = plan_of(with_a_busy_starter(), without: [cy], begins: 9 * 60 + 40)
  expect calls(plan)
    == ["9:40 am Ann>Cy", "9:45 am Ann>Bo", "9:50 am Ann>Gus", "9:50 am Bo>Di", "9:55 am Ann>Hal"]
  expect last_hears(plan) == "10:00 am"
}

test "a backup keeps a call that another could make only a few minutes sooner" {
  expect calls(plan_of(with_a_busy_starter(), without: [cy])).has("9:20 am Ann>Di")
}

test "a chosen backup keeps their call, however late" {
  var members = with_a_busy_starter()
  members[cy].backup = ann
  expect calls(plan_of(members, without: [cy], begins: 9 * 60 + 40)).has("8:00 am next day Ann>Di")
}

test "a backup with time for one call tonight leaves the other to someone who is free" {
  plan = example_without("Carlos Vega", 20 * 60 + 30)
  expect calls(plan).has("8:55 pm Tess Moreau>Mateo Cruz")
  expect calls(plan).has("8:45 pm Rosa Delgado>Inés Romero")
  expect last_hears(plan) == "10:05 am next day"
}

fn hears(plan: Plan, name: Str) -> Text { outlook.arrival(today_of(plan), id_of(plan, name)) }

test "without Linh at 8:40 pm, Tess and Bao hear that evening" {
  plan = example_without("Linh Tran", 20 * 60 + 40)
  expect hears(plan, "Tess Moreau") == "9:00 pm"
  expect hears(plan, "Bao Nguyen").ends_with("pm")
}

test "without Marcus at 8:40 pm, Carlos and Mateo hear that evening" {
  plan = example_without("Marcus Bell", 20 * 60 + 40)
  expect ["Carlos Vega", "Mateo Cruz"].all(name => hears(plan, name).ends_with("pm"))
  expect hears(plan, "Mai Pham") == "10:05 am next day" and last_hears(plan) == "10:05 am next day"
}

// Whoever waits an hour or more for a backup whom the coordinator didn't choose, while another is
// free. It tries every minute.
fn slow_kept_waiting(today: Schedule, head: Id) -> List<Id> {
  (tree, calls) = (today.relay.tree, today.calls())
  late = calls.filter(call => {
    if call.covering != head or call.caller == tree.members[head].backup { return false }
    tree.members.any((backup, person) => {
      theirs = calls.filter(it => it.caller == backup)
      is_allowed = backup != call.caller
        and theirs.size < person.offered
        and not tree.is_in_branch(backup, head)
        and can_talk(person, tree.members[call.callee])
      if not is_allowed { return false }
      from = max(today.heard_at(backup) else return false, today.starts[head] + today.length)
      var end = slow_end_of_call(tree, backup, call.callee, from, today.length)
      while theirs.any(it => (it.end - end).abs() < today.length) {
        end = slow_end_of_call(tree, backup, call.callee, end - today.length + 1, today.length)
      }

      end + 60 <= call.end
    })
  })

  late.map(call => call.callee)
}

test "with one absence, nobody waits an hour for a call that another backup was free to make" (
  seed: u32,
  call_length: CallLength,
) {
  set_time_limit(120s)
  var rng = random.new(seed)
  var drawn = random_plan(edit rng, call_length)
  if each(false, true) { drawn.tree = short_tree(edit rng, 12) }
  for head in drawn.tree.members.keys() {
    expect slow_kept_waiting(day_without(drawn, [head]), head) == []
  }
}

test "a pick that keeps nobody waiting stands, and otherwise only an unchosen backup changes" (
  seed: u32,
  call_length: CallLength,
) {
  set_time_limit(120s)
  var rng = random.new(seed)
  drawn = random_plan(edit rng, call_length)
  usual = Forecast.of(drawn).usual
  var orderer = Orderer(Frozen.of(drawn.tree), call_length)
  for head, person in drawn.tree.members {
    if person.caller is none { continue }
    today = day_without(drawn, [head])
    relay = days.pick_backups(orderer.tree, [head], (callee, link) => {
      days.likely_delay(usual, callee, link)
    })

    picked = timing.give_times(relay, drawn.begins, edit orderer)
    if slow_kept_waiting(picked, head).is_empty() { expect today.calls() == picked.calls() }
    expect today.starts.keys().sorted() == picked.starts.keys().sorted()
    for callee, link in picked.relay.links {
      if link.covering is none or link.caller == person.backup {
        expect today.relay.links[callee] == link
      }
    }
  }
}
