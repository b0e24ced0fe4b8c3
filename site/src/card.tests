import random
import ./clock { TimeOfDay }
import ./day_helpers { backup_calls, day_without, random_plan }
import ./forecast { Forecast }
import ./helpers { ann, bo, cy, di, ed, random_tree, short_tree, six, volunteer }
import ./hours { CallLength }
import ./plan { Plan }
import ./tree { Members }

fn cards_for(drawn: Plan) -> Map<Id, Card> {
  Map.of(deal(rescues.on_standby(Forecast.of(drawn).usual)), it => (it.owner, copy it))
}

fn alerts_about(members: Members, head: Id) -> List<Id> {
  errands = cards_for(Plan { tree: Tree.of(members) }).values().flat_map(it => it.errands)
  errands.filter(errand => errand.callee == head).flat_map(errand => errand.alerts)
}

// Bo and Gus each have one call to spare, so Cy's two callees take both of them.
fn with_two_backups() -> Members {
  var members = six()
  members[7] = volunteer("Gus", bo, 1)
  members
}

test "every backup for a shared branch is texted" {
  expect alerts_about(with_two_backups(), cy) == [bo, 7]
}

test "a caller who is a backup too texts only the others" {
  var members = six()
  members[ann].offered = 3
  expect alerts_about(members, cy) == [bo]
  members[ann].offered = 4
  expect alerts_about(members, cy) == []
}

test "the starter is texted once if someone would be cut off, even if they're a backup" {
  var members = six()
  members[7] = volunteer("Gus", ed, 0)
  members[7].languages = ["Somali"]
  members[ed].languages.push("Somali")
  members[ed].offered = 2
  members[ed].backup = di
  expect alerts_about(members, ed) == [di, ann]
  members[ann].offered = 3
  members[ed].backup = ann
  expect alerts_about(members, ed) == [ann]
}

test "an empty tree has no cards" { expect cards_for(Plan { tree: Tree.empty() }).is_empty() }

// What happens if `absent` doesn't answer, and the others do just what their cards say.
data Drill { calls: List<(Id, Id)> = [], informed: List<Id> = [] }

fn follow_cards(cards: Map<Id, Card>, starter: Id, absent: Id) -> Drill {
  var drill = Drill {}
  phone_round(edit drill, cards, starter, absent)
  for backup in copy drill.informed {
    for duty in cards[backup].duties.filter(it => it.head == absent) {
      for callee in duty.errands.map(errand => errand.callee) {
        drill.calls.push((backup, callee))
        phone_round(edit drill, cards, callee, absent)
      }
    }
  }

  drill
}

fn phone_round(edit drill: Drill, cards: Map<Id, Card>, caller: Id, absent: Id) {
  for errand in cards[caller].errands {
    drill.calls.push((caller, errand.callee))
    if errand.callee == absent {
      drill.informed = [caller] + errand.alerts
    } else {
      phone_round(edit drill, cards, errand.callee, absent)
    }
  }
}

test "volunteers who have only their cards make the calls that the page shows" (
  seed: u32,
  begins: TimeOfDay,
) {
  set_time_limit(120s)
  var rng = random.new(seed)
  drawn = Plan {
    tree: if each(false, true) { short_tree(edit rng, 30) } else { random_tree(edit rng, 14) },
    begins,
  }

  (tree, cards) = (drawn.tree, cards_for(drawn))
  for absent in tree.members.keys().filter(id => id != tree.starter) {
    drill = follow_cards(cards, tree.starter, absent)
    shown = day_without(drawn, [absent]).calls()
    expect drill.calls.sorted() == shown.map(call => (call.caller, call.callee)).sorted()

    // Nobody is texted twice or for nothing, and the starter learns of anyone who is left out.
    is_someone_left_out = drill.calls.size < tree.members.size - 1
    needed = tree.members.keys().filter(id => {
      id == tree.members[absent].caller
        or shown.any(call => call.caller == id and call.covering == absent)
        or (id == tree.starter and is_someone_left_out)
    })

    expect drill.informed.sorted() == needed

    // The starter's card, and no other, names just those whom nobody phones.
    missed = tree.members.keys().filter(id => {
      id != tree.starter and not drill.calls.any(call => call.1 == id)
    })

    for owner, it in cards {
      expect it.gaps.filter(gap => gap.head == absent).map(gap => gap.cut_off)
        == if owner == tree.starter and is_someone_left_out { [missed] } else { [] }
    }
  }
}

test "a backup who gets no answer texts just those whom the page would need, and who could help" (
  seed: u32,
  begins: TimeOfDay,
) {
  set_time_limit(120s)
  var rng = random.new(seed)
  tree = if each(false, true) { short_tree(edit rng, 12) } else { random_tree(edit rng, 14) }
  ids = tree.members.keys()
  without = Map.of(ids, id => (id, day_without(Plan { tree, begins }, [id])))
  for owner, it in cards_for(Plan { tree, begins }) {
    for duty in it.duties {
      for errand in duty.errands {
        (first, second) = (without[duty.head], without[errand.callee])
        backups = second.calls().filter(call => call.covering is not none).map(call => call.caller)
        is_one_lost = backups.any(id => first.heard_at(id) is none)
        needs_starter = is_one_lost or second.relay.reached() < ids.size - 1
        needed = ids.filter(id => {
          (backups.has(id) and first.heard_at(id) is not none)
            or (id == tree.starter and needs_starter)
        })

        expect errand.alerts.sorted() == needed.filter(id => id != owner)
        expect errand.marks_both == (owner == tree.starter and is_one_lost)
      }
    }
  }
}

test "a card's regular calls are those of the usual day, in their order" (
  seed: u32,
  begins: TimeOfDay,
) {
  var rng = random.new(seed)
  drawn = Plan { tree: random_tree(edit rng, 14), begins, unreachable: [2] }
  calls = day_without(drawn, []).calls()
  for owner, it in cards_for(drawn) {
    expect it.errands.map(errand => errand.callee)
      == calls.filter(call => call.caller == owner).map(call => call.callee)
  }
}

test "a card asks for a report just if the starter's expects it, and it always fits the offer" (
  seed: u32,
  begins: TimeOfDay,
) {
  set_time_limit(120s)
  var rng = random.new(seed)
  tree = if each(false, true) { short_tree(edit rng, 12) } else { random_tree(edit rng, 14) }
  cards = cards_for(Plan { tree, begins })
  expected = cards[tree.starter].expected.filter_map(report => report.reporter?.id)
  expect cards.keys().filter(id => cards[id].is_reporter) == expected.sorted()
  expect cards.all((id, it) => id == tree.starter or it.expected.is_empty())
  for absent in tree.members.keys() {
    calls = follow_cards(cards, tree.starter, absent).calls
    for id in expected {
      expect calls.count(call => call.0 == id) < tree.members[id].offered
    }
  }
}

test "each duty on a card has the calls of that one absence, in their order" (
  seed: u32,
  call_length: CallLength,
) {
  var rng = random.new(seed)
  drawn = random_plan(edit rng, call_length)
  usual = Forecast.of(drawn).usual
  cards = deal(rescues.on_standby(usual))
  for head in drawn.tree.members.keys() {
    today = day_without(drawn, [head])
    for it in cards {
      duty = it.duties.filter(duty => duty.head == head).flat_map(duty => duty.errands)
      expect duty.map(errand => errand.callee) == backup_calls(today, it.owner)
    }
  }
}
