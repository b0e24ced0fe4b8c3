import random
import ./clock { TimeOfDay }
import ./day_helpers { calls, cut_off, day_without, last_hears, plan_of }
import ./helpers {
  ann, bo, cy, di, ed, flo, gus, hal, ivy, short_tree, speaker, volunteer, with_one_spare_call,
}
import ./member { can_talk }
import ./plan { Plan }
import ./tree { Members }

fn routed(members: Members, unreachable: [Id]) -> Relay {
  widen(routing.route(Frozen.of(Tree.of(members)), unreachable, (_, _) => 0), (_, _) => 0)
}

const jo = 10
const kit = 11

test "an absence that has no part in a rescue doesn't undo it" {
  var members = with_one_spare_call()
  members[ann].offered = 3
  members[jo] = speaker("Jo", ann, 1, ["English", "Twi"])
  members[kit] = speaker("Kit", jo, 0, [each("English", "Twi")])
  relay = routed(members, [cy, each(di, ivy, jo, kit)])
  expect relay.links[flo].caller == ann
}

test "each of two absences gets the rescue that reaches the most people" {
  var members = with_one_spare_call()
  members[ann].offered = 3
  for id, person in with_one_spare_call() {
    languages = person.languages.map(it => "Old {it}")
    members[id + 10] =
      speaker("Other {id}", person.caller.map(it => it + 10) else ann, person.offered, languages)
  }

  members[ann + 10].languages.push("English")
  relay = routed(members, [cy, cy + 10])
  expect relay.links[flo].caller == ann and relay.links[flo + 10].caller == ann + 10
}

test "someone who was rescued themselves spends their last call on the most people" {
  var members = with_one_spare_call()
  members[jo] = speaker("Jo", none, 2, ["Twi"])
  members[kit] = speaker("Kit", jo, 1, ["Twi"])
  members[ann] = speaker("Ann", kit, 2, ["English", "Twi"])
  relay = routed(members, [kit, cy])
  expect relay.links[ann].caller == jo and relay.links[flo].caller == ann
}

test "a chosen backup's last call goes to the most people too" {
  var members = with_one_spare_call()
  members[bo] = volunteer("Bo", ann, 1)
  members[cy].backup = bo
  expect routed(members, [cy]).links[flo].caller == bo
}

test "every way to pass over some of twelve people is tried" {
  var members = Members()
  members[0] = volunteer("Starter", none, 2)
  members[1] = volunteer("Absent", 0, 4)
  for id in 2..14 {
    members[id] = volunteer("Member {id}", if id < 6 { 1 } else { id - 4 }, 1)
  }

  // Four chains of three have the most ways.
  survey = survey_of(routed(members, [1]), [0])
  expect variations([], survey.candidates.filter(it => it.id < 10)).size == 81
}

test "a second absence costs no more people than its own branch, unless it takes a backup away" (
  seed: u32,
) {
  var rng = random.new(seed)
  tree = short_tree(edit rng, 12)
  for head in tree.members.keys().filter(id => id != tree.starter) {
    alone = routed(tree.members, [head])
    for other in tree.members.keys()
        .filter(id => not tree.is_in_branch(id, head) and not tree.is_in_branch(head, id)) {
      if alone.links.any(
        (_, link) => link.covering is not none and tree.is_in_branch(link.caller, other)
      ) {
        continue
      }

      both = routed(tree.members, [head, other])
      expect both.reached() >= alone.reached() - tree.branch_size(other)
    }
  }
}

test "the last spare call goes to four people further down, and not to one at the top" {
  plan = plan_of(with_one_spare_call(), without: [cy])
  expect calls(plan)[..2] == ["9:00 am Ann>Cy", "9:05 am Ann>Flo"]
  expect cut_off(plan) == [di, ed] and last_hears(plan) == "9:25 am"
}

test "someone whom only one backup can phone doesn't take the call that two people need" {
  var members = Members()
  members[ann] = volunteer("Ann", none, 3)
  members[bo] = speaker("Bo", ann, 1, ["English", "Spanish"])
  members[cy] = speaker("Cy", ann, 3, ["English", "Spanish"])
  members[di] = speaker("Di", cy, 0, ["Spanish"])
  members[ed] = volunteer("Ed", cy, 1)
  members[flo] = volunteer("Flo", cy, 1)
  members[gus] = volunteer("Gus", ed, 0)
  members[hal] = volunteer("Hal", flo, 0)
  plan = plan_of(members, without: [cy])
  expect calls(plan)[2..4].sorted() == ["9:10 am Ann>Ed", "9:10 am Bo>Flo"]
  expect cut_off(plan) == [di] and last_hears(plan) == "9:20 am"
}

// The most people whom any choice of backups reaches, of `left` and their branches, and then the
// most calls that the chosen backup can have. `busy` has the backup of each call so far.
fn best_rescue(tree: Tree, head: Id, left: [Id], busy: List<Id>) -> (Int, Int) {
  callee = left.first() else return (0, busy.count(id => id == tree.members[head].backup))
  var best = best_rescue(tree, head, left[1..] + callees_of(tree, callee), busy)
  for id, person in tree.members {
    if callees_of(tree, id).size + busy.count(other => other == id) < person.offered
        and not tree.is_in_branch(id, head)
        and can_talk(person, tree.members[callee]) {
      (reached, chosen) = best_rescue(tree, head, left[1..], busy + [id])
      if (reached + tree.branch_size(callee), chosen) > best {
        best = (reached + tree.branch_size(callee), chosen)
      }
    }
  }

  best
}

fn callees_of(tree: Tree, caller: Id) -> List<Id> {
  tree.members.keys().filter(id => tree.members[id].caller == caller)
}

test "with one absence, no other choice of backups reaches more people" (
  seed: u32,
  begins: TimeOfDay,
) {
  set_time_limit(120s)
  var rng = random.new(seed)
  tree = short_tree(edit rng, 12)
  today = day_without(Plan { tree, begins }, [2])
  reached =
    tree.members.count((id, _) => tree.is_in_branch(id, 2) and today.heard_at(id) is not none)
  expect reached == best_rescue(tree, 2, callees_of(tree, 2), []).0
}

test "of the rescues that reach more than the first pick, the chosen backup has the most calls" (
  seed: u32,
) {
  set_time_limit(120s)
  var rng = random.new(seed)
  for _ in 0..20 {
    tree = Frozen.of(short_tree(edit rng, 9))
    chosen = tree.members[2].backup else continue
    first = routing.route(tree, [2], (_, _) => 0)
    relay = widen(first, (_, _) => 0)
    if relay.reached() == first.reached() { continue }
    expect relay.load(chosen) - callees_of(tree, chosen).size
      == best_rescue(tree, 2, callees_of(tree, 2), []).1
  }
}
