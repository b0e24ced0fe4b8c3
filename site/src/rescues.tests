import random
import ./clock { TimeOfDay }
import ./day_helpers { day_without }
import ./forecast { Forecast }
import ./helpers { ann, between, bo, cy, di, ed, flo, short_tree, six, volunteer }
import ./plan
import ./reach
import ./tree { Members, Tree }

fn rescue_of_cy(members: Members, unreachable: List<Id>) -> Rescue {
  rescue_of(day_without(plan.Plan { tree: Tree.of(members) }, unreachable), cy)
}

test "each caller but the starter has a rescue on standby" {
  standby = on_standby(Forecast.of(plan.Plan { tree: Tree.of(six()) }).usual).rescues
  expect standby == [
    Rescue { head: cy, shares: [Share { backup: bo, callees: [ed, di] }], stranded: [] },
    Rescue { head: ed, shares: [Share { backup: di, callees: [flo] }], stranded: [] },
  ]
}

test "a rescue says what stands in its way" {
  obstacle = each(Obstacle.language, :hours, :no_spare_calls)
  var members = six()
  match obstacle {
    :language => {
      members[cy].languages.push("Somali")
      members[di].languages = ["Somali"]
    }
    :hours => {
      for id in [ann, bo] { members[id].hours = between(8, 12) }
      members[di].hours = between(12, 20)
    }
    else => members[bo].offered = 1
  }

  expect rescue_of_cy(members, [cy]).stranded == [Stranded { id: di, obstacle }]
}

test "someone who is cut off is listed under the nearest unreachable caller" {
  expect rescue_of_cy(six(), [cy, bo, ed]).stranded.map(it => it.id) == [di]
}

test "a rescue fails if the only speaker of a language is unreachable too" {
  var members = six()
  for id in [bo, cy] { members[id].languages.push("Somali") }
  members[di].languages = ["Somali"]
  expect rescue_of_cy(members, [cy, bo]).stranded[0] == Stranded { id: di, obstacle: :out_of_reach }
}

test "standby duties are shared out, and don't all land on the most generous member" {
  var members = Members()
  for id in 0..40 {
    members[id] = volunteer("Member {id}", if id == 0 { none } else { (id - 1) / 3 }, 3)
  }

  members[13].offered = 9
  standby = on_standby(Forecast.of(plan.Plan { tree: Tree.of(members) }).usual).rescues
  backups = standby.flat_map(rescue => rescue.shares.map(share => share.backup))
  expect standby.size == 12
  expect backups.all(backup => backups.count(other => other == backup) <= 4)
}

// The most people whom any choice of backups reaches, of `left` and their branches, and then the
// most calls that the chosen backup can have. `busy` has the backup of each call so far.
fn best_rescue(tree: Tree, head: Id, left: [Id], busy: List<Id>) -> (Int, Int) {
  callee = left.first() else return (0, busy.count(id => id == tree.members[head].backup))
  var best = best_rescue(tree, head, left[1..] + callees_of(tree, callee), busy)
  for id, person in tree.members {
    if callees_of(tree, id).size + busy.count(other => other == id) < person.offered
        and not tree.is_in_branch(id, head)
        and can_talk(person, tree.members[callee]) {
      (reached, chosen) = best_rescue(tree, head, left[1..], busy + [id])
      if (reached + tree.branch_size(callee), chosen) > best {
        best = (reached + tree.branch_size(callee), chosen)
      }
    }
  }

  best
}

fn callees_of(tree: Tree, caller: Id) -> List<Id> {
  tree.members.keys().filter(id => tree.members[id].caller == caller)
}

test "with one absence, no other choice of backups reaches more people" (
  seed: u32,
  begins: TimeOfDay,
) {
  set_time_limit(120s)
  var rng = random.new(seed)
  tree = short_tree(edit rng, 12)
  today = day_without(plan.Plan { tree, begins }, [2])
  reached =
    tree.members.count((id, _) => tree.is_in_branch(id, 2) and today.heard_at(id) is not none)
  expect reached == best_rescue(tree, 2, callees_of(tree, 2), []).0
}

test "of the rescues that reach more than the first pick, the chosen backup has the most calls" (
  seed: u32,
) {
  set_time_limit(120s)
  var rng = random.new(seed)
  for _ in 0..20 {
    tree = Frozen.of(short_tree(edit rng, 9))
    chosen = tree.members[2].backup else continue
    first = routing.route(tree, [2], (_, _) => 0)
    relay = reach.widen(first, (_, _) => 0)
    if relay.reached() == first.reached() { continue }
    expect relay.load(chosen) - callees_of(tree, chosen).size
      == best_rescue(tree, 2, callees_of(tree, 2), []).1
  }
}
