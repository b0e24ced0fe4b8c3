import ./day_helpers { day_without }
import ./forecast { Forecast }
import ./helpers { ann, between, bo, cy, di, ed, flo, six, volunteer }
import ./plan { Plan }
import ./tree { Members, Tree }

fn rescue_of_cy(members: Members, unreachable: List<Id>) -> Rescue {
  rescue_of(day_without(Plan { tree: Tree.of(members) }, unreachable), cy)
}

test "each caller but the starter has a rescue on standby" {
  standby = on_standby(Forecast.of(Plan { tree: Tree.of(six()) }).usual).rescues
  expect standby == [
    Rescue { head: cy, shares: [Share { backup: bo, callees: [ed, di] }], stranded: [] },
    Rescue { head: ed, shares: [Share { backup: di, callees: [flo] }], stranded: [] },
  ]
}

test "a rescue says what stands in its way" {
  obstacle = each(Obstacle.language, :hours, :no_spare_calls)
  var members = six()
  match obstacle {
    :language => {
      members[cy].languages.push("Somali")
      members[di].languages = ["Somali"]
    }
    :hours => {
      for id in [ann, bo] { members[id].hours = between(8, 12) }
      members[di].hours = between(12, 20)
    }
    else => members[bo].offered = 1
  }

  expect rescue_of_cy(members, [cy]).stranded == [Stranded { id: di, obstacle }]
}

test "someone who is cut off is listed under the nearest unreachable caller" {
  expect rescue_of_cy(six(), [cy, bo, ed]).stranded.map(it => it.id) == [di]
}

test "a rescue fails if the only speaker of a language is unreachable too" {
  var members = six()
  for id in [bo, cy] { members[id].languages.push("Somali") }
  members[di].languages = ["Somali"]
  expect rescue_of_cy(members, [cy, bo]).stranded[0] == Stranded { id: di, obstacle: :out_of_reach }
}

test "standby duties are shared out, and don't all land on the most generous member" {
  var members = Members()
  for id in 0..40 {
    members[id] = volunteer("Member {id}", if id == 0 { none } else { (id - 1) / 3 }, 3)
  }

  members[13].offered = 9
  standby = on_standby(Forecast.of(Plan { tree: Tree.of(members) }).usual).rescues
  backups = standby.flat_map(rescue => rescue.shares.map(share => share.backup))
  expect standby.size == 12
  expect backups.all(backup => backups.count(other => other == backup) <= 4)
}
