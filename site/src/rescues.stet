// Reports of who takes over a branch, and of why someone can't be reached.
import ./member { Id, can_talk, share_language }
import ./ordering { Orderer }
import ./plan { Usual }
import ./relay { Relay }
import ./routing
import ./schedule { Schedule }
import ./timing

pub table Obstacle | explanation: Str {
  language         | "Nobody outside the branch shares a language with them."
  hours            | "Nobody outside the branch shares both a language and some hours with them."
  out_of_reach     | "Everyone outside the branch who could phone them is out of reach too."
  no_spare_calls   | "Nobody outside the branch who could phone them has a call to spare."
}

// The part of a rescue that one backup takes, in the order that they phone.
pub data Share { key backup: Id, callees: List<Id> }

pub data Stranded { key id: Id, obstacle: Obstacle }

// What becomes of the branch of `head`, who is unreachable.
pub data Rescue { key head: Id, shares: List<Share>, stranded: List<Stranded> }

pub fn rescue_of(booked: Schedule, head: Id) -> Rescue {
  relay = booked.relay
  var callees_by_backup = Map<Id, List<Id>>()
  for callee, link in relay.links {
    if link.covering == head {
      callees_by_backup.get_or_insert(link.caller, []).push(callee)
    }
  }

  cut_off = relay.tree.members.keys()
    .filter(id => relay.is_cut_off(id) and routing.missing_caller(relay, id) == head)
  Rescue {
    head,
    shares: callees_by_backup.map((backup, callees) => Share {
      backup,
      callees: callees.sorted_by(id => booked.starts[id]),
    }),
    stranded: cut_off.map(id => Stranded { id, obstacle: obstacle(relay, id, head) }),
  }
}

fn obstacle(relay: Relay, id: Id, head: Id) -> Obstacle {
  members = relay.tree.members
  speakers = members.keys().filter(
    other => share_language(members[other], members[id])
      and not relay.tree.is_in_branch(other, head)
  )
  if speakers.is_empty() { return :language }
  able = speakers.filter(other => can_talk(members[other], members[id]))
  if able.is_empty() { return :hours }
  if able.any(other => relay.hears(other)) { :no_spare_calls } else { :out_of_reach }
}

// For each caller but the starter, the rescue if they alone are unreachable.
pub fn on_standby(usual: Usual) -> List<Rescue> {
  tree = usual.relay.tree
  callers = tree.members.keys().filter(id => id != tree.starter and usual.relay.load(id) > 0)
  var orderer = Orderer(tree, usual.length)
  var rescues = List<Rescue>()
  for head in callers {
    invariant identical(orderer.tree, tree)

    booked = timing.book_all(plan.reroute(usual, [head]), usual.begins, edit orderer)
    rescues.push(rescue_of(booked, head))
  }

  rescues
}
