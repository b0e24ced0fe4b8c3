// Reports of who takes over a branch, and of why someone can't be reached.
import ./days { Usual }
import ./member { Id, can_talk, share_language }
import ./ordering { Orderer }
import ./relay { Link, Relay, only_absences_change_calls }
import ./routing
import ./schedule { Schedule }
import ./tree { Tree, below_means_in_the_callers_branch, branches_nest, call_count }

part proofs/rescues

pub table Obstacle | explanation: Str {
  language         | "Nobody outside the branch shares a language with them."
  hours            | "Nobody outside the branch shares both a language and some hours with them."
  out_of_reach     | "Everyone outside the branch who could phone them is out of reach too."
  no_spare_calls   | "Nobody outside the branch who could phone them has a call to spare."
}

// The part of a rescue that one backup takes, in the order that they phone.
pub data Share { key backup: Id, callees: List<Id> }

pub data Stranded { key id: Id, obstacle: Obstacle }

// What becomes of the branch of `head`, who is unreachable.
pub data Rescue { key head: Id, shares: List<Share>, stranded: List<Stranded> }

// For each member but the starter who has calls to make, the rescue if they alone are unreachable.
pub type Standby { pub readonly usual: Usual, pub readonly rescues: List<Rescue> }
  claim @rescues.all_distinct(rescue => rescue.head)
  claim every _, person in @usual.relay.tree.members {
    if person.caller is some(caller) and caller != @usual.relay.tree.starter {
      any rescue in @rescues { rescue.head == caller }
    }
  }
  claim every rescue in @rescues { is_sound(@usual.relay.tree, rescue) }

pub spec fn is_sound(tree: Tree, rescue: Rescue) -> Bool {
  rescue.head != tree.starter
    and not is_stranded(rescue, tree.starter)
    and rescue.shares.all_distinct(share => share.backup)
    and every share in rescue.shares { keeps_the_rules(tree, rescue.head, share) }
    and every id, _ in tree.members { is_accounted_for(tree, rescue, id) }
}

pub spec fn keeps_the_rules(tree: Tree, head: Id, share: Share) -> Bool {
  tree.members.get(share.backup) is some(backup)
    and not tree.is_in_branch(share.backup, head)
    and call_count(tree.members, share.backup) + share.callees.size <= backup.offered
    and every callee in share.callees {
      tree.is_below(callee, head)
        and tree.members.get(callee) is some(person)
        and can_talk(backup, person)
    }
}

// Whoever loses their regular caller is phoned by a backup, or is listed as cut off.
pub spec fn is_accounted_for(tree: Tree, rescue: Rescue, id: Id) -> Bool {
  if tree.members.get(id)?.caller is some(caller)
      and (caller == rescue.head or is_stranded(rescue, caller)) {
    is_stranded(rescue, id) or any share in rescue.shares { share.callees.has(id) }
  } else {
    true
  }
}

pub spec fn is_stranded(rescue: Rescue, id: Id) -> Bool {
  any it in rescue.stranded { it.id == id }
}

pub fn rescue_of(booked: Schedule, head: Id) -> Rescue {
  claim result.head == head and are_shares_of(booked, head, result.shares)
  claim lists_the_cut_off(booked.relay, result)

  relay = booked.relay
  proof branches_nest(relay.tree)
  cut_off = relay.tree.members.keys()
    .filter(id => relay.is_cut_off(id) and routing.nearest_absence(relay, id) == head)
  outside = relay.tree.members.keys().filter(id => not relay.tree.is_in_branch(id, head))
  Rescue {
    head,
    shares: shares_of(booked, head),
    stranded: cut_off.map(id => Stranded { id, obstacle: obstacle(relay, id, outside) }),
  }
}

spec fn lists_the_cut_off(relay: Relay, rescue: Rescue) -> Bool {
  every id: Id {
    is_stranded(rescue, id) == (relay.is_cut_off(id) and relay.is_nearest_absence(rescue.head, id))
  }
}

// Each of the absence's backups has one share, with just the calls that they're booked to make for
// it.
spec fn are_shares_of(booked: Schedule, head: Id, shares: [Share]) -> Bool {
  shares.all_distinct(share => share.backup)
    and every share in shares {
      not share.callees.is_empty() and is_share_of(booked, head, share)
    }
    and every _, link in booked.relay.links {
      if link.covering == head {
        any share in shares { share.backup == link.caller }
      }
    }
}

spec fn is_share_of(booked: Schedule, head: Id, share: Share) -> Bool {
  booked.is_in_order(share.callees) and share.callees.all_distinct(id => id) and every id: Id {
    share.callees.has(id)
      == (booked.relay.links.get(id) == (Link { caller: share.backup, covering: head }))
  }
}

fn shares_of(booked: Schedule, head: Id) -> List<Share> {
  claim are_shares_of(booked, head, result)

  links = booked.relay.links
  var callees_by_backup = Map<Id, List<Id>>()
  for callee, link in links {
    invariant every other, it in links {
      if it.covering == head and not _rest.has(other) { callees_by_backup.has(it.caller) }
    }

    invariant every _, callees in callees_by_backup {
      not callees.is_empty() and callees.all_distinct(id => id)
    }

    invariant every backup, callees in callees_by_backup {
      every id: Id {
        callees.has(id)
          == (links.get(id) == (Link { caller: backup, covering: head }) and not _rest.has(id))
      }
    }

    if link.covering == head {
      callees_by_backup.get_or_insert(link.caller, []).push(callee)
    }
  }

  callees_by_backup.map((backup, callees) => Share { backup, callees: booked.in_order(callees) })
}

// `outside` has the members who aren't in the absent branch.
fn obstacle(relay: Relay, id: Id, outside: [Id]) -> Obstacle {
  members = relay.tree.members
  speakers = outside.filter(other => share_language(members[other], members[id]))
  if speakers.is_empty() { return :language }
  able = speakers.filter(other => can_talk(members[other], members[id]))
  if able.is_empty() { return :hours }
  if able.any(other => relay.hears(other)) { :no_spare_calls } else { :out_of_reach }
}

pub fn on_standby(usual: Usual) -> Standby {
  claim identical(result.usual, usual)

  tree = usual.relay.tree
  var orderer = Orderer(tree, usual.length)
  var rescues = List<Rescue>()
  for head, _ in tree.members {
    invariant identical(orderer.tree, tree) and rescues.all_distinct(rescue => rescue.head)
    invariant every rescue in rescues { is_sound(tree, rescue) and not _rest.has(rescue.head) }
    invariant every id, _ in tree.members {
      if id != tree.starter and usual.relay.load(id) > 0 and not _rest.has(id) {
        any rescue in rescues { rescue.head == id }
      }
    }

    if head == tree.starter or usual.relay.load(head) == 0 { continue }
    rescues.push(rehearse(usual, head, edit orderer))
  }

  prove every id, person in tree.members {
    if person.caller is some(caller) { usual.relay.load(caller) > 0 }
  } by {
    usual_callers_have_calls(usual, id)
  }

  Standby { usual, rescues }
}

fn rehearse(usual: Usual, head: Id, edit orderer: Orderer) -> Rescue {
  proved require identical(orderer.tree, usual.relay.tree) and head != orderer.tree.starter
  claim result.head == head and is_sound(usual.relay.tree, result)
  claim orderer.is_set_like(old orderer)

  booked = days.rerouted(usual, [head], edit orderer)
  rescue = rescue_of(booked, head)
  prove every share in rescue.shares { keeps_the_rules(usual.relay.tree, head, share) } by {
    shares_keep_the_rules(booked, head, share)
  }

  prove every id, _ in usual.relay.tree.members {
    is_accounted_for(usual.relay.tree, rescue, id)
  } by {
    nobody_is_forgotten(booked, rescue, id)
  }

  rescue
}
