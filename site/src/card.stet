// What goes on each volunteer's card. A card stays on a fridge for months, so it comes from the
// usual schedule, and ignores who is marked unreachable today.
import ./member { Id }
import ./rescues { Rescue, Standby }

// If this callee doesn't answer, the caller alerts `alerts`. It's empty if nobody else needs to
// know.
pub data Errand { key callee: Id, alerts: List<Id> }

// The people to phone as a backup, in order, if `head` alone doesn't answer.
pub data Duty { key head: Id, callees: List<Id> }

pub data Card { key owner: Id, errands: List<Errand>, duties: List<Duty> }

pub fn deal(standby: Standby) -> List<Card> {
  usual = standby.usual
  tree = usual.relay.tree
  var cards = Map.of(tree.members.keys(), owner => (owner, Card { owner, errands: [], duties: [] }))
  needed = Map.of(standby.rescues, rescue => (rescue.head, needed_for(rescue, tree.starter)))
  for call in usual.calls() {
    cards[call.caller].errands.push(Errand {
      callee: call.callee,
      alerts: needed.get(call.callee)?.filter(id => id != call.caller) else [],
    })
  }

  for rescue in standby.rescues {
    for share in rescue.shares {
      cards[share.backup].duties.push(Duty { head: rescue.head, callees: share.callees })
    }
  }

  cards.values()
}

// The backups, and the starter too if the backups can't reach everyone.
fn needed_for(rescue: Rescue, starter: Id) -> List<Id> {
  backups = rescue.shares.map(share => share.backup)
  if rescue.stranded.is_empty() or backups.has(starter) { backups } else { backups + [starter] }
}
