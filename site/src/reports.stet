// Who phones the starter back from each branch, to repeat the message.
import ./member { Id }
import ./plan
import ./relay { are_matched }
import ./rescues { Standby }
import ./tree { call_count }

pub data Reporter { id: Id, hears_at: Int }

// `head` is one of the starter's regular callees. With no reporter, no report is due.
pub data Report { key head: Id, reporter: Reporter? }

// One for each branch, in calling order.
pub fn by_branch(standby: Standby) -> List<Report> {
  tree = standby.usual.relay.tree
  heads = tree.members.keys().filter(id => tree.members[id].caller == tree.starter)
  standby.usual.in_order(heads).map(head => Report { head, reporter: pick(standby, head) })
}

// The later someone hears, the more their report tells.
fn pick(standby: Standby, head: Id) -> Reporter? {
  tree = standby.usual.relay.tree
  below = tree.members.keys().filter(id => id != head and tree.is_in_branch(id, head))
  able = below.filter(id => can_report(standby, id))
  best = try able.min_by(id => {
    (-plan.usual_time(standby.usual, id), -tree.callers_above(id).size, tree.name(id))
  })

  Reporter { id: best, hears_at: plan.usual_time(standby.usual, best) }
}

// A report is a call like any other. It mustn't take one that a backup duty needs.
fn can_report(standby: Standby, id: Id) -> Bool {
  tree = standby.usual.relay.tree
  spare = tree.members[id].offered - call_count(tree.members, id)
  are_matched(tree, id, tree.starter) and spare > 0 and standby.rescues.all(rescue => {
    rescue.shares.all(share => share.backup != id or share.callees.size < spare)
  })
}
