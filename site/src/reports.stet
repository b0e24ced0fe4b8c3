// Who phones the starter back from each branch, to repeat the message.
import ./days { Usual }
import ./member { Id }
import ./relay { are_matched }
import ./rescues { Standby }
import ./tree { call_count, spare_calls }

pub data Reporter { id: Id, hears_at: Int }

// `head` is one of the starter's regular callees. With no reporter, no report is due.
pub data Report { key head: Id, reporter: Reporter? }

// One for each branch, in calling order.
pub fn by_branch(standby: Standby) -> List<Report> {
  claim are_the_reports(standby, result)

  tree = standby.usual.relay.tree
  heads = tree.call_lists().get(tree.starter) else return []  // An empty tree has no starter.
  order = standby.usual.in_order(heads)
  due = order.map(head => Report { head, reporter: pick(standby, head) })
  prove tree.is_call_list(tree.starter, order)
  prove due.map(report => report.head) == order
  due
}

pub spec fn are_the_reports(standby: Standby, due: [Report]) -> Bool {
  tree = standby.usual.relay.tree
  tree.is_call_list(tree.starter, due.map(report => report.head))
    and standby.usual.is_in_order(due.map(report => report.head))
    and every report in due { is_best(standby, report.head, report.reporter) }
}

// The reporter is below `head` and is able to report, and comes before anyone else of whom that's
// true. So no report is due only if there's nobody.
pub spec fn is_best(standby: Standby, head: Id, picked: Reporter?) -> Bool {
  tree = standby.usual.relay.tree
  (if picked is some(it) {
    tree.is_below(it.id, head)
      and is_able(standby, it.id)
      and standby.usual.heard_at(it.id) == it.hears_at
  })
    and every other, _ in tree.members {
      if tree.is_below(other, head) and is_able(standby, other) {
        picked is some(it) and not is_preferred(standby.usual, other, it.id)
      }
    }
}

pub spec fn is_able(standby: Standby, id: Id) -> Bool {
  tree = standby.usual.relay.tree
  tree.members.get(id) is some(person)
    and are_matched(tree, id, tree.starter)
    and call_count(tree.members, id) + 1 <= person.offered
    and every rescue in standby.rescues {
      every share in rescue.shares {
        if share.backup == id {
          call_count(tree.members, id) + share.callees.size + 1 <= person.offered
        }
      }
    }
}

spec fn is_preferred(usual: Usual, first: Id, second: Id) -> Bool {
  tree = usual.relay.tree
  usual.heard_at(first) is some(first_time)
    and usual.heard_at(second) is some(second_time)
    and if first_time != second_time {
      first_time > second_time
    } else if tree.depth(first) != tree.depth(second) {
      tree.depth(first) > tree.depth(second)
    } else {
      tree.members[first].name < tree.members[second].name
    }
}

// The later someone hears, the more their report tells.
fn pick(standby: Standby, head: Id) -> Reporter? {
  claim is_best(standby, head, result)

  tree = standby.usual.relay.tree
  below = tree.members.keys().filter(id => id != head and tree.is_in_branch(id, head))
  able = below.filter(id => can_report(standby, id))
  best = try able.min_by(id => {
    (-days.usual_time(standby.usual, id), -tree.callers_above(id).size, tree.name(id))
  })

  Reporter { id: best, hears_at: days.usual_time(standby.usual, best) }
}

// A report is a call like any other. It mustn't take one that a backup duty needs.
fn can_report(standby: Standby, id: Id) -> Bool {
  claim result == is_able(standby, id)

  tree = standby.usual.relay.tree
  spare = spare_calls(tree.members, id)
  are_matched(tree, id, tree.starter) and spare > 0 and standby.rescues.all(rescue => {
    rescue.shares.all(share => share.backup != id or share.callees.size < spare)
  })
}
