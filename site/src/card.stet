// What goes on each volunteer's card. A card stays on a fridge for months, so it comes from the
// usual schedule, and ignores who is marked unreachable today.
import ./member { Id }
import ./relay { are_matched }
import ./reports { Report, are_the_reports, is_able }
import ./rescues { Rescue, Share, Standby, is_accounted_for, is_stranded, keeps_the_rules }
import ./tree { Tree, branches_nest, branches_side_by_side_are_apart, call_lists_fit }

part proofs/card

// If this callee doesn't answer, the caller alerts `alerts`. It's empty if nobody else needs to
// know. With `marks_both`, the caller is the starter, and has to ask the page for another backup.
pub data Errand { key callee: Id, alerts: List<Id>, marks_both: Bool = false }

// The calls to make as a backup, in order, if `head` alone doesn't answer.
pub data Duty { key head: Id, errands: List<Errand> }

// The people whom nobody will phone if `head` alone doesn't answer. The starter's card has these.
pub data Gap { key head: Id, cut_off: List<Id> }

pub data Card {
  key owner: Id,
  errands: List<Errand>,
  duties: List<Duty>,
  gaps: List<Gap>,
  is_reporter: Bool,       // Whether the owner phones the starter when they've finished.
  expected: List<Report>,  // The starter's card has one for each branch.
}

pub fn deal(standby: Standby) -> List<Card> {
  spec tree = standby.usual.relay.tree
  claim result.map(it => it.owner) == tree.members.keys()
  claim every it in result {
    has_the_regular_calls(standby, it) and it.keeps_to_the_brief(tree)
  }

  claim every it in result { are_the_duties(standby, it.owner, it.duties) }
  claim regular_calls_are_covered(tree, result)
  claim backup_calls_are_covered(standby, result)
  claim reports_are_asked_for(standby, result)
  claim every it in result { not it.is_reporter or is_further_down(tree, it.owner) }
  claim every first in result {
    every second in result { not are_rivals(tree, first, second) }
  }

  lists = standby.usual.relay.tree.call_lists()
  due = reports.by_branch(standby)
  cards = standby.usual.relay.tree.members.keys().map(owner => Card {
    owner,
    errands: errands_for(standby, owner, lists[owner]),
    duties: duties_for(standby, owner),
    gaps: gaps_for(standby, owner),
    is_reporter: due.any(report => report.reporter?.id == owner),
    expected: if owner == standby.usual.relay.tree.starter { due } else { [] },
  })

  proof dealt_cards_keep_the_rules(standby, cards)
  proof dealt_reports_keep_the_rules(standby, due, cards)
  cards
}

fn errands_for(standby: Standby, owner: Id, callees: [Id]) -> List<Errand> {
  claim is_permutation(result.map(errand => errand.callee), callees)
    and standby.usual.is_in_order(result.map(errand => errand.callee))
  claim every errand in result { has_the_regular_alerts(standby, owner, errand) }

  order = standby.usual.in_order(callees)
  order.map(callee => errand_for(standby, owner, callee))
}

// Alerts the callee's backups, and the starter too if those can't reach everyone or if one of them
// is `out_of_reach`.
fn errand_for(standby: Standby, caller: Id, callee: Id, out_of_reach: [Id] = []) -> Errand {
  claim result.callee == callee and has_the_alerts(standby, caller, result, out_of_reach)

  rescue = standby.rescues.first_where(it => it.head == callee)
    else return Errand { callee, alerts: [] }
  starter = standby.usual.relay.tree.starter
  lacks_a_backup = rescue.shares.any(share => out_of_reach.has(share.backup))
  var needed = rescue.shares.map(share => share.backup).filter(id => not out_of_reach.has(id))
  if (lacks_a_backup or not rescue.stranded.is_empty()) and not needed.has(starter) {
    needed.push(starter)
  }

  Errand {
    callee,
    alerts: needed.filter(id => id != caller),
    marks_both: lacks_a_backup and caller == starter,
  }
}

fn duties_for(standby: Standby, owner: Id) -> List<Duty> {
  claim are_the_duties(standby, owner, result)
  claim every duty in result { has_the_backups_alerts(standby, owner, duty) }

  standby.rescues.filter_map(rescue => {
    share = try rescue.shares.first_where(it => it.backup == owner)
    duty_for(standby, rescue, share)
  })
}

fn duty_for(standby: Standby, rescue: Rescue, share: Share) -> Duty {
  proved require any it in standby.rescues { identical(it, rescue) }
  claim result.head == rescue.head and result.callees() == share.callees
  claim has_the_backups_alerts(standby, share.backup, result)

  out_of_reach = [rescue.head] + rescue.stranded.map(it => it.id)
  Duty {
    head: rescue.head,
    errands: share.callees.map(callee => errand_for(standby, share.backup, callee, out_of_reach)),
  }
}

fn gaps_for(standby: Standby, owner: Id) -> List<Gap> {
  claim has_the_gaps(standby, owner, result)

  if owner != standby.usual.relay.tree.starter { return [] }
  weak = standby.rescues.filter(rescue => not rescue.stranded.is_empty())
  weak.map(rescue => Gap { head: rescue.head, cut_off: rescue.stranded.map(it => it.id) })
}

// The rest of this file never runs. It has the specs that `deal`'s claims use, in their order.
// Those that are only steps in the proof are in proofs/card.stet.

// Everyone but the starter is a regular call on their own caller's card, once, and on no other.
spec fn has_the_regular_calls(standby: Standby, it: Card) -> Bool {
  standby.usual.relay.tree.is_call_list(it.owner, it.regular_calls())
    and standby.usual.is_in_order(it.regular_calls())
}

spec fn Card.regular_calls(self) -> [Id] { @errands.map(errand => errand.callee) }

spec fn Duty.callees(self) -> [Id] { @errands.map(errand => errand.callee) }

// A card asks only for calls to people whom its owner can talk to. Its regular calls, its report
// and any one duty are within their offer, and no duty is for a branch that they're in.
spec fn Card.keeps_to_the_brief(self, tree: Tree) -> Bool {
  tree.members.get(@owner) is some(person)
    and @errands.size + Int(@is_reporter) <= person.offered
    and (not @is_reporter or are_matched(tree, @owner, tree.starter))
    and every errand in @errands { are_matched(tree, @owner, errand.callee) }
    and every duty in @duties {
      @errands.size + duty.errands.size + Int(@is_reporter) <= person.offered
        and not tree.is_in_branch(@owner, duty.head)
        and every callee in duty.callees() {
          are_matched(tree, @owner, callee) and tree.is_below(callee, duty.head)
        }
    }
}

// A card has a duty for each of its owner's shares in a rescue, so a report takes the place of
// none.
spec fn are_the_duties(standby: Standby, owner: Id, duties: [Duty]) -> Bool {
  every duty in duties {
    any rescue in standby.rescues {
      rescue.head == duty.head
        and any share in rescue.shares { share.backup == owner and share.callees == duty.callees() }
    }
  }
    and every rescue in standby.rescues {
      every share in rescue.shares {
        if share.backup == owner {
          any duty in duties { duty.head == rescue.head and duty.callees() == share.callees }
        }
      }
    }
}

// Whoever gets no answer to a regular call is told to text every backup who is needed.
spec fn regular_calls_are_covered(tree: Tree, cards: [Card]) -> Bool {
  every it in cards {
    every errand in it.errands {
      alerts_every_backup(cards, it.owner, errand)
        and leaves_nobody_out(tree, cards, it.owner, errand)
    }
  }
}

// Whether `id` learns that this call went unanswered, by making it or by a text.
spec fn Errand.informs(self, caller: Id, id: Id) -> Bool { id == caller or @alerts.has(id) }

spec fn alerts_every_backup(cards: [Card], caller: Id, errand: Errand) -> Bool {
  every other in cards {
    every duty in other.duties {
      if duty.head == errand.callee { errand.informs(caller, other.owner) }
    }
  }
}

// Everyone whom the absent member would have phoned is on a duty for that absence. Or else the
// starter learns of it, and has a card that names them as cut off.
spec fn leaves_nobody_out(tree: Tree, cards: [Card], caller: Id, errand: Errand) -> Bool {
  every id, person in tree.members {
    if person.caller == errand.callee and not has_duty_for(cards, errand.callee, id) {
      errand.informs(caller, tree.starter) and warns_of(cards, tree.starter, errand.callee, id)
    }
  }
}

spec fn warns_of(cards: [Card], owner: Id, head: Id, id: Id) -> Bool {
  any it in cards {
    it.owner == owner and any gap in it.gaps { gap.head == head and gap.cut_off.has(id) }
  }
}

spec fn has_duty_for(cards: [Card], head: Id, callee: Id) -> Bool {
  any it in cards {
    any duty in it.duties { duty.head == head and duty.callees().has(callee) }
  }
}

// A backup who gets no answer texts that callee's backups. They never text someone whom the first
// absence has put out of reach, and if such a person is needed, it falls to the starter.
spec fn backup_calls_are_covered(standby: Standby, cards: [Card]) -> Bool {
  every it in cards {
    every duty in it.duties {
      every errand in duty.errands {
        alerts_whoever_can_help(standby, cards, it.owner, duty.head, errand)
      }
    }
  }
}

// `errand` is a call that `caller` makes in place of `head`.
spec fn alerts_whoever_can_help(
  standby: Standby,
  cards: [Card],
  caller: Id,
  head: Id,
  errand: Errand,
) -> Bool {
  starter = standby.usual.relay.tree.starter
  every other in cards {
    every duty in other.duties {
      if duty.head == errand.callee {
        if is_out_of_reach(standby, head, other.owner) {
          errand.alerts.has(starter) or (caller == starter and errand.marks_both)
        } else {
          errand.informs(caller, other.owner)
        }
      }
    }
  }
    and every rescue in standby.rescues {
      if rescue.head == errand.callee {
        rescue.stranded.is_empty() or errand.informs(caller, starter)
      }
    }
    and every id in errand.alerts { id != caller and not is_out_of_reach(standby, head, id) }
}

// Whether `id` goes without the message if `head` doesn't answer.
spec fn is_out_of_reach(standby: Standby, head: Id, id: Id) -> Bool {
  id == head or any rescue in standby.rescues { rescue.head == head and is_stranded(rescue, id) }
}

// The starter's card has each branch's best reporter, and a card asks for a report just if its
// owner is one of them.
spec fn reports_are_asked_for(standby: Standby, cards: [Card]) -> Bool {
  every it in cards {
    if it.owner == standby.usual.relay.tree.starter {
      are_the_reports(standby, it.expected)
        and every other in cards { other.is_reporter == is_expected(it.expected, other.owner) }
    } else {
      it.expected.is_empty()
    }
  }
}

spec fn is_expected(due: [Report], id: Id) -> Bool {
  any report in due { report.reporter?.id == id }
}

// Nobody reports to themselves or to their own caller.
spec fn is_further_down(tree: Tree, id: Id) -> Bool {
  id != tree.starter and tree.members.get(id) is some(person) and person.caller != tree.starter
}

// Whether these are the cards of two reporters for one branch.
spec fn are_rivals(tree: Tree, first: Card, second: Card) -> Bool {
  first.is_reporter
    and second.is_reporter
    and first.owner != second.owner
    and share_a_branch(tree, first.owner, second.owner)
}

spec fn share_a_branch(tree: Tree, first: Id, second: Id) -> Bool {
  any head, person in tree.members {
    person.caller == tree.starter
      and tree.is_in_branch(first, head)
      and tree.is_in_branch(second, head)
  }
}
