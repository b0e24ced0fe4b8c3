// How a card follows from the rescues on standby, and why it then keeps their rules. The specs here
// say what the functions that fill a card do. Those that `deal` promises are in card.stet.
part of card

spec fn is_dealt_from(standby: Standby, it: Card) -> Bool {
  standby.usual.relay.tree.members.has(it.owner)
    and standby.usual.relay.tree.is_call_list(it.owner, it.regular_calls())
    and every errand in it.errands { has_the_regular_alerts(standby, it.owner, errand) }
    and every duty in it.duties { has_the_backups_alerts(standby, it.owner, duty) }
    and are_the_duties(standby, it.owner, it.duties)
    and has_the_gaps(standby, it.owner, it.gaps)
    and (not it.is_reporter or is_able(standby, it.owner))
}

// `out_of_reach` has the people who can't be texted, since an earlier absence has left them without
// the message.
spec fn has_the_alerts(standby: Standby, caller: Id, errand: Errand, out_of_reach: [Id]) -> Bool {
  starter = standby.usual.relay.tree.starter
  every rescue in standby.rescues {
    if rescue.head == errand.callee {
      every share in rescue.shares {
        if out_of_reach.has(share.backup) {
          errand.alerts.has(starter) or (caller == starter and errand.marks_both)
        } else {
          errand.informs(caller, share.backup)
        }
      } and (rescue.stranded.is_empty() or errand.informs(caller, starter))
    }
  } and every id in errand.alerts { id != caller and (id == starter or not out_of_reach.has(id)) }
}

// A regular call comes after no other absence, so nobody is out of reach.
spec fn has_the_regular_alerts(standby: Standby, caller: Id, errand: Errand) -> Bool {
  has_the_alerts(standby, caller, errand, [])
}

spec fn has_the_backups_alerts(standby: Standby, caller: Id, duty: Duty) -> Bool {
  any rescue in standby.rescues {
    rescue.head == duty.head and every errand in duty.errands {
      has_the_alerts(standby, caller, errand, [rescue.head] + rescue.stranded.map(it => it.id))
    }
  }
}

spec fn has_the_gaps(standby: Standby, owner: Id, gaps: [Gap]) -> Bool {
  owner != standby.usual.relay.tree.starter or every rescue in standby.rescues {
    every stranded in rescue.stranded {
      any gap in gaps { gap.head == rescue.head and gap.cut_off.has(stranded.id) }
    }
  }
}

proof fn dealt_cards_keep_the_rules(standby: Standby, cards: [Card]) {
  require cards.map(it => it.owner) == standby.usual.relay.tree.members.keys()
  require every it in cards { is_dealt_from(standby, it) }

  spec tree = standby.usual.relay.tree
  claim every it in cards { it.keeps_to_the_brief(tree) } by {
    cards_keep_to_the_brief(standby, it)
  }

  claim regular_calls_are_covered(tree, cards) and backup_calls_are_covered(standby, cards)

  prove every it in cards {
    every errand in it.errands {
      alerts_every_backup(cards, it.owner, errand)
        and leaves_nobody_out(tree, cards, it.owner, errand)
    }
  } by {
    alerts_are_enough(standby, cards, it.owner, errand)
  }

  prove every it in cards {
    every duty in it.duties {
      every errand in duty.errands {
        alerts_whoever_can_help(standby, cards, it.owner, duty.head, errand)
      }
    }
  } by {
    backups_alerts_are_enough(standby, cards, it.owner, duty, errand)
  }
}

proof fn cards_keep_to_the_brief(standby: Standby, it: Card) {
  require is_dealt_from(standby, it)
  claim it.keeps_to_the_brief(standby.usual.relay.tree)

  tree = standby.usual.relay.tree
  call_lists_fit(tree, it.owner, it.regular_calls())
  prove every errand in it.errands { it.regular_calls().has(errand.callee) }
}

proof fn alerts_are_enough(standby: Standby, cards: [Card], caller: Id, errand: Errand) {
  require cards.map(it => it.owner) == standby.usual.relay.tree.members.keys()
  require every it in cards { are_the_duties(standby, it.owner, it.duties) }
  require every it in cards { has_the_gaps(standby, it.owner, it.gaps) }
  require has_the_regular_alerts(standby, caller, errand)
    and errand.callee != standby.usual.relay.tree.starter
  claim alerts_every_backup(cards, caller, errand)
  claim leaves_nobody_out(standby.usual.relay.tree, cards, caller, errand)

  tree = standby.usual.relay.tree
  if standby.rescues.first_where(it => it.head == errand.callee) is some(rescue) {
    prove every id, person in tree.members {
      if person.caller == errand.callee and not has_duty_for(cards, errand.callee, id) {
        errand.informs(caller, tree.starter) and warns_of(cards, tree.starter, errand.callee, id)
      }
    } by {
      if rescue.shares.first_where(it => it.callees.has(id)) is some(share) {
        shares_are_dealt(standby, cards, rescue, share, id)
      } else {
        gaps_are_dealt(standby, cards, rescue, id)
      }
    }
  }
}

proof fn backups_alerts_are_enough(
  standby: Standby,
  cards: [Card],
  caller: Id,
  duty: Duty,
  errand: Errand,
) {
  require every it in cards { are_the_duties(standby, it.owner, it.duties) }
  require has_the_backups_alerts(standby, caller, duty)
  require any it in duty.errands { identical(it, errand) }
  claim alerts_whoever_can_help(standby, cards, caller, duty.head, errand)

  rescue = standby.rescues.first_where(it => it.head == duty.head) else never
  out_of_reach = [rescue.head] + rescue.stranded.map(it => it.id)
  prove has_the_alerts(standby, caller, errand, out_of_reach)
}

proof fn gaps_are_dealt(standby: Standby, cards: [Card], rescue: Rescue, id: Id) {
  require cards.map(it => it.owner) == standby.usual.relay.tree.members.keys()
  require every it in cards { has_the_gaps(standby, it.owner, it.gaps) }
  require any it in standby.rescues { identical(it, rescue) }
  require standby.usual.relay.tree.members.has(id) and is_stranded(rescue, id)
  claim warns_of(cards, standby.usual.relay.tree.starter, rescue.head, id)
}

proof fn shares_are_dealt(standby: Standby, cards: [Card], rescue: Rescue, share: Share, id: Id) {
  require cards.map(it => it.owner) == standby.usual.relay.tree.members.keys()
  require every it in cards { are_the_duties(standby, it.owner, it.duties) }
  require any it in standby.rescues { identical(it, rescue) }
  require rescue.shares.has(share) and share.callees.has(id)
  claim has_duty_for(cards, rescue.head, id)

  prove keeps_the_rules(standby.usual.relay.tree, rescue.head, share)

  at = standby.usual.relay.tree.members.keys().find(share.backup) else never
  prove cards[at].owner == share.backup
}

proof fn dealt_reports_keep_the_rules(standby: Standby, due: [Report], cards: [Card]) {
  require are_the_reports(standby, due)
  require every it in cards { it.is_reporter == is_expected(due, it.owner) }

  spec tree = standby.usual.relay.tree
  claim every it in cards { not it.is_reporter or is_further_down(tree, it.owner) } by {
    reporters_are_further_down(standby, due, it.owner)
  }

  claim every first in cards {
    every second in cards { not are_rivals(tree, first, second) }
  } by {
    a_branch_has_one_reporter(standby, due, first.owner, second.owner)
  }
}

proof fn reporters_are_further_down(standby: Standby, due: [Report], id: Id) {
  require are_the_reports(standby, due) and is_expected(due, id)

  spec tree = standby.usual.relay.tree
  claim is_further_down(tree, id)

  head = head_reported_for(standby, due, id)
  if tree.members[id].caller == tree.starter { branches_side_by_side_are_apart(tree, id, id, head) }
}

proof fn a_branch_has_one_reporter(standby: Standby, due: [Report], first: Id, second: Id) {
  require are_the_reports(standby, due) and is_expected(due, first) and is_expected(due, second)
  require share_a_branch(standby.usual.relay.tree, first, second)
  claim first == second

  tree = standby.usual.relay.tree
  (one, other) = (head_reported_for(standby, due, first), head_reported_for(standby, due, second))
  prove every head, person in tree.members {
    if person.caller == tree.starter
        and tree.is_in_branch(first, head)
        and tree.is_in_branch(second, head) {
      one == other
    }
  } by {
    branches_side_by_side_are_apart(tree, first, one, head)
    branches_side_by_side_are_apart(tree, second, other, head)
  }
}

spec fn head_reported_for(standby: Standby, due: [Report], id: Id) -> Id {
  require are_the_reports(standby, due) and is_expected(due, id)

  spec tree = standby.usual.relay.tree
  claim tree.is_below(id, result) and tree.members.get(result)?.caller == tree.starter
  claim any report in due { report.head == result and report.reporter?.id == id }

  found = due.first_where(report => report.reporter?.id == id) else never
  prove due.map(report => report.head).has(found.head)
  found.head
}
