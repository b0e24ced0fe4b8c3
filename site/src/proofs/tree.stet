// What follows from a tree's rules about its branches.
part of tree

proof fn is_passed_on_the_way_up(tree: Tree, id: Id, head: Id, steps: Size, limit: Size) {
  require is_within(tree.members, id, head, steps)
  require is_within(tree.members, id, tree.starter, limit)
  claim is_within(tree.members, id, head, limit)

  if id != head and steps > 0 and limit > 0 and tree.members.get(id)?.caller is some(caller) {
    is_passed_on_the_way_up(tree, caller, head, steps - 1, limit - 1)
  }
}

// How many regular calls it takes to reach someone. Inductions up the tree count this down.
pub spec fn Tree.depth(self, id: Id) -> Int {
  claim result >= 0

  steps_up(@members, id, @members.size)
}

spec fn steps_up(members: Members, id: Id, limit: Size) -> Int {
  claim result >= 0

  if limit == 0 { return 0 }
  caller = members.get(id)?.caller else return 0
  1 + steps_up(members, caller, limit - 1)
}

proof fn enough_steps_agree(tree: Tree, id: Id, fewer: Size, more: Size) {
  require fewer <= more and is_within(tree.members, id, tree.starter, fewer)
  claim steps_up(tree.members, id, fewer) == steps_up(tree.members, id, more)

  if fewer > 0 and tree.members.get(id)?.caller is some(caller) {
    enough_steps_agree(tree, caller, fewer - 1, more - 1)
  }
}

pub proof fn callers_are_one_step_up(tree: Tree, id: Id) {
  claim if tree.members.get(id)?.caller is some(caller) {
    tree.members.has(caller) and tree.depth(id) == tree.depth(caller) + 1
  }

  if tree.members.get(id)?.caller is some(caller) {
    enough_steps_agree(tree, caller, tree.members.size - 1, tree.members.size)
  }
}

proof fn one_step_up(tree: Tree, id: Id, head: Id) {
  require id != head
  claim tree.is_in_branch(id, head)
    == (tree.members.get(id)?.caller is some(caller) and tree.is_in_branch(caller, head))

  if tree.members.get(id)?.caller is some(caller) {
    if tree.is_in_branch(caller, head) { branches_are_whole(tree, id, head, tree.members.size + 1) }
  }
}

proof fn below_is_deeper(tree: Tree, id: Id, head: Id) {
  require tree.is_below(id, head)
  claim tree.depth(id) > tree.depth(head) and tree.members.has(id) and tree.members.has(head)
  decreases tree.depth(id)

  one_step_up(tree, id, head)
  callers_are_one_step_up(tree, id)
  if tree.members.get(id)?.caller is some(caller) and caller != head {
    below_is_deeper(tree, caller, head)
  }
}

// The people above someone are their caller, and the people above that caller.
pub proof fn below_means_in_the_callers_branch(tree: Tree, id: Id) {
  claim every head: Id {
    tree.is_below(id, head)
      == (tree.members.get(id)?.caller is some(caller) and tree.is_in_branch(caller, head))
  } by {
    callers_are_one_step_up(tree, id)
    if id != head { one_step_up(tree, id, head) }
    if tree.members.get(id)?.caller is some(caller) and tree.is_below(caller, head) {
      below_is_deeper(tree, caller, head)
    }
  }
}

pub proof fn leaves_have_nobody_below(tree: Tree, id: Id, head: Id) {
  require call_count(tree.members, head) == 0
  claim not tree.is_below(id, head)
  decreases tree.depth(id)

  callers_are_one_step_up(tree, id)
  below_means_in_the_callers_branch(tree, id)
  if tree.members.get(id)?.caller is some(caller) { leaves_have_nobody_below(tree, caller, head) }
}

proof fn in_a_branch_of_a_branch(tree: Tree, id: Id, middle: Id, head: Id) {
  require tree.is_in_branch(id, middle) and tree.is_in_branch(middle, head)
  claim tree.is_in_branch(id, head)
  decreases tree.depth(id)

  callers_are_one_step_up(tree, id)
  below_means_in_the_callers_branch(tree, id)
  if id != middle and tree.members.get(id)?.caller is some(caller) {
    in_a_branch_of_a_branch(tree, caller, middle, head)
  }
}

// A branch holds the whole branch of everyone in it, and nobody who is above its head.
pub proof fn branches_nest(tree: Tree) {
  claim every id: Id, middle: Id, head: Id {
    if tree.is_in_branch(id, middle) and tree.is_in_branch(middle, head) {
      tree.is_in_branch(id, head)
    }
  } by {
    in_a_branch_of_a_branch(tree, id, middle, head)
  }

  claim every id: Id, head: Id {
    if tree.is_below(id, head) {
      tree.members.has(id) and tree.members.has(head) and not tree.is_in_branch(head, id)
    }
  } by {
    if tree.is_below(head, id) { below_is_deeper(tree, head, id) }
  }
}

// Of two people who have the same caller, only one can have someone in their branch.
pub proof fn branches_side_by_side_are_apart(tree: Tree, id: Id, first: Id, second: Id) {
  require tree.is_in_branch(id, first) and tree.is_in_branch(id, second)
  require tree.members.get(first)?.caller is some(it) and tree.members.get(second)?.caller == it
  claim first == second
  decreases tree.depth(id)

  callers_are_one_step_up(tree, id)
  if id != first { below_is_deeper(tree, id, first) }
  if id != second { below_is_deeper(tree, id, second) }
  if id != first and id != second and tree.members.get(id)?.caller is some(caller) {
    branches_side_by_side_are_apart(tree, caller, first, second)
  }
}

pub proof fn call_lists_fit(tree: Tree, caller: Id, list: [Id]) {
  require tree.members.has(caller) and tree.is_call_list(caller, list)
  claim list.size <= call_count(tree.members, caller) <= tree.members[caller].offered

  callees = tree.members.entry_list().filter(it => it.value.caller == caller).map(it => it.key)
  pigeonhole(list, id => id, callees)
}

pub spec fn have_same_callers(first: Members, second: Members) -> Bool {
  first.size == second.size and every id: Id { first.get(id)?.caller == second.get(id)?.caller }
}

proof fn same_callers_same_steps(first: Members, second: Members, id: Id, head: Id, steps: Size) {
  require have_same_callers(first, second)
  claim is_within(first, id, head, steps) == is_within(second, id, head, steps)

  if steps > 0 and first.get(id)?.caller is some(caller) {
    same_callers_same_steps(first, second, caller, head, steps - 1)
  }
}

// Who is in whose branch depends on nothing but the callers.
pub proof fn same_callers_same_branches(first: Members, second: Members) {
  require have_same_callers(first, second)
  claim every id: Id, head: Id { leads_to(first, id, head) == leads_to(second, id, head) } by {
    same_callers_same_steps(first, second, id, head, first.size)
  }
}
