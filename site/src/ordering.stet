// Works out whom each caller should phone first. Phoning the longest branch first would be best if
// everyone were always free. Since they aren't, this searches the orders, and remembers its
// answers.
import ./hours { CallLength }
import ./member { Id }
import ./tree { Tree }

// Every order of up to this many calls is tried. A longer list is cut down by a rule of thumb
// first.
const longest_search = 6

// What comes of phoning `first` next: when the last person hears, and the sum of the times when
// each person does, which breaks ties.
data Outcome { first: Id?, finish: Int, total: Int }

// The beginning of a backup's list. `time` is when its last call ends, and `finish` and `total` are
// an Outcome's, for those callees and their branches.
data Draft { order: List<Id>, time: Size, finish: Int, total: Int }

pub type Orderer {
  pub readonly tree: Frozen<Tree>,
  lists: Map<Id, List<Id>>,
  pub readonly length: CallLength,
  known: Map<(List<Id>, Size), Outcome> = Map(),
}
  claim @tree.has_call_lists(@lists)
  claim every situation, outcome in @known { begins_with_one_of(outcome, situation.0) }

spec fn begins_with_one_of(outcome: Outcome, left: [Id]) -> Bool {
  match outcome.first {
    some(callee) => left.has(callee)
    none => left.is_empty()
  }
}

// Only what it remembers ever changes.
pub spec fn Orderer.is_set_like(self, earlier: Orderer) -> Bool {
  identical(@tree, earlier.tree) and @length == earlier.length
}

pub fn Orderer.new(tree: Frozen<Tree>, length: CallLength) -> Orderer {
  Orderer { tree, lists: tree.call_lists(), length }
}

// The regular callees of someone who hears at `heard_at`, in the order to phone them.
pub fn Orderer.order(edit self, caller: Id, heard_at: Size) -> List<Id> {
  proved require @tree.members.has(caller)
  claim @is_set_like(old self) and @tree.is_call_list(caller, result)

  var order = List<Id>(), left = copy @lists[caller], time = heard_at
  while @best(caller, left, time).first is some(callee) {
    invariant @is_set_like(old self) and order.all_distinct(id => id)
    invariant every id: Id {
      (@tree.members.get(id)?.caller == caller) == (order.has(id) or left.has(id))
    }

    invariant every id in order { not left.has(id) }

    order.push(callee)
    left.retain(id => id != callee)
    time = @end_of_call(caller, callee, time)
  }

  order
}

// The order for a backup who can phone `callees` from `from` on, between the calls that start at
// the times in `busy`. Unlike `best`, it compares whole orders, since the way to finish a list with
// the smallest sum depends on how late its first branches run.
pub fn Orderer.backup_order(
  edit self,
  backup: Id,
  callees: [Id],
  from: Size,
  busy: [Size],
) -> List<Id> {
  proved require callees.all_distinct(id => id)
  claim @is_set_like(old self)
  claim result.all_distinct(id => id) and every id: Id { result.has(id) == callees.has(id) }

  var drafts: List<Draft> = [Draft { order: [], time: from, finish: from, total: 0 }]
  for done, _ in callees {
    invariant @is_set_like(old self) and not drafts.is_empty()
    invariant every draft in drafts { is_draft_of(draft, callees, done) }

    prove any id in callees { not drafts[0].order.has(id) } by {
      if callees.all(id => drafts[0].order.has(id)) {
        pigeonhole(callees, id => id, drafts[0].order)
      }
    }

    drafts = drafts.flat_map(draft => {
      left = callees.filter(id => not draft.order.has(id))
      @choices(backup, left, draft.time, busy).map(callee => @extended(draft, backup, callee, busy))
    })
  }

  best = drafts.min_by(it => (it.finish, it.total)) else panic("there's always an order")
  proof pigeonhole(best.order, id => id, callees)
  best.order
}

spec fn is_draft_of(draft: Draft, callees: [Id], size: Int) -> Bool {
  draft.order.size == size
    and draft.order.all_distinct(id => id)
    and every id in draft.order { callees.has(id) }
}

fn Orderer.extended(edit self, draft: Draft, backup: Id, callee: Id, busy: [Size]) -> Draft {
  claim @is_set_like(old self) and result.order == draft.order + [callee]

  end = @end_of_call(backup, callee, draft.time, busy)
  branch = @whole_branch(callee, end)
  Draft {
    order: draft.order + [callee],
    time: end,
    finish: max(draft.finish, branch.finish),
    total: draft.total + end + branch.total,
  }
}

fn Orderer.best(edit self, caller: Id, left: List<Id>, time: Size) -> Outcome {
  claim @is_set_like(old self) and begins_with_one_of(result, left)

  if left.is_empty() { return Outcome { first: none, finish: time, total: 0 } }
  situation = (copy left, time)
  if @known.get(situation) is some(outcome) { return outcome }

  outcomes = @choices(caller, left, time).map(callee => @starting_with(caller, callee, left, time))
  best = outcomes.min_by(it => (it.finish, it.total)) else panic("there's a call left")
  @known[situation] = best
  best
}

fn Orderer.starting_with(edit self, caller: Id, callee: Id, left: [Id], time: Size) -> Outcome {
  claim @is_set_like(old self) and result.first == callee

  end = @end_of_call(caller, callee, time)
  branch = @whole_branch(callee, end)
  rest = @best(caller, left.filter(id => id != callee), end)
  Outcome {
    first: callee,
    finish: max(branch.finish, rest.finish),
    total: end + branch.total + rest.total,
  }
}

// The callees who are worth trying next.
fn Orderer.choices(edit self, caller: Id, left: [Id], time: Size, busy: [Size] = []) -> List<Id> {
  claim @is_set_like(old self) and result.is_empty() == left.is_empty()
  claim every id in result { left.has(id) }

  if left.size > longest_search { [@most_urgent(caller, left, time, busy)] } else { left }
}

// Of those who can talk soonest, picks whoever can be put off least before they or someone in their
// branch goes out, and then the one whose branch takes longest.
fn Orderer.most_urgent(edit self, caller: Id, left: [Id], time: Size, busy: [Size]) -> Id {
  claim @is_set_like(old self) and left.has(result)

  longest_wait = (left.size - 1 + busy.count(start => start >= time)) * @length
  ranked = left.map(callee => {
    end = @end_of_call(caller, callee, time, busy)
    leeway = @leeway(caller, callee, end, longest_wait)
    (end, leeway, -@whole_branch(callee, end).finish, callee)
  })

  ranked.min()?.3 else panic("there's a call left")
}

// How long, up to `most`, a call that could end at `end` can be put off.
fn Orderer.leeway(edit self, caller: Id, callee: Id, end: Size, most: Size) -> Size {
  claim @is_set_like(old self)

  if @can_put_off(caller, callee, end, most) { return most }
  var wait: Size = 0
  while wait + @length < most and @can_put_off(caller, callee, end, wait + @length) {
    wait += @length
  }

  wait
}

// Whether the callee, and the last person in their branch, would lose no more than the wait itself.
fn Orderer.can_put_off(edit self, caller: Id, callee: Id, end: Size, wait: Size) -> Bool {
  claim @is_set_like(old self)

  later = @end_of_call(caller, callee, end - @length + wait)
  later == end + wait
    and @whole_branch(callee, later).finish <= @whole_branch(callee, end).finish + wait
}

fn Orderer.whole_branch(edit self, head: Id, heard_at: Size) -> Outcome {
  claim @is_set_like(old self)

  @best(head, copy @lists[head], heard_at)
}

fn Orderer.end_of_call(self, caller: Id, callee: Id, earliest: Size, busy: [Size] = []) -> Size {
  members = @tree.members
  hours.first_opening(members[caller].hours, members[callee].hours, busy, earliest, @length)
    + @length
}
