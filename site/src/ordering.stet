// Works out whom each caller should phone first. Phoning the longest branch first would be best if
// everyone were always free. Since they aren't, this searches the orders, and remembers its
// answers.
import ./hours { CallLength }
import ./member { Id }
import ./tree { Tree }

// Every order of up to this many calls is tried. A longer list is cut down by a rule of thumb
// first.
const longest_search = 6

// What comes of phoning `first` next: when the last person hears, and the sum of the times when
// each person does, which breaks ties.
data Outcome { first: Id?, finish: Int, total: Int }

pub type Orderer {
  tree: Frozen<Tree>,
  lists: Map<Id, List<Id>>,
  pub readonly length: CallLength,
  known: Map<(List<Id>, Size), Outcome> = Map(),
}

pub fn Orderer.new(tree: Frozen<Tree>, length: CallLength) -> Orderer {
  Orderer { tree, lists: tree.call_lists(), length }
}

// The regular callees of someone who hears at `heard_at`, in the order to phone them.
pub fn Orderer.order(edit self, caller: Id, heard_at: Size) -> List<Id> {
  var order = List<Id>(), left = copy @lists[caller], time = heard_at
  while @best(caller, left, time).first is some(callee) {
    order.push(callee)
    left.retain(id => id != callee)
    time = @end_of_call(caller, callee, time)
  }

  order
}

fn Orderer.best(edit self, caller: Id, left: List<Id>, time: Size) -> Outcome {
  if left.is_empty() { return Outcome { first: none, finish: time, total: 0 } }
  situation = (copy left, time)
  if @known.get(situation) is some(outcome) { return outcome }

  choices = if left.size > longest_search { [@most_urgent(caller, left, time)] } else { left }
  outcomes = choices.map(callee => @starting_with(caller, callee, left, time))
  best = outcomes.min_by(it => (it.finish, it.total)) else panic("there's a call left")
  @known[situation] = best
  best
}

fn Orderer.starting_with(edit self, caller: Id, callee: Id, left: [Id], time: Size) -> Outcome {
  end = @end_of_call(caller, callee, time)
  branch = @whole_branch(callee, end)
  rest = @best(caller, left.filter(id => id != callee), end)
  Outcome {
    first: callee,
    finish: max(branch.finish, rest.finish),
    total: end + branch.total + rest.total,
  }
}

// Of those who can talk soonest, picks one who would have gone out by the end of the list, and then
// the one whose branch takes longest.
fn Orderer.most_urgent(edit self, caller: Id, left: [Id], time: Size) -> Id {
  last_turn = time + (left.size - 1) * @length
  ranked = left.map(callee => {
    end = @end_of_call(caller, callee, time)
    can_wait = @end_of_call(caller, callee, last_turn) == last_turn + @length
    (end, can_wait, -@whole_branch(callee, end).finish, callee)
  })

  ranked.min()?.3 else panic("there's a call left")
}

fn Orderer.whole_branch(edit self, head: Id, heard_at: Size) -> Outcome {
  @best(head, copy @lists[head], heard_at)
}

fn Orderer.end_of_call(self, caller: Id, callee: Id, earliest: Size) -> Size {
  hours.first_chance(@tree.members[caller].hours, @tree.members[callee].hours, earliest, @length)
    + @length
}
