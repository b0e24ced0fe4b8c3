// A tree that's still being put together. Each caller's order is written down and not searched for,
// so it's quick to see what a change does to the times.
import ./entry
import ./hours { CallLength, Span }
import ./member { Id, can_talk }
import ./merging { Roll }
import ./schedule { Schedule }
import ./tree { Tree }

// A place in `Sketch.people`. They're in order of name, so that no row wins a tie by coming first.
pub type Index = Int

// A head is a newcomer who needs a caller. Only a head has `possible_callers`.
pub data Person {
  id: Id,
  hours: List<Span>,
  offered: Size,
  is_member: Bool,
  is_head: Bool,
  possible_callers: List<Index>,
}

// `heard` is none for whoever isn't joined to the starter. `work` counts roughly the steps taken,
// so that a search can stop at the same point on any computer.
pub type Sketch {
  pub readonly people: Frozen<List<Person>>,
  pub readonly heads: Frozen<List<Index>>,
  pub readonly starter: Index,
  pub readonly callers: List<Index?>,
  pub readonly calls: List<List<Index>>,
  pub readonly heard: List<Size?>,
  length: CallLength,
  pub work: Int = 0,
}

// Less is better. Losing a member stops the whole paste, so that counts before all else.
pub data Score { members_lost: Size, left_out: Size, finish: Int, total: Int }

pub Score is Ordered

// No head has a caller yet. `usual` is the day of those who are joined to the starter already.
pub fn Sketch.new(roll: Roll, before: Tree, usual: Schedule) -> Sketch {
  ids = roll.members.keys().sorted_by(id => entry.key_of(roll.members[id].name))
  members = ids.map(id => roll.members[id])
  everyone: List<Index> = List.filled_by(ids.size, index => index)
  calls = ids.map(id => everyone.filter(index => members[index].caller == id))
  with_spare = everyone.filter(index => calls[index].size < members[index].offered)
  people = everyone.map(index => {
    (id, person) = (ids[index], members[index])
    is_head = person.caller is none and id != roll.starter
    Person {
      id,
      hours: person.hours,
      offered: min(person.offered, ids.size),
      is_member: before.members.has(id),
      is_head,
      possible_callers: with_spare.filter(
        it => is_head and it != index and can_talk(members[it], person)
      ),
    }
  })

  var sketch = Sketch {
    heads: Frozen.of(everyone.filter(index => people[index].is_head)),
    people: Frozen.of(people),
    starter: ids.find(roll.starter) else panic("the starter is on the roll"),
    callers: members.map(person => ids.find_where(id => person.caller == id)),
    calls,
    heard: List.filled(ids.size, none),
    length: usual.length,
  }

  for caller in everyone {
    sketch.calls[caller] = calls[caller].sorted_by(callee => {
      (usual.starts.get(ids[callee]) else 0, -sketch.branch(callee).size)
    })
  }

  sketch.tell(sketch.starter, usual.begins)
  sketch
}

// Someone, and everyone who would hear through them.
pub fn Sketch.branch(self, head: Index) -> List<Index> {
  var branch: List<Index> = [head], done = 0
  while done < branch.size {
    branch.extend(@calls[branch[done]])
    done += 1
  }

  branch
}

pub fn Sketch.spare_calls(self, index: Index) -> Int { @people[index].offered - @calls[index].size }

pub fn Sketch.is_joined(self, index: Index) -> Bool { @heard[index] is not none }

pub fn Sketch.waiting(self) -> List<Index> { @heads.filter(head => @callers[head] is none) }

// Makes `callee` the call that comes after `turn` others. That may be more than the caller offered.
pub fn Sketch.attach(edit self, callee: Index, caller: Index, turn: Size) {
  @callers[callee] = caller
  @calls[caller].insert(turn, callee)
  @retime(caller)
}

// The callee's branch goes with them. Returns the turn that they had.
pub fn Sketch.detach(edit self, callee: Index) -> Size {
  caller = @callers[callee] else panic("only someone who has a caller is detached")
  turn = @calls[caller].find(callee) else panic("a callee is on their caller's list")
  @calls[caller].remove(turn)
  @callers[callee] = none
  @tell(callee, none)
  @retime(caller)
  turn
}

// Frees the heads below one who is left out, to look for other callers.
pub fn Sketch.break_up(edit self, top: Index) {
  for index in @branch(top) {
    if index != top and @people[index].is_head { _ = @detach(index) }
  }
}

fn Sketch.tell(edit self, index: Index, time: Size?) {
  if @heard[index] == time { return }
  @heard[index] = time
  @retime(index)
}

fn Sketch.retime(edit self, caller: Index) {
  var time = @heard[caller]
  for turn in 0..@calls[caller].size {
    callee = @calls[caller][turn]
    if time is some(free_at) { time = @end_of_call(caller, callee, free_at) }
    @tell(callee, time)
  }
}

fn Sketch.end_of_call(edit self, caller: Index, callee: Index, earliest: Size) -> Size {
  start = hours.first_chance(@people[caller].hours, @people[callee].hours, earliest, @length)
  @work += 4 + (start - earliest) / hours.slot_minutes
  start + @length
}

// A place on a caller's list, and when a callee who is put there would hear.
data Vacancy { caller: Index, turn: Size, end: Size }

// The first place where a call holds up none of the caller's others.
fn Sketch.first_vacancy(edit self, caller: Index, callee: Index, heard_at: Size) -> Vacancy {
  var free_at = heard_at
  for turn in 0..@calls[caller].size {
    next_end = @heard[@calls[caller][turn]] else panic("a joined caller's callees are joined")
    if next_end >= free_at + 2 * @length {
      end = @end_of_call(caller, callee, free_at)
      if end + @length <= next_end { return Vacancy { caller, turn, end } }
    }

    free_at = next_end
  }

  Vacancy { caller, turn: @calls[caller].size, end: @end_of_call(caller, callee, free_at) }
}

// Gives a head to whoever has a call to spare and can phone them soonest, if there's anyone.
fn Sketch.fit_in(edit self, head: Index) -> Bool {
  people = copy @people
  var best: Vacancy? = none
  @work += people[head].possible_callers.size / 4 + 1
  for caller in people[head].possible_callers {
    heard_at = @heard[caller] else continue
    if @spare_calls(caller) <= 0 or (best is some(it) and heard_at >= it.end) { continue }
    vacancy = @first_vacancy(caller, head, heard_at)
    if vacancy.end < (best?.end else Int.max_value()) { best = vacancy }
  }

  found = best else return false
  @attach(head, found.caller, found.turn)
  true
}

// Keeps placing the first in `order` whom someone can phone.
pub fn Sketch.fill(edit self, order: [Index]) {
  var waiting = order.filter(head => @callers[head] is none)
  while waiting.find_where(head => @fit_in(head)) is some(position) { waiting.remove(position) }
}

// Like `fit_in`, but the head may take another's place, if that one can then be placed in the same
// way. If it returns false, everyone is back where they were.
pub fn Sketch.make_room(edit self, head: Index, most_moves: Size) -> Bool {
  var moved = List.filled(@people.size, false)
  @push_in(head, most_moves, edit moved)
}

// Nobody in `moved` is tried again.
fn Sketch.push_in(edit self, head: Index, most_moves: Size, edit moved: List<Bool>) -> Bool {
  if @fit_in(head) { return true }
  if most_moves == 0 { return false }
  moved[head] = true
  people = copy @people
  @work += people[head].possible_callers.size
  for caller in people[head].possible_callers {
    if not @is_joined(caller) { continue }
    for turn in reverse 0..@calls[caller].size {
      other = @calls[caller][turn]
      if not people[other].is_head or moved[other] { continue }
      @attach(head, caller, @detach(other))
      if @push_in(other, most_moves - 1, edit moved) { return true }
      @attach(other, caller, @detach(head))
    }
  }

  false
}

pub fn Sketch.score(self) -> Score {
  var score = Score { members_lost: 0, left_out: 0, finish: 0, total: 0 }
  for index, heard in @heard {
    if heard is some(time) {
      score.finish = max(score.finish, time)
      score.total += time
    } else {
      score.left_out += 1
      score.members_lost += Int(@people[index].is_member)
    }
  }

  score
}

// The caller of each head who is joined to the starter.
pub fn Sketch.found_callers(self) -> Map<Id, Id> {
  var found = Map<Id, Id>()
  for head in @heads {
    if @is_joined(head) and @callers[head] is some(caller) {
      found[@people[head].id] = @people[caller].id
    }
  }

  found
}
