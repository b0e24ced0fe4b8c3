// Improves a sketch by trying changes to it at random, and keeping each one that does no harm.
import random
import ./sketch { Index, Sketch }

// The search stops at whichever of these comes first.
const tries_a_head = 400
const most_work = 20_000_000

// The result's score is no worse. The seed is fixed, so the same sketch gives the same result.
pub fn improve(take start: Sketch) -> Sketch {
  var rng = random.new(1), best = start, work = 0
  var score = best.score()
  for _ in 0..tries_a_head * best.heads.size {
    if work > most_work { break }
    var trial = copy best
    trial.work = 4 * trial.people.size

    // Some gains take several moves, the first of which is a loss.
    loop {
      move(edit trial, pick(trial, edit rng), edit rng)
      if rng.below(3) > 0 { break }
    }

    trial.fill(trial.waiting())
    work += trial.work
    if trial.score() <= score {
      score = trial.score()
      best = trial
    }
  }

  best
}

// Any head, or else someone who hears late or is above such a person.
fn pick(sketch: Sketch, edit rng: random.Rng) -> Index {
  if rng.below(2) == 0 { return sketch.heads[rng.below(sketch.heads.size)] }
  size = sketch.people.size
  first = rng.below(size)
  var late = first
  for step in 0..if rng.below(2) == 0 { size } else { 8 } {
    other = (first + step) % size
    if (sketch.heard[other] else 0) > (sketch.heard[late] else 0) { late = other }
  }

  while sketch.callers[late] is some(caller) and rng.below(2) == 0 { late = caller }
  late
}

// A head gets another caller, and anyone else another turn with the one that they have.
fn move(edit sketch: Sketch, index: Index, edit rng: random.Rng) {
  if not sketch.people[index].is_head {
    caller = sketch.callers[index] else return
    _ = sketch.detach(index)
    sketch.attach(index, caller, rng.below(sketch.calls[caller].size + 1))
    return
  }

  var loose = List<Index>()
  unseat(edit sketch, index, edit loose, edit rng)
  if draw_caller(sketch, index, edit rng) is some(caller) {
    if sketch.spare_calls(caller) == 0 {
      theirs = sketch.calls[caller].filter(callee => sketch.people[callee].is_head)
      other = theirs[rng.below(theirs.size)]
      loose.push(other)
      unseat(edit sketch, other, edit loose, edit rng)
    }

    sketch.attach(index, caller, rng.below(sketch.calls[caller].size + 1))
  }

  rng.shuffle(edit loose)
  sketch.fill(loose)
  for head in loose {
    if sketch.callers[head] is none and not sketch.make_room(head, 1) { sketch.break_up(head) }
  }
}

// Takes a head from their caller. Half of the time, the heads whom they phone come loose too.
fn unseat(edit sketch: Sketch, head: Index, edit loose: List<Index>, edit rng: random.Rng) {
  if sketch.callers[head] is none { return }
  _ = sketch.detach(head)
  if rng.below(2) == 0 { return }
  for callee in sketch.calls[head].filter(it => sketch.people[it].is_head) {
    _ = sketch.detach(callee)
    loose.push(callee)
  }
}

// Someone who could phone the head, if need be in place of another. Whoever hears early is
// likelier.
fn draw_caller(sketch: Sketch, head: Index, edit rng: random.Rng) -> Index? {
  joined = sketch.people[head].possible_callers.filter(caller => sketch.is_joined(caller))
  if joined.is_empty() { return none }
  drawn = List.filled_by(1 + rng.below(4), _ => joined[rng.below(joined.size)])
  drawn.min_by(caller => sketch.heard[caller] else panic("they're joined"))
}
