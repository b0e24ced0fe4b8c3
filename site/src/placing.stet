// Finds callers for the newcomers who have none. It only proposes them: `merging.settle` checks
// them.
import ./forecast { Forecast }
import ./fullest
import ./hours
import ./improving
import ./member { Id }
import ./merging { Roll }
import ./plan { Plan }
import ./sketch { Index, Sketch }

// No search for room is begun once a sketch's `work` has passed this.
const most_work = 20_000_000

// `base` is the plan that the list adds to.
pub fn find_callers(roll: Roll, base: Plan) -> Map<Id, Id> {
  fixed = Plan { ..base, tree: merging.joined(roll, Map()), unreachable: [] }
  start = Sketch(roll, base.tree, Forecast.of(fixed).usual)
  order = by_priority(start, base)
  var sketch = copy start
  sketch.fill(order)
  squeeze_in(edit sketch, order)
  if not sketch.waiting().is_empty() and start.heads.size <= fullest.most_heads {
    other = fullest.fill(start)
    if other.score() < sketch.score() { sketch = other }
  }

  improving.improve(sketch).found_callers()
}

// Branches that hold a member come first, then those that bring spare calls, and then the largest
// of the rest. Where anyone can phone anyone at any time, that's the largest offer first, which
// spreads the word as fast as it can go.
fn by_priority(sketch: Sketch, base: Plan) -> List<Index> {
  sketch.heads.sorted_by(head => {
    branch = sketch.branch(head)
    spare = branch.sum(index => sketch.spare_calls(index))
    person = sketch.people[head]
    free_at = hours.first_chance(person.hours, person.hours, base.begins, base.call_length)
    (
      not branch.any(index => sketch.people[index].is_member),
      spare == 0,
      if spare == 0 { -branch.size } else { 0 },
      free_at,
      -spare,
    )
  })
}

// Makes room for those who are still waiting. Short chains go first, since they upset the times
// less.
fn squeeze_in(edit sketch: Sketch, order: [Index]) {
  for most_moves in [1, order.size] {
    var has_grown = true
    while has_grown {
      has_grown = false
      for head in order {
        if sketch.callers[head] is not none or sketch.work > most_work { continue }
        if sketch.make_room(head, most_moves) { has_grown = true }
      }
    }
  }
}
