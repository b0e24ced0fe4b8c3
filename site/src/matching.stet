// Whether there are enough spare calls to go round, when not everyone can phone everyone.
import ./member { Id }

// For each callee, the people who could phone them.
pub type Choices = Map<Id, List<Id>>

// Whether each callee can be given one of their choices, and nobody more calls than they can spare.
pub fn goes_round(choices: Choices, spare: Map<Id, Int>) -> Bool {
  assign(choices, spare) is not none
}

// Each caller's callees, if the calls go round.
pub fn assign(choices: Choices, spare: Map<Id, Int>) -> Map<Id, List<Id>>? {
  var given = Map<Id, List<Id>>()
  for callee, _ in choices {
    var untried = copy spare
    if not place(callee, choices, edit untried, edit given) { return none }
  }

  given
}

// Goes through `callees` in order, and keeps each one for whom the calls would still go round.
pub fn those_who_fit(callees: [Id], choices: Choices, spare: Map<Id, Int>) -> List<Id> {
  claim every id in result { callees.has(id) }

  var given = Map<Id, List<Id>>(), fitting = List<Id>()
  for callee in callees {
    var untried = copy spare
    if place(callee, choices, edit untried, edit given) { fitting.push(callee) }
  }

  fitting
}

// Gives a callee to a caller who has room, or else to one who can pass a callee on to someone else.
// `given` has each caller's callees so far, and `untried` the spare calls of those not yet asked.
fn place(
  callee: Id,
  choices: Choices,
  edit untried: Map<Id, Int>,
  edit given: Map<Id, List<Id>>,
) -> Bool {
  decreases untried.size
  claim untried.size <= (old untried).size

  callers = choices.get(callee) else []
  free = callers.first_where(id => (given.get(id)?.size else 0) < (untried.get(id) else 0))
  if free is some(caller) {
    given.get_or_insert(caller, []).push(callee)
    return true
  }

  for caller in callers {
    if untried.swap_remove(caller) is none { continue }
    theirs = copy (given.get(caller) else continue)
    for other in theirs {
      if place(other, choices, edit untried, edit given) {
        given[caller] = theirs.filter(id => id != other) + [callee]
        return true
      }
    }
  }

  false
}
