import random

// By Hall's theorem, the calls go round unless some group of callees has too few among them.
fn has_enough_for_every_group(choices: Choices, spare: Map<Id, Int>) -> Bool {
  var groups: List<List<Id>> = [[]]
  for callee, _ in choices { groups += groups.map(group => group + [callee]) }
  groups.all(group => {
    callers = spare.keys().filter(id => group.any(callee => choices[callee].has(id)))
    callers.sum(id => spare[id]) >= group.size
  })
}

test "the calls go round just when every group of callees has enough callers" (seed: u32) {
  var rng = random.new(seed)
  callers: List<Id> = [11, 12, 13, 14, 15]
  for _ in 0..30 {
    spare: Map<Id, Int> = Map.of(callers, id => (id, rng.below(4)))
    var choices = Choices()
    for callee in 0..rng.below(9) { choices[callee] = callers.filter(_ => rng.below(2) == 0) }
    expect goes_round(choices, spare) == has_enough_for_every_group(choices, spare)

    var fitting = Choices()
    for callee, theirs in choices {
      fitting[callee] = theirs
      if not has_enough_for_every_group(fitting, spare) { _ = fitting.swap_remove(callee) }
    }

    expect those_who_fit(choices.keys(), choices, spare) == fitting.keys()
  }
}
