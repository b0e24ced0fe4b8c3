import ./day_helpers { calls }
import ./example
import ./forecast { Forecast }
import ./list_helpers { as_list, into_empty, once_a_tree }
import ./member { Member }
import ./tree { Tree }

test "the example's twenty members all hear by 6:05 pm, when Mateo has just come home" {
  people = example.cooperative().tree.members.values().map(it => Member { ..it, caller: none })
  after = into_empty(as_list(people[..1] + people[1..].sorted_by(it => it.name), Map())).after
  expect after.tree.members.size == 20 and after.tree.name(after.tree.starter) == "Rosa Delgado"
  expect Forecast.of(after).usual.finish() == 18 * 60 + 5
}

test "the largest offer doesn't go first if that would keep everyone waiting until morning" {
  pasted = into_empty("""
    Name,Languages,Calls,Hours
    Ann,English,1,
    Bo,English,3,8 am–11 am
    Cy,English,2,
    Di,English,0,
    Ed,English,0,10 am–11 am
    """)
  expect calls(pasted.after)
    == ["5:00 pm Ann>Cy", "5:05 pm Cy>Di", "8:00 am next day Cy>Bo", "10:00 am next day Bo>Ed"]
}

test "a branch with fewer spare calls goes first if someone in it is about to go out" {
  pasted = into_empty("""
    Name,Languages,Calls,Hours,Caller
    Ann,English,1,,
    Bo,English,2,,
    Cy,English,3,,
    Di,English,2,9am-5:30pm,
    Ed,English,1,,Di
    Flo,English,1,,Ed
    Gus,English,1,,Flo
    Hal,English,1,,Gus
    Ivy,English,0,9am-5:30pm,Hal
    """)
  expect calls(pasted.after)[0] == "5:00 pm Ann>Di"
  expect Forecast.of(pasted.after).usual.finish() == 17 * 60 + 30
}

test "a list always gives the same tree, however its rows are shuffled below the starter's" {
  var rng = random.new(each(0..3))
  var people = once_a_tree(edit rng, 20, 3)
  first = into_empty(as_list(people, Map())).after
  expect into_empty(as_list(people, Map())).after == first
  rng.shuffle(edit people[1..])
  expect callers_by_name(into_empty(as_list(people, Map())).after.tree)
    == callers_by_name(first.tree)
}

fn callers_by_name(tree: Tree) -> Map<Text, Text?> {
  Map.of(tree.members.values(), it => (it.name, it.caller.map(id => Text(tree.name(id)))))
}
