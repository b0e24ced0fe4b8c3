import random
import ./day_helpers { calls, plan_of }
import ./helpers { six }
import ./list_helpers { as_list, hard_to_join, into_empty, left_out }
import ./member { can_talk }
import ./paste
import ./tree { Members, call_count, leads_to }

test "the only spare call goes to Cy, so that Di's is left for Bo" {
  pasted = into_empty("""
    Name,Languages,Calls
    Ann,English;Spanish,1
    Bo,English,0
    Cy,Spanish,1
    Di,English;Spanish,1
    Ed,Arabic,2
    """)
  expect calls(pasted.after) == ["5:00 pm Ann>Cy", "5:05 pm Cy>Di", "5:10 pm Di>Bo"]
  expect left_out(pasted) == ["Ed is left out, because nobody shares a language with Ed."]
}

test "a branch that holds a member is placed, even if another would bring more people" {
  text = """
    Name,Languages,Calls,Caller
    Abe,English,2,
    Al,English,0,Abe
    Amy,English,0,Abe
    Zoe,English,1,
    Flo,,,Zoe
    Bo,,0,
    Di,,0,
    """
  expect paste.preview(plan_of(six()), text).left_out.map(it => it.name) == ["Abe", "Al", "Amy"]
}

// Tries every caller, and none, for each of `heads`. Member 1 starts.
fn most_people(edit people: Members, heads: [Int]) -> Int {
  head = heads.first() else return people.count((id, _) => leads_to(people, id, 1))
  var most = most_people(edit people, heads[1..])
  for caller in people.keys() {
    if call_count(people, caller) < people[caller].offered
        and not leads_to(people, caller, head)
        and can_talk(people[caller], people[head]) {
      people[head].caller = caller
      most = max(most, most_people(edit people, heads[1..]))
      people[head].caller = none
    }
  }

  most
}

test "with up to 8 to place, no choice of callers gets more people in" (seed: u32) {
  set_time_limit(120s)
  var rng = random.new(seed)
  heads = 8 - rng.below(4)
  var people = hard_to_join(edit rng, heads, rng.below(6))
  placed = into_empty(as_list(people.values(), people)).after.tree.members.size
  expect placed == most_people(edit people, List.filled_by(heads, index => index + 2))
}
