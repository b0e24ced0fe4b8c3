import random
import ./helpers { ann, bo, cy, di, flo, ivy, short_tree, speaker, volunteer, with_one_spare_call }
import ./tree { Members }

fn routed(members: Members, unreachable: [Id]) -> Relay {
  widen(routing.route(Frozen.of(Tree.of(members)), unreachable, (_, _) => 0), (_, _) => 0)
}

const jo = 10
const kit = 11

test "an absence that has no part in a rescue doesn't undo it" {
  var members = with_one_spare_call()
  members[ann].offered = 3
  members[jo] = speaker("Jo", ann, 1, ["English", "Twi"])
  members[kit] = speaker("Kit", jo, 0, [each("English", "Twi")])
  relay = routed(members, [cy, each(di, ivy, jo, kit)])
  expect relay.links[flo].caller == ann
}

test "each of two absences gets the rescue that reaches the most people" {
  var members = with_one_spare_call()
  members[ann].offered = 3
  for id, person in with_one_spare_call() {
    languages = person.languages.map(it => "Old {it}")
    members[id + 10] =
      speaker("Other {id}", person.caller.map(it => it + 10) else ann, person.offered, languages)
  }

  members[ann + 10].languages.push("English")
  relay = routed(members, [cy, cy + 10])
  expect relay.links[flo].caller == ann and relay.links[flo + 10].caller == ann + 10
}

test "someone who was rescued themselves spends their last call on the most people" {
  var members = with_one_spare_call()
  members[jo] = speaker("Jo", none, 2, ["Twi"])
  members[kit] = speaker("Kit", jo, 1, ["Twi"])
  members[ann] = speaker("Ann", kit, 2, ["English", "Twi"])
  relay = routed(members, [kit, cy])
  expect relay.links[ann].caller == jo and relay.links[flo].caller == ann
}

test "a chosen backup's last call goes to the most people too" {
  var members = with_one_spare_call()
  members[bo] = volunteer("Bo", ann, 1)
  members[cy].backup = bo
  expect routed(members, [cy]).links[flo].caller == bo
}

test "every way to pass over some of twelve people is tried" {
  var members = Members()
  members[0] = volunteer("Starter", none, 2)
  members[1] = volunteer("Absent", 0, 4)
  for id in 2..14 {
    members[id] = volunteer("Member {id}", if id < 6 { 1 } else { id - 4 }, 1)
  }

  // Four chains of three have the most ways.
  survey = survey_of(routed(members, [1]), [0])
  expect variations([], survey.candidates.filter(it => it.id < 10)).size == 81
}

test "a second absence costs no more people than its own branch, unless it takes a backup away" (
  seed: u32,
) {
  var rng = random.new(seed)
  tree = short_tree(edit rng, 12)
  for head in tree.members.keys().filter(id => id != tree.starter) {
    alone = routed(tree.members, [head])
    for other in tree.members.keys()
        .filter(id => not tree.is_in_branch(id, head) and not tree.is_in_branch(head, id)) {
      if alone.links.any(
        (_, link) => link.covering is not none and tree.is_in_branch(link.caller, other)
      ) {
        continue
      }

      both = routed(tree.members, [head, other])
      expect both.reached() >= alone.reached() - tree.branch_size(other)
    }
  }
}
