// Small trees for the tests.
import random
import ./edits
import ./hours { Span }
import ./member { Id, Member }
import ./tree { Members, Tree }

pub const ann = 1
pub const bo = 2
pub const cy = 3
pub const di = 4
pub const ed = 5
pub const flo = 6
pub const gus = 7
pub const hal = 8
pub const ivy = 9

pub fn volunteer(name: Str, caller: Id?, offered: Size) -> Member {
  Member { name, languages: ["English"], offered, caller }
}

pub fn speaker(name: Str, caller: Id?, offered: Size, languages: List<Text>) -> Member {
  Member { name, languages, offered, caller }
}

// Ann calls Bo and Cy, Cy calls Di and Ed, and Ed calls Flo. Bo has two calls to spare, and Di one.
pub fn six() -> Members {
  var members = Members()
  members[ann] = volunteer("Ann", none, 2)
  members[bo] = volunteer("Bo", ann, 2)
  members[cy] = volunteer("Cy", ann, 2)
  members[di] = volunteer("Di", cy, 1)
  members[ed] = volunteer("Ed", cy, 1)
  members[flo] = volunteer("Flo", ed, 0)
  members
}

// Ann calls Cy, Bo, Gus and Hal, and Cy calls Di, who goes out at ten. Ann and Bo each have a call
// to spare.
pub fn with_a_busy_starter() -> Members {
  var members = Members()
  members[ann] = volunteer("Ann", none, 5)
  members[cy] = volunteer("Cy", ann, 1)
  members[bo] = volunteer("Bo", ann, 1)
  members[gus] = volunteer("Gus", ann, 0)
  members[hal] = volunteer("Hal", ann, 0)
  members[di] = Member { ..volunteer("Di", cy, 0), hours: between(8, 10) }
  members
}

// Ann calls Cy, who calls Di and Ed. Ed calls Flo, who calls three more. Ann has the only spare
// call, and no language in common with Ed.
pub fn with_one_spare_call() -> Members {
  var members = Members()
  members[ann] = volunteer("Ann", none, 2)
  members[cy] = speaker("Cy", ann, 2, ["English", "Spanish"])
  members[di] = volunteer("Di", cy, 0)
  members[ed] = speaker("Ed", cy, 1, ["Spanish"])
  members[flo] = speaker("Flo", ed, 3, ["English", "Spanish"])
  for (id, name) in [(gus, "Gus"), (hal, "Hal"), (ivy, "Ivy")] {
    members[id] = volunteer(name, flo, 0)
  }

  members
}

// Ann calls Bo and Cy, Bo calls Di and Ed, Di calls Flo, and Cy calls Gus. Everyone has a number,
// and offers nine calls.
pub fn with_two_branches() -> Members {
  var members = Members()
  members[ann] = volunteer("Ann", none, 9)
  members[bo] = volunteer("Bo", ann, 9)
  members[cy] = volunteer("Cy", ann, 9)
  members[di] = volunteer("Di", bo, 9)
  members[ed] = volunteer("Ed", bo, 9)
  members[flo] = volunteer("Flo", di, 9)
  members[gus] = volunteer("Gus", cy, 9)
  for id in members.keys() { members[id].phone = "555-010{id}" }
  members
}

pub fn between(from_hour: Int, until_hour: Int) -> List<Span> {
  [Span { from: from_hour * 2, until: until_hour * 2 }]
}

// A tree of up to `size` people, with mixed languages, hours, offers and backups.
pub fn random_tree(edit rng: random.Rng, size: Int) -> Tree {
  var tree = Tree.empty()
  for _ in 0..size * 6 {
    if tree.members.size == size { break }
    tree = edits.apply(tree, :add(random_member(edit rng, tree.members.size))) catch _ { continue }
  }

  tree
}

fn random_member(edit rng: random.Rng, others: Size) -> Member {
  languages: List<Text> = ["English", "English", "Spanish", "Somali"]
  Member {
    name: "Member {others + 1}",
    languages: [languages[rng.below(4)], languages[rng.below(4)]],
    hours: if rng.below(2) == 0 { between(0, 0) } else { between(rng.below(24), rng.below(24)) },
    offered: if others == 0 { 3 } else { rng.below(5) },
    caller: if others == 0 { none } else { 1 + rng.below(others) },
    backup: if others == 0 or rng.below(2) == 0 { none } else { 1 + rng.below(others) },
  }
}

// A tree in which it matters who is given whom. Member 2 phones up to six people, who each have a
// different language, and about as many others have one call to spare and some of those languages.
pub fn stretched_tree(edit rng: random.Rng) -> Tree {
  languages: List<Text> = ["Arabic", "Polish", "Somali", "Spanish", "Twi", "Urdu"]
  var members = Members()
  members[1] = speaker("Member 1", none, 1, ["English"] + languages)
  members[2] = speaker("Member 2", 1, 0, languages)
  for language in languages[..2 + rng.below(5)] {
    (callee, other) = (members.size + 1, members.size + 2)
    spoken = languages.filter(it => it == language or rng.below(4) == 0)
    members[callee] = speaker("Member {callee}", 2, Int(rng.below(3) == 0), [language])
    caller = if rng.below(8) == 0 { callee } else { 1 }
    offered = if rng.below(8) == 0 { rng.below(3) } else { 1 }
    members[other] = speaker("Member {other}", caller, offered, spoken)
    for id in [2, caller] { members[id].offered += 1 }
  }

  Tree.of(members) catch _ { panic("everyone has a language of their caller's") }
}

// A tree that's short of calls. Member 2 has up to `most_below` people below them, in a mix of
// languages and hours, and the few members outside that branch have a few calls to spare.
pub fn short_tree(edit rng: random.Rng, most_below: Size) -> Tree {
  languages: List<Text> = ["English", "Somali", "Spanish", "Twi"]
  (first_below, below) = (3 + rng.below(4), most_below - rng.below(most_below / 2))
  var members = Members()
  for id in 1..first_below + below {
    is_below = id >= first_below
    above = if is_below { first_below + rng.below(id - first_below + 3) } else { 0 }
    caller: Id? = if id == 1 {
      none
    } else if not is_below {
      1
    } else if above < id {
      above
    } else {
      2
    }

    members[id] = speaker("Member {id}", caller, rng.below(3), [languages[rng.below(4)]])
    if rng.below(3) == 0 {
      members[id].hours = between(8 + rng.below(5), 13 + rng.below(9))
    }

    if caller is some(it) {
      members[it].offered += 1
      language = copy members[id].languages[0]
      if not members[it].languages.has(language) { members[it].languages.push(language) }
    }
  }

  if first_below > 3 and rng.below(2) == 0 { members[2].backup = 3 }
  Tree.of(members) catch _ {
    panic("everyone has a language of their caller's, and is in at noon")
  }
}

// For the models, this goes through the day a minute at a time.
pub fn slow_end_of_call(tree: Tree, caller: Id, callee: Id, from: Int, length: Int) -> Int {
  var time = from, free_for = 0
  while free_for < length {
    are_free = [caller, callee].all(id => hours.is_free(tree.members[id].hours, time))
    free_for = if are_free { free_for + 1 } else { 0 }
    time += 1
  }

  time
}
