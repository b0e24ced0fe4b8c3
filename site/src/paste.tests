import ./helpers { ann, bo, cy, di, ed, flo, six }
import ./list_helpers { calls, id_of, into_empty, left_out, plan_of, problems, three }

test "a list replaces the example, whose marks and name go with it" {
  shown = Plan { ..example.cooperative(), begins: 16 * 60, unreachable: [2, 3] }
  after = preview(shown, three).after
  expect calls(after) == ["Ann > Bo 5:35 pm", "Bo > Cy 10:05 pm"]
  expect after == Plan { tree: after.tree, begins: 16 * 60 }
  expect after.tree.members[id_of(after, "Cy")] == Member {
    name: "Cy",
    phone: "0555 0103",
    languages: ["Spanish"],
    hours: helpers.between(22, 2),
    offered: 0,
    caller: id_of(after, "Bo"),
  }

  expect preview(Plan { ..shown, title: "Elm Street" }, three).after.title == "Elm Street"
}

test "a list adds to the example once one of its members has been changed" {
  var shown = example.cooperative()
  shown.apply(:remove(20))
  expect preview(shown, "Name,Languages\nAnn,English").after.tree.members.size == 20
}

test "rows that would each be refused alone are accepted together, in any order" {
  before = into_empty(three).after
  rows: List<Text> = ["Bo,0,,", "Cy,,Ann,", "Ann,,,English;Spanish"]
  first = each(0..3)
  text = "Name,Calls,Caller,Languages\n" + (rows[first..] + rows[..first]).join("\n")
  pasted = preview(before, text)
  expect calls(pasted.after) == ["Ann > Bo 5:35 pm", "Ann > Cy 10:05 pm"]
  expect pasted.changes().map(((id, detail)) => "{before.tree.name(id)} {detail.name}")
    == ["Cy caller", "Ann languages", "Bo offered"]
  expect preview(pasted.after, text).after == pasted.after
  expect problems(before, "Name,Calls,Caller,Languages\nBo,0,,")
    == ["Line 2: Bo would have 1 call to make, but offered 0."]
}

test "every rule that the rows break is explained as in the form, even in a branch that's left out" {
  text = """
    Name,Languages,Hours,Calls,Caller
    Ed,Twi,9am-5pm,,
    Gus,English,,,Ann
    Hal,Urdu,9am-5pm,1,
    Ivy,Urdu,6pm-9pm,,Hal
    Jo,English,,1,Kit
    Kit,English,,1,Jo
    """
  expect problems(plan_of(six()), text) == [
    "Line 2: Cy can’t phone Ed: they would share no language.",
    "Line 2: Ed can’t phone Flo: they would share no language.",
    "Line 3: Ann would have 3 calls to make, but offered 2.",
    "Line 5: Hal can’t phone Ivy: their hours would never overlap.",
    "Line 6: Jo would never hear, because the calls would go round in a circle.",
    "Line 7: Kit would never hear, because the calls would go round in a circle.",
  ]
}

test "somebody has to start, and nobody is their own caller" {
  no_starter = "Someone has to start the calls. Make another member the starter first."
  expect problems(plan_of(Map()), "Name,Languages,Calls,Caller\nAnn,Twi,1,Ann") == [no_starter]
  expect problems(plan_of(six()), "Name,Caller\nAnn,Bo") == ["Line 2: {no_starter}"]
  expect problems(plan_of(six()), "Name,Caller\nBo,bo")
    == ["Line 2: Bo would never hear, because the calls would go round in a circle."]
}

test "a member can move under a newcomer, unless that leaves them out" {
  text = "Name,Languages,Hours,Calls,Caller\nGus,English,,1,\nEd,,,,Gus\nBo,,,0\nDi,,,0\nCy,,,"
  pasted = preview(plan_of(six()), text + "2")
  expect pasted.after.tree.members[pasted.added()[0]].caller == cy
  expect problems(plan_of(six()), text + "1")
    == ["Line 3: Ed is in the tree now, but would be left out, since no place was found for Gus."]
}

test "whoever can't be placed is left out with their branch, and the preview says why" {
  pasted = into_empty("""
    Name,Languages,Hours,Calls,Caller
    Ann,English,9am-9pm,1,
    Bo,English,9am-9pm,0,Ann
    Cy,English,,0,
    Di,English,22:00-02:00,0,
    Ed,Twi,,1,
    Flo,Twi,,0,Ed
    Gus,Urdu,,1,
    """)
  expect pasted.after.tree.members.size == 2
  expect left_out(pasted) == [
    "Cy is left out, because everyone who could phone Cy has used up their offer.",
    "Di is left out, because nobody in the tree who shares a language with Di is free at the same time.",
    "Ed is left out, because everyone who shares a language with Ed is left out too.",
    "Flo is left out, because their caller, Ed, is left out.",
    "Gus is left out, because nobody shares a language with Gus.",
  ]
}

test "marks and backups stay, unless a backup moves into the branch" {
  var members = six()
  members[cy].backup = bo
  members[ed].backup = di
  before = Plan { ..plan_of(members), unreachable: [ed, flo + 1] }
  pasted = preview(before, "Name,Caller,Languages\nBO,Di\nGus,Bo,English")
  expect pasted.changes() == [(bo, Detail.caller), (cy, Detail.backup)]
  expect pasted.after.tree.name(bo) == "Bo" and pasted.after.tree.members[ed].backup == di

  // A file may mark an id that nobody has, and Gus mustn't inherit that.
  expect pasted.added() == [flo + 1] and pasted.after.unreachable == [ed]
}

test "a preview is only carried out on the plan that it was made for" {
  var current = plan_of(six())
  pasted = preview(current, "Name,Phone\nAnn,555")
  current.mark(cy, true)
  expect pasted.carry_out(edit current) fails Outdated {}
  current.mark(cy, false)
  pasted.carry_out(edit current)
  expect current.tree.members[ann].phone == "555"
}
