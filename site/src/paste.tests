import random
import ./day_helpers { calls, id_of, plan_of }
import ./helpers { ann, bo, cy, di, ed, flo, six }
import ./hours
import ./list_helpers { into_empty, left_out, problems, three }

test "a list replaces the example, whose marks and name go with it" {
  shown = Plan { ..example.cooperative(), begins: 16 * 60, unreachable: [2, 3] }
  after = preview(shown, three).after
  expect calls(after) == ["5:30 pm Ann>Bo", "10:00 pm Bo>Cy"]
  expect after == Plan { tree: after.tree, begins: 16 * 60 }
  expect after.tree.members[id_of(after, "Cy")] == Member {
    name: "Cy",
    phone: "0555 0103",
    languages: ["Spanish"],
    hours: helpers.between(22, 2),
    offered: 0,
    caller: id_of(after, "Bo"),
  }

  expect preview(Plan { ..shown, title: "Elm Street" }, three).after.title == "Elm Street"
}

test "a list of the example's own members still starts a new tree" {
  shown = example.cooperative()
  pasted = preview(shown, list_helpers.as_list(shown.tree.members.values(), shown.tree.members))
  expect pasted.after.tree == shown.tree and pasted.after.title == "Our phone tree"
  expect pasted.replaces_example() and not pasted.changes_nothing()
}

test "a list adds to the example once one of its members has been changed" {
  var shown = example.cooperative()
  shown.apply(:remove(20))
  expect preview(shown, "Name,Languages\nAnn,English").after.tree.members.size == 20
}

test "rows that would each be refused alone are accepted together, in any order" {
  before = into_empty(three).after
  rows: List<Text> = ["Bo,0,,", "Cy,,Ann,", "Ann,,,English;Spanish"]
  first = each(0..3)
  text = "Name,Calls,Caller,Languages\n" + (rows[first..] + rows[..first]).join("\n")
  pasted = preview(before, text)
  expect calls(pasted.after) == ["5:30 pm Ann>Bo", "10:00 pm Ann>Cy"]
  expect pasted.changes().map(((id, detail)) => "{before.tree.name(id)} {detail.name}")
    == ["Cy caller", "Ann languages", "Bo offered"]
  expect preview(pasted.after, text).after == pasted.after
  expect problems(before, "Name,Calls,Caller,Languages\nBo,0,,")
    == ["Line 2: Bo would have 1 call to make, but offered 0."]
}

test "every rule that the rows break is explained as in the form, even in a branch that's left out" {
  text = """
    Name,Languages,Hours,Calls,Caller
    Ed,Twi,9am-5pm,,
    Gus,English,,,Ann
    Hal,Urdu,9am-5pm,1,
    Ivy,Urdu,6pm-9pm,,Hal
    Jo,English,,1,Kit
    Kit,English,,1,Jo
    """
  expect problems(plan_of(six()), text) == [
    "Line 2: Cy can’t phone Ed: they would share no language.",
    "Line 2: Ed can’t phone Flo: they would share no language.",
    "Line 3: Ann would have 3 calls to make, but offered 2.",
    "Line 5: Hal can’t phone Ivy: their hours would never overlap.",
    "Line 6: Jo would never hear, because the calls would go round in a circle.",
    "Line 7: Kit would never hear, because the calls would go round in a circle.",
  ]
}

test "somebody has to start, and nobody is their own caller" {
  no_starter = "Someone has to start the calls. Make another member the starter first."
  expect problems(plan_of(Map()), "Name,Languages,Calls,Caller\nAnn,Twi,1,Ann") == [no_starter]
  expect problems(plan_of(six()), "Name,Caller\nAnn,Bo") == ["Line 2: {no_starter}"]
  expect problems(plan_of(six()), "Name,Caller\nBo,bo")
    == ["Line 2: Bo would never hear, because the calls would go round in a circle."]
}

test "a member can move under a newcomer, unless that leaves them out" {
  text = "Name,Languages,Hours,Calls,Caller\nGus,English,,1,\nEd,,,,Gus\nBo,,,0\nDi,,,0\nCy,,,"
  pasted = preview(plan_of(six()), text + "2")
  expect pasted.after.tree.members[pasted.added()[0]].caller == cy
  expect problems(plan_of(six()), text + "1")
    == ["Line 3: Ed is in the tree now, but would be left out, since no place was found for Gus."]
}

test "whoever can't be placed is left out with their branch, and the preview says why" {
  pasted = into_empty("""
    Name,Languages,Hours,Calls,Caller
    Ann,English,9am-9pm,1,
    Bo,English,9am-9pm,0,Ann
    Cy,English,,0,
    Di,English,22:00-02:00,0,
    Ed,Twi,,1,
    Flo,Twi,,0,Ed
    Gus,Urdu,,1,
    """)
  expect pasted.after.tree.members.size == 2
  expect left_out(pasted) == [
    "Cy is left out, because everyone who could phone Cy has used up their offer.",
    "Di is left out, because nobody in the tree who shares a language with Di is free at the same time.",
    "Ed is left out, because everyone who shares a language with Ed is left out too.",
    "Flo is left out, because their caller, Ed, is left out.",
    "Gus is left out, because nobody shares a language with Gus.",
  ]
}

test "marks and backups stay, unless a backup moves into the branch" {
  var members = six()
  members[cy].backup = bo
  members[ed].backup = di
  before = Plan { ..plan_of(members), unreachable: [ed, flo + 1] }
  pasted = preview(before, "Name,Caller,Languages\nBO,Di\nGus,Bo,English")
  expect pasted.changes() == [(bo, Detail.caller), (cy, Detail.backup)]
  expect pasted.after.tree.name(bo) == "Bo" and pasted.after.tree.members[ed].backup == di

  // A file may mark an id that nobody has, and Gus mustn't inherit that.
  expect pasted.added() == [flo + 1] and pasted.after.unreachable == [ed]
}

test "a preview is only carried out on the plan that it was made for" {
  var current = plan_of(six())
  pasted = preview(current, "Name,Phone\nAnn,555")
  current.mark(cy, true)
  expect pasted.carry_out(edit current) fails Outdated {}
  current.mark(cy, false)
  pasted.carry_out(edit current)
  expect current.tree.members[ann].phone == "555"
}

// A row as the coordinator means it, with an empty text for an empty cell.
data Written { name: Text, phone: Text, languages: Text, hours: Text, calls: Text, caller: Text }

fn as_written(tree: Tree, id: Id) -> Written {
  person = tree.members[id]
  Written {
    name: person.name,
    phone: person.phone,
    languages: person.languages.join(";"),
    hours: hours.describe(person.hours).replace(", ", ";"),
    calls: "{person.offered}",
    caller: person.caller.map(it => Text(tree.name(it))) else "",
  }
}

fn sometimes(edit rng: random.Rng, one_in: Int, choices: [Text]) -> Text {
  if rng.below(one_in) == 0 { choices[rng.below(choices.size)] } else { "" }
}

// Rows for a few of members 1 to `size`, and for a few newcomers.
fn random_rows(edit rng: random.Rng, size: Size) -> List<Written> {
  names = List.filled_by(size + 1 + rng.below(11), index => "Member {index + 1}")
  languages: List<Text> = ["English;Spanish;Somali", "English;Spanish", "English", "Somali"]
  var rows = List<Written>()
  for index, name in names {
    is_new = index >= size
    if not is_new and rng.below(3) > 0 { continue }
    rows.push(Written {
      name,
      phone: sometimes(edit rng, 2, ["555", "0 1"]),
      languages: sometimes(edit rng, if is_new { 1 } else { 6 }, languages),
      hours: sometimes(edit rng, 4, ["any time", "9 am–5:30 pm", "10 pm–10 am"]),
      calls: sometimes(edit rng, 2, ["1", "2", "5"]),
      caller: sometimes(edit rng, if is_new { 8 } else { 3 }, names),
    })
  }

  rng.shuffle(edit rows)
  rows
}

fn text_of(rows: [Written]) -> Text {
  lines = rows.map(it => [it.name, it.phone, it.languages, it.hours, it.calls, it.caller].join(","))
  "Name,Phone,Languages,Hours,Calls,Caller\n" + lines.join("\n")
}

fn or_else(cell: Text, otherwise: Text) -> Text {
  if cell.is_empty() { otherwise } else { cell }
}

test "everyone ends up as their row says or as they were, or else is named as left out" (
  seed: u32,
) {
  set_time_limit(120s)
  var rng = random.new(seed)
  before = Plan { tree: helpers.random_tree(edit rng, 1 + rng.below(8)) }
  rows = random_rows(edit rng, before.tree.members.size)
  pasted = preview(before, text_of(rows)) catch _ {
    expect not problems(before, text_of(rows.reversed())).is_empty()
    return
  }

  after = pasted.after.tree
  expect problems(before, text_of(rows.reversed())).is_empty()
  for id, person in before.tree.members {
    has_lapsed = person.backup is some(backup) and after.is_in_branch(backup, id)
    expect after.members[id].backup == if has_lapsed { none } else { person.backup }
    expect rows.any(it => it.name == person.name)
      or as_written(after, id) == as_written(before.tree, id)
  }

  out = pasted.left_out.map(it => it.name)
  newcomers = rows.filter(row => not before.tree.members.any((_, it) => it.name == row.name))
  expect after.members.size + out.size == before.tree.members.size + newcomers.size
  for row in rows {
    if out.has(row.name) {
      expect row.caller.is_empty() or out.has(row.caller)
      continue
    }

    id = id_of(pasted.after, row.name)
    now = as_written(after, id)
    was = if newcomers.has(row) {
      Written { ..now, phone: "", hours: "any time", calls: "0" }
    } else {
      as_written(before.tree, id)
    }

    expect now == Written {
      name: row.name,
      phone: or_else(row.phone, was.phone),
      languages: or_else(row.languages, was.languages),
      hours: or_else(row.hours, was.hours),
      calls: or_else(row.calls, was.calls),
      caller: or_else(row.caller, was.caller),
    }
  }
}

// Five English speakers, with `note` in the Notes of all but Ann.
fn with_notes(note: Str, separator: Str, notes_at: Size) -> Text {
  rows: List<(Text, Text)> = [("Name,Languages,Calls", "Notes"), ("Ann,English,4", "paid")]
    + ["Bo", "Cy", "Di", "Ed"].map(name => ("{name},English,0", Text(note)))
  lines = rows.map(((details, notes)) => {
    var cells = details.split(',').list().map(cell => Text(cell))
    cells.insert(notes_at, notes)
    cells.join(separator)
  })

  lines.join("\n")
}

test "each ditto mark is a problem that names its line, even in a column that's ignored" {
  (separator, notes_at) = (each("\t", ","), each(3, 1))
  found = problems(plan_of(Map()), with_notes("\"", separator, notes_at))
  expect found.map(it => Text(it.cut(':').0)) == ["Line 3", "Line 4", "Line 5", "Line 6"]
  expect into_empty(with_notes("", separator, notes_at)).added().size == 5
}

const ditto_marks: List<Text> = [`"`, ` " `, "\"\u{a0}"]

// Some of these have a quote beside a separator or a line's end too, but not one that opens a cell.
const other_notes: List<Text> = [
  "", "paid", `6"`, `"Bud" Ng`, `""`, `" "`, `""""`, ` "a, b" `, `"a,"`, "\"a\t\"", `"a,"",b"`,
  "\"12 High St,\nLeeds\"", "\"a\n\n\"", "\"\"\"\n\"\"\nb\"",
]

fn last_line(text: Str) -> Size { text.bytes.count(byte => byte == '\n') + 1 }

test "whatever quotes the notes have, each row is added or a problem names each ditto mark" (
  seed: u32,
) {
  var rng = random.new(seed)
  (separator, ending) = (each("\t", ","), ["\n", "\r\n", "\r"][rng.below(3)])
  names = List.filled_by(1 + rng.below(5), index => "Member {index + 1}")
  var text = ["Before", "Name", "Between", "Languages", "Calls", "After"].join(separator)
  var marked_lines = List<Text>(), long_rows = List<LongRow>()
  for name in names {
    if rng.below(4) == 0 { text.add("\n") }
    text.add("\n")
    first = last_line(text)
    for index, detail in [name, "English{separator}1", ""] {
      is_ditto = rng.below(12) == 0
      line = "Line {last_line(text)}"
      if is_ditto and not marked_lines.has(line) { marked_lines.push(line) }
      text.add(sometimes(edit rng, 1, if is_ditto { ditto_marks } else { other_notes }))
      if index < 2 { text.add("{separator}{detail}{separator}") }
    }

    if last_line(text) > first {
      long_rows.push(LongRow { first, last: last_line(text), name })
    }
  }

  list = text.replace("\n", ending)
  expect problems(plan_of(Map()), list).map(it => Text(it.cut(':').0)) == marked_lines
  if not marked_lines.is_empty() { return }
  pasted = into_empty(list)
  expect pasted.added().map(id => Text(pasted.after.tree.name(id))).sorted() == names
  expect pasted.long_rows == long_rows
}

test "lines that a quote swallows are named, after the headings, a member or someone left out" {
  text = """
    Name,Languages,"Notes
    Gus,English,tall"
    ANN,,"see
    Hal,English,above"
    Ivy,Twi,"new
    Jo,English,
    Kit,English,6"
    """
  pasted = preview(plan_of(six()), text)
  expect pasted.changes_nothing()
    and pasted.long_rows.map(it => it.explain()) == [
      "Lines 1 to 2 were read as one row, the headings.",
      "Lines 3 to 4 were read as one row, Ann’s.",
      "Lines 5 to 7 were read as one row, Ivy’s.",
    ]
}

test "a doubled or no-break space in a name doesn't make a second member" {
  before = into_empty(
    "Name,Phone,Languages,Calls\nAnn,555-0101,English,3\nDi Lee,555-0102,English,0"
  ).after
  name = each("Di  Lee", "Di\u{a0}Lee")
  pasted = preview(before, "Name,Phone,Languages\n{name},555-0199,English")
  expect pasted.added() == []
  expect pasted.after.tree.members.values().map(it => "{it.name} {it.phone}")
    == ["Ann 555-0101", "Di Lee 555-0199"]
}

test "a caller's name may be spaced differently, but two rows' names may not" {
  list = "Name,Languages,Calls,Caller\nDi Lee,English,1,"
  expect calls(into_empty("{list}\nEd,English,0,Di  Lee").after) == ["5:00 pm Di Lee>Ed"]
  expect problems(plan_of(Map()), "{list}\nDi  Lee,English,0,")
    == ["Line 3: “Di  Lee” repeats the name on line 2."]
}
