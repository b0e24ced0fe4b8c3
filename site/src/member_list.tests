import ./helpers { ann, between, bo, cy, flo, six }

fn problems(text: Str, members: Members = Members()) -> List<Text> {
  _ = read(text, members) catch failure {
    return failure.found.map(problem => list_problems.explain(problem))
  }

  []
}

test "headings come in any order and case, and a caller's row may come later" {
  list = read(
    """
      caller,NAME,Notes,Languages,Hours,Calls,Phone
      Bo,Cy,new in May,spanish,22:00-02:00,,0555 0103
      ,Ann,,English,,2,555-0101
      ann,Bo,,"English, Spanish",9 am-11 am; 5:30pm-11pm,1,555-0102
      """,
    Members(),
  )
  expect list.ignored == ["Notes"]
  expect list.rows.keys() == [1, 2, 3]
  expect list.rows.values() == [
    Row {
      line: 2,
      name: "Cy",
      phone: "0555 0103",
      languages: ["Spanish"],
      hours: between(22, 2),
      caller: 3,
    },
    Row { line: 3, name: "Ann", phone: "555-0101", languages: ["English"], offered: 2 },
    Row {
      line: 4,
      name: "Bo",
      phone: "555-0102",
      languages: ["English", "Spanish"],
      hours: between(9, 11) + [Span { from: 35, until: 46 }],
      offered: 1,
      caller: 2,
    },
  ]
}

test "a member's row needs no language, and a newcomer gets an id that's free" {
  var members = six()
  members.retain((id, _) => id != bo)
  rows = read("Name\tCaller\tLanguages\n CY \nGus\tann\tTwi\nHal\t\tTwi", members).rows
  expect rows.keys() == [cy, bo, flo + 1]
  expect rows[cy] == Row { line: 2, name: "CY" } and rows[bo].caller == ann
}

test "a language is spelled as the tree has it, or else as the list first does" {
  var members = six()
  members[cy].languages.push("isiZulu")
  rows = read("Name,Languages\nGus,ISIZULU;twi;TWI;\nHal,\"Twi\nfrench\"", members).rows
  expect rows.values().map(row => row.languages else []) == [["isiZulu", "twi"], ["twi", "French"]]
}

test "all of the problems are listed at once, each with its line" {
  text = """
    Name,Languages,Hours,Calls,Caller
    Di,English,9-5,1,
    Ed,,,two,
    Flo,English,9:15 am-5 pm,,Zed
    di,English,,,
    """
  expect problems(text) == [
    "Line 2: The hours “9-5” can’t be read. Write them like 9 am-5:30pm, 09:00-17:30 or any time.",
    "Line 3: Ed needs at least one language.",
    "Line 3: Calls has to be a whole number, and not “two”.",
    "Line 4: “9:15 am-5 pm” has a time that isn’t on the half hour.",
    "Line 4: The caller “Zed” isn’t in the tree or the list.",
    "Line 5: “di” repeats the name on line 2.",
  ]
}

test "calls are a whole number" {
  written = each("-1", "2.5", "1e3", "2 or 3", "99999999999999999999")
  expect problems("Name,Calls\nAnn,{written}", six())
    == ["Line 2: Calls has to be a whole number, and not “{written}”."]
}

test "a cell of separators doesn't take away a member's languages or hours" {
  expect problems("Name,Languages,Hours\nAnn,;,;", six()) == [
    "Line 2: Ann needs at least one language.",
    "Line 2: The hours “;” can’t be read. Write them like 9 am-5:30pm, 09:00-17:30 or any time.",
  ]
}

test "a list needs rows, a Name column, and no heading twice" {
  expect problems(each("", " \n", "Name,Calls\n,\n"))
    == ["The list needs a line of headings, and then a line for each member."]
  expect problems("\nAnn,English\nBo,English")
    == ["Line 2: The first line has to have the headings, and one of them has to be Name."]
  expect problems("Name,Calls,calls,Notes,Notes\nAnn,1,2", six())
    == ["Line 1: Two columns are headed calls."]
}

test "a list with no Name column has no other problem, even with its quotes" {
  expect problems("Who,Calls,Calls\nAnn,\",x\n\"Bo")
    == ["Line 1: The first line has to have the headings, and one of them has to be Name."]
}

test "a row needs a name, and no more cells than there are headings" {
  expect problems("Name,Languages\n,English\nBo,English,Spanish\nCy,English,,") == [
    "Line 2: Give this member a name.",
    "Line 3: There are more cells than headings. A cell with a comma in it needs quotes.",
  ]
}

test "a column with no heading is ignored, and mentioned if it has anything in it" {
  expect read("Name\t\t\nAnn\t\tx", six()).ignored == ["column 3"]
}

test "a quote that isn't closed hides the rows below it, so their names aren't called unknown" {
  expect problems("Name,Calls,Caller\nAnn,x,Hal\n\"Gus\nHal", six()) == [
    "Line 2: Calls has to be a whole number, and not “x”.",
    "Line 3: A quoted cell doesn’t end properly, so nothing from here on can be read.",
  ]
}

const ditto = "A quote mark stands alone at the start of a cell. If it’s a ditto mark, delete it or write the cell out."

test "a ditto mark hides no other problem, and no caller's row" {
  expect problems("Name,Calls,Caller\nAnn,x,\nBo,\",\"\nCy,y,Bo", six()) == [
    "Line 2: Calls has to be a whole number, and not “x”.",
    "Line 3: {ditto}",
    "Line 4: Calls has to be a whole number, and not “y”.",
  ]
}

test "a ditto mark is a problem among the headings, or with nothing beside it" {
  expect problems(each("\"", "Name,\"\nAnn", "\"\nName\nAnn"), six()) == ["Line 1: {ditto}"]
}

test "a name that two members share is a problem, and not a guess" {
  var members = six()
  members[flo].name = "bo"
  expect problems(each("Name\nBo", "Name,Caller\nDi,Bo"), members)
    == ["Line 2: Two members of the tree are called Bo. Rename one of them first."]
}

test "whatever is in the cells, a list is read or has a problem to show" (cells: List<Text>) {
  separator = each(",", "\t")
  headings: List<Text> = ["Name", "Hours", "Languages", "Calls", "Caller", "Phone"]
  lines = (headings + cells).chunks(6).map(line => line.join(separator))
  list = read(lines.join("\n"), six()) catch failure {
    expect not failure.found.is_empty()
    return
  }

  expect not list.rows.is_empty()
}
