fn shown(text: Str) -> List<Text> {
  read(text).lines.map(line => "{line.number}: {line.cells.join("|")}")
}

test "the first line decides whether tabs or commas separate the cells" {
  expect shown("a\tb, c\nd, e\tf") == ["1: a|b, c", "2: d, e|f"]
  expect shown("a,b\nc\td,e") == ["1: a|b", "2: c\td|e"]
}

test "blank lines are skipped, but counted" {
  expect shown("\u{feff}\n\t \r\na,b\r\n , \r\n\r\nc,\r\n") == ["3: a|b", "6: c|"]
  expect shown("\na\tb\n\t\n\tc") == ["2: a|b", "4: |c"]
  expect shown("") == []
}

test "a quoted cell may hold a separator, a quote or a line break" {
  expect shown("a, \"b, c\" ,\"d \"\"e\"\"\"\n\"f\ng\",h\ni")
    == ["1: a|b, c|d \"e\"", "2: f\ng|h", "4: i"]
}

test "an empty cell beside a quoted one keeps its place" {
  expect shown("a\t\t\"b\tc\"\t\td") == ["1: a||b\tc||d"]
}

test "a quote in a cell that isn't quoted is only a quote" {
  expect shown("Al \"Bud\" Ng\t\"Jo\" Li") == ["1: Al \"Bud\" Ng|\"Jo\" Li"]
}

test "a quote that isn't closed is found on the line that opens it" {
  expect read("a\n\nb,\"c\nd\ne")
    == Sheet { lines: [Line { number: 1, last: 1, cells: ["a"] }], broken_at: 3 }
}
