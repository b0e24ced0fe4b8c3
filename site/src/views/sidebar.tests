import test_tabs { css, open_tab }
import ../helpers { six, with_one_spare_call }
import ../page_helpers { figures, open_with, open_with_seven, row, rows, toggle_mark }

with test_tabs

test "a member's details say how they hear, whom they phone and who would stand in" {
  tab = open_tab("/")
  tab.click(row("Carlos Vega"))
  expect tab.texts(css(".story")) == ["Hears at 5:20 pm, in English, from Marcus Bell."]
  expect tab.texts(css(".facts dd")) == ["Spanish, English", "8 am–10 pm", "4 calls"]
  expect tab.texts(css(".their-calls li")) == ["5:20 pm Inés Romero", "6:00 pm Mateo Cruz"]
  expect tab.texts(css(".rescue li")) == ["Tess Moreau phones Inés Romero and Mateo Cruz."]
}

test "marking someone reroutes their branch, and unmarking them puts it back" {
  tab = open_with(six())
  before = rows(tab)
  toggle_mark(tab, "Cy")
  expect rows(tab) == [
    "Ann English 2 of 2 9:00 am",
    "1 Cy English 0 of 2 Unreachable",
    "Ed via Bo 1 of 1 9:15 am",
    "1 Flo English 9:20 am",
    "Di via Bo 0 of 1 9:20 am",
    "2 Bo English 2 of 2 9:10 am",
  ]
  expect figures(tab) == ["9:20 am after 20 min", "5 of 6", "2", "0"]
  expect tab.texts(css(".rescue li")) == ["Bo phones Ed and Di."]
  tab.click(row("Ann"))
  expect tab.texts(css(".their-calls li")) == ["9:00 am Cy (no answer)", "9:05 am Bo"]
  tab.click(row("Bo"))
  expect tab.texts(css(".their-calls li")) == ["9:10 am Ed (as backup)", "9:15 am Di (as backup)"]
  tab.click(row("Di"))
  expect tab.is_visible("Hears at 9:20 am, in English, from Bo, who stands in for Cy.")

  tab.hover(row("Cy"))
  tab.click("Mark Cy reachable")
  expect rows(tab) == before
}

test "when the backup is unreachable too, the page says who is cut off" {
  tab = open_with(six())
  for name in ["Cy", "Bo"] { toggle_mark(tab, name) }
  tab.reload()
  expect figures(tab) == ["9:00 am after 0 min", "1 of 6", "0", "3"]
  expect rows(tab).has("– Di English 0 of 1 Cut off")
  expect tab.texts(css(".absences .cut-off b")) == ["Di", "Ed", "Flo"]
  tab.click("Mark everyone reachable")
  expect figures(tab)[1] == "6 of 6"
}

test "when calls are short, the page and the starter's card name the few who are cut off" {
  tab = open_with(with_one_spare_call())
  toggle_mark(tab, "Cy")
  expect figures(tab) == ["9:25 am after 25 min", "5 of 8", "1", "2"]
  expect tab.texts(css(".rescue li")) == [
    "Ann phones Flo.",
    "Di is cut off. Nobody outside the branch who could phone them has a call to spare.",
    "Ed is cut off. Nobody outside the branch shares a language with them.",
  ]
  tab.click("Cards")
  expect tab.texts(css("[aria-label='Card for Ann'] .gap"))[0]
    == "If Cy doesn’t answer, nobody will phone Di and Ed."
}

test "the example's weak spot is found before anyone is marked" {
  tab = open_tab("/")
  expect tab.texts(css(".weak-spots h3")) == ["Without Yusuf Noor"]
  expect tab.texts(css(".weak-spots li"))
    == ["Layla Haddad is cut off. Nobody outside the branch shares a language with them."]
}

test "a tree that has no weak spot says so" {
  expect open_with_seven().texts(css(".weak-spots p"))
    == ["None. If any one person misses their call, everyone else still hears."]
}

test "someone who makes no calls has none to take over" {
  tab = open_with_seven()
  toggle_mark(tab, "Ed")
  expect tab.texts(css(".rescue li")) == ["There are no calls to take over."]
}
