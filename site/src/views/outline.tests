import test_tabs { BrowserTab, css, open_tab }
import ../helpers { bo, cy, di, six }
import ../page_helpers { figures, open_with, row, rows, toggle_mark }

with test_tabs

fn names(tab: BrowserTab) -> Text { tab.texts(css(".member b")).join(" ") }

test "dragging a member onto a caller moves their branch, and can be undone and redone" {
  tab = open_with(six())
  expect tab.is_disabled("Undo")
  tab.drag(row("Ed"), row("Di"))
  expect tab.is_visible("Di now phones Ed.")
  expect names(tab) == "Ann Cy Di Ed Flo Bo"
  expect figures(tab)[0] == "9:20 am after 20 min"
  tab.press("ctrl+z")
  expect names(tab) == "Ann Cy Ed Flo Di Bo"
  tab.click("Redo")
  expect names(tab) == "Ann Cy Di Ed Flo Bo"
  tab.click("Undo")
  tab.press("ctrl+shift+z")
  expect names(tab) == "Ann Cy Di Ed Flo Bo"
}

test "a move that breaks a rule is explained, and changes nothing" {
  var members = six()
  members[cy].languages.push("Somali")
  members[di].languages = ["Somali"]
  tab = open_with(members)
  before = rows(tab)
  tab.drag(row("Di"), row("Bo"))
  expect tab.is_visible("Bo can’t phone Di: they would share no language.")
  tab.drag(row("Flo"), row("Ann"))
  expect tab.is_visible("Ann would have 3 calls to make, but offered 2.")
  tab.drag(row("Cy"), row("Ann"))
  expect tab.is_visible("The page works out the order of the calls for you.")
  expect rows(tab) == before and tab.is_disabled("Undo")
}

test "moving a backup into their branch says that they've stopped being its backup" {
  var members = six()
  members[cy].backup = bo
  tab = open_with(members)
  tab.drag(row("Bo"), row("Di"))
  expect tab.is_visible("Di now phones Bo. Bo is no longer Cy’s backup.")
}

test "removing a caller says who has their people now" {
  tab = open_with(six())
  tab.click(row("Cy"))
  tab.click("Remove")
  expect tab.is_visible("Removed Cy. Ann now phones Di. Bo now phones Ed.")
  expect names(tab) == "Ann Bo Ed Flo Di"
}

test "the starter can be removed once someone else starts" {
  tab = open_with(six())
  tab.click(row("Ann"))
  tab.click("Remove")
  expect tab.is_visible("Someone has to start the calls. Make another member the starter first.")
  tab.click(row("Bo"))
  tab.click("Make starter")
  tab.click(row("Ann"))
  tab.click("Remove")
  expect names(tab) == "Bo Cy Ed Flo Di"
}

test "two tabs keep each other's changes, and Undo can't erase the other's" {
  first = open_with(six())
  second = open_tab("/")
  toggle_mark(first, "Di")
  toggle_mark(second, "Flo")
  expect figures(first)[1] == "4 of 6" and figures(second)[1] == "4 of 6"
  expect first.is_disabled("Undo")
  second.click(row("Di"))
  second.click("Remove")
  expect figures(first)[1] == "4 of 5" and first.is_visible("Weak spots")
}
