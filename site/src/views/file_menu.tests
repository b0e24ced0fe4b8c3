import test_tabs { BrowserTab, css, open_blank_tab, open_tab }
import ../helpers { six }
import ../page_helpers { figures, open_with, row, rows, toggle_mark }

with test_tabs

fn open_text(tab: BrowserTab, text: Str) {
  tab.add_file("tree.json", "application/json", text.bytes)
  tab.click("File")
  tab.type(css("input[type=file]"), "tree.json")
}

fn saved_text(tab: BrowserTab) -> Text {
  tab.click("File")
  tab.click("Save to a file")
  tab.downloads()[0].text()
}

test "a new tree begins with its starter, and every section copes with one member" {
  tab = open_tab("/")
  tab.click("Start your own tree")
  tab.click("Add the starter")
  tab.type("Name", "Ann")
  tab.press("enter")
  expect rows(tab) == ["Ann English 0 of 3 5:00 pm"]
  expect figures(tab) == ["5:00 pm after 0 min", "1 of 1", "0", "0"]
  for section in ["Timeline", "Call list", "Cards", "Outline"] { tab.click(section) }
  tab.click("Remove")
  tab.click("Show the example")
  expect figures(tab)[1] == "20 of 20"
}

test "someone's own tree is only replaced once they agree, and Undo brings it back" {
  tab = open_with(six())
  before = rows(tab)
  for answer in ["Cancel", "Replace"] {
    expect rows(tab) == before
    tab.click("File")
    tab.click("Start a new tree")
    tab.click(answer)
  }

  expect tab.is_visible("Who makes the first call?")
  tab.click("Undo")
  expect rows(tab) == before
}

test "a saved file opens in another browser" {
  tab = open_with(six())
  tab.type("Name of this tree", "Elm Street")
  other = open_tab("/", browser: "other")
  open_text(other, saved_text(tab))
  expect rows(other) == rows(tab) and other.value("Name of this tree") == "Elm Street"
}

test "a file that breaks a rule, or isn't a tree, is refused" {
  tab = open_with(six())
  overworked = saved_text(tab).replace(`"offered":2`, `"offered":1`)
  open_text(tab, each(overworked, "\{}", "hello"))
  expect tab.is_visible(
    "That file isn’t a phone tree that keeps the rules, so nothing has changed."
  )
  expect tab.is_disabled("Undo")
}

test "a file that the form would refuse is refused, with the reason" {
  tab = open_with(six())
  open_text(tab, saved_text(tab).replace(`"Flo"`, `"bo"`))
  expect tab.is_visible("Two members in that file are called bo, so nothing has changed.")
  expect tab.is_disabled("Undo")
}

test "a tree that came from such a file earlier still opens, and can be mended" {
  var members = six()
  members[helpers.flo].name = "bo"
  tab = open_with(members)
  tab.click(css(".member b", text: "Ed"))
  tab.click("Edit")
  tab.type("Name", "Edward")
  tab.click("Save")
  expect tab.texts(css(".member b")) == ["Ann", "Cy", "Edward", "bo", "Di", "Bo"]
}

test "a saved tree that spaces a name or a language in two ways opens, and can be edited" {
  var members = six()
  members[helpers.bo].name = "Di Lee"
  members[helpers.di].name = "Di  Lee"
  members[helpers.bo].languages.push("Haitian Creole")
  members[helpers.ed].languages.push("Haitian  Creole")
  members[helpers.flo].languages = ["Haitian  Creole"]
  tab = open_with(members)
  expect figures(tab)[1] == "6 of 6" and tab.is_disabled("Undo")
  tab.click(row("Flo"))
  tab.click("Edit")
  tab.type("Phone", "555-0106")
  tab.click("Save")
  expect tab.texts(css("form .alert")) == [] and tab.is_visible("555-0106")
  toggle_mark(tab, "Ed")
  expect tab.texts(css(".rescue li")) == ["Di Lee phones Flo."]
}

test "the page says so if the saved tree can't be read" {
  tab = open_blank_tab()
  tab.store(:local, "phone-tree", "damaged")
  tab.visit("/")
  expect tab.is_visible("The tree saved in this browser couldn’t be read, so this is the example.")
}
