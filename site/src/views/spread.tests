import test_tabs { BrowserTab, css, wait }
import ../helpers { six }
import ../page_helpers { open_with, toggle_mark }

with test_tabs

fn names(tab: BrowserTab, class: Str) -> Text {
  tab.texts(css(".node.{class} .name")).sorted().join(" ")
}

// A member's place on the map, as "x y".
fn place(tab: BrowserTab, name: Str) -> Text {
  transform = tab.attribute(css(".node", showing: name), "transform") else ""
  transform.replace("translate(", "").replace(")", "")
}

test "the replay shows who knows and whose phone is ringing, and can be paused" {
  tab = open_with(six())
  expect tab.texts(css(".replay p")) == ["9:15 am 6 of 6 know"]
  tab.click("Play")
  expect names(tab, "knows") == "Ann" and names(tab, "ringing") == "Cy"
  wait(1s)
  tab.click("Pause")
  wait(5s)
  expect names(tab, "knows") == "Ann Cy" and names(tab, "ringing") == "Bo Ed"
  expect tab.texts(css(".replay p")) == ["9:05 am 2 of 6 know"]
  tab.type("Moment", "2")
  expect names(tab, "knows") == "Ann Bo Cy Ed"
}

test "a change in the middle of a replay shows the new outcome" {
  tab = open_with(six())
  tab.click("Play")
  toggle_mark(tab, "Cy")
  expect tab.texts(css(".replay p")) == ["9:20 am 5 of 6 know"] and tab.is_visible("Play")
  expect names(tab, "rescued") == "Di Ed" and names(tab, "unreachable") == "Cy"
}

test "a backup call is drawn from the backup to the person whom they phone" {
  tab = open_with(six())
  tab.click(css(".node", showing: "Ed"))
  tab.click("Mark unreachable")
  path = tab.attribute(css(".wire.rescued"), "d") else ""
  expect path.starts_with("M {place(tab, "Di")} ") and path.ends_with(" {place(tab, "Flo")}")
}
