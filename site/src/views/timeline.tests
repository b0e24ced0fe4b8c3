import test_tabs { BrowserTab, css }
import ../helpers { ann, between, flo, six, volunteer }
import ../page_helpers { open_with, open_with_seven, toggle_mark }
import ../tree { Members }

with test_tabs

// Cy doesn't pick up, and Flo is only home from five.
fn open_on(section: Str) -> BrowserTab {
  var members = six()
  members[flo].hours = between(17, 21)
  members[flo].phone = "555-0106"
  members[flo].languages = ["Somali", "English"]
  tab = open_with(members)
  toggle_mark(tab, "Cy")
  tab.click(section)
  tab
}

test "the timeline puts each call in its caller's lane, and draws a long wait short" {
  tab = open_on("Timeline")
  expect tab.texts(css(".lane")) == [
    "Ann knows at 9:00 am Cy 9:00 am, no answer Bo 9:05 am",
    "Bo knows at 9:10 am Ed 9:10 am, backup Di 9:15 am, backup",
    "Ed knows at 9:15 am Flo 5:00 pm",
  ]
  expect tab.texts(css(".wait")) == ["7 h 40 min wait"]
  expect tab.texts(css(".tick")) == ["9:00 am", "9:05 am", "9:10 am", "9:15 am", "5:00 pm"]

  // There are six columns: four of calls, the wait, and the last call.
  ruler = tab.bounding_box(css(".ruler"))
  for selector in [".lane li", ".tick"] {
    columns = tab.bounding_boxes(css(selector))
      .map(box => ((box.x - ruler.x) * 6.0 / ruler.width).to_fixed(1))
    expect columns == ["0.0", "1.0", "2.0", "3.0", "5.0"]
  }
}

test "the ruler gives the day of a call that waits overnight" {
  tab = open_with_seven()
  tab.click("Timeline")
  expect tab.texts(css(".tick")) == ["5:00 pm", "5:05 pm", "5:10 pm", "5:15 pm", "9:00 am day 2"]
  expect tab.texts(css(".wait")) == ["15 h 40 min wait"]
}

test "the timeline of a starter who is alone says how to get some calls" {
  var members = Members()
  members[ann] = volunteer("Ann", none, 4)
  tab = open_with(members)
  tab.click("Timeline")
  expect tab.is_visible("There are no calls yet. Add a second member in the outline.")
}

test "the call list has every call, from the earliest" {
  tab = open_on("Call list")
  expect tab.texts(css("tbody tr")) == [
    "9:00 am Ann Cy English No answer",
    "9:05 am Ann Bo English",
    "9:10 am Bo Ed English Backup for Cy",
    "9:15 am Bo Di English Backup for Cy",
    "5:00 pm Ed Flo 555-0106 English",
  ]
}
