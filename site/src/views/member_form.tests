import test_tabs { BrowserTab, css, open_tab }
import ../helpers { six }
import ../page_helpers { open_with, row, rows }

with test_tabs

fn open_form(tab: BrowserTab, name: Str) {
  tab.click(row(name))
  tab.click("Edit")
}

fn problem_on_saving(tab: BrowserTab) -> Text {
  tab.click("Save")
  tab.texts(css("form .alert")).join("")
}

test "a new member is phoned within the hours that they gave" {
  tab = open_with(six())
  tab.click("Add member")
  tab.type("Name", " Gus ")
  tab.type("Languages", "spanish,english,Twi,")
  tab.press("tab")
  tab.click("Any time, day or night")
  tab.type("Hours 1 from", "6 am")
  tab.type("Hours 1 until", "8:30 am")
  tab.click("More hours")
  tab.type("Calls offered", "1")
  tab.click("Save")
  expect tab.is_visible("Hears at 6:05 pm, in English, from Bo.")
  expect tab.texts(css(".facts dd"))
    == ["English, Spanish, Twi", "6 am–8:30 am, 6 pm–9 pm", "1 call"]
  expect rows(tab).last() == "1 Gus English, Spanish, Twi 0 of 1 6:05 pm"
}

test "the form keeps what was typed until each mistake is mended" {
  tab = open_with(six())
  tab.hover(row("Cy"))
  tab.click("Add a member under Cy")
  expect problem_on_saving(tab) == "Give this member a name."
  tab.type("Name", "FLO")
  expect problem_on_saving(tab) == "Another member has that name. Add a surname or an initial."
  tab.type("Name", "Gus")
  tab.click(css(".chip-remove"))
  tab.focus("Name")
  expect problem_on_saving(tab) == "Add at least one language."
  tab.type("Languages", "English")
  tab.focus("Name")
  expect problem_on_saving(tab) == "Cy would have 3 calls to make, but offered 2."
  tab.type("Regular caller", "Di (1 spare)")
  expect problem_on_saving(tab) == ""
  expect tab.is_visible("Hears at 9:15 am, in English, from Di.")
}

test "the form refuses a member's name, however it's spaced" {
  var members = six()
  members[helpers.di].name = "Di Lee"
  tab = open_with(members)
  tab.click("Add member")
  for name in ["Di  Lee", "Di\u{a0}Lee"] {
    tab.type("Name", name)
    expect problem_on_saving(tab) == "Another member has that name. Add a surname or an initial."
  }
}

test "a caller can't offer fewer calls than they have, and Cancel forgets the attempt" {
  tab = open_with(six())
  open_form(tab, "Cy")
  tab.type("Calls offered", "1")
  expect problem_on_saving(tab) == "Cy would have 2 calls to make, but offered 1."
  tab.click("Cancel")
  tab.click("Edit")
  expect tab.value("Calls offered") == "2" and tab.count(css("form .alert")) == 0
}

test "a backup is chosen from outside the branch, and takes the calls that they can" {
  var members = six()
  members[helpers.ann].offered = 3
  tab = open_with(members)
  open_form(tab, "Cy")
  expect tab.count(css("[aria-label='Chosen backup'] option")) == 3
  tab.type("Chosen backup", "Bo (2 spare)")
  tab.click("Save")
  expect tab.texts(css(".rescue li")) == ["Bo phones Ed and Di."]
  tab.click("Edit")
  tab.type("Chosen backup", "Ann (1 spare)")
  tab.click("Save")
  expect tab.texts(css(".rescue li")) == ["Ann phones Ed.", "Bo phones Di."]
}

test "a form doesn't overwrite what another tab did meanwhile" {
  first = open_with(six())
  second = open_tab("/")
  open_form(first, "Flo")
  open_form(second, "Flo")
  second.type("Name", "Florence")
  second.click("Save")
  expect problem_on_saving(first)
    == "This member was changed in another tab. Cancel, and open them again."
}
