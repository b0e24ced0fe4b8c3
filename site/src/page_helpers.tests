// Steps and questions that the page tests share.
import json
import test_tabs { BrowserTab, css, open_blank_tab, open_tab }
import ./day_helpers { plan_of }
import ./list_helpers { seven }
import ./plan { Plan }
import ./tree { Members }

// Opens the page on these members, with the first call at nine and five minutes to a call.
pub fn open_with(members: Members) -> BrowserTab {
  tab = open_blank_tab()
  tab.store(:local, "phone-tree", json.encode(Plan { ..plan_of(members), title: "Test tree" }))
  tab.visit("/")
  tab
}

pub fn rows(tab: BrowserTab) -> List<Text> { tab.texts(css(".member")) }

pub fn figures(tab: BrowserTab) -> List<Text> { tab.texts(css(".summary dd")) }

pub fn row(name: Str) -> Text { css(".member b", text: name) }

// Selects a member, and switches their mark on or off.
pub fn toggle_mark(tab: BrowserTab, name: Str) {
  tab.click(row(name))
  tab.click("Mark unreachable")
}

pub fn preview_list(tab: BrowserTab, text: Str) {
  tab.click("File")
  tab.click(css(".file-menu button", text: "Paste a list"))
  tab.type("Member list", text)
  tab.click("Preview")
}

// Opens the page on an empty tree whose first call is at five, and previews the list `seven`.
pub fn open_on_preview_of_seven() -> BrowserTab {
  tab = open_tab("/")
  tab.click("Start your own tree")
  preview_list(tab, seven)
  tab
}

pub fn open_with_seven() -> BrowserTab {
  tab = open_on_preview_of_seven()
  tab.click("Accept")
  tab
}
