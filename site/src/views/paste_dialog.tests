import test_tabs { BrowserTab, css, open_tab, role }
import ../helpers
import ../list_helpers { three }
import ../page_helpers {
  figures, open_on_preview_of_seven, open_with, open_with_seven, preview_list, row, rows,
  toggle_mark,
}

with test_tabs

fn outcome(tab: BrowserTab) -> List<Text> { tab.texts(css(".outcome p")) }

fn added(tab: BrowserTab) -> List<Text> { tab.texts(css(".added tbody tr")) }

fn open_with_three() -> BrowserTab {
  tab = open_tab("/")
  preview_list(tab, three)
  tab.click("Accept")
  tab
}

test "a list replaces the example once its preview is accepted, and Undo brings that back" {
  tab = open_tab("/")
  example = rows(tab)
  preview_list(tab, three)
  expect outcome(tab) == [
    "This starts a new tree, in place of the example.",
    "If everyone answers, the last person hears at 10:05 pm.",
    "Ignored column: Notes.",
  ]
  expect added(tab) == [
    "Ann Starts the calls 5:00 pm 555-0101 English any time 2",
    "Bo Ann 5:35 pm 555-0102 English, Spanish 9 am–11 am, 5:30 pm–11 pm 1",
    "Cy Bo 10:05 pm 0555 0103 Spanish 10 pm–2 am 0",
  ]
  expect rows(tab) == example
  tab.click("Accept")
  expect tab.texts(css(".member b")) == ["Ann", "Bo", "Cy"]
  expect figures(tab)[0] == "10:05 pm after 5 h 5 min"
  tab.click("Undo")
  expect rows(tab) == example and tab.is_disabled("Undo")
}

test "the preview names each column that's ignored, and the day if the last call is a later one" {
  tab = open_on_preview_of_seven()
  expect outcome(tab) == [
    "If everyone answers, the last person hears at 9:05 am next day.",
    "Ignored columns: Notes, Dues.",
  ]
  expect tab.texts(css(".added h3")) == ["7 added"] and added(tab).size == 7
}

test "the empty page takes a list, which is still there on going back from its preview" {
  tab = open_with(Map())
  tab.click("Paste a list")
  list = "Name\tLanguages\tCalls\nAnn\tEnglish\t1\nBo\tEnglish\t0"
  tab.type("Member list", list)
  tab.click("Preview")
  expect outcome(tab) == ["If everyone answers, the last person hears at 9:05 am."]
  tab.click("Back to the list")
  expect tab.value("Member list") == list
  tab.click("Preview")
  tab.click("Accept")
  tab.reload()
  expect rows(tab) == ["Ann English 1 of 1 9:00 am", "1 Bo English 9:05 am"]
}

test "the preview has each changed detail, and the same list again would change nothing" {
  tab = open_with_three()
  before = rows(tab)
  list = "Name,Calls,Caller,Languages\nBo,0,,\nCy,,Ann,\nAnn,,,English;Spanish"
  preview_list(tab, list)
  expect tab.texts(css(".changes li")) == [
    "Cy’s regular caller: Bo → Ann",
    "Ann’s languages: English → English, Spanish",
    "Bo’s calls offered: 1 → 0",
  ]
  tab.click("Accept")
  expect rows(tab) != before
  preview_list(tab, list)
  expect outcome(tab)[0] == "Nothing would change." and tab.is_disabled("Accept")
  tab.click("Cancel")
  tab.click("Undo")
  expect rows(tab) == before
}

test "the preview says when a number or hours would change, or a backup would lapse" {
  var members = helpers.six()
  members[helpers.cy].backup = helpers.bo
  tab = open_with(members)
  preview_list(tab, "Name,Caller,Phone,Hours\nBo,Di,555,09:00-17:30")
  expect tab.texts(css(".changes li")) == [
    "Bo’s number: none → 555",
    "Bo’s hours: any time → 9 am–5:30 pm",
    "Bo’s regular caller: Ann → Di",
    "Bo would no longer be Cy’s backup, being in Cy’s own branch.",
  ]
}

test "problems stop the paste, and the text stays to be corrected" {
  tab = open_with_three()
  before = rows(tab)
  list = """
    Name,Languages,Hours,Calls,Caller
    Di,English,9-5,1,
    Ed,,,two,
    Flo,English,9:15 am-5 pm,,Zed
    di,English,,,
    """
  preview_list(tab, list)
  expect tab.texts(css(".problems li")).map(it => Text(it.cut(':').0))
    == ["Line 2", "Line 3", "Line 3", "Line 4", "Line 4", "Line 5"]
  expect tab.value("Member list") == list and not tab.is_visible("Accept") and rows(tab) == before
  tab.type("Member list", "Name,Languages\nDi,English")
  tab.click("Preview")
  expect tab.is_visible("Accept") and tab.count(css(".problems")) == 0
}

test "ditto marks stop a paste, and the preview says which lines were read as one row" {
  tab = open_tab("/")
  preview_list(
    tab,
    "Name,Languages,Calls,Notes\nAnn,English,4,paid\nBo,English,0,\"\nCy,English,0,\"",
  )
  expect tab.texts(css(".problems li")).map(it => Text(it.cut(':').0)) == ["Line 3", "Line 4"]
  expect not tab.is_visible("Accept")
  tab.type(
    "Member list",
    """
      Name,Languages,Calls,Notes
      Ann,English,1,"12 High St,
      Leeds"
      Bo,English,0,""
      """,
  )
  tab.click("Preview")
  expect outcome(tab)[2..]
    == ["Ignored column: Notes.", "Lines 2 to 3 were read as one row, Ann’s."]
  expect added(tab).size == 2
}

test "the preview says who is left out, and a mark stays" {
  tab = open_with_three()
  toggle_mark(tab, "Bo")
  preview_list(tab, "Name,Languages,Calls,Caller\nDi,English,0,\nEd,English,1,\nFlo,English,0,Ed")
  expect outcome(tab) == [
    "If everyone answers, the last person hears at 10:05 pm.",
    "With Bo still marked unreachable, the word reaches 3 of 5 by 5:10 pm.",
  ]
  expect added(tab) == ["Ed Ann 5:05 pm English any time 1", "Flo Ed 5:10 pm English any time 0"]
  expect tab.texts(css(".left-out li"))
    == ["Di is left out, because everyone who could phone Di has used up their offer."]
  tab.click("Accept")
  expect figures(tab) == ["5:10 pm after 10 min", "3 of 5", "0", "1"]
}

test "the preview names everyone who is still marked" {
  tab = open_with_seven()
  for name in ["Bo", "Cy"] { toggle_mark(tab, name) }
  preview_list(tab, "Name,Phone\nEd,555-0105")
  expect outcome(tab)[1]
    == "With Bo and Cy still marked unreachable, the word reaches 5 of 7 by 9:05 am next day."
}

test "a preview that another tab has overtaken is made again, and not accepted" {
  first = open_with(helpers.six())
  second = open_tab("/")
  preview_list(first, "Name,Languages\nGus,English")
  expect added(first)[0].starts_with("Gus Bo")
  second.click(row("Bo"))
  second.click("Remove")
  first.click("Accept")
  expect first.has_text(role(:alert), "The plan was changed meanwhile")
  expect added(first)[0].starts_with("Gus Ann") and rows(first).size == 5
  first.click("Accept")
  expect second.texts(css(".member b")).sorted() == ["Ann", "Cy", "Di", "Ed", "Flo", "Gus"]
}

test "the list and its preview fit a phone" {
  tab = open_tab("/")
  tab.resize(360, 740)
  preview_list(tab, three)
  expect not tab.overflows_horizontally(css("dialog"))
    and not tab.overflows_horizontally(css(".preview"))
  tab.click("Back to the list")
  expect not tab.overflows_horizontally(css("dialog"))
}

test "the keyboard can get from the list to its preview, and the text isn't lost on the way" {
  tab = open_with(Map())
  tab.click("Paste a list")
  tab.type("Member list", "Name,Languages\nAnn,English")
  for key in ["escape", "tab", "tab", "enter"] { tab.press(key) }
  expect added(tab) == ["Ann Starts the calls 9:00 am English any time 0"]
  tab.press("escape")
  expect tab.count(css("dialog.paste")) == 0
}
