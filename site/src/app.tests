import test_tabs { BrowserTab, css, open_tab, role }
import ./helpers { six, volunteer }
import ./page_helpers { figures, open_with, open_with_seven, preview_list, row, rows, toggle_mark }
import ./tree { Members }

with test_tabs

test "a first visit shows the example, which waits for Mateo to come home at six" {
  tab = open_tab("/")
  expect figures(tab) == ["6:05 pm after 1 h 5 min", "20 of 20", "0", "0"]
}

test "the example in README.md runs as shown" {
  tab = open_tab("/")
  preview_list(tab, """
    Name,Phone,Languages,Hours,Calls,Caller
    Ann,555-0101,English,any time,2,
    Bo,555-0102,English;Spanish,any time,1,Ann
    Cy,555-0103,English;Spanish,any time,2,Ann
    Di,555-0104,Spanish,5:30pm-9pm,0,Bo
    Ed,555-0105,English,any time,1,Cy
    """)
  expect tab.texts(css(".outcome p, .added h3")) == [
    "This starts a new tree, in place of the example.",
    "If everyone answers, the last person hears at 5:35 pm.",
    "5 added",
  ]
  tab.click("Accept")
  expect rows(tab) == [
    "Ann English 2 of 2 5:00 pm",
    "1 Cy English, Spanish 1 of 2 5:05 pm",
    "1 Ed English 0 of 1 5:10 pm",
    "2 Bo English, Spanish 1 of 1 5:10 pm",
    "1 Di Spanish 5:35 pm",
  ]

  toggle_mark(tab, "Bo")
  expect tab.texts(css(".rescue li")) == ["Cy phones Di."] and rows(tab).has("Di via Cy 5:35 pm")
  expect figures(tab) == ["5:35 pm after 35 min", "4 of 5", "1", "0"]

  tab.click("Cards")
  tab.set_printing(true)
  expect tab.count(css(".calling-card")) == 5
  expect tab.texts(css("[aria-label='Card for Cy'] :is(p, h3, li, footer)")) == [
    "You hear from Ann (555-0101).",
    "Phone, in this order",
    "Ed 555-0105 English, any time",
    "If Bo doesn’t answer, also phone",
    "Di 555-0104 Spanish, 5:30 pm–9 pm",
    "Skip anyone who is outside their hours, and come back to them. Stop at 2 calls in all. Text any names left over to Ann (555-0101). Planned for a start at 5:00 pm.",
  ]
  expect tab.texts(css("[aria-label='Card for Ann'] li:has(.fallback)"))
    .has("Bo 555-0102 English, any time No answer? Text their name to Cy (555-0103).")
  expect tab.texts(css(".expected li"))[0] == "Cy’s branch: Ed (555-0105) should hear at 5:10 pm."
}

test "the outline gives each member's turn, calls and time" {
  tab = open_with(six())
  expect rows(tab) == [
    "Ann English 2 of 2 9:00 am",
    "1 Cy English 2 of 2 9:05 am",
    "1 Ed English 1 of 1 9:10 am",
    "1 Flo English 9:15 am",
    "2 Di English 0 of 1 9:15 am",
    "2 Bo English 0 of 2 9:10 am",
  ]
  expect figures(tab) == ["9:15 am after 15 min", "6 of 6", "0", "0"]
}

test "the start and the length of a call change the forecast, and outlast a reload" {
  tab = open_with(six())
  tab.type("First call at", "23:40")
  tab.type("Minutes a call", "10")
  tab.press("enter")
  tab.reload()
  expect figures(tab)[0] == "12:10 am next day after 30 min"
}

test "a call length that makes no sense is turned down" {
  tab = open_with(six())
  for typed in ["0", "31", ""] {
    tab.type("Minutes a call", typed)
    tab.press("enter")
    expect figures(tab)[0] == "9:15 am after 15 min"
  }
}

test "every section has Linh phone Walt before Carlos when she stands in for Marcus" {
  tab = open_tab("/")
  tab.type("First call at", "17:30")
  tab.click(row("Marcus Bell"))
  takeover = "Linh Tran phones Walt Jensen and Carlos Vega."
  expect tab.texts(css(".rescue li")).has(takeover)
  tab.click("Mark unreachable")
  expect figures(tab) == ["6:15 pm after 45 min", "19 of 20", "3", "0"]
  expect tab.texts(css(".rescue li")).has(takeover)
  tab.click(row("Linh Tran"))
  expect tab.texts(css(".their-calls li"))[2..]
    == ["5:55 pm Walt Jensen (as backup)", "6:00 pm Carlos Vega (as backup)"]
  tab.click("Close details")
  expect tab.texts(css(".absences li")).has(takeover)

  for (section, names) in [
    ("Outline", ".member b"),
    ("Timeline", ".lane li b"),
    ("Call list", "tbody td:nth-child(3)"),
    ("Cards", "[aria-label='Card for Linh Tran'] ol b"),
  ] {
    tab.click(section)
    expect tab.texts(css(names)).filter(name => name is "Walt Jensen" | "Carlos Vega")
      == ["Walt Jensen", "Carlos Vega"]
  }
}

// The time, caller and callee of each row of the Call list. It ends back on the outline.
fn call_list(tab: BrowserTab) -> List<Text> {
  tab.click("Call list")
  cells = tab.texts(css("tbody td:nth-child(-n+3)"))
  tab.click("Outline")
  cells.chunks(3).map(call => call.join(" "))
}

test "marking only someone who makes no calls changes no caller or time" {
  tab = open_with_seven()
  unmarked = call_list(tab)
  toggle_mark(tab, "Ed")
  expect figures(tab)[1] == "6 of 7"
  expect unmarked.size == 6 and call_list(tab) == unmarked
}

test "a backup covers two absences, and a third mark on someone with no calls changes nothing" {
  tab = open_with_seven()
  for name in ["Bo", "Cy"] { toggle_mark(tab, name) }
  tab.click("Call list")
  expect tab.texts(css("tbody tr")).filter(call => call.contains("Backup"))
    == ["5:15 pm Di Flo English Backup for Bo", "9:00 am next day Di Gus English Backup for Cy"]
  expect figures(tab)[1] == "5 of 7"
  with_two_marks = call_list(tab)
  toggle_mark(tab, "Ed")
  expect figures(tab)[1] == "4 of 7" and call_list(tab) == with_two_marks
}

// Everyone but the last level phones six people, so the last hears after three rounds of six calls.
test "a tree of 259 members is ordered and rerouted" {
  var members = Members()
  for id in 0..259 {
    members[id] = volunteer("Member {id}", if id == 0 { none } else { (id - 1) / 6 }, 7)
  }

  tab = open_with(members)
  expect figures(tab) == ["10:30 am after 1 h 30 min", "259 of 259", "0", "0"]
  toggle_mark(tab, "Member 1")
  expect figures(tab)[1..] == ["258 of 259", "6", "0"]
}

test "every section follows when another tab removes a member whom it shows" {
  set_time_limit(120s)
  first = open_with(six())
  toggle_mark(first, "Cy")
  first.click(each("Outline", "Timeline", "Call list", "Cards"))
  expect first.has_text(role(:tabpanel), "Flo")
  second = open_tab("/")
  for name in ["Flo", "Bo", "Ed"] {
    second.click(row(name))
    second.click("Remove")
  }

  expect first.has_text(role(:tabpanel), "Ann") and not first.has_text(role(:tabpanel), "Flo")
}

test "every section fits a phone, and so does the form" {
  tab = open_tab("/")
  tab.resize(360, 740)
  for section in ["Outline", "Timeline", "Call list", "Cards"] {
    tab.click(section)
    expect not tab.overflows_horizontally(css("html"))
  }

  tab.click("Outline")
  tab.click("Add member")
  tab.click("Any time, day or night")
  expect not tab.overflows_horizontally(css("dialog"))
}

test "clicking and typing at random never breaks the page" {
  set_time_limit(120s)
  open_with(six()).run_random_steps(80)
}
