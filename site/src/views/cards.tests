import test_tabs { BrowserTab, css, open_tab }
import ../helpers { six }
import ../page_helpers { open_with, toggle_mark }

with test_tabs

fn card_for(tab: BrowserTab, name: Str) -> List<Text> {
  tab.texts(css("[aria-label='Card for {name}'] :is(p, h3, li, footer)"))
}

test "the cards give the calls in order and the backup plan, whoever is marked" {
  tab = open_with(six())
  toggle_mark(tab, each("Bo", "Cy"))
  tab.click("Cards")
  expect tab.count(css(".calling-card")) == 6
  expect card_for(tab, "Ann") == [
    "You start the calls.",
    "Phone, in this order",
    "Cy English, any time No answer? Text their name to Bo.",
    "Bo English, any time",
    "Skip anyone who is outside their hours, and come back to them.",
  ]
  expect card_for(tab, "Bo") == [
    "You hear from Ann.",
    "You have no regular calls to make.",
    "If Cy doesn’t answer, also phone",
    "Ed English, any time",
    "Di English, any time",
    "Stop at 2 calls in all. Text any names left over to Ann.",
  ]
  expect card_for(tab, "Di")[2..4] == ["If Ed doesn’t answer, also phone", "Flo English, any time"]
}

test "a card has numbers, languages and hours, and alerts the starter to a weak spot" {
  tab = open_tab("/")
  tab.click("Cards")
  expect card_for(tab, "Amina Warsame")[2]
    == "Yusuf Noor 555-0106 Somali, 8 am–10 pm No answer? Text their name to Rosa Delgado (555-0101)."
}

test "one card can be printed by itself, without the controls" {
  tab = open_with(six())
  tab.click("Cards")
  tab.type("Whose card", "Ed")
  controls = [".masthead", ".controls", ".card-tools"]
  expect controls.all(it => tab.is_visible(css(it)))
  tab.set_printing(true)
  expect tab.texts(css(".calling-card h2")) == ["Ed"]
  expect not controls.any(it => tab.is_visible(css(it)))
}
