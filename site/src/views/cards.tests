import random
import test_tabs { BrowserTab, css, open_tab }
import ../example
import ../helpers { bo, di, random_tree, six, volunteer, with_a_busy_starter }
import ../member { Member }
import ../page_helpers { open_with, toggle_mark }
import ../plan { Plan }
import ../rescues
import ../tree { Tree }

with test_tabs

const skip_advice = "Skip anyone who is outside their hours, and come back to them."
const planned_for_nine = "Planned for a start at 9:00 am."

fn card_for(tab: BrowserTab, name: Str) -> List<Text> {
  tab.texts(css("[aria-label='Card for {name}'] :is(p, h3, li, footer)"))
}

test "the cards give the calls in order and the backup plan, whoever is marked" {
  tab = open_with(six())
  toggle_mark(tab, each("Bo", "Cy"))
  tab.click("Cards")
  expect tab.count(css(".calling-card")) == 6
  expect card_for(tab, "Ann") == [
    "You start the calls.",
    "Phone, in this order",
    "Cy English, any time No answer? Text their name to Bo.",
    "Bo English, any time",
    "{skip_advice} {planned_for_nine}",
  ]
  expect card_for(tab, "Bo") == [
    "You hear from Ann.",
    "You have no regular calls to make.",
    "If Cy doesn’t answer, also phone",
    "Ed English, any time",
    "Di English, any time",
    "{skip_advice} Stop at 2 calls in all. Text any names left over to Ann. {planned_for_nine}",
  ]
  expect card_for(tab, "Di")[2..4] == ["If Ed doesn’t answer, also phone", "Flo English, any time"]
}

test "the cards name the backup who can phone in time" {
  tab = open_with(with_a_busy_starter())
  tab.type("First call at", "09:40")
  tab.click("Cards")
  expect card_for(tab, "Ann")[2] == "Cy English, any time No answer? Text their name to Bo."
  expect card_for(tab, "Bo")[2..4] == ["If Cy doesn’t answer, also phone", "Di English, 8 am–10 am"]
}

test "every card says which start it was planned for, on paper too" {
  tab = open_tab("/")
  tab.type("First call at", "20:30")
  toggle_mark(tab, "Carlos Vega")
  tab.click("Cards")
  tab.set_printing(true)
  expect tab.texts(css(".calling-card footer small"))
    == List.filled(20, Text("Planned for a start at 8:30 pm."))
}

test "a card has numbers, languages and hours, and alerts the starter to a weak spot" {
  tab = open_tab("/")
  tab.click("Cards")
  expect card_for(tab, "Amina Warsame")[2]
    == "Yusuf Noor 555-0106 Somali, 8 am–10 pm No answer? Text their name to Rosa Delgado (555-0101)."
}

test "the starter's card says whom an absence cuts off, whether they phone or are texted" {
  tab = open_tab("/")
  tab.click("Cards")
  expect card_for(tab, "Rosa Delgado")
    .has("If Yusuf Noor doesn’t answer, nobody will phone Layla Haddad.")

  var members = six()
  members[bo].offered = 0
  other = open_with(members)
  other.click("Cards")
  expect card_for(other, "Ann").has("If Cy doesn’t answer, nobody will phone Di, Ed and Flo.")
}

test "a backup is told not to wait behind someone who is out" {
  tab = open_tab("/")
  tab.click("Cards")
  expect card_for(tab, "Tess Moreau").any(line => line.contains(skip_advice))
}

test "a card says to skip someone just if its owner can have two calls to make" {
  set_time_limit(120s)
  var rng = random.new(each(0..6))
  tree = random_tree(edit rng, 20)
  days =
    tree.members.keys().map(id => Plan { tree, begins: 9 * 60, unreachable: [id] }.forecast().today)
  tab = open_with(tree.members)
  tab.click("Cards")
  for id, person in tree.members {
    expect card_for(tab, person.name).any(line => line.contains(skip_advice))
      == days.any(day => day.relay.load(id) > 1)
  }
}

test "a card names its owner's own caller, and stops them at their offer" {
  var members = six()
  members[di].offered = 5
  tab = open_with(members)
  tab.click("Cards")
  expect card_for(tab, "Di") == [
    "You hear from Cy.",
    "You have no regular calls to make.",
    "If Ed doesn’t answer, also phone",
    "Flo English, any time",
    "Stop at 5 calls in all. Text any names left over to Ann. {planned_for_nine}",
  ]
}

test "a card names every backup to text, and each backup's card has their share" {
  var members = six()
  members[7] = Member {
    ..volunteer("Gus", bo, 1),
    phone: "555-0107",
    languages: ["English", "Twi"],
  }

  members[di].languages = ["Twi", "English"]
  tab = open_with(members)
  tab.click("Cards")
  expect card_for(tab, "Ann")[2]
    == "Cy English, any time No answer? Text their name to Bo and Gus (555-0107)."
  expect card_for(tab, "Bo") == [
    "You hear from Ann.",
    "Phone, in this order",
    "Gus 555-0107 English, any time",
    "If Cy doesn’t answer, also phone",
    "Ed English, any time",
    "{skip_advice} Stop at 2 calls in all. Text any names left over to Ann. {planned_for_nine}",
  ]
  expect card_for(tab, "Gus")[2..4] == ["If Cy doesn’t answer, also phone", "Di Twi, any time"]
}

test "the example's printed cards have every call, text and duty that was dealt" {
  cooperative = example.cooperative()
  tree = cooperative.tree
  tab = open_tab("/")
  tab.click("Cards")
  for dealt in card.deal(rescues.on_standby(cooperative.forecast().usual)) {
    expected = dealt.errands.flat_map(errand => [errand.callee] + errand.alerts)
      + dealt.duties.flat_map(duty => [duty.head] + duty.callees)
    printed = tab.texts(css("[aria-label='Card for {tree.name(dealt.owner)}'] :is(h3, li)"))
    expect printed.flat_map(line => members_named(tree, line)) == expected
  }
}

// In the order that the line names them.
fn members_named(tree: Tree, line: Str) -> List<Id> {
  named = tree.members.keys().filter(id => line.contains(tree.name(id)))
  named.sorted_by(id => line.cut_text(tree.name(id)).0.size)
}

test "one card can be printed by itself, without the controls" {
  tab = open_with(six())
  tab.click("Cards")
  tab.type("Whose card", "Ed")
  controls = [".masthead", ".controls", ".card-tools"]
  expect controls.all(it => tab.is_visible(css(it)))
  tab.set_printing(true)
  expect tab.texts(css(".calling-card h2")) == ["Ed"]
  expect not controls.any(it => tab.is_visible(css(it)))
}
