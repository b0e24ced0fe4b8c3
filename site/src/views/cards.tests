import random
import test_tabs { BrowserTab, css, open_tab }
import ../day_helpers { day_without }
import ../example
import ../forecast { Forecast }
import ../helpers {
  ann, between, bo, cy, di, ed, flo, gus, random_tree, six, speaker, volunteer, with_a_busy_starter,
  with_two_branches,
}
import ../member { Member }
import ../page_helpers { figures, open_with, row, toggle_mark }
import ../plan { Plan }
import ../rescues
import ../tree { Members, Tree }

with test_tabs

const skip_advice = "Skip anyone who is outside their hours, and come back to them."
const planned_for_nine = "Planned for a start at 9:00 am."

fn card_for(tab: BrowserTab, name: Str) -> List<Text> {
  tab.texts(css("[aria-label='Card for {name}'] :is(p, h3, li, footer)"))
}

test "the cards give the calls in order and the backup plan, whoever is marked" {
  tab = open_with(six())
  toggle_mark(tab, each("Bo", "Cy"))
  tab.click("Cards")
  expect tab.count(css(".calling-card")) == 6
  expect card_for(tab, "Ann") == [
    "You start the calls.",
    "Phone, in this order",
    "Cy English, any time No answer? Text their name to Bo.",
    "Bo English, any time",
    "Expect a call back",
    "Cy’s branch: no report is due.",
    "Bo’s branch: no report is due.",
    "{skip_advice} {planned_for_nine}",
  ]
  expect card_for(tab, "Bo") == [
    "You hear from Ann.",
    "You have no regular calls to make.",
    "If Cy doesn’t answer, also phone",
    "Ed English, any time No answer? Text their name to Di.",
    "Di English, any time",
    "{skip_advice} Stop at 2 calls in all. Text any names left over to Ann. {planned_for_nine}",
  ]
  expect card_for(tab, "Di")[2..4] == ["If Ed doesn’t answer, also phone", "Flo English, any time"]
}

test "the cards name the backup who can phone in time" {
  tab = open_with(with_a_busy_starter())
  tab.type("First call at", "09:40")
  tab.click("Cards")
  expect card_for(tab, "Ann")[2] == "Cy English, any time No answer? Text their name to Bo."
  expect card_for(tab, "Bo")[2..4] == ["If Cy doesn’t answer, also phone", "Di English, 8 am–10 am"]
}

test "every card says which start it was planned for, on paper too" {
  tab = open_tab("/")
  tab.type("First call at", "20:30")
  toggle_mark(tab, "Carlos Vega")
  tab.click("Cards")
  tab.set_printing(true)
  expect tab.texts(css(".calling-card footer small"))
    == List.filled(20, Text("Planned for a start at 8:30 pm."))
}

test "a card has numbers, languages and hours, and alerts the starter to a weak spot" {
  tab = open_tab("/")
  tab.click("Cards")
  expect card_for(tab, "Amina Warsame")[2]
    == "Yusuf Noor 555-0106 Somali, 8 am–10 pm No answer? Text their name to Rosa Delgado (555-0101)."
}

test "the starter's card says whom an absence cuts off, whether they phone or are texted" {
  tab = open_tab("/")
  tab.click("Cards")
  expect card_for(tab, "Rosa Delgado")
    .has("If Yusuf Noor doesn’t answer, nobody will phone Layla Haddad.")

  var members = six()
  members[bo].offered = 0
  other = open_with(members)
  other.click("Cards")
  expect card_for(other, "Ann").has("If Cy doesn’t answer, nobody will phone Di, Ed and Flo.")
}

// Each backup call that says what to do if it goes unanswered, as "owner > callee: advice".
fn advice_to_backups(tab: BrowserTab) -> List<Text> {
  tab.texts(css(".calling-card h2")).flat_map(owner => {
    advised = "[aria-label='Card for {owner}'] .duty + ol li:has(.fallback)"
    callees = tab.texts(css("{advised} b"))
    advice = tab.texts(css("{advised} .fallback"))
    List.filled_by(callees.size, at => "{owner} > {callees[at]}: {advice[at]}")
  })
}

test "five of the example's backup calls say what to do if they go unanswered too" {
  tab = open_tab("/")
  tab.click("Cards")
  expect tab.count(css(".duty + ol li")) == 15
  expect advice_to_backups(tab).sorted() == [
    "Linh Tran > Carlos Vega: No answer? Text their name to Tess Moreau (555-0119).",
    "Rosa Delgado > Bao Nguyen: No answer? Mark both on the page.",
    "Rosa Delgado > Priya Raman: No answer? Mark both on the page.",
    "Sahra Osman > Hodan Ali: No answer? Text their name to Rosa Delgado (555-0101).",
    "Sahra Osman > Yusuf Noor: No answer? Text their name to Rosa Delgado (555-0101).",
  ]
}

test "the starter texts the backups who can help, and then marks both on the page" {
  var members = Members()
  members[ann] = volunteer("Ann", none, 3)
  members[bo] = speaker("Bo", ann, 2, ["English", "Twi"])
  members[cy] = speaker("Cy", ann, 1, ["English", "Somali"])
  members[di] = speaker("Di", bo, 2, ["English", "Somali", "Twi"])
  members[ed] = speaker("Ed", di, 0, ["Somali"])
  members[flo] = speaker("Flo", di, 0, ["Twi"])
  expect advice_to_backups(open_cards_at_five(members))
    == ["Ann > Di: No answer? Text their name to Cy. Mark both on the page."]
}

test "a backup is told not to wait behind someone who is out" {
  tab = open_tab("/")
  tab.click("Cards")
  expect card_for(tab, "Tess Moreau").any(line => line.contains(skip_advice))
}

test "a card says to skip someone just if its owner can have two calls to make" {
  set_time_limit(120s)
  var rng = random.new(each(0..6))
  tree = random_tree(edit rng, 20)
  days = tree.members.keys().map(id => day_without(Plan { tree, begins: 9 * 60 }, [id]))
  tab = open_with(tree.members)
  tab.click("Cards")
  for id, person in tree.members {
    expect card_for(tab, person.name).any(line => line.contains(skip_advice))
      == days.any(day => day.relay.load(id) > 1)
  }
}

test "a card names its owner's own caller, and stops them at their offer" {
  var members = six()
  members[di].offered = 5
  tab = open_with(members)
  tab.click("Cards")
  expect card_for(tab, "Di") == [
    "You hear from Cy.",
    "You have no regular calls to make.",
    "If Ed doesn’t answer, also phone",
    "Flo English, any time",
    "When you’ve finished, phone Ann and repeat the message",
    "Ann English, any time",
    "Stop at 5 calls in all, counting the call back. Text any names left over to Ann. {planned_for_nine}",
  ]
}

test "a card names every backup to text, and each backup's card has their share" {
  var members = six()
  members[7] = Member {
    ..volunteer("Gus", bo, 1),
    phone: "555-0107",
    languages: ["English", "Twi"],
  }

  members[di].languages = ["Twi", "English"]
  tab = open_with(members)
  tab.click("Cards")
  expect card_for(tab, "Ann")[2]
    == "Cy English, any time No answer? Text their name to Bo and Gus (555-0107)."
  expect card_for(tab, "Bo") == [
    "You hear from Ann.",
    "Phone, in this order",
    "Gus 555-0107 English, any time",
    "If Cy doesn’t answer, also phone",
    "Ed English, any time No answer? Text their name to Di.",
    "{skip_advice} Stop at 2 calls in all. Text any names left over to Ann. {planned_for_nine}",
  ]
  expect card_for(tab, "Gus")[2..4] == ["If Cy doesn’t answer, also phone", "Di Twi, any time"]
}

test "the example's printed cards have every call, text, duty and report that was dealt" {
  cooperative = example.cooperative()
  tree = cooperative.tree
  tab = open_tab("/")
  tab.click("Cards")
  for dealt in card.deal(rescues.on_standby(Forecast.of(cooperative).usual)) {
    expected = dealt.errands.flat_map(errand => [errand.callee] + errand.alerts)
      + dealt.duties.flat_map(
        duty => [duty.head] + duty.errands.flat_map(errand => [errand.callee] + errand.alerts)
      )
      + (if dealt.is_reporter { [tree.starter, tree.starter] } else { List<Id>() })
      + dealt.expected.flat_map(report => match report.reporter {
        some(reporter) => [report.head, reporter.id]
        none => [report.head]
      })

    printed = tab.texts(css("[aria-label='Card for {tree.name(dealt.owner)}'] :is(h3, li)"))
    expect printed.flat_map(line => members_named(tree, line)) == expected
  }
}

// In the order that the line names them.
fn members_named(tree: Tree, line: Str) -> List<Id> {
  named = tree.members.keys().filter(id => line.contains(tree.name(id)))
  named.sorted_by(id => line.cut_text(tree.name(id)).0.size)
}

test "one card can be printed by itself, without the controls" {
  tab = open_with(six())
  tab.click("Cards")
  tab.type("Whose card", "Ed")
  controls = [".masthead", ".controls", ".card-tools"]
  expect controls.all(it => tab.is_visible(css(it)))
  tab.set_printing(true)
  expect tab.texts(css(".calling-card h2")) == ["Ed"]
  expect not controls.any(it => tab.is_visible(css(it)))
}

fn open_cards_at_five(members: Members) -> BrowserTab {
  tab = open_with(members)
  tab.type("First call at", "17:00")
  tab.click("Cards")
  tab
}

fn expected_by_ann(tab: BrowserTab) -> List<Text> {
  tab.texts(css("[aria-label='Card for Ann'] .expected li"))
}

// The owners of the cards that ask for a report, in the order of the cards.
fn reporters(tab: BrowserTab) -> List<Text> {
  tab.texts(css(".calling-card h2"))
    .filter(name => card_for(tab, name).any(line => line.contains("repeat the message")))
}

const flo_for_bo = "Bo’s branch: Flo (555-0106) should hear at 5:15 pm."
const gus_for_cy = "Cy’s branch: Gus (555-0107) should hear at 5:15 pm."

test "each branch reports back to the starter, and only the cards say so" {
  tab = open_cards_at_five(with_two_branches())
  expect card_for(tab, "Ann")[9..12] == ["Expect a call back", flo_for_bo, gus_for_cy]
  expect tab.count(css(".expected")) == 1
  expect reporters(tab) == ["Flo", "Gus"]
  for (name, caller) in [("Flo", "Di (555-0104)"), ("Gus", "Cy (555-0103)")] {
    expect card_for(tab, name) == [
      "You hear from {caller}.",
      "You have no regular calls to make.",
      "When you’ve finished, phone Ann and repeat the message",
      "Ann 555-0101 English, any time",
      "Stop at 9 calls in all, counting the call back. Planned for a start at 5:00 pm.",
    ]
  }

  tab.click("Call list")
  expect tab.count(css("tbody tr")) == 6
  expect figures(tab)[0] == "5:15 pm after 15 min"
}

test "the reporter follows people's hours, and the time of the first call" {
  var members = with_two_branches()
  members[ed].hours = between(18, 21)
  tab = open_cards_at_five(members)
  expect expected_by_ann(tab) == ["Bo’s branch: Ed (555-0105) should hear at 6:05 pm.", gus_for_cy]
  expect reporters(tab) == ["Ed", "Gus"]
  tab.type("First call at", "18:00")
  tab.click("Cards")
  expect expected_by_ann(tab) == [
    "Bo’s branch: Flo (555-0106) should hear at 6:15 pm.",
    "Cy’s branch: Gus (555-0107) should hear at 6:15 pm.",
  ]
  expect reporters(tab) == ["Flo", "Gus"]
}

test "a tie goes to whoever's card comes first, however their names are written" {
  var members = with_two_branches()
  for (id, caller) in [(cy, bo), (ed, cy), (flo, cy), (gus, di)] { members[id].caller = caller }
  name = each("Abe", "abe", "Émile", "Zed")
  members[gus].name = name
  tab = open_cards_at_five(members)
  first = tab.texts(css(".calling-card h2")).filter(it => it == name or it == "Flo")[0]
  number = if first == "Flo" { "555-0106" } else { "555-0107" }
  expect (first == "Abe") == (name == "Abe")
  expect reporters(tab) == [first]
  expect expected_by_ann(tab) == ["Bo’s branch: {first} ({number}) should hear at 5:20 pm."]
}

test "the cards go by character code, so small and accented letters come after Z" {
  var members = six()
  for (id, name) in [(bo, "Émile"), (cy, "de Vries"), (di, "Zed")] { members[id].name = name }
  expect open_cards_at_five(members).texts(css(".calling-card h2"))
    == ["Ann", "Ed", "Flo", "Zed", "de Vries", "Émile"]
}

test "no report is due once a branch has nobody below its head, until that's undone" {
  tab = open_cards_at_five(with_two_branches())
  tab.click("Outline")
  tab.click(row("Gus"))
  tab.click("Remove")
  tab.click("Cards")
  expect expected_by_ann(tab) == [flo_for_bo, "Cy’s branch: no report is due."]
  expect reporters(tab) == ["Flo"]
  tab.click("Undo")
  expect expected_by_ann(tab) == [flo_for_bo, gus_for_cy]
  expect reporters(tab) == ["Flo", "Gus"]
}

test "a mark changes no card, even if it's on a reporter or above one" {
  tab = open_cards_at_five(with_two_branches())
  before = tab.texts(css(".calling-card"))
  tab.click("Outline")
  toggle_mark(tab, each("Di", "Flo"))
  tab.click("Cards")
  expect figures(tab)[1] == "6 of 7"
  expect tab.texts(css(".calling-card")) == before
}

test "a starter who phones nobody expects no call back" {
  var members = Members()
  members[ann] = volunteer("Ann", none, 9)
  expect card_for(open_cards_at_five(members), "Ann") == [
    "You start the calls.",
    "You have no regular calls to make.",
    "Planned for a start at 5:00 pm.",
  ]
}

test "a report gives the starter's own hours and a shared language, and the day if it's later" {
  var members = with_two_branches()
  members[ann].hours = between(8, 18)
  members[ann].languages = ["Somali", "Twi", "English"]
  members[gus] = Member {
    ..members[gus],
    phone: "",
    languages: ["English", "Twi"],
    hours: between(9, 12),
  }

  tab = open_cards_at_five(members)
  expect card_for(tab, "Gus").has("Ann 555-0101 Twi, 8 am–6 pm")
  expect expected_by_ann(tab).has("Cy’s branch: Gus should hear at 9:05 am next day.")
}
