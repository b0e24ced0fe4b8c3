import random
import ./day_helpers { calls, cut_off, id_of, last_hears, plan_of, today_of }
import ./example
import ./forecast { Forecast }
import ./helpers {
  ann, between, bo, cy, di, ed, flo, gus, hal, random_tree, six, speaker, volunteer,
  with_a_busy_starter, with_one_spare_call,
}
import ./hours { Span }
import ./list_helpers { into_empty }
import ./outlook
import ./paste
import ./relay { Link }
import ./tree { Members }

test "each caller begins once they've heard, and phones one person at a time" {
  plan = plan_of(six())
  expect calls(plan)
    == ["9:00 am Ann>Cy", "9:05 am Cy>Ed", "9:05 am Ann>Bo", "9:10 am Ed>Flo", "9:10 am Cy>Di"]
  expect today_of(plan).finish() == 9 * 60 + 15
}

test "a backup has to hear before they can help" {
  expect calls(plan_of(six(), without: [cy]))
    == ["9:00 am Ann>Cy", "9:05 am Ann>Bo", "9:10 am Bo>Ed", "9:15 am Ed>Flo", "9:15 am Bo>Di"]
}

test "a backup waits until the call has gone unanswered" {
  var members = six()
  members[cy].hours = between(17, 21)
  expect calls(plan_of(members, without: [cy]))[..3]
    == ["9:00 am Ann>Bo", "5:00 pm Ann>Cy", "5:05 pm Bo>Ed"]
}

test "a backup call fits in while the backup waits to make a regular one" {
  var members = six()
  members[bo].offered = 3
  members[7] = volunteer("Gus", bo, 0)
  members[7].hours = between(7, 8)
  listed = calls(plan_of(members, without: [cy]))
  expect listed.has("9:10 am Bo>Ed") and listed.has("7:00 am next day Bo>Gus")
}

test "a backup who is free now is preferred to one who isn't" {
  var members = six()
  expect calls(plan_of(members, without: [ed])).has("9:15 am Di>Flo")
  members[di].hours = between(17, 21)
  expect calls(plan_of(members, without: [ed])).has("9:10 am Bo>Flo")
}

fn example_without(name: Str, begins: TimeOfDay) -> Plan {
  usual = example.cooperative()
  unreachable = usual.tree.members.keys().filter(id => usual.tree.name(id) == name)
  Plan { ..usual, begins, unreachable }
}

test "a backup catches Walt before his hours end" {
  plan = example_without("Marcus Bell", 17 * 60 + 30)
  expect calls(plan).has("5:55 pm Linh Tran>Walt Jensen")
  expect calls(plan).has("6:00 pm Linh Tran>Carlos Vega")
  expect last_hears(plan) == "6:15 pm"
}

fn hears(plan: Plan, name: Str) -> Text { outlook.arrival(today_of(plan), id_of(plan, name)) }

test "a backup with time for one call tonight leaves the other to someone who is free" {
  plan = example_without("Carlos Vega", 20 * 60 + 30)
  expect calls(plan).has("8:55 pm Tess Moreau>Mateo Cruz")
  expect calls(plan).has("8:45 pm Rosa Delgado>Inés Romero")
  expect last_hears(plan) == "10:05 am next day"
}

test "without Linh at 8:40 pm, Tess and Bao hear that evening" {
  plan = example_without("Linh Tran", 20 * 60 + 40)
  expect hears(plan, "Tess Moreau") == "9:00 pm"
  expect hears(plan, "Bao Nguyen").ends_with("pm")
}

test "without Marcus at 8:40 pm, Carlos and Mateo hear that evening" {
  plan = example_without("Marcus Bell", 20 * 60 + 40)
  expect ["Carlos Vega", "Mateo Cruz"].all(name => hears(plan, name).ends_with("pm"))
  expect hears(plan, "Mai Pham") == "10:05 am next day" and last_hears(plan) == "10:05 am next day"
}

test "a backup whose own calls would keep someone waiting overnight gives way" {
  plan = plan_of(with_a_busy_starter(), without: [cy], begins: 9 * 60 + 40)
  expect calls(plan)
    == ["9:40 am Ann>Cy", "9:45 am Ann>Bo", "9:50 am Ann>Gus", "9:50 am Bo>Di", "9:55 am Ann>Hal"]
  expect last_hears(plan) == "10:00 am"
}

test "a backup keeps a call that another could make only a few minutes sooner" {
  expect calls(plan_of(with_a_busy_starter(), without: [cy])).has("9:20 am Ann>Di")
}

test "a chosen backup keeps their call, however late" {
  var members = with_a_busy_starter()
  members[cy].backup = ann
  expect calls(plan_of(members, without: [cy], begins: 9 * 60 + 40)).has("8:00 am next day Ann>Di")
}

test "the last spare call goes to four people further down, and not to one at the top" {
  plan = plan_of(with_one_spare_call(), without: [cy])
  expect calls(plan)[..2] == ["9:00 am Ann>Cy", "9:05 am Ann>Flo"]
  expect cut_off(plan) == [di, ed] and last_hears(plan) == "9:25 am"
}

test "someone whom only one backup can phone doesn't take the call that two people need" {
  var members = Members()
  members[ann] = volunteer("Ann", none, 3)
  members[bo] = speaker("Bo", ann, 1, ["English", "Spanish"])
  members[cy] = speaker("Cy", ann, 3, ["English", "Spanish"])
  members[di] = speaker("Di", cy, 0, ["Spanish"])
  members[ed] = volunteer("Ed", cy, 1)
  members[flo] = volunteer("Flo", cy, 1)
  members[gus] = volunteer("Gus", ed, 0)
  members[hal] = volunteer("Hal", flo, 0)
  plan = plan_of(members, without: [cy])
  expect calls(plan)[2..4].sorted() == ["9:10 am Ann>Ed", "9:10 am Bo>Flo"]
  expect cut_off(plan) == [di] and last_hears(plan) == "9:20 am"
}

// Bo stands in for Cy, and Di goes out at ten.
fn racing_di(begins: TimeOfDay) -> Plan {
  var members = six()
  members[di].hours = between(8, 10)
  members[di].offered = 0
  plan_of(members, without: [cy], begins: begins)
}

test "a backup phones someone who is about to go out before a longer branch" {
  plan = racing_di(9 * 60 + 45)
  expect calls(plan)
    == ["9:45 am Ann>Cy", "9:50 am Ann>Bo", "9:55 am Bo>Di", "10:00 am Bo>Ed", "10:05 am Ed>Flo"]
  expect last_hears(plan) == "10:10 am"
}

test "a backup with time for both phones the longer branch first" {
  plan = racing_di(9 * 60)
  expect calls(plan)[2..] == ["9:10 am Bo>Ed", "9:15 am Ed>Flo", "9:15 am Bo>Di"]
  expect last_hears(plan) == "9:20 am"
}

test "nobody waits behind someone whom a backup has already missed" {
  expect calls(racing_di(9 * 60 + 50))[2..]
    == ["10:00 am Bo>Ed", "10:05 am Ed>Flo", "8:00 am next day Bo>Di"]
}

test "a backup's order allows for the regular call that they have to stop for" {
  var members = racing_di(0).tree.members
  members[bo].offered = 3
  members[7] = volunteer("Gus", bo, 0)
  members[7].hours = [Span { from: 19, until: 20 }]

  // Bo has time for one call before Gus is free at 9:30. After Gus, there's none left for Di.
  plan = plan_of(members, without: [cy], begins: 8 * 60 + 30, call_length: 20)
  expect calls(plan)[2..] == ["9:10 am Bo>Di", "9:30 am Bo>Gus", "9:50 am Bo>Ed", "10:10 am Ed>Flo"]
}

test "a backup's long list catches someone who is about to go out, and then its longest branch" {
  var members = six()
  for id in [bo, cy] { members[id].offered = 30 }
  for id in 7..=30 { members[id] = volunteer("Extra {id}", cy, 0) }
  members[30].hours = between(8, 10)
  plan = plan_of(members, without: [cy])
  expect calls(plan)[2..4] == ["9:10 am Bo>Extra 30", "9:15 am Bo>Ed"]
  expect last_hears(plan) == "11:20 am"
}

// Bo has six regular calls that begin at `regular_slot`, and ten as a backup. Extra 20 goes out
// at `leaving_slot`.
fn long_list_around(regular_slot: hours.Slot, leaving_slot: hours.Slot) -> Plan {
  var members = six()
  for id in [bo, cy] { members[id].offered = 30 }
  for id in 7..=20 {
    members[id] = volunteer("Extra {id}", if id < 13 { bo } else { cy }, 0)
  }

  for id in 7..13 { members[id].hours = [Span { from: regular_slot, until: 0 }] }
  members[20].hours = [Span { from: 16, until: leaving_slot }]
  plan_of(members, without: [cy])
}

test "a backup's long list catches someone who would go out during the regular calls" {
  expect calls(long_list_around(19, 20)).has("9:10 am Bo>Extra 20")
}

test "a backup's long list doesn't wait behind someone who went out during the regular calls" {
  listed = calls(long_list_around(18, 19))
  expect listed.has("9:40 am Bo>Ed")
  expect listed.filter(call => call.contains("next day")) == ["8:00 am next day Bo>Extra 20"]
}

test "a backup for two absences takes them one at a time, and orders each" {
  var members = racing_di(0).tree.members
  members[ann].offered = 3
  members[bo].offered = 4
  members[7] = volunteer("Gus", ann, 2)
  members[8] = volunteer("Hal", 7, 0)
  members[9] = volunteer("Ivy", 7, 0)
  members[9].hours = [Span { from: 16, until: 21 }]
  plan = plan_of(members, without: [cy, 7], call_length: 15)
  expect calls(plan).filter(call => call.contains("Bo>"))
    == ["9:45 am Bo>Di", "10:00 am Bo>Ed", "10:15 am Bo>Ivy", "10:30 am Bo>Hal"]
}

test "a backup isn't held back for an absent member who has no calls to take over" {
  var members = six()
  members[ann].offered = 4
  members[gus] = volunteer("Gus", ann, 2)
  members[gus].hours = between(7, 9)
  members[hal] = volunteer("Hal", ann, 0)
  members[hal].backup = bo
  expect calls(plan_of(members, without: [cy])).has("9:10 am Bo>Ed")
  expect calls(plan_of(members, without: [cy, hal])) == calls(plan_of(members, without: [cy]))
}

const jo = 9
const kit = 10
const lu = 11

// Cy, Flo and Jo are unreachable. Ed, who phones Flo, can only be rescued by Lu, and Lu is the last
// to be rescued from Jo's branch. Bo stands in for Flo.
fn with_a_late_rescue() -> Members {
  var members = six()
  members[gus] = volunteer("Gus", flo, 0)
  members[hal] = volunteer("Hal", flo, 0)
  members[jo] = volunteer("Jo", ann, 1)
  members[kit] = volunteer("Kit", jo, 1)
  members[lu] = volunteer("Lu", kit, 1)
  for id in [cy, flo, lu] { members[id].languages.push("Somali") }
  for id in [jo, lu] { members[id].languages.push("Spanish") }
  members[ed].languages = ["Somali"]
  members[kit].languages = ["Spanish"]
  members[ann].offered = 3
  members[bo].offered = 4
  members[di].offered = 0
  members[flo].offered = 2
  members
}

test "a backup waits for an unanswered call that comes of a later rescue" {
  expect calls(plan_of(with_a_late_rescue(), without: [cy, flo, jo]))[3..] == [
    "9:15 am Bo>Di",
    "9:20 am Bo>Lu",
    "9:25 am Lu>Ed",
    "9:30 am Ed>Flo",
    "9:35 am Bo>Gus",
    "9:40 am Bo>Hal",
  ]
}

test "when backups would wait for each other, one call goes ahead and the rest still wait" {
  var members = with_a_late_rescue()

  // Now only Gus can rescue Lu, so Flo isn't tried until Gus has heard.
  members[lu].languages = ["Spanish", "Somali"]
  members[kit].languages = ["Arabic"]
  for id in [jo, lu] { members[id].languages.push("Arabic") }
  members[gus].languages.push("Spanish")
  members[gus].offered = 1
  expect calls(plan_of(members, without: [cy, flo, jo]))[3..] == [
    "9:15 am Bo>Di",
    "9:20 am Bo>Gus",
    "9:25 am Gus>Lu",
    "9:30 am Lu>Ed",
    "9:35 am Ed>Flo",
    "9:40 am Bo>Hal",
  ]
}

test "an unanswered last call doesn't count as someone hearing" {
  expect today_of(plan_of(six(), without: [di, flo])).finish() == 9 * 60 + 10
}

test "marks that a file repeats or makes up are ignored" {
  expect today_of(plan_of(six(), without: [di, ann, 99, di])).relay.unreachable == [di]
}

test "a mark goes when its member leaves or becomes the starter" {
  var plan = plan_of(six())
  for id in [ann, bo, di, flo, flo, 99] { plan.mark(id, true) }
  expect plan.unreachable == [bo, di, flo]
  plan.apply(:remove(flo))
  plan.apply(:make_starter(bo))
  expect plan.unreachable == [di]
}

test "a newcomer doesn't inherit a mark that a file made up" {
  var plan = plan_of(six(), without: [gus])
  plan.apply(:add(volunteer("Gus", bo, 0)))
  expect plan.tree.name(gus) == "Gus" and plan.unreachable == []
}

test "every call is booked, and everyone hears if everyone answers" (
  seed: u32,
  begins: TimeOfDay,
  call_length: CallLength,
) {
  var rng = random.new(seed)
  size = rng.below(14)
  var plan = Plan { tree: random_tree(edit rng, size), begins, call_length }
  for id in plan.tree.members.keys() { plan.mark(id, rng.below(4) == 0) }
  Forecast { usual, today } = Forecast.of(plan)

  expect today.starts.keys().sorted() == today.relay.links.keys().sorted()
  for id, _ in plan.tree.members {
    expect usual.heard_at(id) is not none

    // An absence delays nobody outside its own branch.
    if not ([id] + plan.tree.callers_above(id)).any(it => plan.unreachable.has(it)) {
      expect today.heard_at(id) == usual.heard_at(id)
    }
  }

  expect json.try_decode<Plan>(json.encode(plan)) == plan
}

fn callers_outside(plan: Plan, head: Id) -> Map<Id, Link> {
  var links = today_of(plan).relay.links
  links.retain((id, _) => not plan.tree.is_in_branch(id, head))
  links
}

test "a chosen backup who has calls enough is as free to help other branches as anyone" (
  seed: u32,
  begins: TimeOfDay,
) {
  var rng = random.new(seed)
  var members = random_tree(edit rng, 12).members
  for id in members.keys() { members[id].offered += 12 }
  plan = Plan {
    tree: Tree.of(members),
    begins,
    unreachable: members.keys().filter(_ => rng.below(3) == 0),
  }

  for head in plan.unreachable {
    var without_choice = members
    without_choice[head].backup = none
    other = Plan { ..plan, tree: Tree.of(without_choice) }
    expect callers_outside(plan, head) == callers_outside(other, head)
  }
}

fn pasted_and_marked(list: Str, names: [Text]) -> Plan {
  var plan = into_empty(list).after
  for name in names { plan.mark(id_of(plan, name), true) }
  plan
}

// Without Bo, Flo has a call to spare, but is given none.
const with_an_idle_outsider = """
  Name,Languages,Hours,Calls,Caller
  Ann,English,,2,
  Bo,English;Spanish,,2,Ann
  Cy,English;Spanish,,2,Ann
  Di,Spanish;English,7pm-8:30pm,3,Cy
  Ed,English,,1,Di
  Flo,Spanish,,1,Di
  Gus,Spanish,,0,Bo
  Hal,English,4pm-6pm,0,Bo
  """

test "marking Flo, who phones nobody, doesn't leave Hal until the next day" {
  names: List<Text> = ["Bo", "Flo"]
  plan = pasted_and_marked(
    with_an_idle_outsider,
    if each(false, true) { names.reversed() } else { names },
  )
  expect calls(plan) == [
    "5:00 pm Ann>Bo",
    "5:05 pm Ann>Cy",
    "5:10 pm Cy>Hal",
    "7:00 pm Cy>Di",
    "7:05 pm Di>Ed",
    "7:10 pm Di>Flo",
    "7:15 pm Di>Gus",
  ]
  expect last_hears(plan) == "7:20 pm" and today_of(plan).relay.reached() == 6
}

// Without Bo, nobody can phone Cy, and the spare calls don't stretch to Ed.
const with_two_cut_off = """
  Name,Languages,Hours,Calls,Caller
  Ann,English;Spanish,,3,
  Bo,English;Twi,,2,Ann
  Cy,Twi,,1,Bo
  Di,English,,1,Bo
  Ed,Twi;English,,1,Cy
  Flo,English;Spanish,,1,Ed
  Gus,English,,1,Ann
  Hal,Spanish,,1,Ann
  Ivy,English,,0,Flo
  Jo,English,,0,Di
  """

test "marking Cy, who is cut off already, doesn't lose Di and Jo" {
  names: List<Text> = ["Bo", "Cy"]
  plan =
    pasted_and_marked(with_two_cut_off, if each(false, true) { names.reversed() } else { names })
  expect calls(plan)[3..].map(call => Text(call.cut_last(' ').1 else "")).sorted()
    == ["Di>Jo", "Flo>Ivy", "Gus>Di", "Hal>Flo"]
  expect today_of(plan).relay.reached() == 7 and cut_off(plan) == [id_of(plan, "Ed")]
}

test "a rescue that's kept counts toward the nearest absence, and may reach more" {
  var plan = pasted_and_marked(with_two_cut_off, ["Bo", "Cy"])

  // Only Lu could phone Kit, and Lu is in Bo's branch but not in Cy's.
  more = """
    Name,Languages,Calls,Caller
    Cy,Twi;Urdu,2,
    Kit,Urdu,0,Cy
    Jo,English;Urdu,1,
    Lu,Urdu,1,Jo
    Ivy,,1,
    Mo,English,0,Ivy
    """
  plan = paste.preview(plan, more).after
  links = today_of(plan).relay.links
  for (callee, caller, head) in [("Di", "Gus", "Bo"), ("Flo", "Hal", "Cy"), ("Kit", "Lu", "Cy")] {
    expect links[id_of(plan, callee)]
      == Link { caller: id_of(plan, caller), covering: id_of(plan, head) }
  }
}
