import random
import ./clock { TimeOfDay }
import ./day_helpers {
  calls, cut_off, day_without, id_of, last_hears, plan_of, random_plan, today_of,
}
import ./helpers { ann, between, bo, cy, gus, hal, short_tree, six, volunteer }
import ./hours { CallLength }
import ./list_helpers { into_empty }
import ./outlook
import ./paste
import ./plan { Plan }

fn pasted_and_marked(list: Str, names: [Text]) -> Plan {
  var plan = into_empty(list).after
  for name in names { plan.mark(id_of(plan, name), true) }
  plan
}

// Without Bo, Flo has a call to spare, but is given none.
const with_an_idle_outsider = """
  Name,Languages,Hours,Calls,Caller
  Ann,English,,2,
  Bo,English;Spanish,,2,Ann
  Cy,English;Spanish,,2,Ann
  Di,Spanish;English,7pm-8:30pm,3,Cy
  Ed,English,,1,Di
  Flo,Spanish,,1,Di
  Gus,Spanish,,0,Bo
  Hal,English,4pm-6pm,0,Bo
  """

test "marking Flo, who phones nobody, doesn't leave Hal until the next day" {
  names: List<Text> = ["Bo", "Flo"]
  plan = pasted_and_marked(
    with_an_idle_outsider,
    if each(false, true) { names.reversed() } else { names },
  )
  expect calls(plan) == [
    "5:00 pm Ann>Bo",
    "5:05 pm Ann>Cy",
    "5:10 pm Cy>Hal",
    "7:00 pm Cy>Di",
    "7:05 pm Di>Ed",
    "7:10 pm Di>Flo",
    "7:15 pm Di>Gus",
  ]
  expect last_hears(plan) == "7:20 pm" and today_of(plan).relay.reached() == 6
}

test "a backup isn't held back for an absent member who has no calls to take over" {
  var members = six()
  members[ann].offered = 4
  members[gus] = volunteer("Gus", ann, 2)
  members[gus].hours = between(7, 9)
  members[hal] = volunteer("Hal", ann, 0)
  members[hal].backup = bo
  expect calls(plan_of(members, without: [cy])).has("9:10 am Bo>Ed")
  expect calls(plan_of(members, without: [cy, hal])) == calls(plan_of(members, without: [cy]))
}

test "marking outsiders who make no calls changes no other call, whatever they offered" (
  seed: u32,
  call_length: CallLength,
) {
  set_time_limit(120s)
  var rng = random.new(seed)
  var drawn = random_plan(edit rng, call_length)
  if each(false, true) { drawn.tree = short_tree(edit rng, 12) }
  tree = drawn.tree
  alone = day_without(drawn, [2])
  idle =
    tree.members.keys().filter(id => alone.relay.load(id) == 0 and not tree.is_in_branch(id, 2))
  for others in idle.map(id => List.filled(1, id)) + [idle, idle.filter(_ => rng.below(2) == 0)] {
    both = day_without(drawn, others + [2])
    expect both.relay.links == alone.relay.links and both.starts == alone.starts
  }
}

// Without Bo, nobody can phone Cy, and the spare calls don't stretch to Ed.
const with_two_cut_off = """
  Name,Languages,Hours,Calls,Caller
  Ann,English;Spanish,,3,
  Bo,English;Twi,,2,Ann
  Cy,Twi,,1,Bo
  Di,English,,1,Bo
  Ed,Twi;English,,1,Cy
  Flo,English;Spanish,,1,Ed
  Gus,English,,1,Ann
  Hal,Spanish,,1,Ann
  Ivy,English,,0,Flo
  Jo,English,,0,Di
  """

test "marking Cy, who is cut off already, doesn't lose Di and Jo" {
  names: List<Text> = ["Bo", "Cy"]
  plan =
    pasted_and_marked(with_two_cut_off, if each(false, true) { names.reversed() } else { names })
  expect calls(plan)[3..].map(call => Text(call.cut_last(' ').1 else "")).sorted()
    == ["Di>Jo", "Flo>Ivy", "Gus>Di", "Hal>Flo"]
  expect today_of(plan).relay.reached() == 7 and cut_off(plan) == [id_of(plan, "Ed")]
}

test "a rescue that's kept counts toward the nearest absence, and may reach more" {
  var plan = pasted_and_marked(with_two_cut_off, ["Bo", "Cy"])

  // Only Lu could phone Kit, and Lu is in Bo's branch but not in Cy's.
  more = """
    Name,Languages,Calls,Caller
    Cy,Twi;Urdu,2,
    Kit,Urdu,0,Cy
    Jo,English;Urdu,1,
    Lu,Urdu,1,Jo
    Ivy,,1,
    Mo,English,0,Ivy
    """
  plan = paste.preview(plan, more).after
  links = today_of(plan).relay.links
  for (callee, caller, head) in [("Di", "Gus", "Bo"), ("Flo", "Hal", "Cy"), ("Kit", "Lu", "Cy")] {
    expect links[id_of(plan, callee)]
      == Link { caller: id_of(plan, caller), covering: id_of(plan, head) }
  }
}

test "marking people who are cut off, and outsiders who make no calls, loses nobody else" (
  seed: u32,
  begins: TimeOfDay,
) {
  set_time_limit(120s)
  var rng = random.new(seed)
  drawn = Plan { tree: short_tree(edit rng, 16), begins }
  ids = drawn.tree.members.keys()
  alone = day_without(drawn, [2])
  cut_off = outlook.with_status(alone, :cut_off)
  idle = ids.filter(id => alone.relay.load(id) == 0 and not drawn.tree.is_in_branch(id, 2))
  mixed = (cut_off + idle).filter(_ => rng.below(2) == 0)
  for others in cut_off.map(id => List.filled(1, id)) + [mixed] {
    both = day_without(drawn, others + [2])
    lost = ids.filter(id => alone.heard_at(id) is not none and both.heard_at(id) is none)
    expect lost.all(id => others.has(id))
  }
}
