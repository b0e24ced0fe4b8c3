import random
import ./clock { TimeOfDay }
import ./day_helpers { day_without }
import ./forecast { Forecast }
import ./helpers {
  ann, between, bo, cy, di, ed, flo, gus, random_tree, short_tree, volunteer, with_two_branches,
}
import ./member { can_talk }
import ./plan { Plan }
import ./tree { Members, Tree }

fn reports_for(drawn: Plan) -> List<Report> {
  by_branch(rescues.on_standby(Forecast.of(drawn).usual))
}

// Each branch's head and reporter, and when they hear.
fn lines(members: Members, begins: TimeOfDay = 17 * 60) -> List<Text> {
  reports_for(Plan { tree: Tree.of(members), begins }).map(report => {
    who = report.reporter.map(it => "{members[it.id].name} at {clock.time_and_day(it.hears_at)}")
    "{members[report.head].name}: {who else "nobody"}"
  })
}

test "of two who hear last, the one further down reports" {
  var members = with_two_branches()
  members[flo].name = each("Abe", "Flo")
  expect lines(members) == ["Bo: {members[flo].name} at 5:15 pm", "Cy: Gus at 5:15 pm"]
}

test "whoever hears last from the current start reports, even from higher up" {
  var members = with_two_branches()
  members[ed].hours = between(18, 21)
  expect lines(members).sorted() == ["Bo: Ed at 6:05 pm", "Cy: Gus at 5:15 pm"]
  expect lines(members, begins: 18 * 60) == ["Bo: Flo at 6:15 pm", "Cy: Gus at 6:15 pm"]
}

test "of two who are equally late and far down, the first by name reports" {
  var members = with_two_branches()
  for (id, caller) in [(cy, bo), (ed, cy), (flo, cy), (gus, di)] { members[id].caller = caller }
  members[gus].name = "Abe"
  expect lines(members) == ["Bo: Abe at 5:20 pm"]
  members[gus].name = "Zed"
  expect lines(members) == ["Bo: Flo at 5:20 pm"]
}

test "someone whom the starter phones doesn't report" {
  var members = with_two_branches()
  _ = members.swap_remove(gus)
  expect lines(members) == ["Bo: Flo at 5:15 pm", "Cy: nobody"]
}

test "a starter who phones nobody has no branches, and nor has an empty tree" {
  var members = Members()
  expect lines(members) == []
  members[ann] = volunteer("Ann", none, 9)
  expect lines(members) == []
}

test "someone who shares no language with the starter is passed over" {
  var members = with_two_branches()
  for id in [cy, di] { members[id].languages.push("Twi") }
  for id in [flo, gus] { members[id].languages = ["Twi"] }
  expect lines(members) == ["Bo: Ed at 5:15 pm", "Cy: nobody"]
}

test "someone whose hours never overlap the starter's is passed over" {
  var members = with_two_branches()
  members[ann].hours = between(9, 18)
  members[ed].hours = between(18, 21)
  expect lines(members).has("Bo: Flo at 5:15 pm")
  members[ed].hours.extend(between(9, 10))
  expect lines(members).has("Bo: Ed at 6:05 pm")
}

test "someone whose regular calls use up their offer is passed over" {
  var members = with_two_branches()
  for id in [ed, flo] { members[id].offered = 0 }
  members[di].offered = 2
  expect lines(members)[0] == "Bo: Di at 5:10 pm"
  members[di].offered = 1
  expect lines(members)[0] == "Bo: nobody"
}

test "a report needs a call to spare beside the longest duty, and not beside them all" {
  var members = with_two_branches()
  for id in [bo, di] { members[id].backup = gus }
  members[gus].offered = 2
  expect lines(members)[1] == "Cy: nobody"
  members[gus].offered = 3
  expect lines(members)[1] == "Cy: Gus at 5:15 pm"
}

// The model goes down each branch a level at a time, and counts the calls that someone makes on the
// day of each absence.
fn slow_reports(drawn: Plan) -> List<Report> {
  tree = drawn.tree
  days = tree.members.keys().map(id => day_without(drawn, [id]).calls())
  calls = day_without(drawn, []).calls()
  calls.filter(call => call.caller == tree.starter).map(first => {
    var best: Reporter? = none, level: List<Id> = [first.callee]
    while not level.is_empty() {
      next = calls.filter(call => level.has(call.caller))
      level = next.map(call => call.callee)

      // Whoever comes later in these loops wins a tie.
      for call in reverse next.sorted_by(it => (tree.name(it.callee), it.callee)) {
        person = tree.members[call.callee]
        if can_talk(person, tree.members[tree.starter])
            and days.all(day => day.count(it => it.caller == call.callee) < person.offered)
            and call.end >= (best?.hears_at else 0) {
          best = Reporter { id: call.callee, hears_at: call.end }
        }
      }
    }

    Report { head: first.callee, reporter: best }
  })
}

test "the reporters are those of a plain model, whoever is marked" (seed: u32, begins: TimeOfDay) {
  set_time_limit(120s)
  var rng = random.new(seed)
  drawn = Plan {
    tree: if each(false, true) { short_tree(edit rng, 10) } else { random_tree(edit rng, 14) },
    begins,
    unreachable: [2 + rng.below(5)],
  }

  expect reports_for(drawn) == slow_reports(drawn)
}
