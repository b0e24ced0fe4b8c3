// Lists, and questions about their previews, that the tests of pasting share.
import random
import ./helpers
import ./hours
import ./list_problems
import ./member { Member }
import ./paste { Preview }
import ./plan { Plan }
import ./tree { Members, Tree }

// Ann phones Bo, and Bo phones Cy. The rows and columns are out of order, and loosely typed.
pub const three = """
  caller,NAME,Notes,Languages,Hours,Calls,Phone
  Bo,Cy,new in May,spanish,22:00-02:00,,0555 0103
  ,Ann,,English,,2,555-0101
  ann,Bo,,"English, Spanish",9 am-11 am; 5:30pm-11pm,1,555-0102
  """

// Di has the only spare calls, and Gus is only in during the morning.
pub const seven = """
  Name,Languages,Hours,Calls,Caller,Notes,Dues
  Ann,English,,4,,,paid
  Bo,English,,1,Ann,,
  Cy,English,,1,Ann,,
  Di,English,,2,Ann,,
  Ed,English,,0,Ann,,
  Flo,English,,0,Bo,,
  Gus,English,9am-11am,0,Cy,,
  """

pub fn into_empty(text: Str) -> Preview { paste.preview(Plan { tree: Tree.empty() }, text) }

pub fn left_out(preview: Preview) -> List<Text> { preview.left_out.map(it => paste.explain(it)) }

pub fn problems(plan: Plan, text: Str) -> List<Text> {
  _ = paste.preview(plan, text) catch failure {
    return failure.found.map(problem => list_problems.explain(problem))
  }

  []
}

// A row for each person, with their caller if they have one.
pub fn as_list(people: [Member], everyone: Members) -> Text {
  var text = "Name\tPhone\tLanguages\tHours\tCalls\tCaller"
  for person in people {
    caller = person.caller.map(id => everyone[id].name) else ""
    text.add("\n{person.name}\t{person.phone}\t{person.languages.join(", ")}")
    text.add("\t{hours.describe(person.hours)}\t{person.offered}\t{caller}")
  }

  text
}

// People who are short of calls and of shared languages. Member 1 starts, `heads` others have no
// caller, and up to `below` more have one.
pub fn hard_to_join(edit rng: random.Rng, heads: Size, below: Size) -> Members {
  languages: List<Text> = ["English", "Somali", "Spanish", "Twi"]
  var people = Members()
  for id in 1..=1 + heads + below {
    var person = Member {
      name: "Member {id}",
      languages: rng.sample(languages, 1 + rng.below(2)),
      offered: if id == 1 { 1 + rng.below(2) } else { [0, 0, 1, 1, 1, 2][rng.below(6)] },
    }

    if rng.below(2) == 0 { person.hours = helpers.between(rng.below(24), rng.below(24)) }
    if id > 1 + heads {
      caller = people.keys()[rng.below(people.size)]
      if not member.can_talk(people[caller], person) { continue }
      people[caller].offered += 1
      person.caller = caller
    }

    people[id] = person
  }

  people
}

// People who all fit in one tree, which Member 1 starts, but whose callers have been left off. They
// offer just the calls that it needs. The smaller `spread` is, the more that tree is like a chain.
pub fn once_a_tree(edit rng: random.Rng, size: Size, spread: Size) -> List<Member> {
  var people = List<Member>()
  for number in 1..=size {
    from = rng.below(24)
    var person = Member {
      name: "Member {number}",
      languages: ["Language {rng.below(12)}"],
      hours: helpers.between(from, (from + 4 + rng.below(16)) % 24),
      offered: 0,
    }

    if not people.is_empty() {
      edit caller = people[people.size - 1 - rng.below(min(spread, people.size))]
      caller.offered += 1
      shared = caller.languages[rng.below(caller.languages.size)]
      if rng.below(2) == 0 { person.languages.clear() }
      if not person.languages.has(shared) { person.languages.push(shared) }
      if not hours.overlap(caller.hours, person.hours) { person.hours = caller.hours }
    }

    people.push(person)
  }

  people
}
