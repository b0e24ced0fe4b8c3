// What a schedule means for one member.
import ./clock
import ./member { Id, common_language }
import ./schedule { Schedule }

pub table Status | label: Str     | class: Literal {
  starts         | "Starts"       | "starts"
  regular        | "Regular call" | "regular"
  rescued        | "Backup call"  | "rescued"
  unreachable    | "Unreachable"  | "unreachable"
  cut_off        | "Cut off"      | "cut-off"
}

pub fn status(today: Schedule, id: Id) -> Status {
  relay = today.relay
  if id == relay.tree.starter { return :starts }
  if relay.unreachable.has(id) { return :unreachable }
  link = relay.links.get(id) else return :cut_off
  if link.covering is none { :regular } else { :rescued }
}

// When someone hears, or why they don't.
pub fn arrival(today: Schedule, id: Id) -> Text {
  time = today.heard_at(id) else return status(today, id).label
  clock.time_and_day(time)
}

// Which of their caller's calls someone is, counting from 1.
pub fn turn(today: Schedule, id: Id) -> Int? {
  start = try today.starts.get(id)
  links = today.relay.links
  today.starts.count((other, time) => time <= start and links[other].caller == links[id].caller)
}

// Everyone, in the order that their phones ring, and then those whose phones don't.
pub fn in_call_order(today: Schedule) -> List<Id> {
  tree = today.relay.tree
  tree.members.keys()
    .sorted_by(id => (id != tree.starter, today.starts.get(id) else Int.max_value()))
}

pub fn with_status(today: Schedule, wanted: Status) -> List<Id> {
  today.relay.tree.members.keys().filter(id => status(today, id) == wanted)
}

// The language of the call to someone.
pub fn language(today: Schedule, callee: Id) -> Text {
  members = today.relay.tree.members
  common_language(members[today.relay.links[callee].caller], members[callee])
    else panic("every call has a shared language")
}

pub fn story(today: Schedule, id: Id) -> Text {
  tree = today.relay.tree
  match status(today, id) {
    :starts => "Starts the calls at {arrival(today, id)}."
    :unreachable => "Doesn’t pick up, so doesn’t get the message."
    :cut_off => "Cut off: no backup can phone them."
    :regular | :rescued => {
      link = today.relay.links[id]
      reason = link.covering.map(head => ", who stands in for {tree.name(head)}") else ""
      "Hears at {arrival(today, id)}, in {language(today, id)}, from {tree.name(link.caller)}{reason}."
    }
  }
}

// Each time at which a call starts or ends, for a replay to step through.
pub fn moments(today: Schedule) -> List<Int> {
  var times = Set<Int>()
  times.add(today.begins)
  for _, start in today.starts {
    times.add(start)
    times.add(start + today.length)
  }

  times.map(time => time).sorted()
}

pub fn knows_by(today: Schedule, id: Id, time: Int) -> Bool {
  today.heard_at(id) is some(heard) and heard <= time
}
