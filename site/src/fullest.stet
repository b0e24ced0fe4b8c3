// Finds the most people that can be joined to the starter, by trying every way. A branch's spare
// calls are its own, so which heads it could phone doesn't depend on what the other branches do.
import ./matching
import ./sketch { Index, Sketch }

// The work grows fourfold with each head.
pub const most_heads = 8

// Some of the branches. Bit n stands for that of the nth head, and the next for the starter's.
type Branches = Int

// Some heads, listed under their callers.
type Assignment = Map<Index, List<Index>>

// `dealt` has the joined branches whose heads to phone have been decided.
data Stage { joined: Branches, dealt: Branches }

// `start` has no head placed. The times of the result may be poor.
pub fn fill(start: Sketch) -> Sketch {
  require start.heads.size <= most_heads

  branches = (start.heads[..] + [start.starter]).map(top => start.branch(top))
  assignments = branches.map(branch => possible_assignments(start, branch))
  ways = ways_to_join(assignments)
  best = ways.keys().min_by(stage => {
    outside = those_in(~stage.joined, branches).flat_map(branch => branch)
    (outside.count(index => start.people[index].is_member), outside.size)
  }) else panic("the starter's branch is always joined")

  var filled = copy start
  for (branch, heads) in ways[best] {
    for caller, callees in assignments[branch][heads] {
      for callee in callees { filled.attach(callee, caller, filled.calls[caller].size) }
    }
  }

  filled
}

fn those_in<T: Copy>(some_branches: Branches, all: [T]) -> List<T> {
  var those = List<T>()
  for bit, one in all {
    if (some_branches >> bit) & 1 == 1 { those.push(one) }
  }

  those
}

// Each set of heads that one branch could phone, and how.
fn possible_assignments(start: Sketch, branch: [Index]) -> Map<Branches, Assignment> {
  spare = Map.of(branch, index => (index, start.spare_calls(index)))
  choices = start.heads.map(head => {
    (head, start.people[head].possible_callers.filter(caller => spare.has(caller)))
  })

  var assignments = Map<Branches, Assignment>()
  for heads in 0..1 << start.heads.size {
    if matching.assign(Map.of(those_in(heads, choices), it => it), spare) is some(assignment) {
      assignments[heads] = assignment
    }
  }

  assignments
}

// Each stage that can be reached, with the heads that each of its dealt branches phones.
fn ways_to_join(assignments: [Map<Branches, Assignment>]) -> Map<Stage, List<(Size, Branches)>> {
  var stages: List<Stage> = [Stage { joined: 1 << (assignments.size - 1), dealt: 0 }]
  var ways = Map.of(stages, stage => (stage, List<(Size, Branches)>()))
  while stages.pop() is some(stage) {
    undealt = stage.joined & ~stage.dealt
    if undealt == 0 { continue }
    branch = undealt.trailing_zeros()
    for heads, _ in assignments[branch] {
      if heads & stage.joined != 0 { continue }
      next = Stage { joined: stage.joined | heads, dealt: stage.dealt | (1 << branch) }
      if ways.has(next) { continue }
      ways[next] = ways[stage] + [(branch, heads)]
      stages.push(next)
    }
  }

  ways
}
