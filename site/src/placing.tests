import random
import ./day_helpers { calls, id_of, last_hears }
import ./forecast { Forecast }
import ./list_helpers { as_list, into_empty, left_out, once_a_tree, three }
import ./paste

fn english_speakers(offers: [Int]) -> Text {
  var text = "Name,Languages,Calls"
  for index, offered in offers { text.add("\nMember {index},English,{offered}") }
  text
}

test "sixteen people hear in four rounds of calls, if the largest offers go first" {
  pasted = into_empty(english_speakers([4, 0, 0, 0, 0, 0, 0, 0, 0, 1, 1, 1, 1, 2, 2, 3]))
  expect pasted.left_out.is_empty() and last_hears(pasted.after) == "5:20 pm"
}

test "the last spare call goes to the larger branch, or to someone who can pass the word on" {
  var before = into_empty(three).after
  bo = id_of(before, "Bo")
  before.mark(bo, true)
  list = "Name,Languages,Calls,Caller\nDi,English,0,\nEd,English,1,\nFlo,English,0,Ed"
  pasted = paste.preview(before, list)
  expect calls(Plan { ..pasted.after, unreachable: [] })
    == ["5:00 pm Ann>Ed", "5:05 pm Ed>Flo", "5:30 pm Ann>Bo", "10:00 pm Bo>Cy"]
  expect left_out(pasted)
    == ["Di is left out, because everyone who could phone Di has used up their offer."]
  expect pasted.after.unreachable == [bo]

  with_more = paste.preview(before, list.replace("Ed,English,1", "Ed,English,2"))
  expect with_more.left_out.is_empty()
  expect with_more.after.tree.members[id_of(with_more.after, "Di")].caller
    == id_of(with_more.after, "Ed")
}

// How many are reached, and in how many rounds of calls, trying every choice of whom to phone next.
fn fewest_rounds(offers: [Int]) -> (Int, Int) {
  var days: List<(List<Int>, List<Int>)> = [([offers[0]], offers[1..].sorted())]
  var best = (1, 0)
  for round in 1..offers.size {
    var next = Set<(List<Int>, List<Int>)>()
    for (joined, waiting) in days {
      callers = min(joined.count(spare => spare > 0), waiting.size)
      for chosen in 0..1 << waiting.size {
        var (now, left) = (joined.map(spare => max(spare - 1, 0)), List<Int>())
        for index, offered in waiting {
          if (chosen >> index) & 1 == 1 { now.push(offered) } else { left.push(offered) }
        }

        if now.size != joined.size + callers { continue }
        if now.size > best.0 { best = (now.size, round) }
        next.add((now.sorted(), left))
      }
    }

    days = next.map(day => day)
  }

  best
}

type Offer = Int where 0 <= it <= 8
type Offers = List<Offer> where 1 <= it.size <= 10

test "where anyone can phone anyone, no tree has more people or finishes sooner" (offers: Offers) {
  set_time_limit(120s)
  plain = offers.map(offered => Int(offered))
  after = into_empty(english_speakers(plain)).after
  rounds = (Forecast.of(after).usual.finish() - after.begins) / after.call_length
  expect (after.tree.members.size, rounds) == fewest_rounds(plain)
}

test "200 people are all placed, though they offer just the calls that one tree needed" {
  set_time_limit(120s)
  var rng = random.new(each(0..3))
  people = once_a_tree(edit rng, 200, each(1, 4, 200))
  expect into_empty(as_list(people, Map())).left_out.is_empty()
}

// Everyone who can phones someone in each round, and the largest offers are phoned first.
fn rounds_by_largest_offer(offers: [Int]) -> (Int, Int) {
  var joined: List<Int> = [offers[0]], waiting = offers[1..].sorted(), rounds = 0
  while not waiting.is_empty() and joined.any(spare => spare > 0) {
    for caller in 0..joined.size {
      if joined[caller] == 0 { continue }
      joined.push(waiting.pop() else break)
      joined[caller] -= 1
    }

    rounds += 1
  }

  (joined.size, rounds)
}

test "phoning the largest offers first is as quick as any way" (offers: Offers) {
  plain = offers.map(offered => Int(offered))
  expect rounds_by_largest_offer(plain) == fewest_rounds(plain)
}

test "200 people who can all phone each other finish as soon as that" {
  set_time_limit(120s)
  var rng = random.new(0)
  (one_in, most) = each((1, 3), (1, 2), (8, 30), (40, 200))
  offers = List.filled_by(200, at => if at % one_in == 0 { most - rng.below(most) } else { 0 })
  after = into_empty(english_speakers(offers)).after
  rounds = (Forecast.of(after).usual.finish() - after.begins) / after.call_length
  expect (after.tree.members.size, rounds) == rounds_by_largest_offer(offers)
}
