import random
import ./clock { TimeOfDay }
import ./day_helpers { day_without }
import ./helpers { short_tree }
import ./outlook
import ./plan { Plan }

test "marking people who are cut off, and outsiders who make no calls, loses nobody else" (
  seed: u32,
  begins: TimeOfDay,
) {
  set_time_limit(120s)
  var rng = random.new(seed)
  drawn = Plan { tree: short_tree(edit rng, 16), begins }
  ids = drawn.tree.members.keys()
  alone = day_without(drawn, [2])
  cut_off = outlook.with_status(alone, :cut_off)
  idle = ids.filter(id => alone.relay.load(id) == 0 and not drawn.tree.is_in_branch(id, 2))
  mixed = (cut_off + idle).filter(_ => rng.below(2) == 0)
  for others in cut_off.map(id => List.filled(1, id)) + [mixed] {
    both = day_without(drawn, others + [2])
    lost = ids.filter(id => alone.heard_at(id) is not none and both.heard_at(id) is none)
    expect lost.all(id => others.has(id))
  }
}
