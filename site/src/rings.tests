import random
import ./helpers { random_tree }

test "everyone has a place, and no two members touch" (seed: u32) {
  var rng = random.new(seed)
  size = rng.below(20)
  tree = random_tree(edit rng, size)
  points = lay_out(tree).points.values()
  expect points.size == tree.members.size
  for index, point in points {
    expect points[..index].all(other => (point.x - other.x).hypot(point.y - other.y) > 44.0)
  }
}
