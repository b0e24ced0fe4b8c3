// Lays the tree out in rings around its starter, and gives each branch a wedge of its own.
import ./member { Id }
import ./tree { Tree }

const full_turn = 6.283185307179586
const ring_gap = 62.0
const neighbor_gap = 56.0
const clearance = 25.0
const bows = [0.15, -0.15, 0.3, -0.3, 0.45, -0.45, 0.6, -0.6, 0.75, -0.75]

// The rings are a little taller than they're wide, which leaves room for a name under each member.
pub const stretch = 1.18

pub data Point { x: F64, y: F64 }
pub data Layout { points: Map<Id, Point>, radii: List<F64> }

// `position` goes round the circle, in steps of one for each member who has no callees.
data Seat { id: Id, ring: Size, position: F64 }

pub fn lay_out(tree: Tree) -> Layout {
  if tree.members.is_empty() { return Layout { points: Map(), radii: [] } }
  var seats = List<Seat>()
  width =
    seat_branch(tree.call_lists(), Seat { id: tree.starter, ring: 0, position: 0.0 }, edit seats)
  step = full_turn / width
  radii = ring_radii(seats, step)
  points = Map.of(seats, seat => {
    (radius, angle) = (radii[seat.ring], seat.position * step)
    (seat.id, Point { x: radius * angle.sin(), y: -radius * angle.cos() * stretch })
  })

  Layout { points, radii }
}

// Seats a branch whose wedge begins at `edge`, and returns where that wedge ends.
fn seat_branch(lists: Map<Id, List<Id>>, edge: Seat, edit seats: List<Seat>) -> F64 {
  var end = edge.position
  for id in lists[edge.id] {
    end = seat_branch(lists, Seat { id, ring: edge.ring + 1, position: end }, edit seats)
  }

  end = max(end, edge.position + 1.0)
  seats.push(Seat { ..edge, position: (edge.position + end) / 2.0 })
  end
}

// Each ring is wide enough to keep its two closest members apart.
fn ring_radii(seats: [Seat], step: F64) -> List<F64> {
  var radii: List<F64> = [0.0]
  for ring in 1..=(seats.map(seat => seat.ring).max() else 0) {
    positions = seats.filter(seat => seat.ring == ring).map(seat => seat.position)
    var radius = radii[ring - 1] + ring_gap
    for index in 1..positions.size {
      radius = max(radius, neighbor_gap / ((positions[index] - positions[index - 1]) * step))
    }

    // The last member of a ring is next to its first.
    around = full_turn - (positions[positions.size - 1] - positions[0]) * step
    radii.push(max(radius, neighbor_gap / around))
  }

  radii
}

fn Point.toward(self, other: Point, share: F64) -> Point {
  Point { x: @x + (other.x - @x) * share, y: @y + (other.y - @y) * share }
}

// The control point of a curve between two members. A curve that passed through a third would look
// like that member's call, so this takes the gentlest bow that keeps clear of everyone.
pub fn Layout.bend(self, from: Point, to: Point) -> Point {
  middle = from.toward(to, 0.5)
  controls = bows.map(bow => Point {
    x: middle.x + (to.y - from.y) * bow,
    y: middle.y - (to.x - from.x) * bow,
  })

  others = @points.values().filter(point => point != from and point != to)
  controls.min_by(control => crowding(from, control, to, others)) else middle
}

// How many of the points along a curve are too near one of `others`.
fn crowding(from: Point, control: Point, to: Point, others: [Point]) -> Size {
  shares = List.filled_by(40, index => F64(index) / 40.0)
  shares.count(share => {
    point = from.toward(control, share).toward(control.toward(to, share), share)
    others.any(other => (point.x - other.x).hypot(point.y - other.y) < clearance)
  })
}
