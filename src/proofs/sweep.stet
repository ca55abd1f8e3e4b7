// What it means to be inside an outline. Stand at a spot, and turn to watch someone walk once along
// the outline. If you end up having turned around, you're inside. The code counts crossings of a
// ray instead, so this is a separate account. None of it is built into the program.
import ../geometry { Point }
import ./spots { Spot }

// The way from a spot to a point, in units of the spot's scale.
pub spec data Sight { x: Int, y: Int }

pub spec fn sight(from: Spot, to: Point) -> Sight {
  Sight { x: to.x * from.scale - from.x, y: to.y * from.scale - from.y }
}

// Quadrants are numbered clockwise on the page, from the lower right.
pub spec fn Sight.quadrant(self) -> Int {
  if @y > 0 {
    if @x > 0 { 0 } else { 1 }
  } else {
    if @x > 0 { 3 } else { 2 }
  }
}

// It's positive if `other` is clockwise from this, the short way round.
pub spec fn Sight.cross(self, other: Sight) -> Int { @x * other.y - @y * other.x }

// How many quadrants clockwise the eye moves as it follows a straight edge.
pub spec fn sweep(start: Sight, end: Sight) -> Int {
  change = end.quadrant() - start.quadrant()
  if change == 3 { return -1 }
  if change == -3 { return 1 }
  if change.abs() == 2 {
    return if start.cross(end) > 0 { 2 } else { -2 }
  }

  change
}

pub spec fn next_corner(corners: [Point], edge: Int) -> Point {
  require 0 <= edge < corners.size

  corners[if edge + 1 < corners.size { edge + 1 } else { 0 }]
}

// The sweep along an outline's first `edges` edges.
pub spec fn sweep_along(corners: [Point], edges: Int, from: Spot) -> Int {
  require 0 <= edges <= corners.size

  if edges == 0 { return 0 }
  sweep_along(corners, edges - 1, from)
    + sweep(sight(from, corners[edges - 1]), sight(from, next_corner(corners, edges - 1)))
}

pub spec fn quarter_turns(corners: [Point], from: Spot) -> Int {
  sweep_along(corners, corners.size, from)
}

// Whether an edge goes from one side of the eye's level to the other.
pub spec fn passes_level(start: Sight, end: Sight) -> Bool { (start.y > 0) != (end.y > 0) }

// Whether it does so right through the eye, which then can't tell which way to turn.
pub spec fn hits_eye(start: Sight, end: Sight) -> Bool {
  passes_level(start, end) and start.cross(end) == 0
}

// 1 if an edge passes the eye's right going down the page, and -1 if going up.
pub spec fn crossing(start: Sight, end: Sight) -> Int {
  if start.y <= 0 < end.y and start.cross(end) > 0 { return 1 }
  if end.y <= 0 < start.y and start.cross(end) < 0 { return -1 }
  0
}

// The quadrants' numbers start again on the eye's right, so each crossing there is a whole turn.
pub proof fn crossings_count_turns(start: Sight, end: Sight) {
  require not hits_eye(start, end)
  claim sweep(start, end) == 4 * crossing(start, end) + end.quadrant() - start.quadrant()
}

// For a box, this is what anyone would call inside, whichever corner comes first.
pub proof fn a_box_goes_around_its_inside(first: Point, opposite: Point, spot: Spot) {
  require spot.scale > 0
  claim (quarter_turns(
    [first, Point { ..first, x: opposite.x }, opposite, Point { ..opposite, x: first.x }],
    spot,
  ) != 0)
    == (min(first.x, opposite.x) * spot.scale <= spot.x < max(first.x, opposite.x) * spot.scale
      and min(first.y, opposite.y) * spot.scale <= spot.y < max(first.y, opposite.y) * spot.scale)
}
