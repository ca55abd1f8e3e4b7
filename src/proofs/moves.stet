// A spot that moves without reaching an outline is as far inside it as before. So what's known of a
// line's points also holds of the ink between them. None of this is built into the program.
import ../geometry { Point, distance_squared, square }
import ./spots { Fraction, Spot, are_apart, is_in_disc, spot_at, spot_between }
import ./sweep { Sight, hits_eye, next_corner, quarter_turns, sight, sweep, sweep_along }

// The same sight, once the eye has moved by x and y.
spec fn moved(way: Sight, x: Int, y: Int) -> Sight { Sight { x: way.x - x, y: way.y - y } }
spec fn flipped(way: Sight) -> Sight { Sight { x: way.y, y: way.x } }
spec fn scaled(way: Sight, factor: Int) -> Sight { Sight { x: way.x * factor, y: way.y * factor } }

spec fn is_beyond(start: Sight, end: Sight, way: Fraction, reach_squared: Int) -> Bool {
  rest = way.whole - way.part
  square(start.x * rest + end.x * way.part) + square(start.y * rest + end.y * way.part)
    > reach_squared * square(way.whole)
}

// Whether all of an edge is further from the eye than the root of `reach_squared`.
spec fn is_out_of_reach(start: Sight, end: Sight, reach_squared: Int) -> Bool {
  every way: Fraction {
    if way.is_proper() { is_beyond(start, end, way, reach_squared) }
  }
}

// How far along an edge the level `y` is.
spec fn way_to_level(start: Sight, end: Sight, y: Int) -> Fraction {
  Fraction { part: (y - start.y).abs(), whole: (end.y - start.y).abs() }
}

// `at / rise` is where an edge passes a level. It's on the same side of any x that's nearer to 0.
proof fn stays_on_its_side(at: Int, rise: Int, x: Int) {
  require square(at) > square(x * rise)
  claim at - x * rise != 0 and (at - x * rise > 0) == (at > 0)
}

// Along one level, an edge that's out of reach is crossed the same from anywhere in reach.
proof fn level_move(start: Sight, end: Sight, reach_squared: Int, x: Int, y: Int) {
  require square(x) + square(y) <= reach_squared
  require if way_to_level(start, end, y).is_proper() {
    is_beyond(start, end, way_to_level(start, end, y), reach_squared)
  }

  claim sweep(moved(start, x, y), moved(end, x, y))
      - moved(end, x, y).quadrant()
      + moved(start, x, y).quadrant()
    == sweep(moved(start, 0, y), moved(end, 0, y))
      - moved(end, 0, y).quadrant()
      + moved(start, 0, y).quadrant()
  claim not hits_eye(moved(start, x, y), moved(end, x, y))
    and not hits_eye(moved(start, 0, y), moved(end, 0, y))

  spec rise = end.y - start.y
  spec at = moved(start, 0, y).cross(moved(end, 0, y))
  prove moved(start, x, y).cross(moved(end, x, y)) == at - x * rise
  if (start.y > y) != (end.y > y) {
    prove square(at) + square(y * rise) > reach_squared * square(rise)
    scaling_keeps_order(square(x) + square(y), reach_squared, square(rise))
    stays_on_its_side(at, rise, x)
  }
}

// How far the sight of a corner turns as the eye moves by y and then by x.
spec fn swing(corner: Sight, x: Int, y: Int) -> Int {
  moved(corner, x, y).quadrant()
    - moved(corner, 0, y).quadrant()
    + flipped(corner).quadrant()
    - moved(flipped(corner), y, 0).quadrant()
}

// An edge's sweep only changes by how its two ends swing. A move down the page is a level move on
// a page that's flipped about its diagonal.
proof fn any_move(start: Sight, end: Sight, reach_squared: Int, x: Int, y: Int) {
  require is_out_of_reach(start, end, reach_squared), square(x) + square(y) <= reach_squared
  claim sweep(moved(start, x, y), moved(end, x, y))
    == sweep(start, end) + swing(end, x, y) - swing(start, x, y)

  level_move(start, end, reach_squared, x, y)
  level_move(flipped(start), flipped(end), reach_squared, y, 0)
}

proof fn scaling_keeps_sweep(start: Sight, end: Sight, factor: Int) {
  require factor > 0
  claim sweep(scaled(start, factor), scaled(end, factor)) == sweep(start, end)

  prove scaled(end, factor).quadrant() == end.quadrant()
}

// Whether all of an edge is more than `reach` from `point`.
pub spec fn is_far_from_edge(point: Point, start: Point, end: Point, reach: Int) -> Bool {
  every way: Fraction {
    if way.is_proper() {
      are_apart(spot_at(point), spot_between(start, end, way), square(reach) + 1)
    }
  }
}

pub proof fn clear_is_far(point: Point, start: Point, end: Point, limit_squared: Int, reach: Int) {
  require geometry.is_clear_of_edge(point, start, end, limit_squared), limit_squared > square(reach)
  claim is_far_from_edge(point, start, end, reach)

  prove every way: Fraction {
    if way.is_proper() {
      are_apart(spot_at(point), spot_between(start, end, way), square(reach) + 1)
    }
  } by {
    spots.edge_keeps_away(point, start, end, way, limit_squared)
  }
}

spec fn swing_of(corner: Point, from: Point, to: Spot) -> Int {
  swing(
    scaled(sight(spot_at(from), corner), to.scale),
    to.x - from.x * to.scale,
    to.y - from.y * to.scale,
  )
}

proof fn scaling_keeps_beyond(start: Sight, end: Sight, way: Fraction, reach: Int, factor: Int) {
  require factor > 0, is_beyond(start, end, way, square(reach))
  claim is_beyond(scaled(start, factor), scaled(end, factor), way, square(reach * factor))
}

proof fn apart_is_beyond(point: Point, start: Point, end: Point, way: Fraction, reach: Int) {
  require way.is_proper(),
    are_apart(spot_at(point), spot_between(start, end, way), square(reach) + 1)
  claim is_beyond(sight(spot_at(point), start), sight(spot_at(point), end), way, square(reach))
}

proof fn edge_sweep_after_move(start: Point, end: Point, from: Point, to: Spot, reach: Int) {
  require is_far_from_edge(from, start, end, reach), is_in_disc(to, from, reach)
  claim sweep(sight(to, start), sight(to, end))
    == sweep(sight(spot_at(from), start), sight(spot_at(from), end))
      + swing_of(end, from, to)
      - swing_of(start, from, to)

  spec first = sight(spot_at(from), start)
  spec last = sight(spot_at(from), end)
  spec x = to.x - from.x * to.scale
  spec y = to.y - from.y * to.scale
  prove every way: Fraction {
    if way.is_proper() {
      is_beyond(scaled(first, to.scale), scaled(last, to.scale), way, square(reach * to.scale))
    }
  } by {
    apart_is_beyond(from, start, end, way, reach)
    scaling_keeps_beyond(first, last, way, reach, to.scale)
  }

  any_move(scaled(first, to.scale), scaled(last, to.scale), square(reach * to.scale), x, y)
  scaling_keeps_sweep(first, last, to.scale)
}

pub spec fn is_far_from_outline(point: Point, corners: [Point], reach: Int) -> Bool {
  every edge in 0..corners.size {
    is_far_from_edge(point, corners[edge], next_corner(corners, edge), reach)
  }
}

// Each corner ends one edge and starts the next, so its swings cancel.
pub proof fn swings_cancel(corners: [Point], edges: Int, from: Point, to: Spot, reach: Int) {
  require 1 <= edges <= corners.size
  require is_far_from_outline(from, corners, reach), is_in_disc(to, from, reach)
  claim sweep_along(corners, edges, to)
    == sweep_along(corners, edges, spot_at(from))
      + swing_of(next_corner(corners, edges - 1), from, to)
      - swing_of(corners[0], from, to)

  edge_sweep_after_move(corners[edges - 1], next_corner(corners, edges - 1), from, to, reach)
  if edges > 1 { swings_cancel(corners, edges - 1, from, to, reach) }
}

pub proof fn step_has_a_near_end(start: Point, end: Point, way: Fraction, half_step: Int) {
  require way.is_proper(), distance_squared(start, end) <= 4 * square(half_step)
  claim is_in_disc(
    spot_between(start, end, way),
    if 2 * way.part <= way.whole { start } else { end },
    half_step,
  )

  spec near = min(way.part, way.whole - way.part)
  spec spot = spot_between(start, end, way)

  // The spot's distance from each end is its share of the step.
  prove spots.scaled_distance_squared(spot, spot_at(start))
    == distance_squared(start, end) * square(way.part)
  prove spots.scaled_distance_squared(spot, spot_at(end))
    == distance_squared(start, end) * square(way.whole - way.part)
  scaling_keeps_order(distance_squared(start, end), 4 * square(half_step), square(near))
  prove 4 * square(near) <= square(way.whole)
  scaling_keeps_order(4 * square(near), square(way.whole), square(half_step))
}
