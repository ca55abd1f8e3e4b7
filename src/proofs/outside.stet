// Why a shape's bounds settle things for a place that's well outside them, so that its edges
// needn't be looked at. None of this is built into the program.
import ../geometry { Area, Point, is_clear_of_edge, square }
import ../shape { Shape }
import ./cover { covers, squares_keep_order }
import ./spots { Fraction, Spot, are_apart, scaled_distance_squared, spot_at, spot_between }
import ./sweep { next_corner, quarter_turns, sight, sweep_along }

// How far a spot is beyond the side that it's furthest beyond, in units of its scale.
spec fn beyond(bounds: Area, spot: Spot) -> Int {
  max(
    max(bounds.top_left.x * spot.scale - spot.x, spot.x - bounds.bottom_right.x * spot.scale),
    max(bounds.top_left.y * spot.scale - spot.y, spot.y - bounds.bottom_right.y * spot.scale),
  )
}

// A corner's quadrant, numbered so that the count doesn't start again anywhere in the bounds.
spec fn bearing(bounds: Area, spot: Spot, corner: Point) -> Int {
  quadrant = sight(spot, corner).quadrant()
  if quadrant == 3 and spot.x < bounds.top_left.x * spot.scale { -1 } else { quadrant }
}

proof fn edge_sweeps_its_bearings(bounds: Area, spot: Spot, start: Point, end: Point) {
  require spot.scale > 0, beyond(bounds, spot) > 0, bounds.has(start), bounds.has(end)
  claim sweep.sweep(sight(spot, start), sight(spot, end))
    == bearing(bounds, spot, end) - bearing(bounds, spot, start)
}

proof fn outline_sweeps_its_bearings(shape: Shape, spot: Spot, edges: Int) {
  require spot.scale > 0, beyond(shape.bounds, spot) > 0, 0 <= edges <= shape.corners.size
  claim sweep_along(shape.corners, edges, spot)
    == bearing(
      shape.bounds,
      spot,
      shape.corners[if edges < shape.corners.size { edges } else { 0 }],
    ) - bearing(shape.bounds, spot, shape.corners[0])
  decreases edges

  if edges > 0 {
    outline_sweeps_its_bearings(shape, spot, edges - 1)
    edge_sweeps_its_bearings(
      shape.bounds,
      spot,
      shape.corners[edges - 1],
      next_corner(shape.corners, edges - 1),
    )
  }
}

proof fn blend_is_beyond(
  low: Int,
  high: Int,
  start: Int,
  end: Int,
  way: Fraction,
  at: Int,
  scale: Int,
  room: Int,
) {
  require way.is_proper(), scale > 0, low <= start <= high, low <= end <= high
  require 0 <= room <= max(low * scale - at, at - high * scale)

  spec blend = start * (way.whole - way.part) + end * way.part
  claim square(at * way.whole - blend * scale) >= square(room * way.whole)

  // A blend of two numbers in a range is in that range too.
  prove low * way.whole <= blend <= high * way.whole
  prove (at * way.whole - blend * scale).abs() >= room * way.whole
  squares_keep_order(room * way.whole, at * way.whole - blend * scale)
}

proof fn edge_is_as_far(bounds: Area, spot: Spot, start: Point, end: Point, way: Fraction) {
  require spot.scale > 0,
    beyond(bounds, spot) > 0,
    bounds.has(start),
    bounds.has(end),
    way.is_proper()

  spec room = beyond(bounds, spot)
  claim scaled_distance_squared(spot, spot_between(start, end, way)) >= square(room * way.whole)

  spec low = bounds.top_left
  spec high = bounds.bottom_right
  if room <= max(low.x * spot.scale - spot.x, spot.x - high.x * spot.scale) {
    blend_is_beyond(low.x, high.x, start.x, end.x, way, spot.x, spot.scale, room)
  } else {
    blend_is_beyond(low.y, high.y, start.y, end.y, way, spot.y, spot.scale, room)
  }
}

proof fn edge_is_clear(bounds: Area, point: Point, start: Point, end: Point, limit_squared: Int) {
  require bounds.has(start), bounds.has(end)
  require bounds.distance_beyond(point) > 0, limit_squared <= square(bounds.distance_beyond(point))
  claim is_clear_of_edge(point, start, end, limit_squared)

  spots.edge_test_is_exact(point, start, end, limit_squared)
  prove every way: Fraction {
    if way.is_proper() {
      are_apart(spot_at(point), spot_between(start, end, way), limit_squared)
    }
  } by {
    edge_is_as_far(bounds, spot_at(point), start, end, way)
    scaling_keeps_order(limit_squared, square(bounds.distance_beyond(point)), square(way.whole))
  }
}

pub proof fn far_point_is_clear(shape: Shape, point: Point, limit_squared: Int) {
  require shape.bounds.distance_beyond(point) > 0
  require limit_squared <= square(shape.bounds.distance_beyond(point))
  claim shape.winding_number(point) == 0
  claim every edge in 0..shape.corners.size {
    is_clear_of_edge(point, shape.corners[edge], shape.edge_end(edge), limit_squared)
  }

  prove every edge in 0..shape.corners.size {
    is_clear_of_edge(point, shape.corners[edge], shape.edge_end(edge), limit_squared)
      and is_clear_of_edge(point, shape.corners[edge], shape.edge_end(edge), 1)
  } by {
    edge_is_clear(shape.bounds, point, shape.corners[edge], shape.edge_end(edge), limit_squared)
    edge_is_clear(shape.bounds, point, shape.corners[edge], shape.edge_end(edge), 1)
  }

  outline_sweeps_its_bearings(shape, spot_at(point), shape.corners.size)
}

proof fn far_edge_misses(shape: Shape, edge: Int, way: Fraction, spot: Spot) {
  require spot.scale > 0,
    beyond(shape.bounds, spot) > shape.rim * spot.scale,
    0 <= edge < shape.corners.size
  claim not cover.rim_covers(shape, edge, way, spot)

  if way.is_proper() {
    edge_is_as_far(shape.bounds, spot, shape.corners[edge], next_corner(shape.corners, edge), way)
    squares_keep_order(beyond(shape.bounds, spot) * way.whole, shape.rim * spot.scale * way.whole)
  }
}

proof fn far_spot_is_bare(shape: Shape, spot: Spot) {
  require spot.scale > 0, beyond(shape.bounds, spot) > shape.rim * spot.scale
  claim not covers(shape, spot)

  outline_sweeps_its_bearings(shape, spot, shape.corners.size)
  prove every edge in 0..shape.corners.size {
    every way: Fraction { not cover.rim_covers(shape, edge, way, spot) }
  } by {
    far_edge_misses(shape, edge, way, spot)
  }
}

pub proof fn shapes_apart_share_no_paper(one: Shape, other: Shape, spot: Spot) {
  require one.bounds.distance_to(other.bounds) > one.rim + other.rim, spot.scale > 0
  claim not (covers(one, spot) and covers(other, spot))

  if beyond(one.bounds, spot) > one.rim * spot.scale {
    far_spot_is_bare(one, spot)
  } else {
    far_spot_is_bare(other, spot)
  }
}
