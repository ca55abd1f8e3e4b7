// Which paper a shape covers, and why a test at one point settles that for a whole disc around it.
// None of this is built into the program.
import ../geometry { Point, is_clear_of_edge, square }
import ../shape { Shape }
import ./moves
import ./spots {
  Fraction, Spot, are_apart, are_within, is_in_disc, scaled_distance_squared, spot_at, spot_between,
}
import ./sweep { next_corner, quarter_turns }

pub spec fn rim_covers(shape: Shape, edge: Int, way: Fraction, spot: Spot) -> Bool {
  require 0 <= edge < shape.corners.size

  on_edge = spot_between(shape.corners[edge], next_corner(shape.corners, edge), way)
  way.is_proper() and are_within(spot, on_edge, shape.rim)
}

// A shape covers what its outline goes around, and what's within its rim of an edge.
pub spec fn covers(shape: Shape, spot: Spot) -> Bool {
  quarter_turns(shape.corners, spot) != 0 or any edge in 0..shape.corners.size {
    any way: Fraction { rim_covers(shape, edge, way, spot) }
  }
}

pub spec fn covers_all_within(shape: Shape, center: Point, radius: Int) -> Bool {
  every spot: Spot {
    if is_in_disc(spot, center, radius) { covers(shape, spot) }
  }
}

pub spec fn covers_none_within(shape: Shape, center: Point, radius: Int) -> Bool {
  every spot: Spot {
    if is_in_disc(spot, center, radius) { not covers(shape, spot) }
  }
}

// The triangle inequality, for the vectors (x, y) and (u, v).
proof fn lengths_add(x: Int, y: Int, first: Int, u: Int, v: Int, second: Int) {
  require first >= 0, square(x) + square(y) <= square(first)
  require second >= 0, square(u) + square(v) <= square(second)
  claim square(x + u) + square(y + v) <= square(first + second)
  claim if square(u) + square(v) < square(second) {
    square(x + u) + square(y + v) < square(first + second)
  }

  spec dot = x * u + y * v
  prove square(dot) + square(x * v - y * u) == (square(x) + square(y)) * (square(u) + square(v))
  scaling_keeps_order(square(x) + square(y), square(first), square(u) + square(v))
  scaling_keeps_order(square(u) + square(v), square(second), square(first))
  squares_keep_order(dot, first * second)
}

pub proof fn squares_keep_order(a: Int, b: Int) {
  claim (a.abs() <= b.abs()) == (square(a) <= square(b))
}

pub proof fn reaches_add(a: Spot, b: Spot, c: Spot, first: Int, second: Int) {
  require a.scale > 0, b.scale > 0, c.scale > 0, first >= 0, second >= 0
  require are_within(a, b, first), are_within(b, c, second)
  claim are_within(a, c, first + second)

  spec scale = a.scale * b.scale * c.scale
  scaling_keeps_order(
    scaled_distance_squared(a, b),
    square(first * a.scale * b.scale),
    square(c.scale),
  )
  scaling_keeps_order(
    scaled_distance_squared(b, c),
    square(second * b.scale * c.scale),
    square(a.scale),
  )
  lengths_add(
    (a.x * b.scale - b.x * a.scale) * c.scale,
    (a.y * b.scale - b.y * a.scale) * c.scale,
    first * scale,
    (b.x * c.scale - c.x * b.scale) * a.scale,
    (b.y * c.scale - c.y * b.scale) * a.scale,
    second * scale,
  )
  scaling_keeps_order(
    scaled_distance_squared(a, c),
    square((first + second) * a.scale * c.scale),
    square(b.scale),
  )
}

// A point that moves by at most `reach` gets at most that much nearer to anything.
pub proof fn moved_point_stays_apart(
  moved: Spot,
  point: Point,
  reach: Int,
  other: Spot,
  limit: Int,
) {
  require other.scale > 0, reach >= 0, limit >= 0, is_in_disc(moved, point, reach)
  require are_apart(spot_at(point), other, square(limit + reach))
  claim are_apart(moved, other, square(limit))

  spec scale = moved.scale * other.scale
  prove scaled_distance_squared(spot_at(point), moved) <= square(reach * moved.scale)
  scaling_keeps_order(
    scaled_distance_squared(spot_at(point), moved),
    square(reach * moved.scale),
    square(other.scale),
  )
  scaling_keeps_order(
    square((limit + reach) * other.scale),
    scaled_distance_squared(spot_at(point), other),
    square(moved.scale),
  )
  if not are_apart(moved, other, square(limit)) {
    lengths_add(
      (point.x * moved.scale - moved.x) * other.scale,
      (point.y * moved.scale - moved.y) * other.scale,
      reach * scale,
      moved.x * other.scale - other.x * moved.scale,
      moved.y * other.scale - other.y * moved.scale,
      limit * scale,
    )
  }
}

// The same with no reach, for a limit that needn't be a square.
pub proof fn unmoved_point_stays_apart(same: Spot, point: Point, other: Spot, limit_squared: Int) {
  require is_in_disc(same, point, 0), are_apart(spot_at(point), other, limit_squared)
  claim are_apart(same, other, limit_squared)

  // Two squares only add up to 0 if both are 0.
  squares_keep_order(same.x - point.x * same.scale, 0)
  squares_keep_order(same.y - point.y * same.scale, 0)
  prove same.x == point.x * same.scale and same.y == point.y * same.scale
  prove scaled_distance_squared(same, other)
    == scaled_distance_squared(spot_at(point), other) * square(same.scale)
  scaling_keeps_order(
    limit_squared * square(other.scale),
    scaled_distance_squared(spot_at(point), other),
    square(same.scale),
  )
}

// A disc that no edge reaches is all inside the outline, or all outside.
pub proof fn disc_is_on_one_side(shape: Shape, center: Point, radius: Int, limit: Int, spot: Spot) {
  require is_in_disc(spot, center, radius), limit > square(radius), limit <= 1 << 62
  require every edge in 0..shape.corners.size {
    is_clear_of_edge(center, shape.corners[edge], shape.edge_end(edge), limit)
  }

  claim quarter_turns(shape.corners, spot) == 4 * shape.winding_number(center)

  prove every edge in 0..shape.corners.size {
    is_clear_of_edge(center, shape.corners[edge], shape.edge_end(edge), 1)
  }

  prove every edge in 0..shape.corners.size {
    moves.is_far_from_edge(center, shape.corners[edge], next_corner(shape.corners, edge), radius)
  } by {
    moves.clear_is_far(center, shape.corners[edge], shape.edge_end(edge), limit, radius)
  }

  moves.swings_cancel(shape.corners, shape.corners.size, center, spot, radius)
}

pub proof fn polygon_covers_disc(shape: Shape, center: Point, radius: Int) {
  require 0 <= radius < 1 << 31, shape.winding_number(center) != 0
  require every edge in 0..shape.corners.size {
    is_clear_of_edge(center, shape.corners[edge], shape.edge_end(edge), square(radius) + 1)
  }

  claim covers_all_within(shape, center, radius)

  prove every spot: Spot {
    if is_in_disc(spot, center, radius) { covers(shape, spot) }
  } by {
    disc_is_on_one_side(shape, center, radius, square(radius) + 1, spot)
  }
}

pub proof fn rim_covers_disc(shape: Shape, edge: Size, center: Point, radius: Int) {
  require edge < shape.corners.size, 0 <= radius <= shape.rim
  require not is_clear_of_edge(
    center,
    shape.corners[edge],
    shape.edge_end(edge),
    square(shape.rim - radius),
  )
  claim covers_all_within(shape, center, radius)

  spec start = shape.corners[edge]
  spec end = shape.edge_end(edge)
  spec depth = shape.rim - radius
  spots.edge_test_is_exact(center, start, end, square(depth))
  prove every way: Fraction {
    if way.is_proper()
        and not spots.are_apart(spot_at(center), spot_between(start, end, way), square(depth)) {
      covers_all_within(shape, center, radius)
    }
  } by {
    near_edge_covers_disc(shape, edge, way, center, radius)
  }
}

proof fn near_edge_covers_disc(
  shape: Shape,
  edge: Size,
  way: Fraction,
  center: Point,
  radius: Int,
) {
  require edge < shape.corners.size, 0 <= radius <= shape.rim, way.is_proper()

  spec on_edge = spot_between(shape.corners[edge], next_corner(shape.corners, edge), way)

  require are_within(spot_at(center), on_edge, shape.rim - radius)

  claim covers_all_within(shape, center, radius)

  prove every spot: Spot {
    if is_in_disc(spot, center, radius) { covers(shape, spot) }
  } by {
    reaches_add(spot, spot_at(center), on_edge, radius, shape.rim - radius)
  }
}

proof fn far_edge_misses_spot(
  shape: Shape,
  edge: Size,
  way: Fraction,
  center: Point,
  radius: Int,
  spot: Spot,
) {
  require edge < shape.corners.size, 0 <= radius <= 1 << 30, is_in_disc(spot, center, radius)
  require is_clear_of_edge(
    center,
    shape.corners[edge],
    shape.edge_end(edge),
    square(shape.rim + radius) + 1,
  )
  claim not rim_covers(shape, edge, way, spot)

  if rim_covers(shape, edge, way, spot) {
    spec start = shape.corners[edge]
    spec end = shape.edge_end(edge)
    spots.edge_keeps_away(center, start, end, way, square(shape.rim + radius) + 1)
    reaches_add(spot_at(center), spot, spot_between(start, end, way), radius, shape.rim)
  }
}

pub proof fn shape_misses_disc(shape: Shape, center: Point, radius: Int) {
  require 0 <= radius <= 1 << 30, shape.is_clear_of(center, square(shape.rim + radius) + 1)
  claim covers_none_within(shape, center, radius)

  prove every spot: Spot {
    if is_in_disc(spot, center, radius) { not covers(shape, spot) }
  } by {
    disc_is_on_one_side(shape, center, radius, square(shape.rim + radius) + 1, spot)
    prove every edge in 0..shape.corners.size {
      every way: Fraction { not rim_covers(shape, edge, way, spot) }
    } by {
      far_edge_misses_spot(shape, edge, way, center, radius, spot)
    }
  }
}
