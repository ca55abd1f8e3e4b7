// The code only tests a line's points, but the pen draws all that lies between them. This module
// gives claims a name for those places, and proves how much extra room the points need. None of it
// is built into the program.
import ../geometry { Point, cross, distance_squared, dot, is_clear_of_edge, square }

pub spec data Fraction { part: Int, whole: Int }

pub spec fn Fraction.is_proper(self) -> Bool { @whole > 0 and 0 <= @part <= @whole }

// The place (x / scale, y / scale), which needn't be a whole micrometre.
pub spec data Spot { x: Int, y: Int, scale: Int }

pub spec fn spot_at(point: Point) -> Spot { Spot { x: point.x, y: point.y, scale: 1 } }

pub spec fn spot_between(start: Point, end: Point, way: Fraction) -> Spot {
  rest = way.whole - way.part
  Spot {
    x: start.x * rest + end.x * way.part,
    y: start.y * rest + end.y * way.part,
    scale: way.whole,
  }
}

// Whether the distance between two spots is at least the root of `limit_squared`.
pub spec fn are_apart(a: Spot, b: Spot, limit_squared: Int) -> Bool {
  scaled_distance_squared(a, b) >= limit_squared * square(a.scale * b.scale)
}

// Whether two spots are at most `reach` from each other.
pub spec fn are_within(a: Spot, b: Spot, reach: Int) -> Bool {
  scaled_distance_squared(a, b) <= square(reach * a.scale * b.scale)
}

// A disc includes its edge.
pub spec fn is_in_disc(spot: Spot, center: Point, radius: Int) -> Bool {
  spot.scale > 0 and are_within(spot, spot_at(center), radius)
}

// Whether some of an edge is nearer to `point` than the root of `limit_squared`.
pub spec fn edge_comes_nearer(point: Point, start: Point, end: Point, limit_squared: Int) -> Bool {
  any way: Fraction {
    way.is_proper() and not are_apart(spot_at(point), spot_between(start, end, way), limit_squared)
  }
}

pub spec fn scaled_distance_squared(a: Spot, b: Spot) -> Int {
  square(a.x * b.scale - b.x * a.scale) + square(a.y * b.scale - b.y * a.scale)
}

pub spec fn halfway(a: Spot, b: Spot) -> Spot {
  Spot {
    x: a.x * b.scale + b.x * a.scale,
    y: a.y * b.scale + b.y * a.scale,
    scale: 2 * a.scale * b.scale,
  }
}

pub proof fn halfway_is_near(a: Spot, b: Spot, limit: Int, half: Int) {
  require a.scale > 0, b.scale > 0, 0 <= limit <= 2 * half, not are_apart(a, b, square(limit))
  claim halfway(a, b).scale > 0
  claim not are_apart(a, halfway(a, b), square(half))
  claim not are_apart(b, halfway(a, b), square(half))

  spec whole = scaled_distance_squared(a, b)
  spec bound = 4 * square(half) * square(a.scale * b.scale)
  scaling_keeps_order(square(limit), 4 * square(half), square(a.scale * b.scale))
  prove scaled_distance_squared(a, halfway(a, b)) == whole * square(a.scale)
  prove scaled_distance_squared(b, halfway(a, b)) == whole * square(b.scale)
  prove whole * square(a.scale) < bound * square(a.scale)
  prove whole * square(b.scale) < bound * square(b.scale)
}

// A step keeps its distance from a spot if both its ends have half the step to spare, in the sense
// of Pythagoras.
pub proof fn step_keeps_away(
  start: Point,
  end: Point,
  way: Fraction,
  other: Spot,
  limit_squared: Int,
  half_step: Int,
) {
  require way.is_proper(), distance_squared(start, end) <= 4 * square(half_step)
  require are_apart(spot_at(start), other, limit_squared + square(half_step))
  require are_apart(spot_at(end), other, limit_squared + square(half_step))
  claim are_apart(spot_between(start, end, way), other, limit_squared)

  spec from_start = scaled_distance_squared(spot_at(start), other)
  spec from_end = scaled_distance_squared(spot_at(end), other)
  spec scale = square(other.scale)
  spec step = distance_squared(start, end) * scale
  spec rest = way.whole - way.part

  // This is Stewart's theorem.
  prove scaled_distance_squared(spot_between(start, end, way), other)
    == way.whole * (rest * from_start + way.part * from_end) - way.part * rest * step
  blend_dips_little(
    way,
    from_start,
    from_end,
    step,
    limit_squared * scale,
    square(half_step) * scale,
  )
}

// The term that Stewart's theorem takes away is largest halfway along, where it's a quarter of
// `step`.
proof fn blend_dips_little(
  way: Fraction,
  first: Int,
  last: Int,
  step: Int,
  limit: Int,
  spare: Int,
) {
  require way.is_proper(), 0 <= step <= 4 * spare, first >= limit + spare, last >= limit + spare
  claim way.whole * ((way.whole - way.part) * first + way.part * last)
      - way.part * (way.whole - way.part) * step
    >= limit * square(way.whole)

  spec rest = way.whole - way.part
  scaling_keeps_order(0, square(way.part - rest), spare)
}

pub proof fn blend_is_in_range(low: Int, high: Int, start: Int, end: Int, way: Fraction) {
  require way.is_proper(), low <= start <= high, low <= end <= high
  claim low * way.whole <= start * (way.whole - way.part) + end * way.part <= high * way.whole
}

// `is_clear_of_edge` means what it says.
pub proof fn edge_keeps_away(
  point: Point,
  start: Point,
  end: Point,
  way: Fraction,
  limit_squared: Int,
) {
  require way.is_proper(), is_clear_of_edge(point, start, end, limit_squared)
  claim are_apart(spot_at(point), spot_between(start, end, way), limit_squared)

  spec actual = scaled_distance_squared(spot_at(point), spot_between(start, end, way))
  spec edge = distance_squared(start, end)
  spec along = dot(start, end, point)
  spec whole = square(way.whole)
  spec rest = way.whole - way.part
  if along <= 0 {
    prove actual
      == distance_squared(point, start) * whole
        - along * (2 * way.whole * way.part)
        + edge * square(way.part)
    scaling_keeps_order(0, edge, square(way.part))
  } else if along >= edge {
    prove actual
      == distance_squared(point, end) * whole
        + (along - edge) * (2 * way.whole * rest)
        + edge * square(rest)
    scaling_keeps_order(0, along - edge, 2 * way.whole * rest)
    scaling_keeps_order(0, edge, square(rest))
  } else {
    spec across = square(cross(start, end, point))
    foot_is_nearest(actual, edge, across, whole, along * way.whole - edge * way.part, limit_squared)
  }
}

// By Pythagoras, no spot on an edge is nearer than the foot of the perpendicular.
proof fn foot_is_nearest(actual: Int, edge: Int, across: Int, whole: Int, slide: Int, limit: Int) {
  require actual * edge == across * whole + square(slide)
  require edge > 0, whole >= 0, across >= limit * edge
  claim actual >= limit * whole
}

// `is_clear_of_edge` doesn't refuse more than it has to, either.
pub proof fn edge_test_is_exact(point: Point, start: Point, end: Point, limit_squared: Int) {
  claim is_clear_of_edge(point, start, end, limit_squared)
    == not edge_comes_nearer(point, start, end, limit_squared)

  if is_clear_of_edge(point, start, end, limit_squared) {
    prove every way: Fraction {
      if way.is_proper() {
        are_apart(spot_at(point), spot_between(start, end, way), limit_squared)
      }
    } by {
      edge_keeps_away(point, start, end, way, limit_squared)
    }
  } else if distance_squared(point, start) < limit_squared {
    is_near_at(point, start, end, Fraction { part: 0, whole: 1 }, limit_squared)
  } else if distance_squared(point, end) < limit_squared {
    is_near_at(point, start, end, Fraction { part: 1, whole: 1 }, limit_squared)
  } else {
    spec foot = Fraction { part: dot(start, end, point), whole: distance_squared(start, end) }
    distance_by_pythagoras(point, start, end, foot)
    foot_is_near(
      scaled_distance_squared(spot_at(point), spot_between(start, end, foot)),
      foot.whole,
      square(cross(start, end, point)),
      limit_squared,
    )
    is_near_at(point, start, end, foot, limit_squared)
  }
}

proof fn is_near_at(point: Point, start: Point, end: Point, way: Fraction, limit_squared: Int) {
  require way.is_proper(),
    not are_apart(spot_at(point), spot_between(start, end, way), limit_squared)
  claim edge_comes_nearer(point, start, end, limit_squared)
}

proof fn distance_by_pythagoras(point: Point, start: Point, end: Point, way: Fraction) {
  spec edge = distance_squared(start, end)
  claim scaled_distance_squared(spot_at(point), spot_between(start, end, way)) * edge
    == square(cross(start, end, point)) * square(way.whole)
      + square(dot(start, end, point) * way.whole - edge * way.part)
}

proof fn foot_is_near(actual: Int, edge: Int, across: Int, limit: Int) {
  require actual * edge == across * square(edge), edge > 0, across < limit * edge
  claim actual < limit * square(edge)
}
