// Where a straight stretch lies, compared with the traced steps that it replaces. None of this is
// built into the program.
import ../geometry { Length, Point, cross, distance_squared, dot, square }
import ../simplify { lies_beside, may_join }
import ./cover { squares_keep_order }
import ./spots { Fraction, Spot, are_within, spot_between }

// The spot that's `on_step` of the way along a step is level with the one that's `way` along the
// stretch.
pub spec fn are_level(
  before: Point,
  after: Point,
  on_step: Fraction,
  start: Point,
  end: Point,
  way: Fraction,
) -> Bool {
  (dot(start, end, before) * (on_step.whole - on_step.part) + dot(start, end, after) * on_step.part)
      * way.whole
    == way.part * distance_squared(start, end) * on_step.whole
}

pub proof fn level_spots_are_near(
  before: Point,
  after: Point,
  on_step: Fraction,
  start: Point,
  end: Point,
  way: Fraction,
  reach: Int,
) {
  require on_step.is_proper(), way.is_proper(), reach >= 0
  require lies_beside(before, start, end, reach), lies_beside(after, start, end, reach)
  require are_level(before, after, on_step, start, end, way)
  claim are_within(spot_between(before, after, on_step), spot_between(start, end, way), reach)

  spec length = distance_squared(start, end)
  spec rest = on_step.whole - on_step.part
  spec across = cross(start, end, before) * rest + cross(start, end, after) * on_step.part
  spec on_path = spot_between(before, after, on_step)
  spec on_stretch = spot_between(start, end, way)
  blend_is_between(
    cross(start, end, before),
    cross(start, end, after),
    on_step,
    square(reach) * length,
  )
  sideways_is_short(
    on_path.x * way.whole - on_stretch.x * on_step.whole,
    on_path.y * way.whole - on_stretch.y * on_step.whole,
    end.x - start.x,
    end.y - start.y,
    across,
    way.whole,
    reach * on_step.whole,
  )
}

// If (x, y) is square to (u, v), their cross product gives its length.
proof fn sideways_is_short(x: Int, y: Int, u: Int, v: Int, across: Int, scale: Int, reach: Int) {
  require u * x + v * y == 0, u * y - v * x == across * scale
  require square(u) + square(v) > 0, square(across) <= square(reach) * (square(u) + square(v))
  claim square(x) + square(y) <= square(reach * scale)

  spec length = square(u) + square(v)

  // This is Lagrange's identity.
  prove (square(x) + square(y)) * length == square(u * x + v * y) + square(u * y - v * x)
  cancel(square(x) + square(y), square(reach * scale), length)
}

proof fn blend_is_between(first: Int, last: Int, way: Fraction, limit_squared: Int) {
  require way.is_proper(), square(first) <= limit_squared, square(last) <= limit_squared
  claim square(first * (way.whole - way.part) + last * way.part)
    <= limit_squared * square(way.whole)

  spec rest = way.whole - way.part
  prove 2 * first * last <= 2 * limit_squared by { prove square(first - last) >= 0 }
  scaling_keeps_order(square(first), limit_squared, square(rest))

  // The same goes for the other end.
  scaling_keeps_order(square(last), limit_squared, square(way.part))
}

pub proof fn cancel(low: Int, high: Int, factor: Int) {
  require low * factor <= high * factor, factor > 0
  claim low <= high
}

// A stretch's ends are on it, so they lie beside it too.
pub proof fn all_lie_beside(
  points: [Point],
  leeways: [Length],
  first: Int,
  last: Int,
  i: Int,
  reach: Int,
) {
  require may_join(points, leeways, first, last), points[first] != points[last]
  require first <= i <= last, leeways[i] <= reach
  claim lies_beside(points[i], points[first], points[last], reach)

  scaling_keeps_order(
    square(leeways[i]),
    square(reach),
    distance_squared(points[first], points[last]),
  )
}

// Whether a step moves forward along the stretch, and passes the spot that's `way` along it.
pub spec fn passes(before: Point, after: Point, start: Point, end: Point, way: Fraction) -> Bool {
  dot(start, end, before) < dot(start, end, after)
    and dot(start, end, before) * way.whole <= way.part * distance_squared(start, end)
    and way.part * distance_squared(start, end) <= dot(start, end, after) * way.whole
}

// How far along that step the spot is.
pub spec fn way_on_step(
  before: Point,
  after: Point,
  start: Point,
  end: Point,
  way: Fraction,
) -> Fraction {
  Fraction {
    part: way.part * distance_squared(start, end) - dot(start, end, before) * way.whole,
    whole: (dot(start, end, after) - dot(start, end, before)) * way.whole,
  }
}

// The end of a step that passes the spot. The points get from one end of the stretch to the other,
// so there always is one. It's looked for from `at` back.
pub spec fn passing_step(points: [Point], first: Int, last: Int, way: Fraction, at: Int) -> Int {
  require 0 <= first < at <= last < points.size, way.is_proper()
  require dot(points[first], points[last], points[at]) > 0
  require way.part * distance_squared(points[first], points[last])
    <= dot(points[first], points[last], points[at]) * way.whole
  claim first < result <= at
  claim passes(points[result - 1], points[result], points[first], points[last], way)
  decreases at

  (start, end) = (points[first], points[last])
  along = dot(start, end, points[at - 1])
  if along <= 0 or along * way.whole < way.part * distance_squared(start, end) { return at }

  passing_step(points, first, last, way, at - 1)
}

// Whether a spot is at most `reach` from some spot on one of a line's steps.
pub spec fn is_near_path(spot: Spot, points: [Point], reach: Int) -> Bool {
  any i in 1..points.size { is_near_step(spot, points[i - 1], points[i], reach) }
}

pub spec fn is_near_step(spot: Spot, start: Point, end: Point, reach: Int) -> Bool {
  any way: Fraction {
    way.is_proper() and are_within(spot, spot_between(start, end, way), reach)
  }
}

proof fn is_near_at(spot: Spot, start: Point, end: Point, way: Fraction, reach: Int) {
  require way.is_proper(), are_within(spot, spot_between(start, end, way), reach)
  claim is_near_step(spot, start, end, reach)
}

pub proof fn stretch_is_near_path(
  points: [Point],
  leeways: [Length],
  first: Int,
  last: Int,
  way: Fraction,
  reach: Int,
) {
  require may_join(points, leeways, first, last), way.is_proper()
  require every leeway in leeways { leeway <= reach }
  claim is_near_path(spot_between(points[first], points[last], way), points, reach)

  spec start = points[first]
  spec end = points[last]
  if last == first + 1 {
    is_near_at(spot_between(start, end, way), start, end, way, reach)
  } else {
    spec i = passing_step(points, first, last, way, last)
    spec on_step = way_on_step(points[i - 1], points[i], start, end, way)
    all_lie_beside(points, leeways, first, last, i - 1, reach)
    all_lie_beside(points, leeways, first, last, i, reach)
    level_spots_are_near(points[i - 1], points[i], on_step, start, end, way, reach)
    is_near_at(spot_between(start, end, way), points[i - 1], points[i], on_step, reach)
  }
}

pub proof fn step_is_near_stretch(
  points: [Point],
  leeways: [Length],
  first: Int,
  last: Int,
  i: Int,
  on_step: Fraction,
  reach: Int,
) {
  require may_join(points, leeways, first, last), first < i <= last, on_step.is_proper()
  require every leeway in leeways { leeway <= reach }
  claim is_near_step(
    spot_between(points[i - 1], points[i], on_step),
    points[first],
    points[last],
    reach,
  )

  spec start = points[first]
  spec end = points[last]
  if last > first + 1 {
    all_lie_beside(points, leeways, first, last, i - 1, reach)
    all_lie_beside(points, leeways, first, last, i, reach)
    spec rest = on_step.whole - on_step.part
    spec way = Fraction {
      part: dot(start, end, points[i - 1]) * rest + dot(start, end, points[i]) * on_step.part,
      whole: distance_squared(start, end) * on_step.whole,
    }

    level_spots_are_near(points[i - 1], points[i], on_step, start, end, way, reach)
  }
}
