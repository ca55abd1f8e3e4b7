// Each point that a stretch replaces has a foot, which is the nearest spot on the stretch. A foot
// is within its point's leeway, and feet are no further from one to the next than the points are.
// So a stretch needs no more room around its feet than a traced line does around its points. None
// of this is built into the program.
import ../geometry { Length, Point, cross, distance_squared, dot, square }
import ../simplify { lies_beside, may_join }
import ./cover { squares_keep_order }
import ./moves
import ./spots {
  Fraction, Spot, are_apart, are_within, is_in_disc, scaled_distance_squared, spot_at, spot_between,
}
import ./stretches { all_lie_beside, cancel, passes, passing_step, way_on_step }

spec fn way_to_foot(point: Point, start: Point, end: Point) -> Fraction {
  Fraction { part: dot(start, end, point), whole: distance_squared(start, end) }
}

spec fn foot(point: Point, start: Point, end: Point) -> Spot {
  spot_between(start, end, way_to_foot(point, start, end))
}

proof fn foot_is_within_leeway(points: [Point], leeways: [Length], first: Int, last: Int, i: Int) {
  require may_join(points, leeways, first, last), points[first] != points[last], first <= i <= last
  claim is_in_disc(foot(points[i], points[first], points[last]), points[i], leeways[i])

  spec way = way_to_foot(points[i], points[first], points[last])
  all_lie_beside(points, leeways, first, last, i, leeways[i])
  stretches.level_spots_are_near(
    points[i],
    points[i],
    Fraction { part: 0, whole: 1 },
    points[first],
    points[last],
    way,
    leeways[i],
  )
}

proof fn feet_are_close(before: Point, after: Point, start: Point, end: Point, half_step: Int) {
  require distance_squared(before, after) <= 4 * square(half_step)
  claim square(dot(start, end, after) - dot(start, end, before))
    <= 4 * square(half_step) * distance_squared(start, end)

  shadow_is_short(
    after.x - before.x,
    after.y - before.y,
    end.x - start.x,
    end.y - start.y,
    dot(start, end, after) - dot(start, end, before),
    4 * square(half_step),
  )
}

// This is the Cauchy-Schwarz inequality.
proof fn shadow_is_short(x: Int, y: Int, u: Int, v: Int, along: Int, limit_squared: Int) {
  require along == x * u + y * v, square(x) + square(y) <= limit_squared
  claim square(along) <= limit_squared * (square(u) + square(v))

  prove square(along) + square(x * v - y * u) == (square(x) + square(y)) * (square(u) + square(v))

  scaling_keeps_order(square(x) + square(y), limit_squared, square(u) + square(v))
}

// The square of the distance from `other` to the spot that's `part / whole` along a stretch, when
// it's scaled up, is this. The other three numbers only depend on the stretch and on `other`.
spec fn quadratic(part: Int, whole: Int, constant: Int, linear: Int, curve: Int) -> Int {
  constant * square(whole) + linear * part * whole + curve * square(part)
}

spec fn linear_term(start: Point, end: Point, other: Spot) -> Int {
  2 * other.scale * (
    (start.x * other.scale - other.x) * (end.x - start.x)
      + (start.y * other.scale - other.y) * (end.y - start.y)
  )
}

proof fn distance_is_quadratic(start: Point, end: Point, way: Fraction, other: Spot) {
  claim scaled_distance_squared(spot_between(start, end, way), other) == quadratic(
    way.part,
    way.whole,
    scaled_distance_squared(spot_at(start), other),
    linear_term(start, end, other),
    distance_squared(start, end) * square(other.scale),
  )
}

proof fn parabola_dips_little(
  at: Int,
  low: Int,
  high: Int,
  constant: Int,
  linear: Int,
  curve: Int,
  limit: Int,
  spare: Int,
) {
  require low <= at <= high, low < high, curve >= 0, curve * square(high - low) <= 4 * spare
  require quadratic(low, 1, constant, linear, curve) >= limit + spare
  require quadratic(high, 1, constant, linear, curve) >= limit + spare
  claim quadratic(at, 1, constant, linear, curve) >= limit

  spec first = quadratic(low, 1, constant, linear, curve)
  spec last = quadratic(high, 1, constant, linear, curve)
  spec dip = curve * ((at - low) * (high - at))
  prove (quadratic(at, 1, constant, linear, curve) + dip) * (high - low)
    == first * (high - at) + last * (at - low)
  cancel(limit + spare, quadratic(at, 1, constant, linear, curve) + dip, high - low)
  prove 4 * ((at - low) * (high - at)) + square(2 * at - low - high) == square(high - low)
  scaling_keeps_order(4 * ((at - low) * (high - at)), square(high - low), curve)
}

// The same, between the places `low / length` and `high / length`.
proof fn quadratic_dips_little(
  way: Fraction,
  low: Int,
  high: Int,
  length: Int,
  constant: Int,
  linear: Int,
  scale: Int,
  limit: Int,
  spare: Int,
) {
  require way.whole > 0, length > 0, scale >= 0, low < high
  require low * way.whole <= way.part * length <= high * way.whole
  require square(high - low) <= 4 * spare * length
  require quadratic(low, length, constant, linear, length * scale)
    >= (limit + spare) * square(length) * scale
  require quadratic(high, length, constant, linear, length * scale)
    >= (limit + spare) * square(length) * scale
  claim quadratic(way.part, way.whole, constant, linear, length * scale)
    >= limit * square(way.whole) * scale

  spec whole = length * way.whole
  spec curve = length * scale
  spec floor = (limit + spare) * square(length) * scale
  scaling_keeps_order(floor, quadratic(low, length, constant, linear, curve), square(way.whole))
  scaling_keeps_order(floor, quadratic(high, length, constant, linear, curve), square(way.whole))
  scaling_keeps_order(square(high - low), 4 * spare * length, curve * square(way.whole))
  parabola_dips_little(
    way.part * length,
    low * way.whole,
    high * way.whole,
    constant * square(whole),
    linear * whole,
    curve,
    limit * square(whole) * scale,
    spare * square(whole) * scale,
  )
  cancel(
    limit * square(way.whole) * scale,
    quadratic(way.part, way.whole, constant, linear, curve),
    square(length),
  )
}

proof fn between_feet_keeps_away(
  before: Point,
  after: Point,
  start: Point,
  end: Point,
  way: Fraction,
  other: Spot,
  limit_squared: Int,
  half_step: Int,
) {
  require way.is_proper(), distance_squared(start, end) > 0, passes(before, after, start, end, way)
  require distance_squared(before, after) <= 4 * square(half_step)
  require are_apart(foot(before, start, end), other, limit_squared + square(half_step))
  require are_apart(foot(after, start, end), other, limit_squared + square(half_step))
  claim are_apart(spot_between(start, end, way), other, limit_squared)

  feet_are_close(before, after, start, end, half_step)
  distance_is_quadratic(start, end, way, other)
  distance_is_quadratic(start, end, way_to_foot(before, start, end), other)
  distance_is_quadratic(start, end, way_to_foot(after, start, end), other)
  quadratic_dips_little(
    way,
    dot(start, end, before),
    dot(start, end, after),
    distance_squared(start, end),
    scaled_distance_squared(spot_at(start), other),
    linear_term(start, end, other),
    square(other.scale),
    limit_squared,
    square(half_step),
  )
}

// Whether all of the disc within `leeway` of a point is at least the root of `limit_squared` from
// `other`.
pub spec fn is_disc_apart(point: Point, leeway: Int, other: Spot, limit_squared: Int) -> Bool {
  every spot: Spot {
    if is_in_disc(spot, point, leeway) { are_apart(spot, other, limit_squared) }
  }
}

pub spec fn has_short_steps(points: [Point], half_step: Int) -> Bool {
  every i in 1..points.size {
    distance_squared(points[i - 1], points[i]) <= 4 * square(half_step)
  }
}

pub proof fn stretch_keeps_away(
  points: [Point],
  leeways: [Length],
  first: Int,
  last: Int,
  way: Fraction,
  other: Spot,
  limit_squared: Int,
  half_step: Int,
) {
  require may_join(points, leeways, first, last),
    way.is_proper(),
    has_short_steps(points, half_step)
  require every i, point in points {
    is_disc_apart(point, leeways[i], other, limit_squared + square(half_step))
  }

  claim are_apart(spot_between(points[first], points[last], way), other, limit_squared)

  spec start = points[first]
  spec end = points[last]
  if last == first + 1 {
    prove is_in_disc(spot_at(start), start, leeways[first])
      and is_in_disc(spot_at(end), end, leeways[last])
    spots.step_keeps_away(start, end, way, other, limit_squared, half_step)
  } else {
    spec i = passing_step(points, first, last, way, last)

    // Both of the step's feet are in their discs.
    foot_is_within_leeway(points, leeways, first, last, i - 1)
    foot_is_within_leeway(points, leeways, first, last, i)
    between_feet_keeps_away(
      points[i - 1],
      points[i],
      start,
      end,
      way,
      other,
      limit_squared,
      half_step,
    )
  }
}

// `span` is how far it is along the stretch from one foot to the next, in the units of `slide`.
proof fn half_a_step_along(
  start: Point,
  end: Point,
  way: Fraction,
  to_foot: Fraction,
  span: Int,
  half_step: Int,
) {
  spec slide = way.part * to_foot.whole - to_foot.part * way.whole

  require to_foot.whole == distance_squared(start, end), 2 * slide.abs() <= span * way.whole
  require square(span) <= 4 * square(half_step) * to_foot.whole

  claim are_within(spot_between(start, end, way), spot_between(start, end, to_foot), half_step)

  distance_along(start, end, way, to_foot)
  half_is_short(slide, span, way.whole, to_foot.whole, half_step)
}

proof fn distance_along(start: Point, end: Point, one: Fraction, other: Fraction) {
  claim scaled_distance_squared(spot_between(start, end, one), spot_between(start, end, other))
    == square(one.part * other.whole - other.part * one.whole) * distance_squared(start, end)
}

proof fn half_is_short(slide: Int, span: Int, scale: Int, length: Int, half_step: Int) {
  require length >= 0,
    2 * slide.abs() <= span * scale,
    square(span) <= 4 * square(half_step) * length
  claim square(slide) * length <= square(half_step * scale * length)

  squares_keep_order(2 * slide, span * scale)
  scaling_keeps_order(square(span), 4 * square(half_step) * length, square(scale))
}

proof fn a_foot_is_near(
  before: Point,
  after: Point,
  start: Point,
  end: Point,
  way: Fraction,
  half_step: Int,
) {
  require way.is_proper(), passes(before, after, start, end, way)
  require distance_squared(before, after) <= 4 * square(half_step)
  claim are_within(spot_between(start, end, way), foot(before, start, end), half_step)
    or are_within(spot_between(start, end, way), foot(after, start, end), half_step)

  spec on_step = way_on_step(before, after, start, end, way)
  spec span = dot(start, end, after) - dot(start, end, before)
  spec nearer = if 2 * on_step.part <= on_step.whole { before } else { after }
  feet_are_close(before, after, start, end, half_step)
  half_a_step_along(start, end, way, way_to_foot(nearer, start, end), span, half_step)
}

pub proof fn stretch_is_near_a_point(
  points: [Point],
  leeways: [Length],
  first: Int,
  last: Int,
  way: Fraction,
  half_step: Int,
) {
  require may_join(points, leeways, first, last),
    way.is_proper(),
    has_short_steps(points, half_step),
    half_step >= 0

  spec start = points[first]
  spec end = points[last]
  spec spot = spot_between(start, end, way)
  claim any i, point in points { is_in_disc(spot, point, half_step + leeways[i]) }

  if last == first + 1 {
    spec i = if 2 * way.part <= way.whole { first } else { last }
    moves.step_has_a_near_end(start, end, way, half_step)
    reaches_through(spot, spot_at(points[i]), points[i], half_step, leeways[i])
  } else {
    spec step = passing_step(points, first, last, way, last)
    a_foot_is_near(points[step - 1], points[step], start, end, way, half_step)
    spec i = if are_within(spot, foot(points[step], start, end), half_step) {
      step
    } else {
      step - 1
    }

    foot_is_within_leeway(points, leeways, first, last, i)

    // It's half a step to the foot, and a leeway from there to the point.
    reaches_through(spot, foot(points[i], start, end), points[i], half_step, leeways[i])
  }
}

proof fn reaches_through(spot: Spot, between: Spot, point: Point, first: Int, second: Int) {
  require spot.scale > 0, first >= 0, second >= 0
  require are_within(spot, between, first), is_in_disc(between, point, second)
  claim is_in_disc(spot, point, first + second)

  cover.reaches_add(spot, between, spot_at(point), first, second)
}
