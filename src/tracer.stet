// Follows the field from a seed, both ways, until the line would crowd, kink or run out of page.
import ./field { Field }
import ./geometry { Point, Vector, distance_squared }
import ./grid { Grid, Radius }
import ./sheet { Sheet }

// How far a step's end may be put to one side by rounding to micrometres.
const rounding_slip = 3.0

pub type Tracer { field: Field, step: F64, tightest_radius: F64, min_turn_cosine: F64, neck: Size }

// Closing a ring stretches its steps a little, and so does rounding their ends to micrometres.
fn step_length(rules: sheet.Rules) -> Int { 2 * rules.half_step * 24 / 25 - 2 }

// How many points behind its tip a line starts to keep clear of itself.
pub fn neck(rules: sheet.Rules) -> Size { 2 * rules.clearance() / step_length(rules) + 1 }

pub fn Tracer.new(take field: Field, rules: sheet.Rules, spacing: Int) -> Tracer {
  step = step_length(rules)
  tightest_radius = F64(spacing) / 2.0
  Tracer {
    field,
    step: F64(step),
    tightest_radius,
    min_turn_cosine: (F64(step) / tightest_radius).cos(),
    neck: neck(rules),
  }
}

// Returns the line's points in the order of the flow. A ring ends with its first point.
pub fn Tracer.trace(self, sheet: Sheet, seed: Point) -> List<Point> {
  claim result.has(seed)

  var points: List<Point> = [seed]
  @grow(sheet, edit points, @step)
  if @close_ring(points) is some(ring)
      and sheet.would_accept(ring)
      and not @is_pinched(ring, sheet.rules.clearance())
      and not @is_kinked(ring) {
    return ring
  }

  points.reverse()
  @grow(sheet, edit points, -@step)
  points.reverse()
  points
}

// Adds to the end of the line for as long as there's room. A negative step goes against the flow.
fn Tracer.grow(self, sheet: Sheet, edit points: List<Point>, step: F64) {
  claim (old points).is_prefix_of(points)

  clearance = sheet.rules.clearance()
  var body = Grid<Point>(2 * clearance), place = points[points.size - 1].vector()
  body.add_all(points[..max(points.size - @neck, 0)])
  var heading = @field.direction_at(place) else return

  // The turn at the seed is measured from the first step of the line's other half.
  var last_heading = match points {
    [.., before, _] => ((place - before.vector()) / step).normalize_or_zero()
    else => heading
  }

  loop {
    heading = @next_heading(place, heading, step) else return
    if last_heading.dot(heading) < @min_turn_cosine { return }
    last_heading = heading
    place += heading * step
    point = Point.nearest(place) else return
    if not sheet.has_room(point, clearance) or not body.is_clear(point, clearance) { return }
    if points.size >= @neck { body.add(points[points.size - @neck]) }
    points.push(point)
  }
}

// The direction of the step from `place`, after one that had `heading`. Returns none where the flow
// is still, or is seen to turn too sharply within the step.
fn Tracer.next_heading(self, place: Vector, heading: Vector, step: F64) -> Vector? {
  // Banks make a direction slow to find, so with them, one from the middle of the step has to do.
  if @field.has_banks() { return @field.direction_at(place + heading * (step / 2.0)) }

  // This is a Runge-Kutta step.
  first = try @field.direction_at(place)
  second = try @field.direction_at(place + first * (step / 2.0))
  third = try @field.direction_at(place + second * (step / 2.0))
  last = try @field.direction_at(place + third * step)
  if min(first.dot(second), first.dot(last)) < @min_turn_cosine { return none }

  (first + (second + third) * 2.0 + last).normalize()
}

// If the line was about to meet its own start, returns it as a ring. Left open, a whirl's rings
// would all break at the same angle, which shows as a crack. The flow seldom comes back to the very
// same place, so the miss is shared out along the line.
fn Tracer.close_ring(self, points: [Point]) -> List<Point>? {
  claim if result is some(ring) { ring.last() == points.first() }

  start = points[0].vector()
  var place = points[points.size - 1].vector()
  if points.size <= 2 * @neck or (start - place).length() > F64(@neck) * @step { return none }

  var places = points.map(point => point.vector())
  var heading = try @field.direction_at(place)
  for _ in 0..@neck {
    heading = try @next_heading(place, heading, @step)
    ahead = heading.dot(start - place)
    if ahead <= 0.0 { return none }
    if ahead <= @step {
      miss = start - place - heading * ahead
      if miss.length() > F64(@neck) * @step / 2.0 { return none }

      var ring = List<Point>()
      for i, traced in places {
        ring.push(try Point.nearest(traced + miss * (F64(i) / F64(places.size))))
      }

      ring.push(points[0])
      return ring
    }

    place += heading * @step
    places.push(place)
  }

  none
}

// Whether closing a ring has brought two parts of it too close. It moves every point a little, and
// adds some that weren't traced.
fn Tracer.is_pinched(self, ring: [Point], clearance: Radius) -> Bool {
  count = ring.size - 1
  var body = Grid<Point>(2 * clearance)
  for i in @neck + 1..count {
    if i > 2 * @neck { body.add(ring[i - @neck - 1]) }
    if not body.is_clear(ring[i], clearance) { return true }

    // The first points aren't in the body, since the last ones are beside them on the ring.
    for first in max(i + @neck + 1 - count, 0)..min(@neck, i - @neck) {
      if distance_squared(ring[first], ring[i]) < clearance * clearance { return true }
    }
  }

  false
}

// Whether closing a ring has made it turn too tightly, by shrinking it or where its ends meet.
fn Tracer.is_kinked(self, ring: [Point]) -> Bool {
  // The closing step may be too short to have a direction, so its start is skipped.
  corners = ring[..ring.size - 2]
  for i, corner in corners {
    before = corner.vector() - corners[(i + corners.size - 1) % corners.size].vector()
    after = corners[(i + 1) % corners.size].vector() - corner.vector()
    turn = before.cross(after).atan2(before.dot(after)).abs()
    arc = (before.length() + after.length()) / 2.0
    if turn > arc / @tightest_radius + rounding_slip / @step { return true }
  }

  false
}
