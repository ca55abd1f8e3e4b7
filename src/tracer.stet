// Follows the field from a seed, both ways, until the line would crowd, kink or run out of page.
import ./field { Field }
import ./geometry { Point, Vector, distance_squared }
import ./grid { Grid }
import ./sheet { Sheet }

pub type Tracer {
  field: Field,
  step: F64,
  min_turn_cosine: F64,
  neck: Size,  // How many points behind its tip a line starts to keep clear of itself.
}

pub fn Tracer.new(take field: Field, rules: sheet.Rules, spacing: Int) -> Tracer {
  // Rounding both ends of a step to micrometres can lengthen it by up to the root of 2.
  step = 2 * rules.half_step - 2
  tightest_radius = F64(spacing) / 2.0
  Tracer {
    field,
    step: F64(step),
    min_turn_cosine: (F64(step) / tightest_radius).cos(),
    neck: 2 * rules.clearance() / step + 1,
  }
}

// Returns the line's points in the order of the flow. A ring ends with its first point.
pub fn Tracer.trace(self, sheet: Sheet, seed: Point) -> List<Point> {
  var points: List<Point> = [seed]
  @grow(sheet, edit points, @step)
  if @closing_arc(sheet, points) is some(arc) { return points + arc }

  points.reverse()
  @grow(sheet, edit points, -@step)
  points.reverse()
  points
}

// Adds to the end of the line for as long as there's room. A negative step goes against the flow.
fn Tracer.grow(self, sheet: Sheet, edit points: List<Point>, step: F64) {
  clearance = sheet.rules.clearance()
  var body = Grid(2 * clearance), place = points[points.size - 1].vector()
  body.add_all(points[..max(points.size - @neck, 0)])
  loop {
    place = @advance(place, step) else return
    point = Point.nearest(place) else return
    if not sheet.has_room(point, clearance) or not body.is_clear(point, clearance) { return }
    if points.size >= @neck { body.add(points[points.size - @neck]) }
    points.push(point)
  }
}

// Takes one Runge-Kutta step. Returns none where the flow is still or turns too sharply.
fn Tracer.advance(self, place: Vector, step: F64) -> Vector? {
  first = try @field.direction_at(place)
  second = try @field.direction_at(place + first * (step / 2.0))
  third = try @field.direction_at(place + second * (step / 2.0))
  last = try @field.direction_at(place + third * step)
  if min(first.dot(second), first.dot(last)) < @min_turn_cosine { return none }

  place + (try (first + (second + third) * 2.0 + last).normalize()) * step
}

// If the line stopped because it was about to meet its own start, returns the points that join it
// up. A line that would miss its start is a spiral, and stays open.
fn Tracer.closing_arc(self, sheet: Sheet, points: [Point]) -> List<Point>? {
  if points.size <= @neck { return none }

  start = points[0]
  var arc = List<Point>(), place = points[points.size - 1].vector()
  for _ in 0..@neck {
    next = try @advance(place, @step)
    to_start = start.vector() - place
    if to_start.length() <= @step {
      is_in_line = (next - place).cross(to_start).abs() <= @step * @step / 8.0
      return if is_in_line { arc + [start] } else { none }
    }

    point = try Point.nearest(next)
    if not sheet.has_room(point, sheet.rules.clearance()) { return none }
    arc.push(point)
    place = next
  }

  none
}
