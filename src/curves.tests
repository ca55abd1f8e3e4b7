// Helpers that measure the shape of one line, in floats and by trying every pair of its points.
import ./geometry { Point, Vector }

fn is_ring(points: [Point]) -> Bool { points.first() == points.last() }

// A place where a line is nearer than the gap to a later part of itself. Parts that are within two
// gaps and three steps along the line don't count, whichever way round a ring that is.
pub fn self_crowding(points: [Point], gap: Int) -> Point? {
  places = points.map(point => point.vector())
  var along: List<F64> = [0.0], step = 0.0
  for i in 1..places.size {
    length = (places[i] - places[i - 1]).length()
    along.push(along[i - 1] + length)
    step = max(step, length)
  }

  neck = 2.0 * F64(gap) + 3.0 * step
  reach = (F64(gap) + step).ceil().to_int() else panic("a step is finite")
  for i, point in points {
    for j in 1..points.size {
      if (points[j].x - point.x).abs() > reach { continue }

      direct = max(along[j - 1] - along[i], along[i] - along[j])
      around = along[along.size - 1] - direct - (along[j] - along[j - 1])
      between = if is_ring(points) { min(direct, around) } else { direct }
      if between > neck and way_to_step(places[i], places[j - 1], places[j]).length() < F64(gap) {
        return point
      }
    }
  }

  none
}

pub fn length_in_metres(points: [Point]) -> F64 {
  var metres = 0.0
  for i in 1..points.size {
    metres += F64(points[i].x - points[i - 1].x).hypot(F64(points[i].y - points[i - 1].y)) / 1e6
  }

  metres
}

pub fn distance_to_path(point: Point, path: [Point]) -> F64 {
  var least = F64.infinity()
  for i in 1..path.size {
    way = way_to_step(point.vector(), path[i - 1].vector(), path[i].vector())
    least = min(least, way.length())
  }

  least
}

// The offset from a place to the nearest part of a step, or of a shape's edge.
pub fn way_to_step(place: Vector, start: Vector, end: Vector) -> Vector {
  span = end - start
  way = (span.dot(place - start) / max(span.dot(span), 1.0)).clamp(0.0, 1.0)
  start + span * way - place
}

// A point where a line turns more tightly than a circle whose diameter is the spacing.
pub fn tight_turn(points: [Point], spacing: Int) -> Point? {
  var path = copy points
  if is_ring(points) {
    // The step that closes a ring may be too short to have a direction, so it's joined to the last.
    _ = path.remove(path.size - 2)
    path.push(points[1])
  }

  for i in 2..path.size {
    before = path[i - 1].vector() - path[i - 2].vector()
    after = path[i].vector() - path[i - 1].vector()
    turn = before.cross(after).atan2(before.dot(after)).abs()
    on_circle = [before, after].sum(step => min(step.length() / F64(spacing), 1.0).asin())
    rounding = 6.0 / min(before.length(), after.length())  // Points are whole micrometres.
    if turn > on_circle + rounding { return path[i - 1] }
  }

  none
}
