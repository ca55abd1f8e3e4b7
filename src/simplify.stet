// Leaves points out of a line. Each point has a leeway, which is how far from it the straight
// stretch that replaces it may pass.
import ./geometry { Length, Point, cross, distance_squared, dot, path_length }
import ./leeway { Survey }
import ./print { Print }

pub data Simplified { points: List<Point> }

// Each of the print's lines, in the same order.
pub fn simplify(print: Print, tolerance: Length) -> List<Simplified> {
  var lines = List<Simplified>(), survey = Survey(print, print.design.first_part(), tolerance)
  for number, line in print.lines {
    if line.part != survey.part { survey = Survey(print, line.part, tolerance) }
    lines.push(
      Simplified(line.points, survey.leeways(number, line.points), print.design.min_length)
    )
  }

  lines
}

// A stretch is shorter than the curve that it replaces, so a line that's only just long enough has
// to follow its curves more closely.
pub fn Simplified.new(points: [Point], leeways: [Length], min_length: Length) -> Simplified {
  require points.size >= 2, leeways.size == points.size

  var limit = leeways.max() else 0
  loop {
    fewer = points_to_keep(points, leeways, limit).map(index => points[index])
    if path_length(fewer) >= min_length { return Simplified { points: fewer } }
    if limit == 0 { return Simplified { points } }
    limit /= 2
  }
}

// Returns their indexes. No leeway counts for more than `limit`.
fn points_to_keep(points: [Point], leeways: [Length], limit: Length) -> List<Size> {
  var kept: List<Size> = [0], first: Size = 0
  while first < points.size - 1 {
    first = stretch_end(points, leeways, limit, first)
    kept.push(first)
  }

  kept
}

// Doubles a stretch until it's too long, and then closes in on its end. Trying one point after
// another would take the square of its length.
fn stretch_end(points: [Point], leeways: [Length], limit: Length, first: Size) -> Size {
  var reached: Size = first + 1, too_far = points.size
  while reached + 1 < too_far {
    last = min(2 * reached - first, (reached + too_far) / 2)
    if can_skip(points, leeways, limit, first, last) { reached = last } else { too_far = last }
  }

  reached
}

// Whether one stretch may replace the points between `first` and `last`.
fn can_skip(points: [Point], leeways: [Length], limit: Length, first: Size, last: Size) -> Bool {
  for i in first + 1..last {
    if not is_beside(points[i], points[first], points[last], min(leeways[i], limit)) {
      return false
    }
  }

  true
}

// Whether a point is at most `leeway` to one side of a stretch, and isn't beyond either end.
fn is_beside(point: Point, start: Point, end: Point, leeway: Length) -> Bool {
  stretch_squared = distance_squared(start, end)
  across = i128(cross(start, end, point))
  stretch_squared > 0
    and 0 <= dot(start, end, point) <= stretch_squared
    and across * across <= i128(leeway * leeway) * stretch_squared
}
