// Leaves points out of a line. Each point has a leeway, which is how far from it the straight
// stretch that replaces it may pass.
import ./geometry { Length, Point, cross, distance_squared, dot, path_length, square }
import ./leeway { Survey, has_leeway }
import ./print { Print }

// `kept` says which of the traced line's points these are, and `leeways` has one for each of those.
pub data Simplified {
  points: List<Point>,
  kept: ProofOnly<List<Size>>,
  leeways: ProofOnly<List<Length>>,
}

// Whether a point is at most `leeway` to one side of a stretch, and isn't beyond either end.
pub spec fn lies_beside(point: Point, start: Point, end: Point, leeway: Int) -> Bool {
  distance_squared(start, end) > 0
    and 0 <= dot(start, end, point) <= distance_squared(start, end)
    and square(cross(start, end, point)) <= square(leeway) * distance_squared(start, end)
}

// Whether one stretch may replace the points between `first` and `last`.
pub spec fn may_join(points: [Point], leeways: [Length], first: Int, last: Int) -> Bool {
  0 <= first < last < points.size and leeways.size == points.size and every i in first + 1..last {
    lies_beside(points[i], points[first], points[last], leeways[i])
  }
}

// Whether these are some of the traced points, in order and with both ends, and each of the others
// is within its leeway of the stretch that replaces it.
pub spec fn Simplified.comes_from(self, traced: [Point]) -> Bool {
  @kept.size >= 2
    and @kept.size == @points.size
    and @leeways.size == traced.size
    and @kept[0] == 0
    and @kept[@kept.size - 1] == traced.size - 1
    and (every i, index in @kept { index < traced.size and @points[i] == traced[index] })
    and every i in 1..@kept.size { may_join(traced, @leeways, @kept[i - 1], @kept[i]) }
}

pub spec fn Simplified.stands_for(self, print: Print, line: Size, tolerance: Int) -> Bool {
  line < print.lines.size
    and @comes_from(print.lines[line].points)
    and path_length(@points) >= print.design.min_length
    and every i, point in print.lines[line].points {
      @leeways[i] <= tolerance and has_leeway(print, line, point, @leeways[i])
    }
}

pub spec fn are_simplified(print: Print, lines: [Simplified], tolerance: Int) -> Bool {
  lines.size == print.lines.size
    and every number, line in lines { line.stands_for(print, number, tolerance) }
}

// Each of the print's lines, in the same order.
pub fn simplify(print: Print, tolerance: Length) -> List<Simplified> {
  claim are_simplified(print, result, tolerance)

  first = print.lines.first() else return []
  var lines = List<Simplified>(), survey = Survey(print, first.part, tolerance)
  for number, line in print.lines {
    invariant survey.is_of(print, tolerance) and lines.size == number

    if line.part != survey.part { survey = Survey(print, line.part, tolerance) }
    lines.push(Simplified(line.points, survey.leeways(print, number), print.design.min_length))
  }

  lines
}

// A stretch is shorter than the curve that it replaces, so a line that's only just long enough has
// to follow its curves more closely.
pub fn Simplified.new(points: [Point], leeways: [Length], min_length: Length) -> Simplified {
  require points.size >= 2, leeways.size == points.size
  claim result.comes_from(points) and result.leeways == leeways
  claim path_length(result.points) >= min(min_length, path_length(points))

  var limit = leeways.max() else 0
  loop {
    kept = points_to_keep(points, leeways, limit)
    fewer = kept.map(index => points[index])
    if path_length(fewer) >= min_length {
      return Simplified { points: fewer, kept: proof_only(kept), leeways: proof_only(leeways) }
    }

    if limit == 0 {
      all = List.filled_by(points.size, index => Size(index))
      return Simplified { points, kept: proof_only(all), leeways: proof_only(leeways) }
    }

    limit /= 2
  }
}

// Returns their indexes. No leeway counts for more than `limit`.
fn points_to_keep(points: [Point], leeways: [Length], limit: Length) -> List<Size> {
  require points.size >= 2, leeways.size == points.size
  claim result.size >= 2 and result[0] == 0 and result[result.size - 1] == points.size - 1
  claim every i in 1..result.size { may_join(points, leeways, result[i - 1], result[i]) }

  var kept: List<Size> = [0], first: Size = 0
  while first < points.size - 1 {
    first = stretch_end(points, leeways, limit, first)
    kept.push(first)
  }

  kept
}

// Doubles a stretch until it's too long, and then closes in on its end. Trying one point after
// another would take the square of its length.
fn stretch_end(points: [Point], leeways: [Length], limit: Length, first: Size) -> Size {
  require first + 1 < points.size, leeways.size == points.size
  claim may_join(points, leeways, first, result)

  var reached: Size = first + 1, too_far = points.size
  while reached + 1 < too_far {
    last = min(2 * reached - first, (reached + too_far) / 2)
    if can_skip(points, leeways, limit, first, last) { reached = last } else { too_far = last }
  }

  reached
}

fn can_skip(points: [Point], leeways: [Length], limit: Length, first: Size, last: Size) -> Bool {
  require first < last < points.size, leeways.size == points.size
  claim if result { may_join(points, leeways, first, last) }

  for i in first + 1..last {
    if not is_beside(points[i], points[first], points[last], min(leeways[i], limit)) {
      return false
    }
  }

  true
}

fn is_beside(point: Point, start: Point, end: Point, leeway: Length) -> Bool {
  claim result == lies_beside(point, start, end, leeway)

  stretch_squared = distance_squared(start, end)
  across = i128(cross(start, end, point))
  stretch_squared > 0
    and 0 <= dot(start, end, point) <= stretch_squared
    and across * across <= i128(leeway * leeway) * stretch_squared
}
