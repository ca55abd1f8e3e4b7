// Helpers that measure a finished print, as someone would with a ruler.
import vectors { vec2 }
import ./curves { way_to_step }
import ./geometry { Point, Vector, distance }
import ./grid { Radius }
import ./part { Part }
import ./plot { Plot }
import ./shape { Shape }
import ./sheet { Line, Sheet }

// `along` is how far along the ruler a line crosses it, in millimetres. `degrees` is how far from
// square it is, and is positive if the line leans toward the ruler's far end.
pub data Crossing { along: F64, degrees: F64, line: Size, pen: Size }

// A ruler that lies down the page at some x, or across it at some y, in millimetres.
pub type Ruler = upright(Int) | level(Int)

// x is the distance from the ruler, and y runs along it.
fn Ruler.measure(self, point: Point) -> Vector {
  place = point.vector() / 1000.0
  match self {
    :upright(x) => vec2(place.x - F64(x), place.y)
    :level(y) => vec2(place.y - F64(y), place.x)
  }
}

// `pens` has each line's pen.
pub fn Ruler.crossings(self, lines: [Line], pens: [Size]) -> List<Crossing> {
  var found = List<Crossing>()
  for line, Line { points, .. } in lines {
    for i in 1..points.size {
      start = @measure(points[i - 1])
      end = @measure(points[i])
      if (start.x < 0.0) == (end.x < 0.0) { continue }

      slope = (end.y - start.y) / (end.x - start.x)
      found.push(Crossing {
        along: start.y - slope * start.x,
        degrees: slope.atan().to_degrees(),
        line,
        pen: pens[line],
      })
    }
  }

  found.sorted_by(crossing => crossing.along)
}

pub fn crossings(plot: Plot, ruler: Ruler) -> List<Crossing> {
  ruler.crossings(plot.print.lines, pens_of(plot))
}

// The pen whose layer has each line.
fn pens_of(plot: Plot) -> List<Size> {
  var pens: List<Size?> = List.filled(plot.print.lines.size, none)
  for pen, layer in plot.layers {
    for stroke in layer.strokes { pens[stroke.line] = pen }
  }

  pens.map(pen => pen else panic("every line is drawn"))
}

// A band, where something cuts across it. Its width is how many separate lines it has there, so a
// ring or a spiral that's met again only counts once.
pub data Run { pen: Size, width: Int }

// Each pair is a line that's met, and its pen.
fn runs_of(met: [(Size, Size)]) -> List<Run> {
  met
    .chunks_by(((_, pen)) => pen)
    .map(run => Run { pen: run[0].1, width: Set.of(run.map(((line, _)) => line)).size })
}

pub fn widest(runs: [Run]) -> Int { runs.map(run => run.width).max() else 0 }

// A run goes on at any slant, and across any space.
pub fn runs_along(crossings: [Crossing]) -> List<Run> {
  runs_of(crossings.map(crossing => (crossing.line, crossing.pen)))
}

// Here a run ends at a space, such as a shape leaves. It also ends at a line that slants, since the
// ruler may meet those one after another and not side by side.
pub fn runs_side_by_side(crossings: [Crossing]) -> List<Run> {
  var runs = List<Run>()
  for square in crossings.split_where(crossing => crossing.degrees.abs() >= 30.0) {
    var start: Size = 0
    for end in 1..=square.size {
      if end < square.size and square[end].along - square[end - 1].along <= 3.5 { continue }

      runs.append(runs_along(square[start..end]))
      start = end
    }
  }

  runs
}

// Whether no line is met twice, so that the runs' widths count every crossing.
pub fn are_separate_lines(crossings: [Crossing]) -> Bool {
  Set.of(crossings.map(crossing => crossing.line)).size == crossings.size
}

// The runs on the way around a circle, which is in millimetres. No line may cross it twice.
pub fn runs_around(plot: Plot, x: Int, y: Int, radius: Int) -> List<Run> {
  center = Point { x: 1000 * x, y: 1000 * y }
  var found = List<(F64, Size)>()
  for line, Line { points, .. } in plot.print.lines {
    is_inside = points.map(point => distance(point, center) < 1000 * radius)
    for i in 1..points.size {
      offset = points[i].vector() - center.vector()
      if is_inside[i - 1] != is_inside[i] { found.push((offset.y.atan2(offset.x), line)) }
    }
  }

  pens = pens_of(plot)
  met = found.sorted_by(((angle, _)) => angle).map(((_, line)) => (line, pens[line]))
  expect Set.of(met).size == met.size

  start = met.find_where(((_, pen)) => pen != met[0].1) else 0
  runs_of(met[start..] + met[..start])
}

// Whether each pen is followed by the next, all the way around in one direction or the other.
pub fn go_round_in_order(runs: [Run], pen_count: Int) -> Bool {
  steps = List.filled_by(
    runs.size,
    i => (runs[(i + 1) % runs.size].pen - runs[i].pen).floor_mod(pen_count),
  )
  steps.all(step => step == 1) or steps.all(step => step == pen_count - 1)
}

// The ends that are within 2 mm of an outline, and point within 45 degrees of straight at it.
pub fn head_on_ends(plot: Plot) -> Int {
  var count = 0
  for Line { points, .. } in plot.print.lines {
    last = points.size - 1
    if points[0] == points[last] { continue }
    for (end, before) in [(points[0], points[1]), (points[last], points[last - 1])] {
      heading = (end.vector() - before.vector()).normalize_or_zero()
      for obstacle in plot.print.design.obstacles {
        way = way_to_edges(end.vector(), obstacle)
        is_near = way.length() - F64(obstacle.rim) <= 2000.0
        if is_near and heading.dot(way.normalize_or_zero()) >= 0.707 { count += 1 }
      }
    }
  }

  count
}

fn way_to_edges(place: Vector, obstacle: Shape) -> Vector {
  ways = List.filled_by(
    obstacle.corners.size,
    edge => way_to_step(place, obstacle.corners[edge].vector(), obstacle.edge_end(edge).vector()),
  )

  ways.min_by(way => way.length()) else panic("an obstacle has a corner")
}

// Whether there's ink within 3 mm of a place, which is in millimetres.
pub fn has_ink_near(plot: Plot, x: Int, y: Int) -> Bool {
  place = Point { x: 1000 * x, y: 1000 * y }
  plot.print.lines.any(line => line.points.any(point => distance(point, place) <= 3000))
}

// One part's lines, back on a sheet that has its rules.
pub fn sheet_of(plot: Plot, part: Part) -> Sheet {
  var sheet = Sheet(plot.print.design.rules(part))
  for line in plot.print.lines {
    if line.part == part { expect sheet.add(line) }
  }

  sheet
}

// The places where a line could go, but there's no ink within `reach` micrometres. They're looked
// for every millimetre, leaving out a border of 2 mm inside the margin.
pub fn bare_places(plot: Plot, reach: Radius, part: Part = :ground) -> List<Point> {
  sheet = sheet_of(plot, part)
  area = sheet.rules.area
  var places = List<Point>()
  for x in area.top_left.x + 2000..=area.bottom_right.x - 2000 by 1000 {
    for y in area.top_left.y + 2000..=area.bottom_right.y - 2000 by 1000 {
      if sheet.has_room(Point { x, y }, reach) { places.push(Point { x, y }) }
    }
  }

  places
}
