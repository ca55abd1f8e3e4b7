// Helpers that measure a finished print, as someone would with a ruler.
import vectors { vec2 }
import ./geometry { Point, Vector, distance }
import ./grid { Radius }
import ./parser
import ./part { Part }
import ./plot { Plot }
import ./shape { Shape }
import ./sheet { Line, Sheet }

pub fn print_of(design: Str) -> Plot {
  Plot(parser.parse(design) catch e { panic("{e.message}") })
}

// A4 folded in half, with two pens.
pub const card = "page 210 148\nmargin 10\npen a #000\npen b #c33\n"

// `along` is how far along the ruler a line crosses it, in millimetres. `degrees` is how far from
// square it is, and is positive if the line leans toward the ruler's far end.
pub data Crossing { along: F64, degrees: F64, line: Size, pen: Size }

// A ruler that lies down the page at some x, or across it at some y, in millimetres.
pub type Ruler = upright(Int) | level(Int)

// x is the distance from the ruler, and y runs along it.
fn Ruler.measure(self, point: Point) -> Vector {
  place = point.vector() / 1000.0
  match self {
    :upright(x) => vec2(place.x - F64(x), place.y)
    :level(y) => vec2(place.y - F64(y), place.x)
  }
}

pub fn crossings(plot: Plot, ruler: Ruler) -> List<Crossing> {
  var found = List<Crossing>()
  for pen, layer in plot.layers {
    for stroke in layer.strokes {
      points = plot.print.lines[stroke.line].points
      for i in 1..points.size {
        start = ruler.measure(points[i - 1])
        end = ruler.measure(points[i])
        if (start.x < 0.0) == (end.x < 0.0) { continue }

        slope = (end.y - start.y) / (end.x - start.x)
        found.push(Crossing {
          along: start.y - slope * start.x,
          degrees: slope.atan().to_degrees(),
          line: stroke.line,
          pen,
        })
      }
    }
  }

  found.sorted_by(crossing => crossing.along)
}

// The most neighbouring lines on the ruler that share a pen. Lines that slant aren't counted, since
// the ruler may meet them one after another and not side by side, and nor are those across a shape.
pub fn widest_band(plot: Plot, ruler: Ruler, pen: Size) -> Int {
  var widest = 0, band = Set<Size>(), last = 0.0
  for crossing in crossings(plot, ruler) {
    is_in_band = crossing.pen == pen and crossing.degrees.abs() < 30.0
    if not is_in_band or crossing.along - last > 3.5 { band = Set() }
    if is_in_band { band.add(crossing.line) }  // A ring crosses twice, but is one line.
    widest = max(widest, band.size)
    last = crossing.along
  }

  widest
}

// So many lines in a row have this pen.
pub data Run { pen: Size, lines: Int }

pub fn runs_of(pens: [Size]) -> List<Run> {
  pens.chunks_by(pen => pen).map(run => Run { pen: run[0], lines: run.size })
}

// The runs that are met on the way around a circle, which is in millimetres.
pub fn runs_around(plot: Plot, x: Int, y: Int, radius: Int) -> List<Run> {
  center = Point { x: 1000 * x, y: 1000 * y }
  var found = List<(F64, Size)>()
  for pen, layer in plot.layers {
    for stroke in layer.strokes {
      points = plot.print.lines[stroke.line].points
      is_inside = points.map(point => distance(point, center) < 1000 * radius)
      for i in 1..points.size {
        offset = points[i].vector() - center.vector()
        if is_inside[i - 1] != is_inside[i] { found.push((offset.y.atan2(offset.x), pen)) }
      }
    }
  }

  pens = found.sorted_by(crossing => crossing.0).map(crossing => crossing.1)
  start = pens.find_where(pen => pen != pens[0]) else 0
  runs_of(pens[start..] + pens[..start])
}

// Whether each pen is followed by the next, all the way around in one direction or the other.
pub fn go_round_in_order(runs: [Run], pen_count: Int) -> Bool {
  steps = List.filled_by(
    runs.size,
    i => (runs[(i + 1) % runs.size].pen - runs[i].pen).floor_mod(pen_count),
  )
  steps.all(step => step == 1) or steps.all(step => step == pen_count - 1)
}

// The ends that are within 2 mm of an outline, and point within 45 degrees of straight at it.
pub fn head_on_ends(plot: Plot) -> Int {
  var count = 0
  for Line { points, .. } in plot.print.lines {
    last = points.size - 1
    if points[0] == points[last] { continue }
    for (end, before) in [(points[0], points[1]), (points[last], points[last - 1])] {
      heading = (end.vector() - before.vector()).normalize_or_zero()
      for obstacle in plot.print.design.obstacles {
        way = way_to_edges(end.vector(), obstacle)
        is_near = way.length() - F64(obstacle.rim) <= 2000.0
        if is_near and heading.dot(way.normalize_or_zero()) >= 0.707 { count += 1 }
      }
    }
  }

  count
}

fn way_to_edges(place: Vector, obstacle: Shape) -> Vector {
  ways = List.filled_by(obstacle.corners.size, edge => {
    start = obstacle.corners[edge].vector()
    span = obstacle.edge_end(edge).vector() - start
    start + span * (span.dot(place - start) / max(span.dot(span), 1.0)).clamp(0.0, 1.0) - place
  })

  ways.min_by(way => way.length()) else panic("an obstacle has a corner")
}

// Whether there's ink within 3 mm of a place, which is in millimetres.
pub fn has_ink_near(plot: Plot, x: Int, y: Int) -> Bool {
  place = Point { x: 1000 * x, y: 1000 * y }
  plot.print.lines.any(line => line.points.any(point => distance(point, place) <= 3000))
}

// Designs to draw at random. A shape is in the middle of this page, and well inside its margin.
pub const small_page = "page 120 120\nmargin 5\n"

pub type Degrees = Int where 0 <= it < 360
pub type Reach = Int where 1 <= it <= 25

pub table Rim | millimetres: Int {
  sharp       | 0
  slight      | 1
  thick       | 8
}

// A polygon's corners are on an ellipse, so it's convex.
pub type Form = circle | box | bar(Degrees) | polygon(Degrees, Degrees, Degrees, FewDegrees)
pub type FewDegrees = List<Degrees> where it.size <= 5
pub data ConvexShape { form: Form, wide: Reach, tall: Reach, rim: Rim, is_reversed: Bool }

fn place_at(angle: Degrees, wide: Int, tall: Int) -> Text {
  radians = F64(angle).to_radians()
  x = 60.0 + F64(wide) * radians.cos()
  y = 60.0 + F64(tall) * radians.sin()
  "{x.to_fixed(3)} {y.to_fixed(3)}"
}

pub fn ConvexShape.line(self) -> Text {
  rim = @rim.millimetres
  match @form {
    :circle => "circle 60 60 radius {@wide}\n"
    :box => "box {60 - @wide} {60 - @tall} {60 + @wide} {60 + @tall} rim {rim}\n"
    :bar(angle) => {
      ends = [angle, (angle + 180) % 360].map(end => place_at(end, @wide, @tall))
      "bar {ends.join(" ")} radius {rim}\n"
    }
    :polygon(first, second, third, more) => {
      var angles = (more + [first, second, third]).sorted()
      if @is_reversed { angles.reverse() }
      "polygon {angles.map(angle => place_at(angle, @wide, @tall)).join(" ")} rim {rim}\n"
    }
  }
}

// An eddy is outside the shape, in the given direction from it.
pub type Flow = drift(Degrees) | whirl(Degrees) | source(Degrees) | sink(Degrees)

pub fn Flow.line(self) -> Text {
  match self {
    :drift(angle) => "drift {angle}\n"
    :whirl(angle) => "whirl {place_at(angle, 50, 50)} radius 20\n"
    :source(angle) => "source {place_at(angle, 50, 50)} radius 20\n"
    :sink(angle) => "sink {place_at(angle, 50, 50)} radius 20\n"
  }
}

pub table Pull | amount: F64 {
  ringed       | 0.0
  slight       | 0.01
  outward      | -0.04
  spiral       | 0.1
}

pub type Quarters = Int where 1 <= it <= 4
pub type Millimetres = Int where 1 <= it <= 3
pub data Whirl { offset: Reach, radius: Reach, pull: Pull }

// A small page with a whirl on each side, for lines that come back past themselves: spirals, and
// rings with a waist.
pub data Pool {
  spacing: Millimetres,
  gap: Quarters,  // Of the spacing.
  left: Whirl,
  right: Whirl,
  has_grain: Bool,
  has_box: Bool,
  seed: u8,
}

pub fn Pool.design(self) -> Text {
  var design = "page 70 50\nmargin 1\nmin-length 0\nseed {@seed}\n"
  design.add("spacing {@spacing}\ngap {F64(@spacing * @gap) / 4.0}\n")
  design.add("whirl {35 - @left.offset} 26 radius {@left.radius} pull {@left.pull.amount}\n")
  design.add("whirl {35 + @right.offset} 25 radius {@right.radius} pull {@right.pull.amount}\n")
  if @has_grain { design.add("grain 12 strength 0.2\n") }
  if @has_box { design.add("box 30 3 40 12\n") }
  design
}

// One part's lines, back on a sheet that has its rules.
pub fn sheet_of(plot: Plot, part: Part) -> Sheet {
  var sheet = Sheet(plot.print.design.rules(part))
  for line in plot.print.lines {
    if line.part == part { expect sheet.add(line) }
  }

  sheet
}

// The places where a line could go, but there's no ink within `reach` micrometres. They're looked
// for every millimetre, leaving out a border of 2 mm inside the margin.
pub fn bare_places(plot: Plot, reach: Radius, part: Part = :ground) -> List<Point> {
  sheet = sheet_of(plot, part)
  area = sheet.rules.area
  var places = List<Point>()
  for x in area.top_left.x + 2000..=area.bottom_right.x - 2000 by 1000 {
    for y in area.top_left.y + 2000..=area.bottom_right.y - 2000 by 1000 {
      if sheet.has_room(Point { x, y }, reach) { places.push(Point { x, y }) }
    }
  }

  places
}
