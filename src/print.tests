// How a print is divided into parts. bands.tests has the pens' turns in them.
import vectors { vec2 }
import ./geometry { Area, Point, distance }
import ./measures { bare_places, crossings, head_on_ends }
import ./plot { Plot }
import ./region { Region }
import ./shape { Shape }
import ./shape_list { ShapeList }
import ./trial_designs { print_of }

const middle = Point { x: 30_000, y: 20_000 }

const with_disc = Design {
  width: 60_000,
  height: 40_000,
  margin: 5000,
  spacing: 2000,
  gap: 1000,
  min_length: 0,
  drift: vec2(1.0, 0.0),
  inlays: [Inlay { shape: Shape([middle], rim: 10_000), line_number: 1 }],
}

test "lines run straight up to an inlay's edge, and stop on both sides of it" {
  lines = Print(with_disc).lines
  expect lines.count(line => line.part == :inlay(0)) == 9
  for line in lines {
    expect line.points.all(point => point.y == line.points[0].y)
    for end in [line.points[0], line.points[line.points.size - 1]] {
      depth = 10_000 - distance(end, middle)
      is_at_margin = end.x < 5500 or end.x > 54_500
      expect is_at_margin or 500 <= (if line.part == :inlay(0) { depth } else { -depth }) <= 1100
    }
  }
}

test "a bare ground gets no line, and leaves the inlay's as they were" {
  expect Print(Design { ..with_disc, is_ground_bare: true }).lines
    == Print(with_disc).lines.filter(line => line.part == :inlay(0))
}

test "a round print is a disc of lines" {
  plot = print_of("""
    page 150 150
    margin 10
    ground bare
    drift 0
    grain 80 strength 0.15
    whirl 65 70 radius 15
    inlay circle 75 75 radius 60
    """)
  center = Point { x: 75_000, y: 75_000 }
  expect plot.print.lines.all(line => line.points.all(point => distance(point, center) < 59_650))
  expect bare_places(plot, 2100, part: :inlay(0)) == []
}

test "each part is ruled at its own spacing" {
  spacing = each(1, 5)
  plot = print_of("page 90 60\nspacing 2\ngap 0.5\ndrift 0\ninlay box 45 0 90 60 spacing {spacing}")
  for (x, expected) in [(30, 2), (60, spacing)] {
    lines = crossings(plot, :upright(x))
    expect lines.size >= 30 / expected
    for i in 1..lines.size { expect lines[i].along - lines[i - 1].along == F64(expected) }
  }
}

// The least distance between the points of two lines, on a page where the flow gathers.
fn closest_approach(inlay: Str) -> Int {
  lines = print_of("page 60 60\nspacing 3\ngap 0.3\nsink 30 30 radius 9\n{inlay}").print.lines
  var least = Int.max_value()
  for i, line in lines {
    for point in lines[..i].flat_map(earlier => copy earlier.points) {
      for other in line.points { least = min(least, distance(point, other)) }
    }
  }

  least
}

test "only an inlay that gives a spacing keeps its lines half of that apart" {
  expect closest_approach("inlay box 0 0 60 60 spacing 3") >= 1500
  expect 300 <= closest_approach("inlay box 0 0 60 60") < 1000
}

test "an inlay's own drift goes around an obstacle" {
  plot = print_of("""
    page 210 148
    margin 10
    bar 90 74 120 74 radius 5
    ground bare
    inlay box 50 24 160 124 rim 5 spacing 3 drift 90
    """)
  inside = Area {
    top_left: Point { x: 45_350, y: 19_350 },
    bottom_right: Point { x: 164_650, y: 128_650 },
  }

  expect plot.print.lines.all(line => line.points.all(point => inside.has(point)))
  expect bare_places(plot, 4500, part: :inlay(0)) == [] and head_on_ends(plot) <= 6

  // The lines part above the bar, and crowd past its ends.
  above = crossings(plot, :level(62))
  expect above.filter(line => 85.0 < line.along < 100.0).all(line => line.degrees < -10.0)
  expect above.filter(line => 110.0 < line.along < 125.0).all(line => line.degrees > 10.0)
  beside = crossings(plot, :level(74))
  for i in 1..beside.size { expect beside[i].along - beside[i - 1].along >= 1.5 }
}

test "a whirl and the grain act in an inlay as they do on a whole page" {
  design = "page 80 80\ngrain 40\nwhirl 30 30 radius 10\n"
  expect print_of("{design}drift 0 strength 2\ninlay box 0 0 80 80 drift 70").print.lines[0].points
    == print_of("{design}drift 70 strength 2").print.lines[0].points
}

fn drawn_by(plot: Plot, pen: Size) -> List<List<Point>> {
  plot.layers[pen].strokes.map(stroke => plot.points_of(stroke))
}

fn is_level(line: [Point]) -> Bool { line.all(point => point.y == line[0].y) }
fn is_upright(line: [Point]) -> Bool { line.all(point => point.x == line[0].x) }

test "an inlay has its own pen, drift and spacing" {
  plot = print_of("""
    page 210 148
    margin 10
    drift 0
    pen oak #c08a45
    pen ebony #221a14 band 0
    inlay box 70 44 140 104 pen ebony drift 90 spacing 1
    """)
  box = Area {
    top_left: Point { x: 70_000, y: 44_000 },
    bottom_right: Point { x: 140_000, y: 104_000 },
  }

  (oak, ebony) = (drawn_by(plot, 0), drawn_by(plot, 1))
  expect ebony.all(line => is_upright(line) and line.all(point => box.has(point)))
  expect ebony.map(line => Int(line[0].x)).sorted() == List.filled_by(69, i => 71_000 + 1000 * i)
  expect oak.size > 91 and oak.all(line => is_level(line) and not line.any(point => box.has(point)))
}

test "a later inlay covers an earlier one, and a dye wins over an inlay's pen" {
  plot = print_of("""
    page 210 148
    margin 10
    drift 0
    pen grey #999
    pen blue #17324d band 0
    pen red #c33 band 0
    pen gold #d3a968 band 0
    dye 90 74 radius 5 pen gold
    inlay circle 85 74 radius 40 pen blue
    inlay circle 130 74 drift 90 radius 40 pen red
    """)
  (first, second, dye) = (
    Point { x: 85_000, y: 74_000 },
    Point { x: 130_000, y: 74_000 },
    Point { x: 90_000, y: 74_000 },
  )
  for pen in 0..4 {
    expect drawn_by(plot, pen).size > 5
    for line in drawn_by(plot, pen) {
      part_pen = if distance(line[0], second) < 40_000 {
        2
      } else if distance(line[0], first) < 40_000 {
        1
      } else {
        0
      }

      expect pen == if line.any(point => distance(point, dye) <= 5000) { 3 } else { part_pen }
      expect if part_pen == 2 { is_upright(line) } else { is_level(line) }

      // No line stops at the outline that's hidden.
      if part_pen == 2 {
        expect [line[0], line[line.size - 1]].all(end => 39_000 < distance(end, second) < 39_650)
      }
    }
  }
}

type ShiftInTenths = Int where 0 <= it < 40

// The lattice of seeds is 4 mm apart, and each strip only has 0.3 mm in which a line may run.
test "a part that's much narrower than its spacing still gets its line" (shift: ShiftInTenths) {
  top = 30.0 + F64(shift) / 10.0
  (inlays, part) = each(
    ("inlay box 0 0 90 {top}\ninlay box 0 {top + 1.2} 90 90", Part.ground),
    ("inlay box 0 {top} 90 90\ninlay box 0 {top + 1.2} 90 90", Part.inlay(0)),
    ("inlay polygon 0 {top} 90 {top} 90 90 89 {top + 1.2} 0 {top + 1.2}", Part.inlay(0)),
  )

  lines = print_of("page 90 90\nspacing 4\ngap 0.7\ndrift 0\n{inlays}").print.lines
  expect lines.count(line => line.part == part) == 1
}

type Corner = Int where 0 <= it <= 8
type BarRadius = Int where 0 <= it <= 2

test "a part has the same paper without the later inlays that are apart from it" (
  bars: List<(Corner, Corner, Corner, Corner, BarRadius)>,
) {
  inlays = bars.first_items(4).map(((x, y, u, v, rim)) => Inlay {
    shape: Shape([Point { x: 3 * x, y: 3 * y }, Point { x: 3 * u, y: 3 * v }], 3 * rim),
    line_number: 1,
  })

  for index, inlay in inlays {
    region = Design { ..with_disc, inlays }.rules(:inlay(index)).region
    whole = Region {
      inlay: inlay.shape,
      overlays: ShapeList(inlays[index + 1..].map(later => later.shape)),
    }

    for x in -6..=30 {
      for y in -6..=30 {
        expect region.surrounds(Point { x, y }, 1) == whole.surrounds(Point { x, y }, 1)
      }
    }
  }
}
