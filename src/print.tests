import vectors { vec2 }
import ./design { Inlay }
import ./geometry { Area, Point, distance }
import ./obstacle { Obstacle }
import ./prints { bare_places, crossings, head_on_ends, print_of }

const middle = Point { x: 30_000, y: 20_000 }

const with_disc = Design {
  width: 60_000,
  height: 40_000,
  margin: 5000,
  spacing: 2000,
  gap: 1000,
  min_length: 0,
  drift: vec2(1.0, 0.0),
  inlays: [Inlay { shape: Obstacle { corners: [middle], rim: 10_000 }, line_number: 1 }],
}

test "lines run straight up to an inlay's edge, and stop on both sides of it" {
  lines = Print(with_disc).lines
  expect lines.count(line => line.part == 1) == 9
  for line in lines {
    expect line.points.all(point => point.y == line.points[0].y)
    for end in [line.points[0], line.points[line.points.size - 1]] {
      depth = 10_000 - distance(end, middle)
      is_at_margin = end.x < 5500 or end.x > 54_500
      expect is_at_margin or 500 <= (if line.part == 1 { depth } else { -depth }) <= 1100
    }
  }
}

test "a bare ground gets no line, and leaves the inlay's as they were" {
  expect Print(Design { ..with_disc, is_ground_bare: true }).lines
    == Print(with_disc).lines.filter(line => line.part == 1)
}

test "a round print is a disc of lines" {
  plot = print_of("""
    page 150 150
    margin 10
    ground bare
    drift 0
    grain 80 strength 0.15
    whirl 65 70 radius 15
    inlay circle 75 75 radius 60
    """)
  center = Point { x: 75_000, y: 75_000 }
  expect plot.print.lines.all(line => line.points.all(point => distance(point, center) < 59_650))
  expect bare_places(plot, 2100, part: 1) == []
}

test "each part is ruled at its own spacing" {
  spacing = each(1, 5)
  plot = print_of("page 90 60\nspacing 2\ngap 0.5\ndrift 0\ninlay box 45 0 90 60 spacing {spacing}")
  for (x, expected) in [(30, 2), (60, spacing)] {
    lines = crossings(plot, :upright(x))
    expect lines.size >= 30 / expected
    for i in 1..lines.size { expect lines[i].along - lines[i - 1].along == F64(expected) }
  }
}

// The least distance between the points of two lines, on a page where the flow gathers.
fn closest_approach(inlay: Str) -> Int {
  lines = print_of("page 60 60\nspacing 3\ngap 0.3\nsink 30 30 radius 9\n{inlay}").print.lines
  var least = Int.max_value()
  for i, line in lines {
    for point in lines[..i].flat_map(earlier => copy earlier.points) {
      for other in line.points { least = min(least, distance(point, other)) }
    }
  }

  least
}

test "only an inlay that gives a spacing keeps its lines half of that apart" {
  expect closest_approach("inlay box 0 0 60 60 spacing 3") >= 1500
  expect 300 <= closest_approach("inlay box 0 0 60 60") < 1000
}

test "an inlay's own drift goes around an obstacle" {
  plot = print_of("""
    page 210 148
    margin 10
    bar 90 74 120 74 radius 5
    ground bare
    inlay box 50 24 160 124 rim 5 spacing 3 drift 90
    """)
  inside = Area {
    top_left: Point { x: 45_350, y: 19_350 },
    bottom_right: Point { x: 164_650, y: 128_650 },
  }

  expect plot.print.lines.all(line => line.points.all(point => inside.has(point)))
  expect bare_places(plot, 4500, part: 1) == [] and head_on_ends(plot) <= 6

  // The lines part above the bar, and crowd past its ends.
  above = crossings(plot, :level(62))
  expect above.filter(line => 85.0 < line.along < 100.0).all(line => line.degrees < -10.0)
  expect above.filter(line => 110.0 < line.along < 125.0).all(line => line.degrees > 10.0)
  beside = crossings(plot, :level(74))
  for i in 1..beside.size { expect beside[i].along - beside[i - 1].along >= 1.5 }
}

test "a whirl and the grain act in an inlay as they do on a whole page" {
  design = "page 80 80\ngrain 40\nwhirl 30 30 radius 10\n"
  expect print_of("{design}drift 0 strength 2\ninlay box 0 0 80 80 drift 70").print.lines[0].points
    == print_of("{design}drift 70 strength 2").print.lines[0].points
}
