import vectors { vec2 }
import ./design { Inlay }
import ./geometry { Point, distance }
import ./obstacle { Obstacle }
import ./prints { bare_places, print_of }

const middle = Point { x: 30_000, y: 20_000 }

const with_disc = Design {
  width: 60_000,
  height: 40_000,
  margin: 5000,
  spacing: 2000,
  gap: 1000,
  min_length: 0,
  drift: vec2(1.0, 0.0),
  inlays: [Inlay { shape: Obstacle { corners: [middle], rim: 10_000 } }],
}

test "lines run straight up to an inlay's edge, and stop on both sides of it" {
  lines = Print(with_disc).lines
  expect lines.count(line => line.part == 1) == 9
  for line in lines {
    expect line.points.all(point => point.y == line.points[0].y)
    for end in [line.points[0], line.points[line.points.size - 1]] {
      depth = 10_000 - distance(end, middle)
      is_at_margin = end.x < 5500 or end.x > 54_500
      expect is_at_margin or 500 <= (if line.part == 1 { depth } else { -depth }) <= 1100
    }
  }
}

test "a bare ground gets no line, and leaves the inlay's as they were" {
  expect Print(Design { ..with_disc, is_ground_bare: true }).lines
    == Print(with_disc).lines.filter(line => line.part == 1)
}

test "a round print is a disc of lines" {
  plot = print_of("""
    page 150 150
    margin 10
    ground bare
    drift 0
    grain 80 strength 0.15
    whirl 65 70 radius 15
    inlay circle 75 75 radius 60
    """)
  center = Point { x: 75_000, y: 75_000 }
  expect plot.print.lines.all(line => line.points.all(point => distance(point, center) < 59_650))
  expect bare_places(plot, 2100, part: 1) == []
}
