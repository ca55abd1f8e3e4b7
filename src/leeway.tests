import ./geometry { distance }
import ./trial_designs { Pool, print_of }

fn leeways_in(print: Print, line: Size, tolerance: Length) -> List<Length> {
  Survey(print, print.lines[line].part, tolerance).leeways(print, line)
}

// The leeway of the point that's nearest to a place, which is in millimetres.
fn leeway_at(design: Str, x: Int, y: Int, tolerance: Length = 1000) -> Int {
  print = print_of(design).print
  place = Point { x: 1000 * x, y: 1000 * y }
  line = print.lines.find_min_by(
    line => line.points.map(point => distance(point, place)).min() else 0
  ) else panic("there's a line")
  index = print.lines[line].points.find_min_by(point => distance(point, place))
    else panic("it has a point")
  leeways_in(print, line, tolerance)[index]
}

// Its rows are at y = 20 mm, and every 2 mm from there.
const ruled = "page 40 40\nmargin 1\nspacing 2\ndrift 0\n"

test "a leeway is at most the tolerance, and a quarter of the spacing" {
  expect leeway_at("{ruled}gap 0.8", 20, 20, tolerance: 30) == 30
  expect leeway_at("{ruled}gap 0.8", 20, 20) == 500
}

test "neighbours share the room that's spare" {
  // Their points need to be 1.542 mm apart.
  expect leeway_at("{ruled}gap 1.5", 20, 20) == 229
}

test "a line along a seam has no more leeway than the seam leaves" {
  // Its points need to be 0.472 mm from the seam.
  inlay = each("inlay box 0 20.6 40 40", "inlay box 0 3.4 40 20.6")
  expect 64 <= leeway_at("{ruled}gap 0.8\n{inlay}", 20, 20) <= 128
}

test "a ring has its full leeway where it closes" {
  print = print_of("page 20 20\nmargin 1\nwhirl 10 10 radius 5").print
  expect print.lines.count(line => line.points.first() == line.points.last()) >= 5
  for index, line in print.lines {
    if line.points.first() == line.points.last() {
      expect leeways_in(print, index, 10).all(leeway => leeway == 10)
    }
  }
}

test "the turns of a spiral share the room between them" {
  print = print_of("page 30 30\nmargin 1\nspacing 2\ngap 1\nwhirl 15 15 radius 5 pull 0.02").print
  line = print.lines.find_max_by(line => line.points.size) else panic("there's a line")
  for index in 0..print.lines[line].points.size by 20 {
    expect_room_for_leeways(print, line, index)
  }
}

// Compares a point with every other, apart from those that are just before or after it.
fn expect_room_for_leeways(print: Print, line: Size, index: Size) {
  rules = print.design.rules(print.lines[line].part)
  points = print.lines[line].points
  (point, leeway) = (points[index], leeways_in(print, line, 1000)[index])
  if leeway == 0 { return }

  for number, other in print.lines {
    for at, near in other.points {
      steps = min((at - index).abs(), points.size - 1 - (at - index).abs())
      if number != line or steps > tracer.neck(rules) {
        expect distance(point, near) >= rules.clearance() + 2 * leeway
      }
    }
  }

  for (x, y) in [(leeway, 0), (0, leeway), (-leeway, 0), (0, -leeway)] {
    moved = Point { x: point.x + x, y: point.y + y }
    expect rules.allow_point(moved) or not rules.area.has(moved)
  }
}

test "any point has room for its leeway" (pool: Pool, pick: u16) {
  print = print_of(pool.design()).print
  for number, line in print.lines {
    expect_room_for_leeways(print, number, pick % line.points.size)
  }
}
