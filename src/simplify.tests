import ./curves { distance_to_path, length_in_metres }
import ./geometry { Coordinate }
import ./plot { Plot }
import ./trial_designs { Pool, print_of }

fn path(pairs: [(Coordinate, Coordinate)]) -> List<Point> { pairs.map(((x, y)) => Point { x, y }) }

fn simplified(points: [Point], leeway: Length, min_length: Length = 0) -> List<Point> {
  Simplified(points, List.filled(points.size, leeway), min_length).points
}

test "a straight line becomes its two ends, even with no leeway" {
  (right, down) = each((478, 0), (0, -478), (300, 400))
  points = List.filled_by(each(2..70), i => Point { x: right * i, y: down * i })
  expect simplified(points, 0, path_length(points)) == [points[0], points[points.size - 1]]
}

test "a point is left out if it's just within its leeway" {
  points = path([(0, 0), (500, 10), (1000, 0)])
  expect simplified(points, 10) == path([(0, 0), (1000, 0)])
  expect simplified(points, 9) == points
  expect Simplified(points, [99, 9, 99], 0).points == points
}

test "a point that's in line with a stretch, but beyond its end, stays" {
  points = path([(0, 0), (900, 0), (each(0, 500), 0)])
  expect simplified(points, 100) == points
}

test "a line keeps the points that it needs to be long enough" {
  points = path([(0, 0), (200, 151), (400, 300), (600, 149), (800, 0)])
  expect simplified(points, 300, 800) == path([(0, 0), (800, 0)])
  expect simplified(points, 300, 801) == path([(0, 0), (400, 300), (800, 0)])
}

type Place = Int where -12 <= it <= 12
type Leeway = Int where 0 <= it <= 12
type Scribble = List<(Place, Place, Leeway)> where it.size >= 2

test "any scribble keeps its ends and its length, and passes near each point" (
  scribble: Scribble,
  spare: u8,
) {
  points = scribble.map(((x, y, _)) => Point { x, y })
  leeways = scribble.map(((_, _, leeway)) => Length(leeway))
  min_length = max(path_length(points) - spare, 0)
  saved = Simplified(points, leeways, min_length).points
  expect saved.first() == points.first() and saved.last() == points.last()
  expect saved.size >= 2 and path_length(saved) >= min_length

  var found = 0
  for i, point in points {
    if saved.get(found) == point { found += 1 }
    expect distance_to_path(point, saved) <= F64(leeways[i]) + 1e-9
  }

  expect found == saved.size
}

fn drawn(plot: Plot) -> List<List<Point>> {
  plot.layers.flat_map(layer => layer.strokes.map(stroke => plot.points_of(stroke)))
}

fn expect_only_left_out(traced: [Point], saved: [Point], micrometres: F64) {
  var found = 1
  for point in traced[1..traced.size - 1] {
    if found < saved.size - 1 and point == saved[found] {
      found += 1
    } else {
      expect distance_to_path(point, saved[found - 1..found + 1]) <= micrometres + 1e-9
    }
  }

  expect found == saved.size - 1
}

// Returns the lines that are drawn.
fn expect_same_print(design: Str, tolerance: F64) -> List<List<Point>> {
  (whole, light) = (print_of(design), print_of("{design}simplify {tolerance}"))
  expect light.layers == whole.layers and light.warnings() == whole.warnings()

  (traced, saved) = (drawn(whole), drawn(light))
  for i, line in saved {
    expect line.first() == traced[i].first() and line.last() == traced[i].last()
    expect_only_left_out(traced[i], line, 1000.0 * tolerance)
    if line.first() == line.last() { expect line.size >= 4 }
  }

  saved
}

test "a whirl has the same 117 lines, in at most 6,000 points" {
  lines = expect_same_print("page 150 150\nmargin 10\nwhirl 75 75 radius 30\n", 0.05)
  expect lines.size == 117 and lines.sum(line => line.size) <= 6000
}

test "a grain in two pens has the same 73 lines, in at most 3,000 points" {
  lines = expect_same_print(
    "page 210 148\nmargin 10\nspacing 2\ngap 0.5\nmin-length 0\ndrift 0\ngrain 60 strength 0.15\npen oak #c08a45 band 3\npen walnut #5b3a1e\n",
    0.05,
  )
  expect lines.size == 73 and lines.sum(line => line.size) <= 3000
}

test "it's the same print between any two whirls" (pool: Pool) {
  _ = expect_same_print(pool.design(), each(0.002, 1.0))
}

test "a ring that's much smaller than the tolerance is still a ring" {
  lines =
    expect_same_print("page 3 3\nmargin 0\nspacing 0.2\ngap 0.025\nwhirl 1.5 1.5 radius 1\n", 1.0)
  expect lines.count(line => line.first() == line.last()) >= 5
}

test "level and upright lines are just their ends, however little room they have" {
  design = "page 30 30\nmargin 1\nspacing 1\ngap 1\ndrift {each(0, 90, 180, 270)}\n"
  lines = expect_same_print("{design}inlay box 10 10 20 20\n", each(0.001, 1.0))
  expect lines.all(line => line.size == 2)
}

test "a pen's ink is that of its lines as they're saved" {
  design = "page 150 150\nmargin 10\nwhirl 75 75 radius 30\n"
  (whole, light) = (print_of(design), print_of("{design}simplify 1"))
  ink = drawn(light).sum(line => length_in_metres(line)).to_fixed(2)
  expect light.summary(light.layers[0]).contains(", {ink} m drawn, ")
  expect not whole.summary(whole.layers[0]).contains(", {ink} m drawn, ")
}
