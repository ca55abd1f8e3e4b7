import ./curves { distance_to_path }
import ./geometry { Coordinate }

fn path(pairs: [(Coordinate, Coordinate)]) -> List<Point> { pairs.map(((x, y)) => Point { x, y }) }

fn simplified(points: [Point], leeway: Length, min_length: Length = 0) -> List<Point> {
  Simplified(points, List.filled(points.size, leeway), min_length).points
}

test "a straight line becomes its two ends, even with no leeway" {
  (right, down) = each((478, 0), (0, -478), (300, 400))
  points = List.filled_by(each(2..70), i => Point { x: right * i, y: down * i })
  expect simplified(points, 0, path_length(points)) == [points[0], points[points.size - 1]]
}

test "a point is left out if it's just within its leeway" {
  points = path([(0, 0), (500, 10), (1000, 0)])
  expect simplified(points, 10) == path([(0, 0), (1000, 0)])
  expect simplified(points, 9) == points
  expect Simplified(points, [99, 9, 99], 0).points == points
}

test "a point that's in line with a stretch, but beyond its end, stays" {
  points = path([(0, 0), (900, 0), (each(0, 500), 0)])
  expect simplified(points, 100) == points
}

test "a line keeps the points that it needs to be long enough" {
  points = path([(0, 0), (200, 151), (400, 300), (600, 149), (800, 0)])
  expect simplified(points, 300, 800) == path([(0, 0), (800, 0)])
  expect simplified(points, 300, 801) == path([(0, 0), (400, 300), (800, 0)])
}

type Place = Int where -12 <= it <= 12
type Leeway = Int where 0 <= it <= 12
type Scribble = List<(Place, Place, Leeway)> where it.size >= 2

test "any scribble keeps its ends and its length, and passes near each point" (
  scribble: Scribble,
  spare: u8,
) {
  points = scribble.map(((x, y, _)) => Point { x, y })
  leeways = scribble.map(((_, _, leeway)) => Length(leeway))
  min_length = max(path_length(points) - spare, 0)
  saved = Simplified(points, leeways, min_length).points
  expect saved.first() == points.first() and saved.last() == points.last()
  expect saved.size >= 2 and path_length(saved) >= min_length

  var found = 0
  for i, point in points {
    if saved.get(found) == point { found += 1 }
    expect distance_to_path(point, saved) <= F64(leeways[i]) + 1e-9
  }

  expect found == saved.size
}
