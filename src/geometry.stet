// Exact geometry. Lengths are whole micrometres, which is also what the SVG holds, so a rule that
// holds here isn't spoiled by rounding on the way out. x runs to the right, and y down the page.
import vectors { Vec2, vec2 }

// Ten metres is beyond any plotter, and keeps the square of a distance inside an Int.
pub const max_length = 10_000_000

pub type Coordinate = Int where -max_length <= it <= max_length
pub type Length = Int where 0 <= it <= max_length
pub data Point { x: Coordinate, y: Coordinate }

// Tracing needs no exactness, so it works in floats, which are micrometres too.
pub type Vector = Vec2<F64>

pub fn Point.vector(self) -> Vector { vec2(F64(@x), F64(@y)) }

pub fn mirror(vector: Vector) -> Vector { vec2(vector.x, -vector.y) }

// Returns none for a place that's too far away to be on any page.
pub fn Point.nearest(place: Vector) -> Point? {
  x = try place.x.round().to_int(-max_length, max_length)
  y = try place.y.round().to_int(-max_length, max_length)
  Point { x, y }
}

// A rectangle that includes its edges.
pub data Area { top_left: Point, bottom_right: Point }

pub fn Area.has(self, point: Point) -> Bool {
  @top_left.x <= point.x <= @bottom_right.x and @top_left.y <= point.y <= @bottom_right.y
}

pub fn Area.is_empty(self) -> Bool { not @has(@top_left) }

pub fn Area.grown_to(self, point: Point) -> Area {
  Area {
    top_left: Point { x: min(@top_left.x, point.x), y: min(@top_left.y, point.y) },
    bottom_right: Point { x: max(@bottom_right.x, point.x), y: max(@bottom_right.y, point.y) },
  }
}

// How far a point is beyond the side that it's furthest beyond. It's positive just if it's outside.
pub fn Area.distance_beyond(self, point: Point) -> Int {
  @distance_to(Area { top_left: point, bottom_right: point })
}

// The width of the widest level or upright strip between two areas, if there's one.
pub fn Area.distance_to(self, other: Area) -> Int {
  max(
    max(@top_left.x - other.bottom_right.x, other.top_left.x - @bottom_right.x),
    max(@top_left.y - other.bottom_right.y, other.top_left.y - @bottom_right.y),
  )
}

pub fn Area.middle(self) -> Point {
  Point { x: (@top_left.x + @bottom_right.x) / 2, y: (@top_left.y + @bottom_right.y) / 2 }
}

pub fn distance_squared(a: Point, b: Point) -> Int {
  claim result == square(a.x - b.x) + square(a.y - b.y)

  (a.x - b.x) * (a.x - b.x) + (a.y - b.y) * (a.y - b.y)
}

// For figures that are reported. A sum of `distance`s would lose up to a micrometre for each.
pub fn unrounded_distance(a: Point, b: Point) -> F64 { F64(distance_squared(a, b)).sqrt() }

// Rounds down, so a path is never shorter than `path_length` says.
pub fn distance(a: Point, b: Point) -> Int {
  claim square(result) <= distance_squared(a, b) < square(result + 1)

  distance_squared(a, b).isqrt()
}

pub fn path_length(points: [Point]) -> Int {
  claim result == range_list(1, points.size).sum(i => distance(points[i - 1], points[i]))

  var length = 0
  for i in 1..points.size { length += distance(points[i - 1], points[i]) }
  length
}

// Whether all of the edge from `start` to `end` is at least the root of `limit_squared` from
// `point`.
pub fn is_clear_of_edge(point: Point, start: Point, end: Point, limit_squared: Int) -> Bool {
  if distance_squared(point, start) < limit_squared { return false }
  if distance_squared(point, end) < limit_squared { return false }

  edge_squared = distance_squared(start, end)
  along = dot(start, end, point)
  if along <= 0 or along >= edge_squared { return true }  // An end is the nearest part.

  across = i128(cross(start, end, point))
  across * across >= i128(limit_squared) * edge_squared
}

// These multiply the vectors from `origin` to `a` and to `b`.
pub fn dot(origin: Point, a: Point, b: Point) -> Int {
  (a.x - origin.x) * (b.x - origin.x) + (a.y - origin.y) * (b.y - origin.y)
}

pub fn cross(origin: Point, a: Point, b: Point) -> Int {
  (a.x - origin.x) * (b.y - origin.y) - (a.y - origin.y) * (b.x - origin.x)
}

pub spec fn square(n: Int) -> Int { n * n }
