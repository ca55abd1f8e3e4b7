import ./geometry { distance }

// The points are packed closely, so that most searches have a near miss.
type Small = Int where -20 <= it <= 20
type Span = Int where 1 <= it <= 15

test "a search agrees with trying every point" (
  places: List<(Small, Small)>,
  x: Small,
  y: Small,
  cell_size: Span,
  radius: Span,
) {
  var grid = Grid<Point>(cell_size)
  for place in places { grid.add(Point { x: place.0, y: place.1 }) }

  expect grid.is_clear(Point { x, y }, radius)
    == places.all(place => (place.0 - x).pow(2) + (place.1 - y).pow(2) >= radius.pow(2))
}

test "the room at a place, and what's visited around it, agree with trying every point" (
  places: List<(Small, Small)>,
  x: Small,
  y: Small,
  cell_size: Span,
  radius: Span,
) {
  center = Point { x, y }
  points = places.map(((u, v)) => Point { x: u, y: v })
  var grid = Grid<Point>(cell_size)
  grid.add_all(points)

  distances = points.filter(point => point.x % 2 == 0).map(point => distance(center, point))
  expect grid.room_at(center, radius, point => point.x % 2 == 0)
    == min(distances.min() else radius, radius)

  var visited = List<Point>()
  grid.visit_around(center, radius, point => visited.push(point))
  for point in points {
    if distance(center, point) <= radius {
      expect visited.count(other => other == point) == points.count(other => other == point)
    }
  }

  for point in points {
    expect not grid.is_empty()
    grid.remove(point)
  }

  expect grid.is_empty()
}
