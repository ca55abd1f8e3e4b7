// The points are packed closely, so that most searches have a near miss.
type Small = Int where -20 <= it <= 20
type Span = Int where 1 <= it <= 15

test "a search agrees with trying every point" (
  places: List<(Small, Small)>,
  x: Small,
  y: Small,
  cell_size: Span,
  radius: Span,
) {
  var grid = Grid(cell_size)
  for place in places { grid.add(Point { x: place.0, y: place.1 }) }

  expect grid.is_clear(Point { x, y }, radius)
    == places.all(place => (place.0 - x).pow(2) + (place.1 - y).pow(2) >= radius.pow(2))
}
