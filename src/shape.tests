import ./geometry { Coordinate }

fn at(x: Coordinate, y: Coordinate) -> Point { Point { x, y } }

test "a circle and a bar have no inside but their rims" {
  circle = Shape([at(0, 0)])
  expect circle.is_clear_of(at(30, 40), 2500) and not circle.is_clear_of(at(30, 39), 2500)

  bar = Shape([at(0, 0), at(0, 100)])
  expect bar.is_clear_of(at(-10, 50), 100) and not bar.is_clear_of(at(-9, 50), 100)
}

test "a notched polygon is solid inside, whichever way its corners run" {
  var corners: List<Point> =
    [(0, 0), (9, 0), (9, 9), (6, 9), (6, 3), (3, 3), (3, 9), (0, 9)].map(((x, y)) => at(x, y))
  if each(false, true) { corners.reverse() }

  // These points are level with the corners too, where a count of crossings can slip.
  x = each(-1..=10)
  y = each(-1..=10)
  is_in_notch = 3 < x < 6 and y > 3
  is_solid = 0 <= x <= 9 and 0 <= y <= 9 and not is_in_notch
  expect Shape(corners).is_clear_of(at(x, y), 1) == not is_solid
}

test "the middle of a star that crosses itself is solid" {
  star = Shape([at(0, -100), at(59, 81), at(-95, -31), at(95, -31), at(-59, 81)])
  expect not star.is_clear_of(at(0, 0), 1)
  expect star.is_clear_of(at(0, 70), 1)
}

type Small = Int where -6 <= it <= 6
type FewCorners = List<(Small, Small)> where 1 <= it.size <= 6

test "a point is as clear of a shape as of all its edges, near or far" (
  corners: FewCorners,
  limit: u8,
) {
  shape = Shape(corners.map(((x, y)) => at(x, y)))
  for x in -24..=24 {
    for y in -24..=24 {
      edges = List.filled_by(
        corners.size,
        edge => is_clear_of_edge(at(x, y), shape.corners[edge], shape.edge_end(edge), limit),
      )

      expect shape.is_clear_of(at(x, y), limit)
        == (not edges.has(false) and shape.winding_number(at(x, y)) == 0)
    }
  }
}

test "a shape has its inside, and its rim right to the edge" {
  wedge = Shape([at(0, 0), at(100, 0), at(0, 100)], rim: 5)
  expect wedge.has(at(30, 30)) and wedge.has(at(50, -5)) and wedge.has(at(-3, -4))
  expect not wedge.has(at(50, -6)) and not wedge.has(at(-1, -5))
}
