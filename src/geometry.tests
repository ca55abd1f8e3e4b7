fn at(x: Coordinate, y: Coordinate) -> Point { Point { x, y } }

expect distance(at(0, 0), at(3, -4)) == 5
expect distance(at(0, 0), at(1, 1)) == 1
expect path_length([at(0, 0), at(3, 4), at(3, 10)]) == 11
expect path_length([at(5, 5)]) == 0

test "the nearest part of an edge may be its middle or an end" {
  expect is_clear_of_edge(at(50, 30), at(0, 0), at(100, 0), 900)
  expect not is_clear_of_edge(at(50, 30), at(0, 0), at(100, 0), 901)
  expect is_clear_of_edge(at(130, 0), at(0, 0), at(100, 0), 900)
  expect not is_clear_of_edge(at(130, 0), at(0, 0), at(100, 0), 901)
}

test "an edge whose ends are the same is a point" (point: Point, corner: Point) {
  squared = distance_squared(point, corner)
  expect is_clear_of_edge(point, corner, corner, squared)
  expect not is_clear_of_edge(point, corner, corner, squared + 1)
}

test "the largest coordinates don't overflow" {
  far = max_length
  expect is_clear_of_edge(at(far, -far), at(-far, -far), at(far, far), 2 * far * far)
  expect not is_clear_of_edge(at(far, -far), at(-far, -far), at(far, far), 2 * far * far + 1)
}
