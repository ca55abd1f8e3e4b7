import math { tau }
import vectors { vec2 }
import ./geometry { Length, max_length }

fn at(x: Coordinate, y: Coordinate) -> Point { Point { x, y } }

fn polygon(corners: [(Int, Int)], rim: Length = 0) -> Shape {
  Shape(corners.map(((x, y)) => at(x, y)), rim)
}

fn box(left: Int, top: Int, right: Int, bottom: Int, rim: Length = 0) -> Shape {
  polygon([(left, top), (right, top), (right, bottom), (left, bottom)], rim)
}

test "a circle's seam is as wide on both sides" {
  circle = polygon([(0, 0)], rim: 5000)
  inside = Region { inlay: circle }
  outside = Region { overlays: ShapeList([circle]) }
  expect inside.surrounds(at(4599, 0), 400) and not inside.surrounds(at(4601, 0), 400)
  expect outside.surrounds(at(5401, 0), 400) and not outside.surrounds(at(5399, 0), 400)
}

test "a box's seam is at the edge of its rim, however thin that is" {
  rim = each(0, 1, 100, 400, 600, 5000)
  region = Region { inlay: box(0, 0, 9000, 9000, rim) }
  expect not region.surrounds(at(399 - rim, 4000), 400)
  for x in 410 - rim..4500 by 10 { expect region.surrounds(at(x, 4000), 400) }
}

test "an outline that's hidden leaves no seam" {
  (under, over) = (box(0, 0, 5000, 5000), box(3000, -2000, 9000, 7000))
  expect Region { inlay: over }.surrounds(at(5000, 2500), 400)
  expect not Region { inlay: under, overlays: ShapeList([over]) }.surrounds(at(4000, 2500), 400)
  expect Region { inlay: under, overlays: ShapeList([over]) }.surrounds(at(2599, 2500), 400)
}

test "a notch that the rim fills leaves no seam" {
  corners = [
    (0, 0),
    (3000, 0),
    (3000, 9000),
    (5000, 9000),
    (5000, 0),
    (8000, 0),
    (8000, 12_000),
    (0, 12_000),
  ]

  x = 3000 + 50 * each(0..=40)
  expect Region { inlay: polygon(corners, rim: 1010) }.surrounds(at(x, 5000), 400)
  expect Region { inlay: polygon(corners, rim: 990) }.surrounds(at(x, 5000), 400)
    == ((x - 4000).abs() > 410)
}

test "the largest shapes don't overflow" {
  far = max_length
  region = Region { inlay: box(-far, -far, far, far, rim: each(0, far)) }
  expect region.surrounds(at(0, 0), far - 1)
  expect not Region { inlay: box(-far, -far, far, far) }.surrounds(at(far, far), far)
}

type Step = Int where 0 <= it <= 12
type Corners = List<(Step, Step)> where 1 <= it.size <= 7

test "a region has every place around a point that it surrounds" (corners: Corners, rim: Step) {
  shape = polygon(corners.map(((x, y)) => (500 * x, 500 * y)), rim: 100 * rim)
  is_inside = each(true, false)
  region = if is_inside { Region { inlay: shape } } else { Region { overlays: ShapeList([shape]) } }
  for x in -1000..7000 by 330 {
    for y in -1000..7000 by 330 {
      if not region.surrounds(at(x, y), 400) { continue }
      for turn in 0..16 {
        angle = tau * F64(turn) / 16.0
        place = Point.nearest(at(x, y).vector() + vec2(angle.cos(), angle.sin()) * 399.0)
          else panic("it's on the page")
        expect shape.is_clear_of(place, shape.rim * shape.rim + 1) == not is_inside
      }
    }
  }
}
