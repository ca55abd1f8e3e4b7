fn outline_of(corners: [(Int, Int)], rim: Int = 0) -> Outline {
  Outline(Shape(corners.map(((x, y)) => Point { x, y }), rim), 500.0)
}

const wedge = [(0, 0), (70_000, 30_000), (0, 60_000)]

test "an obstacle's rim shrinks to a point, and far away nothing changes" {
  outline = outline_of(wedge, rim: 2000)
  near = outline.view_from(vec2(-2501.0, each(1000.0, 30_000.0, 55_000.0)))
  expect near.shrunk.length() < 20.0 and near.squeeze.length() > 0.99

  far = outline.view_from(vec2(-5e6, 3e6))
  expect (far.turn - vec2(1.0, 0.0)).length() < 0.001 and far.squeeze.length() < 0.001
}

// Such a flow never gathers into a crease.
test "a drift that's turned and squeezed keeps level in the shrunk page" {
  outline = outline_of(wedge, rim: each(0, 4000))
  place = each(vec2(-6000.0, 9000.0), vec2(30_000.0, -2000.0), vec2(82_000.0, 33_000.0))
  view = outline.view_from(place)
  heading = (view.turn - view.squeeze.rotate(mirror(view.turn))).normalize_or_zero()
  move = outline.view_from(place + heading * 10.0).shrunk - view.shrunk
  expect move.x > 0.0 and move.y.abs() < 0.02 * move.x
}

test "a cup shelters what's in it, and a convex shape shelters nothing" {
  cup = [(0, 0), (70, 0), (70, 60), (0, 60), (0, 50), (55, 50), (55, 10), (0, 10)]
  outline = outline_of(cup.map(((x, y)) => (1000 * x, 1000 * y)))
  expect outline.shelters(Point { x: 30_000, y: 26_000 })
  expect not outline.shelters(Point { x: 60_000, y: 26_000 })

  point = Point { x: 10_000 * each(-2..=9), y: 10_000 * each(-2..=8) }
  expect not outline_of(wedge).shelters(point)
}
