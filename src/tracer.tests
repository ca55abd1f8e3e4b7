import vectors { vec2 }
import ./eddy { Eddy }
import ./geometry { Area, distance }
import ./shape_list { ShapeList }
import ./sheet { Line, Rules }

const center = Point { x: 50_000, y: 50_000 }

fn empty_sheet() -> Sheet {
  Sheet(Rules {
    area: Area { top_left: Point { x: 0, y: 0 }, bottom_right: Point { x: 100_000, y: 100_000 } },
    obstacles: ShapeList(),
    gap: 1000,
    min_length: 0,
    half_step: 250,
  })
}

fn trace_on(sheet: Sheet, drift: Vector, eddies: [Eddy], seed: Point) -> List<Point> {
  Tracer(Field(drift, eddies, [], 0.0), sheet.rules, 2000).trace(sheet, seed)
}

fn trace_around(eddy: Eddy) -> List<Point> {
  trace_on(empty_sheet(), vec2(0.0, 0.0), [eddy], Point { x: 70_000, y: 50_000 })
}

test "a drift carries a line from one side of the page to the other" {
  points = trace_on(empty_sheet(), vec2(1.0, 0.0), [], center)
  expect points.all(point => point.y == center.y)
  expect points[0].x < 500 and points[points.size - 1].x > 99_500
  expect empty_sheet().rules.allow_line(points)
}

test "a line stops just short of one that's in its way" {
  var sheet = empty_sheet()
  expect sheet.add(Line { points: trace_on(sheet, vec2(0.0, 1.0), [], center) })

  points = trace_on(sheet, vec2(1.0, 0.0), [], Point { x: 10_000, y: 30_000 })
  expect 48_400 < points[points.size - 1].x <= 49_000
  expect sheet.add(Line { points })
}

test "a line around a whirl closes into one ring" {
  points = trace_around(Eddy { center, radius: 10_000, spin: 1.0 })
  expect points.first() == points.last()
  expect points.all(point => (distance(point, center) - 20_000).abs() <= 2)
  expect 125_400 < geometry.path_length(points) < 125_700
  expect empty_sheet().rules.allow_line(points)
}

test "a line that would just miss its start is closed too" {
  points = trace_around(Eddy { center, radius: 10_000, spin: 1.0, outflow: -0.005 })
  expect points.first() == points.last()
  expect 120_000 < geometry.path_length(points) < 125_700
  expect empty_sheet().rules.allow_line(points)
}

test "a spiral stays open, and stops before it crowds itself" {
  points = trace_around(Eddy { center, radius: 10_000, spin: 1.0, outflow: -0.02 })
  expect geometry.path_length(points) > 500_000
  for i, point in points {
    expect points[..max(i - 10, 0)].all(earlier => distance(earlier, point) >= 1000)
  }
}

test "a line ends at a sink, and doesn't dither there" {
  points = trace_around(Eddy { center, radius: 10_000, outflow: -1.0 })
  expect points.all(point => point.y == center.y and point.x >= center.x)
  expect points.size == 62 + 1 + 41  // Steps of 478, for 30 mm before the seed and 20 mm after it.
}

test "no line grows where nothing flows" {
  expect trace_on(empty_sheet(), vec2(0.0, 0.0), [], center) == [center]
}
