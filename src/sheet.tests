import ./geometry { Coordinate }
import ./shape { Shape }

fn empty_sheet() -> Sheet {
  Sheet(Rules {
    area: Area { top_left: Point { x: 0, y: 0 }, bottom_right: Point { x: 1000, y: 1000 } },
    obstacles: ShapeList([Shape([Point { x: 500, y: 800 }], rim: 100)]),
    gap: 100,
    min_length: 200,
    half_step: 25,
  })
}

// A level line, with a point every 50.
fn level_line(x: Coordinate, y: Coordinate, steps: Size) -> Line {
  Line { points: List.filled_by(steps + 1, i => Point { x: x + 50 * i, y }) }
}

test "a line that crowds another is left out" {
  var sheet = empty_sheet()
  expect sheet.add(level_line(0, 100, 10))
  expect not sheet.add(level_line(0, 100, 10))
  expect sheet.add(level_line(0, 210, 10))
  expect sheet.lines == [level_line(0, 100, 10), level_line(0, 210, 10)]
}

test "lines are too close even if only the ink between their points is" {
  var sheet = empty_sheet()
  expect sheet.add(level_line(0, 100, 10))
  expect not sheet.add(level_line(25, 199, 10))  // Its points are 102 from the other's.
}

test "a fragment is left out" {
  var sheet = empty_sheet()
  expect not sheet.add(level_line(0, 100, 3))
  expect not sheet.add(Line { points: [] })
  expect sheet.add(level_line(0, 100, 4))
}

test "a line can't leave the area, touch an obstacle or jump over one" {
  var sheet = empty_sheet()
  expect not sheet.add(level_line(801, 100, 4))
  expect not sheet.add(level_line(0, 651, 20))
  expect not sheet.add(Line { points: [Point { x: 0, y: 800 }, Point { x: 1000, y: 800 }] })
  expect sheet.add(level_line(800, 100, 4))
  expect sheet.add(level_line(0, 640, 20))
}
