fn line_between(x1: Int, y1: Int, x2: Int, y2: Int) -> Line {
  Line { points: [Point { x: x1, y: y1 }, Point { x: x2, y: y2 }] }
}

fn plan_all(lines: [Line]) -> List<Stroke> { plan(lines, List.filled_by(lines.size, i => i)) }

test "ruled lines are drawn back and forth, from the top" {
  strokes = plan_all([20, 0, 30, 10].map(y => line_between(0, y, 1000, y)))
  expect strokes.map(stroke => (stroke.line, stroke.is_reversed))
    == [(1, false), (3, true), (0, false), (2, true)]
  expect travel(strokes) == 30
}

test "a stroke isn't left behind for a long trip back" {
  // The nearest first would be 10, 20, 30, -15 and then 100, for 190.
  expect travel(plan_all([10, 20, 30, 100, -15].map(x => line_between(x, 0, x, 0)))) == 130
}

test "every line is drawn once from end to end, with no more travel than by nearest first" (
  ends: List<(u8, u8, u8, u8)>,
) {
  lines = ends.map(((x1, y1, x2, y2)) => line_between(x1, y1, x2, y2))
  strokes = plan_all(lines)
  expect strokes.map(stroke => stroke.line).sorted() == List.filled_by(lines.size, i => i)
  for stroke in strokes {
    drawn: List<Point> = if stroke.is_reversed {
      [stroke.end, stroke.start]
    } else {
      [stroke.start, stroke.end]
    }

    expect drawn == lines[stroke.line].points
  }

  var by_nearest = List.filled_by(lines.size, line => Stroke(lines, line))
  order_by_nearest(edit by_nearest)
  expect travel(strokes) <= travel(by_nearest)
}

test "a poster's worth of short lines is ordered without a long wait" {
  lines = List.filled_by(250_000, i => {
    x = 2000 * (i % 600)
    y = 2000 * (i / 600)
    line_between(x, y, x + 1000, y)
  })

  var strokes = List.filled_by(lines.size, line => Stroke(lines, line))
  order_by_nearest(edit strokes)
  expect travel(strokes) < 2000 * lines.size
}
