import random

fn line_between(x1: Int, y1: Int, x2: Int, y2: Int) -> Line {
  Line { points: [Point { x: x1, y: y1 }, Point { x: x2, y: y2 }] }
}

fn plan_all(lines: [Line]) -> List<Stroke> { plan(lines, List.filled_by(lines.size, i => i)) }

test "ruled lines are drawn back and forth, from the top" {
  strokes = plan_all([20, 0, 30, 10].map(y => line_between(0, y, 1000, y)))
  expect strokes.map(stroke => (stroke.line, stroke.is_reversed))
    == [(1, false), (3, true), (0, false), (2, true)]
  expect travel(strokes) == 30.0
}

test "a slanting move isn't rounded down, which would add up over many" {
  strokes = plan_all(List.filled_by(101, i => line_between(i, i, i, i)))
  expect 141.0 < travel(strokes) < 142.0
}

test "a stroke isn't left behind for a long trip back" {
  // The nearest first would be 10, 20, 30, -15 and then 100, for 190.
  expect travel(plan_all([10, 20, 30, 100, -15].map(x => line_between(x, 0, x, 0)))) == 130.0
}

test "every line is drawn once from end to end, with no more travel than by nearest first" (
  ends: List<(u8, u8, u8, u8)>,
) {
  lines = ends.map(((x1, y1, x2, y2)) => line_between(x1, y1, x2, y2))
  strokes = plan_all(lines)
  expect strokes.map(stroke => stroke.line).sorted() == List.filled_by(lines.size, i => i)
  for stroke in strokes {
    drawn: List<Point> = if stroke.is_reversed {
      [stroke.end, stroke.start]
    } else {
      [stroke.start, stroke.end]
    }

    expect drawn == lines[stroke.line].points
  }

  var by_nearest = List.filled_by(lines.size, line => Stroke(lines, line))
  order_by_nearest(edit by_nearest)
  expect rounded_travel(strokes) <= rounded_travel(by_nearest)
}

// Strokes are ordered by whole micrometres.
fn rounded_travel(strokes: [Stroke]) -> Int {
  List.filled_by(strokes.size, i => distance(pen_before(strokes, i), strokes[i].start)).sum()
}

test "a poster's worth of short lines is ordered without a long wait" {
  lines = List.filled_by(250_000, i => {
    x = 2000 * (i % 600)
    y = 2000 * (i / 600)
    line_between(x, y, x + 1000, y)
  })

  var strokes = List.filled_by(lines.size, line => Stroke(lines, line))
  order_by_nearest(edit strokes)
  expect travel(strokes) < 2000.0 * F64(lines.size)
}

// Looks at every stroke that's left, each time. Of several as near, it takes the first.
fn slow_order_by_nearest(take strokes: List<Stroke>) -> List<Stroke> {
  var pen = home
  for next in 0..strokes.size {
    ways = strokes[next..].flat_map(stroke => [stroke, stroke.turned()])
    best = ways.find_min_by(way => distance_squared(pen, way.start)) else panic("a stroke is left")
    strokes[next + best / 2] = strokes[next]
    strokes[next] = ways[best]
    pen = ways[best].end
  }

  strokes
}

// Few places, so that there are rings, shared ends and ties.
type Place = Int where -2 <= it <= 9

test "the pen always goes on to the nearest end, at any scale" (
  ends: List<(Place, Place, Place, Place)>,
) {
  unit = each(1, 7, 1_000_000)
  lines = ends.map(((x1, y1, x2, y2)) => line_between(x1 * unit, y1 * unit, x2 * unit, y2 * unit))
  var strokes = List.filled_by(lines.size, line => Stroke(lines, line))
  expected = slow_order_by_nearest(strokes)
  order_by_nearest(edit strokes)
  expect strokes == expected
}

test "the pen goes on to the nearest end among hundreds" (seed: u16) {
  var rng = random.new(seed), lines = List<Line>()
  for _ in 0..300 {
    lines.push(line_between(rng.below(200), rng.below(90), rng.below(200), rng.below(90)))
  }

  var strokes = List.filled_by(lines.size, line => Stroke(lines, line))
  expected = slow_order_by_nearest(strokes)
  order_by_nearest(edit strokes)
  expect strokes == expected
}
