import math { tau }
import vectors { vec2 }
import ../measures { Crossing, Ruler, runs_along, widest }
import ../palette { Band, Pen }

fn palette_of(bands: [Band]) -> Palette {
  Palette { pens: bands.map(band => Pen { name: "ink", color: "#000", band }) }
}

// A level line, whose points are 500 apart.
fn level(y: Int, from: Int = 0, to: Int = 20_000) -> Line {
  Line { points: List.filled_by((to - from) / 500 + 1, i => Point { x: from + 500 * i, y }) }
}

// Ranks lines whose spacing is 1 mm, and lays a ruler on them.
fn crossings_of(lines: [Line], bands: [Band], ruler: Ruler) -> List<Crossing> {
  palette = palette_of(bands)
  pens = ranks(lines, palette, 1000, (_, _) => false).map(rank => palette.turn_at(rank).pen)
  ruler.crossings(lines, pens)
}

test "lines are ranked by where they lie, whatever order they came in" {
  lines = [3, 0, 5, 1, 4, 2].map(row => level(1000 * row))
  expect ranks(lines, palette_of([2, 1]), 1000, (_, _) => false) == [0, -3, 2, -2, 1, -1]
}

test "lines that are far apart each start a count" {
  lines = [level(0), level(9000), level(10_000), level(1000)]
  expect ranks(lines, palette_of([1, 1]), 1000, (_, _) => false) == [0, 0, 1, 1]
}

test "lines that come in between others don't widen a band by more than one" {
  // Two lines are neighbours on the left. On the right, they part and six more lie between them.
  bent = Line { points: level(1000, to: 9000).points + level(7000, from: 11_000).points }
  lines = [level(0), bent] + List.filled_by(6, i => level(1000 + 1000 * i, from: 11_000))
  across = crossings_of(lines, [3, 3], :upright(15))
  expect across.map(crossing => crossing.line) == [0, 2, 3, 4, 5, 6, 7, 1]
  expect widest(runs_along(across)) <= 4
}

test "a print with no lines has no ranks" {
  expect ranks([], palette_of([1, 1]), 1000, (_, _) => false).is_empty()
}

// What comes next on the way out from a whirl's eye. A broken ring is two lines.
type Laps = Int where 2 <= it <= 3
type Winding = ring | broken_ring | spiral(Laps)
type Windings = List<Winding> where 8 <= it.size <= 14
type SomeBand = Int where 3 <= it <= 14

// A clockwise line around (100 mm, 100 mm). Its radius grows by `pitch` in each lap.
fn arc(radius: Int, from: F64, laps: F64, pitch: F64 = 0.0) -> Line {
  steps =
    (laps * tau * (F64(radius) + pitch * laps) / 300.0).ceil().to_int() else panic("it's finite")
  Line {
    points: List.filled_by(steps + 1, i => {
      done = laps * F64(i) / F64(steps)
      heading = vec2((tau * (from + done)).cos(), (tau * (from + done)).sin())
      Point.nearest(vec2(1e5, 1e5) + heading * (F64(radius) + pitch * done))
        else panic("it's on the page")
    }),
  }
}

test "straight through any whirl, a band has at most two separate lines too many" (
  windings: Windings,
  band: SomeBand,
  is_clockwise: Bool,
) {
  var lines: List<Line> = [arc(700, 0.1, 1.0)], radius = 1700
  for winding in windings {
    match winding {
      :ring => lines.push(arc(radius, 0.1, 1.0))
      :broken_ring => lines.append([arc(radius, 0.3, 0.4), arc(radius, 0.8, 0.4)])
      :spiral(laps) => {
        lines.push(arc(radius, 0.25, F64(laps), pitch: 1000.0))
        radius += 1000 * laps
      }
    }

    radius += 1000
  }

  if not is_clockwise {
    for edit line in lines { line.points.reverse() }
  }

  // These mark the print's edges, so that no ring seems to be cut off by the margin.
  lines.append([level(0), level(200_000, from: 180_000, to: 200_000)])

  expect widest(runs_along(crossings_of(lines, [band, band], :level(100)))) <= band + 2
}
