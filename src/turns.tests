import ./palette { Band, Pen }

fn palette_of(bands: [Band]) -> Palette {
  Palette { pens: bands.map(band => Pen { name: "ink", color: "#000", band }) }
}

// A level line, whose points are 500 apart.
fn level(y: Int, from: Int = 0, to: Int = 20_000) -> Line {
  Line { points: List.filled_by((to - from) / 500 + 1, i => Point { x: from + 500 * i, y }) }
}

test "lines are ranked by where they lie, whatever order they came in" {
  lines = [3, 0, 5, 1, 4, 2].map(row => level(1000 * row))
  expect ranks(lines, palette_of([2, 1]), 1000, (_, _) => false) == [0, -3, 2, -2, 1, -1]
}

test "lines that are far apart each start a count" {
  lines = [level(0), level(9000), level(10_000), level(1000)]
  expect ranks(lines, palette_of([1, 1]), 1000, (_, _) => false) == [0, 0, 1, 1]
}

test "lines that come in between others don't widen a band by more than one" {
  // Two lines are neighbours on the left. On the right, they part and six more lie between them.
  bent = Line { points: level(1000, to: 9000).points + level(7000, from: 11_000).points }
  lines = [level(0), bent] + List.filled_by(6, i => level(1000 + 1000 * i, from: 11_000))
  palette = palette_of([3, 3])
  pens = ranks(lines, palette, 1000, (_, _) => false).map(rank => palette.turn_at(rank).pen)
  across = [0, 2, 3, 4, 5, 6, 7, 1].map(line => pens[line])
  expect across.chunks_by(pen => pen).all(band => band.size <= 4)
}

test "a print with no lines has no ranks" {
  expect ranks([], palette_of([1, 1]), 1000, (_, _) => false).is_empty()
}
