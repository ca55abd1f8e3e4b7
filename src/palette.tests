fn pen_with(band: Band) -> Pen { Pen { name: "ink", color: "#123456", band } }

// Level lines at y = 0, 10, 20 and so on, whose ranks count up from `first_rank`.
fn ruled_lines(count: Size, first_rank: Int) -> List<Line> {
  List.filled_by(count, i => Line {
    points: [Point { x: 0, y: 10 * i }, Point { x: 10, y: 10 * i }],
    rank: first_rank + i,
  })
}

expect is_color("#a0522D") and is_color("#fff")
expect not is_color(each("", "#", "fff", "#ffff", "#ggg", "#é1"))

test "pens take turns by their bands, on both sides of the first line" {
  palette = Palette { pens: [pen_with(2), pen_with(0), pen_with(1)] }
  expect palette.share_out(ruled_lines(7, -3)) == [[0, 1, 3, 4, 6], [], [2, 5]]
}

test "a dye takes the lines that pass through it, and a later one covers it" {
  palette = Palette {
    pens: [pen_with(1), pen_with(0), pen_with(0)],
    dyes: [
      Dye { center: Point { x: 10, y: 20 }, radius: 10, pen: 1 },
      Dye { center: Point { x: 0, y: 35 }, radius: 5, pen: 2 },
    ],
  }

  expect palette.share_out(ruled_lines(6, 0)) == [[0, 5], [1, 2], [3, 4]]
}

test "a dye takes a line that passes through it between two points" {
  palette = Palette {
    pens: [pen_with(1), pen_with(0)],
    dyes: [Dye { center: Point { x: 5, y: 12 }, radius: 2, pen: 1 }],
  }

  expect palette.share_out(ruled_lines(3, 0)) == [[0, 2], [1]]
}
