// How the lines of whole prints run: around obstacles, clear of themselves, and without kinks.
import ./curves { self_crowding, tight_turn }
import ./measures { crossings, head_on_ends }
import ./trial_designs { ConvexShape, FlatSide, Flow, Pool, Rim, card, print_of, small_page }

test "the flow parts in front of a flat side" {
  flat = each(FlatSide.all)
  plot = print_of("{card}drift 0\n{flat.shape}")
  expect head_on_ends(plot) <= 6

  y = each(50.0, 60.0, 88.0, 98.0)
  line = crossings(plot, :upright(flat.front)).min_by(line => (line.along - y).abs())
    else panic("no line crosses")
  if y < 74.0 { expect line.degrees <= -10.0 } else { expect line.degrees >= 10.0 }
}

test "a downward drift and a source go around a box too" {
  flow = each("drift 90", "source 25 74 radius 30")
  expect head_on_ends(print_of("page 210 148\nmargin 10\n{flow}\nbox 70 44 140 104")) <= 6
}

test "any flow goes around any convex shape" (shape: ConvexShape, flow: Flow) {
  expect head_on_ends(print_of(small_page + shape.line() + flow.line())) <= 6
}

test "a drift goes around a flat side that's square to it, whichever way it faces" {
  angle = 15 * each(0..24)
  bar = ConvexShape {
    form: :bar((angle + 90) % 360),
    wide: 25,
    tall: 25,
    rim: each(Rim.all),
    is_reversed: false,
  }

  expect head_on_ends(print_of("{small_page}{bar.line()}drift {angle}")) <= 6
}

test "the flow parts at each of two boxes that face each other" {
  plot = print_of("{card}drift 0\nbox 50 44 90 104\nbox {each(102, 115)} 44 155 104")
  expect head_on_ends(plot) <= 12
}

test "a whirl keeps its rings beside a box, around it, and in a cup" {
  design = each(
    "whirl 40 55 radius 25\nbox 70 44 140 104",
    "whirl 100 70 radius 25\nbox 70 54 150 94",
    "whirl 100 74 radius 25\npolygon 70 44 140 44 140 104 70 104 70 94 125 94 125 54 70 54",
  )

  lines = print_of(card + design).print.lines
  expect lines.count(line => line.points.first() == line.points.last()) >= 8
}

fn expect_no_line_crowds_itself(design: Str) {
  print = print_of(design).print
  expect print.lines.filter_map(line => self_crowding(line.points, print.design.gap)) == []
}

test "no line crowds itself between two whirls" (pool: Pool) {
  expect_no_line_crowds_itself(pool.design())
}

test "a line isn't closed into a ring whose waist would be narrower than the gap" {
  expect_no_line_crowds_itself("""
    page 70 50
    margin 1
    spacing 3
    gap 3
    seed 643
    min-length 0
    whirl 24.2 26.5 radius 7
    whirl 45.8 25 radius 8
    box 30 3 40 12
    """)
}

fn expect_no_tight_turn(design: Str, spacing: Int) {
  expect print_of(design).print.lines.filter_map(line => tight_turn(line.points, spacing)) == []
}

test "no line turns too tightly between two whirls" (pool: Pool) {
  expect_no_tight_turn(pool.design(), 1000 * pool.spacing)
}

test "no line turns too tightly around any shape" (shape: ConvexShape, flow: Flow) {
  expect_no_tight_turn("{small_page}spacing 3\nmin-length 0\n{shape.line()}{flow.line()}", 3000)
}

test "a line has no kink where it was started" {
  shapes = "box 49 48 71 72 rim 8\nwhirl 109.992 59.127 radius 20"
  expect_no_tight_turn("{small_page}spacing 3\nmin-length 0\n{shapes}", 3000)
}

test "a line isn't closed into a ring that would turn too tightly" {
  expect_no_tight_turn(
    """
      page 70 50
      margin 1
      spacing 2
      gap 1.6
      seed 243
      whirl 28.3 23.7 radius 4
      whirl 41.7 25 radius 4 pull 0.01
      grain 12 strength 0.2
      """,
    2000,
  )
}
