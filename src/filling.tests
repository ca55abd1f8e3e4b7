// That whole prints leave no paper bare where a line could go.
import ./geometry { Point, distance }
import ./measures { bare_places, has_ink_near, sheet_of }
import ./parser
import ./plot { Plot }
import ./tracer { Tracer }
import ./trial_designs { ConvexShape, Flow, Pool, Whirl, card, print_of, small_page }

test "a cup that opens toward the flow is filled" {
  plot = print_of("{card}drift 0\npolygon 70 44 140 44 140 104 70 104 70 94 125 94 125 54 70 54")
  expect has_ink_near(plot, 85, 74) and has_ink_near(plot, 100, 64) and has_ink_near(plot, 100, 84)
}

test "the paper is filled in a narrow notch, and between boxes that nearly touch" {
  width = each(4, 6, 10)
  right = 100 + width
  shapes = each(
    "box 60 44 100 104\nbox {right} 44 150 104",
    "polygon 60 44 100 44 100 96 {right} 96 {right} 44 150 44 150 104 60 104",
  )

  plot = print_of("{card}drift {each(0, 30, 90)}\n{shapes}")
  for y in 46..=92 by 2 { expect has_ink_near(plot, 100 + width / 2, y) }
}

test "the page is filled around any shape, in any flow" (shape: ConvexShape, flow: Flow) {
  design = small_page + shape.line() + flow.line()
  expect bare_places(print_of(design + "min-length 0"), 2100) == []

  // Lines from the margin to an eddy that's close to it are too short to keep.
  eddies = parser.parse(design).eddies
  expect bare_places(print_of(design), 3000)
    .all(place => eddies.any(eddy => distance(eddy.center, place) < 7000))
}

test "a sink near the margin only leaves bare paper because its lines there are too short" {
  design = "{small_page}bar 64.973 62.613 55.027 57.387 radius 0\nsink 109.24 68.682 radius 20\n"
  expect bare_places(print_of(design), 3000) == [Point { x: 113_000, y: 69_000 }]
  expect bare_places(print_of(design + "min-length 4"), 3000) == []
}

test "the page is filled between two whirls" (pool: Pool) { expect_filled_unless_choppy(pool) }

// With no minimum length, paper is only bare around a place where the flow turns too tightly for a
// single step, since no line is tried again close to one that failed.
fn expect_filled_unless_choppy(pool: Pool) {
  design = parser.parse(pool.design())
  plot = Plot(design)
  sheet = sheet_of(plot, :ground)
  tracer = Tracer(design.field(:ground), sheet.rules, design.spacing)
  offsets = List.filled_by(25, i => (i - 12) * design.spacing / 16)
  unexplained = bare_places(plot, design.spacing * 3 / 2).filter(place => {
    seeds = offsets.flat_map(x => offsets.map(y => Point { x: place.x + x, y: place.y + y }))
    not seeds.any(
      seed => sheet.has_room(seed, design.spacing) and tracer.trace(sheet, seed).size == 1
    )
  })

  expect unexplained == []
}

test "a bare place in choppy grain is beside one where no line could start" {
  expect_filled_unless_choppy(Pool {
    spacing: 3,
    gap: 3,
    left: Whirl { offset: 5, radius: 5, pull: :outward },
    right: Whirl { offset: 5, radius: 3, pull: :spiral },
    has_grain: true,
    has_box: false,
    seed: 0,
  })
}
