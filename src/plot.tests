import vectors { vec2 }
import ./curves { length_in_metres, self_crowding, tight_turn }
import ./geometry { distance }
import ./measures {
  Crossing, Ruler, bare_places, crossings, has_ink_near, head_on_ends, sheet_of, widest_band,
}
import ./palette { Palette }
import ./parser
import ./tracer { Tracer }
import ./trial_designs {
  ConvexShape, Degrees, EddyKind, Flow, PlacedEddy, Pool, Rim, Whirl, card, print_of,
  print_with_bands, small_page,
}

test "two pens share a ruled page, and each goes back and forth" {
  plot = Plot(Design {
    width: 1_000_000,
    height: 90_000,
    margin: 0,
    spacing: 20_000,
    gap: 10_000,
    min_length: 0,
    drift: vec2(1.0, 0.0),
    palette: Palette {
      pens: [Pen { name: "red", color: "#f00" }, Pen { name: "blue", color: "#00f" }],
    },
  })

  starts = plot.layers[0].strokes.map(stroke => plot.points_of(stroke)[0])
  expect starts.map(start => (start.x > 500_000, Int(start.y)))
    == [(false, 5000), (true, 45_000), (false, 85_000)]
  expect plot.layers.map(layer => plot.summary(layer)) == [
    "red: 3 lines, 3.00 m drawn, 0.09 m of travel",
    "blue: 2 lines, 2.00 m drawn, 0.07 m of travel",
  ]
}

fn expect_true_figures(plot: Plot) {
  for layer in plot.layers {
    var ink = 0.0, travel = 0.0, pen = Point { x: 0, y: 0 }
    for stroke in layer.strokes {
      points = plot.points_of(stroke)
      ink += length_in_metres(points)
      travel += length_in_metres([pen, points[0]])
      pen = points[points.size - 1]
    }

    [reported_ink, reported_travel] = plot.summary(layer)
        .words()
        .filter_map(word => if word.contains(".") { word.to_float() } else { none })
      else panic("a summary has two lengths")
    expect (reported_ink - ink).abs() < 0.005_001
    expect (reported_travel - travel).abs() < 0.005_001
  }
}

// The spacing is fine, so that there are many steps and any error in measuring one adds up.
test "each pen's ink and travel are those of its saved lines, to the nearest 0.01 m" (
  angle: Degrees,
  has_whirl: Bool,
  is_simplified: Bool,
) {
  var design = "page 9 9\nmargin 0\nspacing 0.05\ndrift {angle}\npen a #000 band 3\npen b #c33\n"
  if has_whirl { design.add("whirl 4 5 radius 2\n") }
  if is_simplified { design.add("simplify 0.001\n") }
  expect_true_figures(print_of(design))
}

test "the figures are as true of a great many dashes" {
  plot = print_of("page 4 1500\nmargin 1.9\nspacing 0.05\nmin-length 0\ndrift 20\n")
  expect plot.print.lines.size > 25_000
  expect_true_figures(plot)
}

// Shapes with a flat side to the left, and the x that's 10 mm in front of it.
table FlatSide | shape: Str                    | front: Int {
  box          | "box 70 44 140 104"           | 60
  bar          | "bar 105 44 105 104 radius 5" | 90
  triangle     | "polygon 70 44 140 74 70 104" | 60
}

test "the pens take turns in front of a flat side" {
  flat = each(FlatSide.all)
  lines = crossings(print_of("{card}drift 0\n{flat.shape}"), :upright(flat.front))
  expect lines.size > 60
  expect lines.chunks_by(line => line.pen).map(band => band.size).max() is some(1..=4)
}

test "beside a source, with no obstacle, a band of 4 is at most 6 lines wide" {
  plot = print_of(
    "page 210 148\nmargin 10\nsource 105 74 radius 30\npen a #000 band 4\npen b #c33 band 4\n"
  )

  bands = crossings(plot, :upright(120)).chunks_by(line => line.pen).map(band => band.size)
  expect bands.sum() == 53
  expect bands.max() is some(4..=6)
}

type NarrowBand = Int where 1 <= it <= 4
type Bands = List<NarrowBand> where 2 <= it.size <= 3

fn expect_turns(design: Str, bands: [Int]) {
  plot = print_with_bands(small_page + design, bands)
  for at in 20..=100 by 10 {
    // One ruler can slip through the break where a line ends and another of its pen takes over.
    for (one, other) in [
      (Ruler.upright(at), Ruler.upright(at + 3)),
      (Ruler.level(at), Ruler.level(at + 3)),
    ] {
      for pen, band in bands {
        expect min(widest_band(plot, one, pen), widest_band(plot, other, pen)) <= band + 2
      }
    }
  }
}

test "around any shape, a band is at most two lines too wide" (
  shape: ConvexShape,
  flow: Flow,
  bands: Bands,
) {
  expect_turns(shape.line() + flow.line(), bands.map(band => Int(band)))
}

type WideBand = Int where 5 <= it <= 30

test "around any shape, a wide band is at most two lines too wide" (
  shape: ConvexShape,
  flow: Flow,
  wide: WideBand,
  other: AnyBand,
) {
  expect_turns(shape.line() + flow.line(), [wide, other])
}

test "with no obstacle, a band is at most two lines too wide" (eddy: PlacedEddy, bands: Bands) {
  expect_turns(eddy.lines(), bands.map(band => Int(band)))
}

test "with no obstacle, a wide band is at most two lines too wide" (
  eddy: PlacedEddy,
  wide: WideBand,
  other: AnyBand,
) {
  expect_turns(eddy.lines(), [wide, other])
}

type AnyBand = Int where 1 <= it <= 40
type MoreBands = List<Band> where it.size <= 2
type Band = Int where 0 <= it <= 8

// Three pens or more, so that there's an order to get wrong. Some may only be for dyes.
data Pens { first: NarrowBand, second: AnyBand, third: NarrowBand, more: MoreBands }

fn Pens.bands(self) -> List<Int> {
  [Int(@first), @second, @third] + @more.map(band => Int(band))
}

// Expects every band that the crossings pass through to have its exact width, in the pens' order.
fn expect_exact_turns(lines: [Crossing], bands: [Int]) {
  round = List.filled_by(bands.size, pen => List.filled(bands[pen], pen)).flat_map(band => band)
  windows = List.filled_by(
    round.size,
    start => List.filled_by(lines.size, i => round[(start + i) % round.size]),
  )
  pens = lines.map(line => Int(line.pen))
  expect lines.size >= 15 and windows.has(pens)
}

// The lines of a drift that cross the middle of the page, from the flow's left to its right.
fn across_drift(plot: Plot, angle: Degrees) -> List<Crossing> {
  match angle {
    45..=134 => crossings(plot, :level(60)).reversed()
    135..=224 => crossings(plot, :upright(60)).reversed()
    225..=314 => crossings(plot, :level(60))
    else => crossings(plot, :upright(60))
  }
}

test "an even drift has exact bands in order, with or without an obstacle in the corner" (
  angle: Degrees,
  pens: Pens,
) {
  obstacle = each("", "circle 3 3 radius 1\n", "box 2 2 4 4\n")
  plot = print_with_bands("{small_page}drift {angle}\n{obstacle}", pens.bands())
  expect_exact_turns(across_drift(plot, angle), pens.bands())
}

test "a drift has exact bands in order on each side of a small shape" (
  shape: ConvexShape,
  angle: Degrees,
  pens: Pens,
) {
  small = ConvexShape {
    ..shape,
    wide: shape.wide.ceil_div(5),
    tall: shape.tall.ceil_div(5),
    rim: :slight,
  }

  lines =
    across_drift(print_with_bands("{small_page}drift {angle}\n{small.line()}", pens.bands()), angle)
  expect_exact_turns(lines.filter(line => line.along < 44.0), pens.bands())
  expect_exact_turns(lines.filter(line => line.along > 76.0), pens.bands())
}

test "the rings around an obstacle have exact bands in order" (pens: Pens) {
  shape = each("circle 60 60 radius 10", "box 50 50 70 70 rim 1")
  plot = print_with_bands("{small_page}whirl 60 60 radius 20\n{shape}\n", pens.bands())
  expect_exact_turns(crossings(plot, :upright(60)).filter(line => line.along < 50.0), pens.bands())
}

fn expect_exact_rings(x: Int, y: Int, is_clockwise: Bool, bands: [Int]) {
  whirl = EddyKind.whirl.line("{x} {y}", strength: if is_clockwise { 1 } else { -1 })
  plot = print_with_bands(small_page + whirl, bands)

  // These are the ones that flow to the right.
  lines = crossings(plot, :upright(x)).filter(line => (line.along < F64(y)) == is_clockwise)
  expect_exact_turns(lines, bands)
}

type MiddlePlace = Int where 30 <= it <= 90

test "the rings of a lone whirl have exact bands in order, right to its eye" (
  x: MiddlePlace,
  y: MiddlePlace,
  is_clockwise: Bool,
  pens: Pens,
) {
  expect_exact_rings(x, y, is_clockwise, pens.bands())
}

test "a whirl's smallest ring isn't ranked by what lies beyond its far side" {
  expect_exact_rings(34, 37, false, [3, 1, 2])
}

test "the pens take turns on lines that all start at an obstacle" {
  shape = each("circle 60 60 radius 20", "box 35 45 85 75")
  expect_turns("source 60 60 radius 20\n{shape}\n", [1, 1])
}

test "the flow parts in front of a flat side" {
  flat = each(FlatSide.all)
  plot = print_of("{card}drift 0\n{flat.shape}")
  expect head_on_ends(plot) <= 6

  y = each(50.0, 60.0, 88.0, 98.0)
  line = crossings(plot, :upright(flat.front)).min_by(line => (line.along - y).abs())
    else panic("no line crosses")
  if y < 74.0 { expect line.degrees <= -10.0 } else { expect line.degrees >= 10.0 }
}

test "a downward drift and a source go around a box too" {
  flow = each("drift 90", "source 25 74 radius 30")
  expect head_on_ends(print_of("page 210 148\nmargin 10\n{flow}\nbox 70 44 140 104")) <= 6
}

test "a cup that opens toward the flow is filled" {
  plot = print_of("{card}drift 0\npolygon 70 44 140 44 140 104 70 104 70 94 125 94 125 54 70 54")
  expect has_ink_near(plot, 85, 74) and has_ink_near(plot, 100, 64) and has_ink_near(plot, 100, 84)
}

test "any flow goes around any convex shape" (shape: ConvexShape, flow: Flow) {
  expect head_on_ends(print_of(small_page + shape.line() + flow.line())) <= 6
}

test "a drift goes around a flat side that's square to it, whichever way it faces" {
  angle = 15 * each(0..24)
  bar = ConvexShape {
    form: :bar((angle + 90) % 360),
    wide: 25,
    tall: 25,
    rim: each(Rim.all),
    is_reversed: false,
  }

  expect head_on_ends(print_of("{small_page}{bar.line()}drift {angle}")) <= 6
}

test "the flow parts at each of two boxes that face each other" {
  plot = print_of("{card}drift 0\nbox 50 44 90 104\nbox {each(102, 115)} 44 155 104")
  expect head_on_ends(plot) <= 12
}

test "the paper is filled in a narrow notch, and between boxes that nearly touch" {
  width = each(4, 6, 10)
  right = 100 + width
  shapes = each(
    "box 60 44 100 104\nbox {right} 44 150 104",
    "polygon 60 44 100 44 100 96 {right} 96 {right} 44 150 44 150 104 60 104",
  )

  plot = print_of("{card}drift {each(0, 30, 90)}\n{shapes}")
  for y in 46..=92 by 2 { expect has_ink_near(plot, 100 + width / 2, y) }
}

test "a whirl keeps its rings beside a box, around it, and in a cup" {
  design = each(
    "whirl 40 55 radius 25\nbox 70 44 140 104",
    "whirl 100 70 radius 25\nbox 70 54 150 94",
    "whirl 100 74 radius 25\npolygon 70 44 140 44 140 104 70 104 70 94 125 94 125 54 70 54",
  )

  lines = print_of(card + design).print.lines
  expect lines.count(line => line.points.first() == line.points.last()) >= 8
}

test "a line that comes between two full bands doesn't leave one too wide" {
  expect_turns("bar 74.918 61.986 45.082 58.014 radius 1\nsource 89.389 100.451 radius 20\n", [
    2, 4,
  ])
  expect_turns("bar 55.842 39.459 64.158 80.541 radius 0\nsource 47.059 11.704 radius 20\n", [1, 1])
  expect_turns("bar 56.645 71.607 63.355 48.393 radius 8\nsource 69.54 109.081 radius 20\n", [1, 1])
}

fn expect_no_line_crowds_itself(design: Str) {
  print = print_of(design).print
  expect print.lines.filter_map(line => self_crowding(line.points, print.design.gap)) == []
}

test "no line crowds itself between two whirls" (pool: Pool) {
  expect_no_line_crowds_itself(pool.design())
}

test "a line isn't closed into a ring whose waist would be narrower than the gap" {
  expect_no_line_crowds_itself("""
    page 70 50
    margin 1
    spacing 3
    gap 3
    seed 643
    min-length 0
    whirl 24.2 26.5 radius 7
    whirl 45.8 25 radius 8
    box 30 3 40 12
    """)
}

fn expect_no_tight_turn(design: Str, spacing: Int) {
  expect print_of(design).print.lines.filter_map(line => tight_turn(line.points, spacing)) == []
}

test "no line turns too tightly between two whirls" (pool: Pool) {
  expect_no_tight_turn(pool.design(), 1000 * pool.spacing)
}

test "no line turns too tightly around any shape" (shape: ConvexShape, flow: Flow) {
  expect_no_tight_turn("{small_page}spacing 3\nmin-length 0\n{shape.line()}{flow.line()}", 3000)
}

test "a line has no kink where it was started" {
  shapes = "box 49 48 71 72 rim 8\nwhirl 109.992 59.127 radius 20"
  expect_no_tight_turn("{small_page}spacing 3\nmin-length 0\n{shapes}", 3000)
}

test "a line isn't closed into a ring that would turn too tightly" {
  expect_no_tight_turn(
    """
      page 70 50
      margin 1
      spacing 2
      gap 1.6
      seed 243
      whirl 28.3 23.7 radius 4
      whirl 41.7 25 radius 4 pull 0.01
      grain 12 strength 0.2
      """,
    2000,
  )
}

test "the page is filled around any shape, in any flow" (shape: ConvexShape, flow: Flow) {
  design = small_page + shape.line() + flow.line()
  expect bare_places(print_of(design + "min-length 0"), 2100) == []

  // Lines from the margin to an eddy that's close to it are too short to keep.
  eddies = parser.parse(design).eddies
  expect bare_places(print_of(design), 3000)
    .all(place => eddies.any(eddy => distance(eddy.center, place) < 7000))
}

test "a sink near the margin only leaves bare paper because its lines there are too short" {
  design = "{small_page}bar 64.973 62.613 55.027 57.387 radius 0\nsink 109.24 68.682 radius 20\n"
  expect bare_places(print_of(design), 3000) == [Point { x: 113_000, y: 69_000 }]
  expect bare_places(print_of(design + "min-length 4"), 3000) == []
}

test "the page is filled between two whirls" (pool: Pool) { expect_filled_unless_choppy(pool) }

// With no minimum length, paper is only bare around a place where the flow turns too tightly for a
// single step, since no line is tried again close to one that failed.
fn expect_filled_unless_choppy(pool: Pool) {
  design = parser.parse(pool.design())
  plot = Plot(design)
  sheet = sheet_of(plot, :ground)
  tracer = Tracer(design.field(:ground), sheet.rules, design.spacing)
  offsets = List.filled_by(25, i => (i - 12) * design.spacing / 16)
  unexplained = bare_places(plot, design.spacing * 3 / 2).filter(place => {
    seeds = offsets.flat_map(x => offsets.map(y => Point { x: place.x + x, y: place.y + y }))
    not seeds.any(
      seed => sheet.has_room(seed, design.spacing) and tracer.trace(sheet, seed).size == 1
    )
  })

  expect unexplained == []
}

test "a bare place in choppy grain is beside one where no line could start" {
  expect_filled_unless_choppy(Pool {
    spacing: 3,
    gap: 3,
    left: Whirl { offset: 5, radius: 5, pull: :outward },
    right: Whirl { offset: 5, radius: 3, pull: :spiral },
    has_grain: true,
    has_box: false,
    seed: 0,
  })
}
