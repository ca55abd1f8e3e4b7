// How the pens take turns in whole prints: in even flows, around shapes and eddies, and in inlays.
import ./measures {
  Crossing, Ruler, Run, are_separate_lines, crossings, go_round_in_order, runs_along, runs_around,
  runs_side_by_side, widest,
}
import ./part { Part }
import ./plot { Plot }
import ./trial_designs {
  ConvexShape, Degrees, EddyKind, FlatSide, Flow, PlacedEddy, Spreading, card, print_of,
  print_with_bands, small_page,
}

type NarrowBand = Int where 1 <= it <= 4
type NarrowBands = List<NarrowBand> where 2 <= it.size <= 3
type MiddlingBand = Int where 10 <= it <= 20
type MiddlingBands = List<MiddlingBand> where 3 <= it.size <= 4
type WideBand = Int where 5 <= it <= 30
type AnyBand = Int where 1 <= it <= 40
type MoreBands = List<BandOrNone> where it.size <= 2
type BandOrNone = Int where 0 <= it <= 8

// Three pens or more, so that there's an order to get wrong. Some may only be for dyes.
data Pens { first: NarrowBand, second: AnyBand, third: NarrowBand, more: MoreBands }

fn Pens.bands(self) -> List<Int> {
  [Int(@first), @second, @third] + @more.map(band => Int(band))
}

// Expects every band that the crossings pass through to have its exact width, in the pens' order.
fn expect_exact_turns(lines: [Crossing], bands: [Int]) {
  round = List.filled_by(bands.size, pen => List.filled(bands[pen], pen)).flat_map(band => band)
  windows = List.filled_by(
    round.size,
    start => List.filled_by(lines.size, i => round[(start + i) % round.size]),
  )
  pens = lines.map(line => Int(line.pen))
  expect lines.size >= 15 and windows.has(pens)
}

// The lines of a drift that cross the middle of the page, from the flow's left to its right.
fn across_drift(plot: Plot, angle: Degrees) -> List<Crossing> {
  match angle {
    45..=134 => crossings(plot, :level(60)).reversed()
    135..=224 => crossings(plot, :upright(60)).reversed()
    225..=314 => crossings(plot, :level(60))
    else => crossings(plot, :upright(60))
  }
}

test "an even drift has exact bands in order, with or without an obstacle in the corner" (
  angle: Degrees,
  pens: Pens,
) {
  obstacle = each("", "circle 3 3 radius 1\n", "box 2 2 4 4\n")
  plot = print_with_bands("{small_page}drift {angle}\n{obstacle}", pens.bands())
  expect_exact_turns(across_drift(plot, angle), pens.bands())
}

test "a drift has exact bands in order on each side of a small shape" (
  shape: ConvexShape,
  angle: Degrees,
  pens: Pens,
) {
  small = ConvexShape {
    ..shape,
    wide: shape.wide.ceil_div(5),
    tall: shape.tall.ceil_div(5),
    rim: :slight,
  }

  lines =
    across_drift(print_with_bands("{small_page}drift {angle}\n{small.line()}", pens.bands()), angle)
  expect_exact_turns(lines.filter(line => line.along < 44.0), pens.bands())
  expect_exact_turns(lines.filter(line => line.along > 76.0), pens.bands())
}

test "the rings around an obstacle have exact bands in order" (pens: Pens) {
  shape = each("circle 60 60 radius 10", "box 50 50 70 70 rim 1")
  plot = print_with_bands("{small_page}whirl 60 60 radius 20\n{shape}\n", pens.bands())
  expect_exact_turns(crossings(plot, :upright(60)).filter(line => line.along < 50.0), pens.bands())
}

fn expect_exact_rings(x: Int, y: Int, is_clockwise: Bool, bands: [Int]) {
  whirl = EddyKind.whirl.line("{x} {y}", strength: if is_clockwise { 1 } else { -1 })
  plot = print_with_bands(small_page + whirl, bands)

  // These are the ones that flow to the right.
  lines = crossings(plot, :upright(x)).filter(line => (line.along < F64(y)) == is_clockwise)
  expect_exact_turns(lines, bands)
}

type NearMiddle = Int where 30 <= it <= 90

test "the rings of a lone whirl have exact bands in order, right to its eye" (
  x: NearMiddle,
  y: NearMiddle,
  is_clockwise: Bool,
  pens: Pens,
) {
  expect_exact_rings(x, y, is_clockwise, pens.bands())
}

test "a whirl's smallest ring isn't ranked by what lies beyond its far side" {
  expect_exact_rings(34, 37, false, [3, 1, 2])
}

test "the pens take turns in front of a flat side" {
  flat = each(FlatSide.all)
  lines = crossings(print_of("{card}drift 0\n{flat.shape}"), :upright(flat.front))
  expect lines.size > 60 and are_separate_lines(lines)
  expect widest(runs_along(lines)) is 1..=4
}

test "beside a source, with no obstacle, a band of 4 is at most 6 lines wide" {
  plot = print_of(
    "page 210 148\nmargin 10\nsource 105 74 radius 30\npen a #000 band 4\npen b #c33 band 4\n"
  )

  lines = crossings(plot, :upright(120))
  expect lines.size == 53 and are_separate_lines(lines)
  expect widest(runs_along(lines)) is 4..=6
}

fn expect_turns(design: Str, bands: [Int]) {
  plot = print_with_bands(small_page + design, bands)
  for at in 20..=100 by 10 {
    // One ruler can slip through the break where a line ends and another of its pen takes over.
    for (one, other) in [
      (Ruler.upright(at), Ruler.upright(at + 3)),
      (Ruler.level(at), Ruler.level(at + 3)),
    ] {
      on_rulers = [one, other].map(ruler => runs_side_by_side(crossings(plot, ruler)))
      for pen, band in bands {
        expect on_rulers.any(runs => widest(runs.filter(run => run.pen == pen)) <= band + 2)
      }
    }
  }
}

test "around any shape, a band is at most two lines too wide" (
  shape: ConvexShape,
  flow: Flow,
  bands: NarrowBands,
) {
  expect_turns(shape.line() + flow.line(), bands.map(band => Int(band)))
}

test "around any shape, a wide band is at most two lines too wide" (
  shape: ConvexShape,
  flow: Flow,
  wide: WideBand,
  other: AnyBand,
) {
  expect_turns(shape.line() + flow.line(), [wide, other])
}

test "with no obstacle, a band is at most two lines too wide" (
  eddy: PlacedEddy,
  bands: NarrowBands,
) {
  expect_turns(eddy.lines(), bands.map(band => Int(band)))
}

test "with no obstacle, a wide band is at most two lines too wide" (
  eddy: PlacedEddy,
  wide: WideBand,
  other: AnyBand,
) {
  expect_turns(eddy.lines(), [wide, other])
}

test "the pens take turns on lines that all start at an obstacle" {
  shape = each("circle 60 60 radius 20", "box 35 45 85 75")
  expect_turns("source 60 60 radius 20\n{shape}\n", [1, 1])
}

test "a line that comes between two full bands doesn't leave one too wide" {
  expect_turns("bar 74.918 61.986 45.082 58.014 radius 1\nsource 89.389 100.451 radius 20\n", [
    2, 4,
  ])
  expect_turns("bar 55.842 39.459 64.158 80.541 radius 0\nsource 47.059 11.704 radius 20\n", [1, 1])
  expect_turns("bar 56.645 71.607 63.355 48.393 radius 8\nsource 69.54 109.081 radius 20\n", [1, 1])
}

fn shares(plot: Plot) -> List<Int> { plot.layers.map(layer => layer.strokes.size) }

// The widest band on any upright or level ruler that's a multiple of `interval` from the edge.
fn widest_anywhere(plot: Plot, interval: Int) -> Int {
  var runs = List<Run>()
  for at in 0..plot.print.design.width / 1000 by interval {
    for ruler in [Ruler.upright(at), Ruler.level(at)] {
      runs.append(runs_side_by_side(crossings(plot, ruler)))
    }
  }

  widest(runs)
}

test "four pens take turns around a source" {
  plot = print_with_bands("source 148 105 radius 30\n", [20; 4])
  expect shares(plot).sum() == 460 and shares(plot).all(lines => lines >= 90)

  runs = runs_around(plot, 148, 105, 85)
  expect runs.size <= 30 and runs.all(run => run.width <= 22) and go_round_in_order(runs, 4)
}

test "four pens take turns around a spiral" {
  plot = print_with_bands("whirl 148 105 radius 30 pull 0.2\n", [20; 4])
  expect shares(plot).sum() == 177 and shares(plot).all(lines => lines >= 30)
  expect widest_anywhere(plot, 4) <= 22 and go_round_in_order(runs_around(plot, 148, 105, 85), 4)
}

test "four pens share the hair sample" {
  plot = print_with_bands(hair, [20; 4])
  expect shares(plot).sum() == 521 and shares(plot).all(lines => lines >= 100)
}

const hair: Str = embed "../designs/hair.comb"

type AtMiddle = Int where 52 <= it <= 68

test "all the way around any source, sink or spiral, the pens take whole turns in their order" (
  eddy: Spreading,
  x: AtMiddle,
  y: AtMiddle,
  seed: u8,
  bands: MiddlingBands,
) {
  stone = each("", "circle {x} {y} radius 6\n")
  design = "{small_page}seed {seed}\n" + eddy.line("{x} {y}") + stone
  plot = print_with_bands(design, bands.map(band => Int(band)))
  runs = runs_around(plot, x, y, 45)
  expect runs.size >= bands.size and go_round_in_order(runs, bands.size)

  // Some of a band's lines only start further out, and it may have to make room for a whole round.
  expect runs.all(run => bands[run.pen] / 4 <= run.width <= bands[run.pen] + 2)
}

test "in a drift, the pens take turns across a source's wake, and are exact beside its way" {
  plot = print_with_bands("page 210 148\nmargin 10\ndrift 0\nsource 90 74 radius 20\n", [8; 3])
  wake = runs_along(crossings(plot, :upright(195)))
  expect wake.size >= 9
  for i in 1..wake.size { expect wake[i].pen == (wake[i - 1].pen + 1) % 3 }

  // The flow parts at y = 74, where the bands on its two sides needn't match.
  is_above = each(true, false)
  side = crossings(plot, :upright(15))
    .filter(line => if is_above { line.along < 72.0 } else { line.along > 76.0 })
  runs = runs_along(side)
  expect are_separate_lines(side)
  expect runs.size >= 5 and runs[1..runs.size - 1].all(run => run.width == 8)
  for i in 1..runs.size { expect runs[i].pen == (runs[i - 1].pen + 1) % 3 }
}

const broken_rings =
  "page 210 148\nmargin 10\nspacing 1\ngap 0.9\ngrain 80\nwhirl 63 63 radius 25\nbox 77 39 103 22\n"

test "a band around a whirl has at most 22 separate lines" {
  (design, ruler) = each(
    (broken_rings, Ruler.upright(63)),
    ("whirl 210 80 radius 30\nsink 70 110 radius 25\n", Ruler.level(80)),
  )

  plot = print_with_bands(design, [20, 20])
  expect widest(runs_along(crossings(plot, ruler))) <= 22 and widest_anywhere(plot, 4) <= 22
}

test "a spot at a whirl's eye doesn't leave a disc around it that's too wide" {
  plot = print_with_bands(broken_rings, [20, 20])
  for x in 58..=68 {
    expect widest(runs_along(crossings(plot, :upright(x)))) <= 22
  }
}

test "the lines on both sides of a whirl's eye count toward one band" {
  whirl = "spacing 1.4\ngap 1.26\nseed 772\nwhirl 42 44 radius 20 strength -1 pull 0.006\n"
  plot = print_with_bands(small_page + whirl, [17; 3])
  expect widest(runs_side_by_side(crossings(plot, :upright(42)))) <= 19
}

// Expects a part's level lines, which are `spacing` apart, to go to the first three pens in turn.
fn expect_turns_by_row(plot: Plot, part: Part, spacing: Int) {
  var phases = Set<Int>()
  for pen, layer in plot.layers {
    for stroke in layer.strokes {
      line = plot.print.lines[stroke.line]
      if line.part == part { phases.add((line.points[0].y / spacing - pen).floor_mod(3)) }
    }
  }

  expect phases.size == 1
}

const three_pens =
  "page 90 60\nmargin 5\nspacing 2\ngap 0.5\ndrift 0\npen a #000\npen b #f00\npen c #00f\n"

test "pens take turns in each part, by its own spacing" {
  spacing = each(1, 6)
  plot = print_of("{three_pens}inlay circle 45 30 radius 20 spacing {spacing}")
  expect_turns_by_row(plot, :ground, 2000)
  expect_turns_by_row(plot, :inlay(0), 1000 * spacing)
}

test "a row that a thin inlay hides most of still has its turn" {
  y = each(14, 26, 30, 36)
  expect_turns_by_row(
    print_of("{three_pens}min-length 4\ninlay bar 12 {y} 78 {y} radius 0.5"),
    :ground,
    2000,
  )
}

test "a hairline that slants across the ground doesn't put a line out of turn" {
  pens = "pen a #000\npen b #f00\npen c #00f\n"
  inlays = "inlay polygon 19.104 13.556 34.688 -1.844 43.607 39.151 rim 0.1\ninlay bar 74.241 -1.026 24.268 34.211 radius 0"
  lines = crossings(print_of("page 70 50\nmargin 2\ndrift 0\n{pens}{inlays}"), :upright(32))
    .filter(line => line.along > 30.0)
  for i in 1..lines.size { expect lines[i].pen == (lines[i - 1].pen + 1) % 3 }
}
