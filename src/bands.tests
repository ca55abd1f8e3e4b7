// How the pens share whole prints in which the flow spreads, gathers or goes around.
import ./measures { Ruler, crossings, go_round_in_order, runs_around, runs_of, widest_band }
import ./plot { Plot }
import ./trial_designs { Spreading, print_with_bands, small_page }

fn shares(plot: Plot) -> List<Int> { plot.layers.map(layer => layer.strokes.size) }

// The widest band on any upright or level ruler that's a multiple of `interval` from the edge.
fn widest_anywhere(plot: Plot, interval: Int) -> Int {
  var widest = 0
  for at in 0..plot.print.design.width / 1000 by interval {
    for pen in 0..plot.layers.size {
      widest =
        max(widest, max(widest_band(plot, :upright(at), pen), widest_band(plot, :level(at), pen)))
    }
  }

  widest
}

test "four pens take turns around a source" {
  plot = print_with_bands("source 148 105 radius 30\n", [20; 4])
  expect shares(plot).sum() == 460 and shares(plot).all(lines => lines >= 90)

  runs = runs_around(plot, 148, 105, 85)
  expect runs.size <= 30 and runs.all(run => run.lines <= 22) and go_round_in_order(runs, 4)
}

test "four pens take turns around a spiral" {
  plot = print_with_bands("whirl 148 105 radius 30 pull 0.2\n", [20; 4])
  expect shares(plot).sum() == 177 and shares(plot).all(lines => lines >= 30)
  expect widest_anywhere(plot, 4) <= 22 and go_round_in_order(runs_around(plot, 148, 105, 85), 4)
}

test "four pens share the hair sample" {
  plot = print_with_bands(hair, [20; 4])
  expect shares(plot).sum() == 521 and shares(plot).all(lines => lines >= 100)
}

const hair: Str = embed "../designs/hair.comb"

type Middle = Int where 52 <= it <= 68
type MiddlingBand = Int where 10 <= it <= 20
type MiddlingBands = List<MiddlingBand> where 3 <= it.size <= 4

test "all the way around any source, sink or spiral, the pens take whole turns in their order" (
  eddy: Spreading,
  x: Middle,
  y: Middle,
  seed: u8,
  bands: MiddlingBands,
) {
  stone = each("", "circle {x} {y} radius 6\n")
  design = "{small_page}seed {seed}\n" + eddy.line("{x} {y}") + stone
  plot = print_with_bands(design, bands.map(band => Int(band)))
  runs = runs_around(plot, x, y, 45)
  expect runs.size >= bands.size and go_round_in_order(runs, bands.size)

  // Some of a band's lines only start further out, and it may have to make room for a whole round.
  expect runs.all(run => bands[run.pen] / 4 <= run.lines <= bands[run.pen] + 2)
}

test "in a drift, the pens take turns across a source's wake, and are exact beside its way" {
  plot = print_with_bands("page 210 148\nmargin 10\ndrift 0\nsource 90 74 radius 20\n", [8; 3])
  wake = runs_of(crossings(plot, :upright(195)).map(line => line.pen))
  expect wake.size >= 9
  for i in 1..wake.size { expect wake[i].pen == (wake[i - 1].pen + 1) % 3 }

  // The flow parts at y = 74, where the bands on its two sides needn't match.
  is_above = each(true, false)
  side = crossings(plot, :upright(15))
    .filter(line => if is_above { line.along < 72.0 } else { line.along > 76.0 })
  runs = runs_of(side.map(line => line.pen))
  expect runs.size >= 5 and runs[1..runs.size - 1].all(run => run.lines == 8)
  for i in 1..runs.size { expect runs[i].pen == (runs[i - 1].pen + 1) % 3 }
}

// Unlike `widest_band`, this counts separate lines at any slant, and across any space.
fn most_lines_in_a_row(plot: Plot, ruler: Ruler) -> Int {
  bands = crossings(plot, ruler).chunks_by(line => line.pen)
  bands.map(band => Set.of(band.map(line => line.line)).size).max() else 0
}

const broken_rings =
  "page 210 148\nmargin 10\nspacing 1\ngap 0.9\ngrain 80\nwhirl 63 63 radius 25\nbox 77 39 103 22\n"

test "a band around a whirl has at most 22 separate lines" {
  (design, ruler) = each(
    (broken_rings, Ruler.upright(63)),
    ("whirl 210 80 radius 30\nsink 70 110 radius 25\n", Ruler.level(80)),
  )

  plot = print_with_bands(design, [20, 20])
  expect most_lines_in_a_row(plot, ruler) <= 22 and widest_anywhere(plot, 4) <= 22
}

test "a spot at a whirl's eye doesn't leave a disc around it that's too wide" {
  plot = print_with_bands(broken_rings, [20, 20])
  for x in 58..=68 { expect most_lines_in_a_row(plot, :upright(x)) <= 22 }
}

test "the lines on both sides of a whirl's eye count toward one band" {
  whirl = "spacing 1.4\ngap 1.26\nseed 772\nwhirl 42 44 radius 20 strength -1 pull 0.006\n"
  plot = print_with_bands(small_page + whirl, [17; 3])
  expect widest_band(plot, :upright(42), each(0..3)) <= 19
}
