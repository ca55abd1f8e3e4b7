// How the pens share whole prints in which the flow spreads, gathers or goes around.
import ./plot { Plot }
import ./prints { Ruler, go_round_in_order, print_of, runs_around, widest_band }

fn with_pens(design: Str, bands: [Int]) -> Plot {
  print_of(
    design + List.filled_by(bands.size, pen => "pen p{pen} #000 band {bands[pen]}\n").join("")
  )
}

fn shares(plot: Plot) -> List<Int> { plot.layers.map(layer => layer.strokes.size) }

// The widest band on any upright or level ruler that's a multiple of `interval` from the edge.
fn widest_anywhere(plot: Plot, interval: Int) -> Int {
  var widest = 0
  for at in 0..plot.print.design.width / 1000 by interval {
    for pen in 0..plot.layers.size {
      widest =
        max(widest, max(widest_band(plot, :upright(at), pen), widest_band(plot, :level(at), pen)))
    }
  }

  widest
}

test "four pens take turns around a source" {
  plot = with_pens("source 148 105 radius 30\n", [20; 4])
  expect shares(plot).sum() == 460 and shares(plot).all(lines => lines >= 90)

  runs = runs_around(plot, 148, 105, 85)
  expect runs.size <= 30 and runs.all(run => run.lines <= 22) and go_round_in_order(runs, 4)
}

test "four pens take turns around a spiral" {
  plot = with_pens("whirl 148 105 radius 30 pull 0.2\n", [20; 4])
  expect shares(plot).sum() == 177 and shares(plot).all(lines => lines >= 30)
  expect widest_anywhere(plot, 4) <= 22 and go_round_in_order(runs_around(plot, 148, 105, 85), 4)
}

test "four pens share the hair sample" {
  plot = with_pens(hair, [20; 4])
  expect shares(plot).sum() == 521 and shares(plot).all(lines => lines >= 100)
}

const hair: Str = embed "../designs/hair.comb"
