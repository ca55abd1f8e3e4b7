import vectors { vec2 }
import ./curves { length_in_metres }
import ./palette { Palette }
import ./trial_designs { Degrees, print_of }

test "two pens share a ruled page, and each goes back and forth" {
  plot = Plot(Design {
    width: 1_000_000,
    height: 90_000,
    margin: 0,
    spacing: 20_000,
    gap: 10_000,
    min_length: 0,
    drift: vec2(1.0, 0.0),
    palette: Palette {
      pens: [Pen { name: "red", color: "#f00" }, Pen { name: "blue", color: "#00f" }],
    },
  })

  starts = plot.layers[0].strokes.map(stroke => plot.points_of(stroke)[0])
  expect starts.map(start => (start.x > 500_000, Int(start.y)))
    == [(false, 5000), (true, 45_000), (false, 85_000)]
  expect plot.layers.map(layer => plot.summary(layer)) == [
    "red: 3 lines, 3.00 m drawn, 0.09 m of travel",
    "blue: 2 lines, 2.00 m drawn, 0.07 m of travel",
  ]
}

fn expect_true_figures(plot: Plot) {
  for layer in plot.layers {
    var ink = 0.0, travel = 0.0, pen = Point { x: 0, y: 0 }
    for stroke in layer.strokes {
      points = plot.points_of(stroke)
      ink += length_in_metres(points)
      travel += length_in_metres([pen, points[0]])
      pen = points[points.size - 1]
    }

    [reported_ink, reported_travel] = plot.summary(layer)
        .words()
        .filter_map(word => if word.contains(".") { word.to_float() } else { none })
      else panic("a summary has two lengths")
    expect (reported_ink - ink).abs() < 0.005_001
    expect (reported_travel - travel).abs() < 0.005_001
  }
}

// The spacing is fine, so that there are many steps and any error in measuring one adds up.
test "each pen's ink and travel are those of its saved lines, to the nearest 0.01 m" (
  angle: Degrees,
  has_whirl: Bool,
  is_simplified: Bool,
) {
  var design = "page 9 9\nmargin 0\nspacing 0.05\ndrift {angle}\npen a #000 band 3\npen b #c33\n"
  if has_whirl { design.add("whirl 4 5 radius 2\n") }
  if is_simplified { design.add("simplify 0.001\n") }
  expect_true_figures(print_of(design))
}

test "the figures are as true of a great many dashes" {
  plot = print_of("page 4 1500\nmargin 1.9\nspacing 0.05\nmin-length 0\ndrift 20\n")
  expect plot.print.lines.size > 25_000
  expect_true_figures(plot)
}
