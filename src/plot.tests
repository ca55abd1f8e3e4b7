import vectors { vec2 }
import ./palette { Palette }

test "two pens share a ruled page, and each goes back and forth" {
  plot = Plot(Design {
    width: 1_000_000,
    height: 90_000,
    margin: 0,
    spacing: 20_000,
    gap: 10_000,
    min_length: 0,
    drift: vec2(1.0, 0.0),
    palette: Palette {
      pens: [Pen { name: "red", color: "#f00" }, Pen { name: "blue", color: "#00f" }],
    },
  })

  starts = plot.layers[0].strokes.map(stroke => plot.points_of(stroke)[0])
  expect starts.map(start => (start.x > 500_000, Int(start.y)))
    == [(false, 5000), (true, 45_000), (false, 85_000)]
  expect plot.layers.map(layer => plot.summary(layer)) == [
    "red: 3 lines, 3.00 m drawn, 0.09 m of travel",
    "blue: 2 lines, 2.00 m drawn, 0.07 m of travel",
  ]
}
