// A finished print: the accepted lines, and what each pen does with them.
import ./design { Design }
import ./geometry { Point, unrounded_distance }
import ./palette { Pen }
import ./print { Print }
import ./route { Stroke, times_drawn }
import ./simplify { Simplified, are_simplified, simplify }

pub data Layer { pen: Pen, strokes: List<Stroke> }

// There's a layer for each pen, in the design's order, even if it has nothing to draw. Pens and
// strokes go by the lines as they were traced, so simplifying can't change them.
pub type Plot {
  pub readonly print: Print,
  pub readonly layers: List<Layer>,
  pub readonly simplified: List<Simplified>?,
}
  claim if @simplified is some(lines) {
    @print.design.tolerance is some(tolerance) and are_simplified(@print, lines, tolerance)
  }

// It can't read a clock or the system's random numbers, so a design always gives the same plot.
pub fn Plot.new(design: Design) -> Plot uses nothing {
  claim identical(result.print, Print(design))
  claim identical(result.print.design, design)
  claim result.layers.size == design.palette.pens.size
  claim every pen, layer in result.layers { layer.pen == design.palette.pens[pen] }

  // Each line is drawn once in its own pen's layer, and never in another.
  claim every index, line in result.print.lines {
    every pen, layer in result.layers {
      times_drawn(layer.strokes, index) == if pen == design.palette.pen_for(line) { 1 } else { 0 }
    }
  }

  // Nothing else is drawn.
  claim every layer in result.layers {
    every index: Size {
      index < result.print.lines.size or times_drawn(layer.strokes, index) == 0
    }
  }

  // A stroke goes from one end of its line to the other.
  claim every layer in result.layers {
    every stroke in layer.strokes { stroke.fits(result.print.lines) }
  }

  // Lines are saved as they were traced, unless the design asks for them to be simplified.
  claim match design.tolerance {
    none => every index, line in result.print.lines { result.saved_points(index) == line.points }
    some(tolerance) => result.simplified is some(lines)
      and are_simplified(result.print, lines, tolerance)
      and every index, line in lines { result.saved_points(index) == line.points }
  }

  print = Print(design)
  shares = design.palette.share_out(print.lines)
  var layers = List<Layer>()
  for index, share in shares {
    invariant layers.size == index

    layers.push(Layer { pen: design.palette.pens[index], strokes: route.plan(print.lines, share) })
  }

  simplified = design.tolerance.map(tolerance => simplify(print, tolerance))
  Plot { print, layers, simplified }
}

// The points that are saved of one of the print's lines.
pub fn Plot.saved_points(self, line: Size) -> [Point] {
  if @simplified is some(lines) { lines[line].points } else { @print.lines[line].points }
}

// A stroke's points, in the order that the pen visits them.
pub fn Plot.points_of(self, stroke: Stroke) -> List<Point> {
  require stroke.line < @print.lines.size
  claim result.size == @saved_points(stroke.line).size
  claim every i, point in @saved_points(stroke.line) {
    result[if stroke.is_reversed { result.size - 1 - i } else { i }] == point
  }

  points = @saved_points(stroke.line)
  if stroke.is_reversed { points.reversed() } else { copy points }
}

// What a pen has to do, as in "navy: 12 lines, 3.40 m drawn, 0.25 m of travel".
pub fn Plot.summary(self, layer: Layer) -> Text {
  drawn = layer.strokes.sum(stroke => ink_along(@saved_points(stroke.line)))
  count = layer.strokes.size.with_noun("line", "lines")
  "{layer.pen.name}: {count}, {metres(drawn)} drawn, {metres(route.travel(layer.strokes))} of travel"
}

pub fn Plot.warnings(self) -> List<Text> {
  @pen_warnings()
    + @print.empty_inlays().map(inlay => "no line fits in the inlay on line {inlay.line_number}")
}

// The rules are about a pen's centre, and only leave room for one that's as wide as the gap.
fn Plot.pen_warnings(self) -> List<Text> {
  @layers
    .filter(layer => layer.pen.width > @print.design.gap and not layer.strokes.is_empty())
    .map(
      layer => "pen {layer.pen.name} is wider than the gap, so its ink may touch other lines and obstacles"
    )
}

fn ink_along(points: [Point]) -> F64 {
  var length = 0.0
  for i in 1..points.size { length += unrounded_distance(points[i - 1], points[i]) }
  length
}

fn metres(micrometres: F64) -> Text { "{(micrometres / 1e6).to_fixed(2)} m" }
