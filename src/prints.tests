// Helpers that measure a finished print, as someone would with a ruler.
import vectors { vec2 }
import ./geometry { Point, Vector }
import ./parser
import ./plot { Plot }

pub fn print_of(design: Str) -> Plot {
  Plot(parser.parse(design) catch e { panic("{e.message}") })
}

// A4 folded in half, with two pens.
pub const card = "page 210 148\nmargin 10\npen a #000\npen b #c33\n"

// `along` is how far along the ruler a line crosses it, in millimetres. `degrees` is how far from
// square it is, and is positive if the line leans toward the ruler's far end.
pub data Crossing { along: F64, degrees: F64, pen: Size }

// A ruler that lies down the page at some x, or across it at some y, in millimetres.
pub type Ruler = upright(Int) | level(Int)

// x is the distance from the ruler, and y runs along it.
fn Ruler.measure(self, point: Point) -> Vector {
  place = point.vector() / 1000.0
  match self {
    :upright(x) => vec2(place.x - F64(x), place.y)
    :level(y) => vec2(place.y - F64(y), place.x)
  }
}

pub fn crossings(plot: Plot, ruler: Ruler) -> List<Crossing> {
  var found = List<Crossing>()
  for pen, layer in plot.layers {
    for stroke in layer.strokes {
      points = plot.sheet.lines[stroke.line].points
      for i in 1..points.size {
        start = ruler.measure(points[i - 1])
        end = ruler.measure(points[i])
        if (start.x < 0.0) == (end.x < 0.0) { continue }

        slope = (end.y - start.y) / (end.x - start.x)
        found.push(Crossing {
          along: start.y - slope * start.x,
          degrees: slope.atan().to_degrees(),
          pen,
        })
      }
    }
  }

  found.sorted_by(crossing => crossing.along)
}
