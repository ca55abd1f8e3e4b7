// The drag of the obstacles that are circles. Each drags on the whole page, so they're worked out
// several at a time.
import vectors { vec2 }
import ./drag { Drag }
import ./geometry { Vector }
import ./outline { Outline }

const lanes = 4

// Circles side by side, so that the processor can work out all their drags at once.
data CircleRow { x: [F64; lanes], y: [F64; lanes], rim: [F64; lanes], size: [F64; lanes] }

fn CircleRow.new(circles: [Outline]) -> CircleRow {
  require circles.size == lanes

  var row = CircleRow { x: [0.0; lanes], y: [0.0; lanes], rim: [0.0; lanes], size: [0.0; lanes] }
  for lane, circle in circles {
    row.x[lane] = circle.edges[0].start.x
    row.y[lane] = circle.edges[0].start.y
    row.rim[lane] = circle.rim
    row.size[lane] = circle.size
  }

  row
}

// The first circles are in whole rows, and `singles` has the rest.
pub type Circles { rows: List<CircleRow>, singles: List<Outline> }

// A bar or a polygon whose corners all coincide is a circle too, but its drag rounds differently,
// so the rows stop there.
pub fn Circles.new(circles: [Outline]) -> Circles {
  plain = circles.find_where(circle => circle.edges.size > 1) else circles.size
  in_rows = plain - plain % lanes
  Circles { rows: circles[..in_rows].chunks(lanes).map(CircleRow.new), singles: circles[in_rows..] }
}

pub fn Circles.drag_at(self, place: Vector) -> Drag {
  var drag = drag_of(@rows, place)
  for circle in @singles { drag.add_wall(circle, place) }
  drag
}

// This is `add_wall` for each circle in turn. It has to round in just the same way, or lines would
// move, so the weight isn't cancelled and the far circles aren't left out.
simd fn drag_of(rows: [CircleRow], place: Vector) -> Drag {
  var drag = Drag {}
  for row in rows {
    var xx = [0.0; lanes], xy = [0.0; lanes], yy = [0.0; lanes]
    for lane in 0..lanes {
      away = place - vec2(row.x[lane], row.y[lane])
      distance = max(away.length(), 1.0)
      depth = max(distance - row.rim[lane], 1.0)
      weight = 1.0 / depth.powi(4)
      along = Drag.along(away / distance)
      size = row.size[lane]
      strength = 2.0 * size * size / (depth * (depth + 2.0 * size)) / weight
      xx[lane] = along.xx * weight * strength
      xy[lane] = along.xy * weight * strength
      yy[lane] = along.yy * weight * strength
    }

    for lane in 0..lanes {
      drag.add(Drag { xx: xx[lane], xy: xy[lane], yy: yy[lane] }, 1.0)
    }
  }

  drag
}
