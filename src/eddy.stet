// Whirls, sources and sinks.
import vectors { vec2 }
import ./geometry { Point, Vector }
import ./sheet { PositiveLength }

// A whirl, a source, or a mix of both. `spin` is how hard it turns the flow clockwise at its
// radius, and `outflow` is how hard it pushes outward there.
pub data Eddy { center: Point, radius: PositiveLength, spin: F64 = 0.0, outflow: F64 = 0.0 }

pub fn Eddy.flow_at(self, place: Vector) -> Vector {
  offset = (place - @center.vector()) / F64(@radius)
  squared = offset.length_squared()
  if squared == 0.0 { return vec2(0.0, 0.0) }

  // It rules the middle, and fades faster than real water would, so that it stays a local feature.
  fade = (2.0 / (1.0 + squared)).sqrt() / squared
  (offset.perpendicular() * @spin + offset * @outflow) * fade
}
