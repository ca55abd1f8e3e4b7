// How obstacles bend a flow, by making it harder to flow toward them than past them.
import vectors { vec2 }
import ./geometry { Vector }
import ./outline { Outline }

// How much harder it is to flow in each direction, as a symmetric matrix.
pub data Drag { xx: F64 = 0.0, xy: F64 = 0.0, yy: F64 = 0.0 }

pub fn Drag.along(direction: Vector) -> Drag {
  Drag {
    xx: direction.x * direction.x,
    xy: direction.x * direction.y,
    yy: direction.y * direction.y,
  }
}

pub fn Drag.add(edit self, other: Drag, weight: F64) {
  @xx += other.xx * weight
  @xy += other.xy * weight
  @yy += other.yy * weight
}

// Solves (1 + drag) * result = flow, apart from a positive factor.
pub fn Drag.bend(self, flow: Vector) -> Vector {
  vec2((1.0 + @yy) * flow.x - @xy * flow.y, (1.0 + @xx) * flow.y - @xy * flow.x)
}

// The size of the factor that `bend` leaves in its result.
pub fn Drag.factor(self) -> F64 { ((1.0 + @xx) * (1.0 + @yy) - @xy * @xy).abs() }

// Adds the drag that takes a flow f to a multiple of f - squeeze * mirror(f). Returns how many
// times harder that makes it to flow toward the obstacle than past it. That's negative deep in a
// notch, where the flow doubles back as a backwater.
pub fn Drag.add_squeeze(edit self, squeeze: Vector) -> F64 {
  amount = squeeze.length()
  weight = 1.0 / (1.0 - amount)
  @add(Drag { xx: amount + squeeze.x, xy: squeeze.y, yy: amount - squeeze.x }, weight)
  (1.0 + amount) * weight
}

// A wall resists flow toward or away from it, more and more as it gets nearer. Around a circle,
// that gives exactly the paths of an ideal fluid, but it doesn't part a flow at a flat side. Edges
// are blended by how near they are, so there's no crease where one takes over from another.
pub fn Drag.add_wall(edit self, outline: Outline, place: Vector) {
  var blend = Drag {}, total_weight = 0.0, nearest = F64.infinity()
  for edge in outline.edges {
    away = edge.offset_to(place)

    // A step's trial places may be on or in the wall. They count as a micrometre outside it.
    distance = max(away.length(), 1.0)
    depth = max(distance - outline.rim, 1.0)
    weight = 1.0 / depth.powi(4)
    blend.add(Drag.along(away / distance), weight)
    total_weight += weight
    nearest = min(nearest, depth)
  }

  size = outline.size
  @add(blend, 2.0 * size * size / (nearest * (nearest + 2.0 * size)) / total_weight)
}
