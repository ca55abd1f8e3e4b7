// Which way the comb runs at each place on the page.
import math { tau }
import random
import vectors { vec2 }
import ./geometry { Point, Vector }
import ./obstacle { Obstacle }
import ./sheet { PositiveLength }

// A whirl, a source, or a mix of both. `spin` is how hard it turns the flow clockwise at its
// radius, and `outflow` is how hard it pushes outward there.
pub data Eddy { center: Point, radius: PositiveLength, spin: F64 = 0.0, outflow: F64 = 0.0 }

fn Eddy.flow_at(self, place: Vector) -> Vector {
  offset = (place - @center.vector()) / F64(@radius)
  squared = offset.length_squared()
  if squared == 0.0 { return vec2(0.0, 0.0) }

  // It rules the middle, and fades faster than real water would, so that it stays a local feature.
  fade = (2.0 / (1.0 + squared)).sqrt() / squared
  (offset.perpendicular() * @spin + offset * @outflow) * fade
}

// A waviness, like the wander of wood grain. Its longest waves are about `size` long.
pub data Grain { size: PositiveLength, strength: F64 }

// The flow of a wave runs along its crests, so waves never squeeze the flow as a sink does.
pub data Wave { frequency: Vector, phase: F64, flow: Vector }

const waves_per_grain = 9

// The waves head in directions that are spread evenly, and each is shorter and weaker than the
// last.
pub fn Grain.waves(self, edit rng: random.Rng) -> List<Wave> {
  golden_angle = 2.399963
  first_angle = rng.float() * tau
  var waves = List<Wave>()
  for i in 0..waves_per_grain {
    angle = first_angle + golden_angle * F64(i)
    heading = vec2(angle.cos(), angle.sin())
    scale = 0.87.powi(i)
    waves.push(Wave {
      frequency: heading * (tau / (F64(@size) * scale)),
      phase: rng.float() * tau,
      flow: heading.perpendicular() * (@strength * scale / 2.0),
    })
  }

  waves
}

fn Wave.flow_at(self, place: Vector) -> Vector { @flow * (@frequency.dot(place) + @phase).sin() }

data Edge { start: Vector, span: Vector }

// An obstacle, as the flow feels it. `size` is the radius of a circle with as long an outline.
data Bank { edges: List<Edge>, rim: F64, size: F64 }

fn Bank.new(obstacle: Obstacle, standoff: F64) -> Bank {
  edges = List.filled_by(obstacle.corners.size, edge => {
    start = obstacle.corners[edge].vector()
    Edge { start, span: obstacle.edge_end(edge).vector() - start }
  })

  rim = F64(obstacle.rim) + standoff
  Bank { size: rim + edges.sum(edge => edge.span.length()) / tau, edges, rim }
}

// How much harder it is to flow in each direction, as a symmetric matrix.
data Drag { xx: F64 = 0.0, xy: F64 = 0.0, yy: F64 = 0.0 }

fn Drag.along(direction: Vector) -> Drag {
  Drag {
    xx: direction.x * direction.x,
    xy: direction.x * direction.y,
    yy: direction.y * direction.y,
  }
}

fn Drag.add(edit self, other: Drag, weight: F64) {
  @xx += other.xx * weight
  @xy += other.xy * weight
  @yy += other.yy * weight
}

// Solves (1 + drag) * result = flow, apart from a positive factor.
fn Drag.bend(self, flow: Vector) -> Vector {
  vec2((1.0 + @yy) * flow.x - @xy * flow.y, (1.0 + @xx) * flow.y - @xy * flow.x)
}

// A bank resists flow toward or away from it, more and more as it gets nearer. Around a circle,
// that gives exactly the paths of an ideal fluid. A polygon's edges are blended by how near they
// are, so that the flow has no crease where one takes over from another.
fn Bank.add_drag(self, place: Vector, edit drag: Drag) {
  var blend = Drag {}, total_weight = 0.0, nearest = F64.infinity()
  for edge in @edges {
    offset = place - edge.start
    span_squared = edge.span.length_squared()
    way = if span_squared > 0.0 {
      (offset.dot(edge.span) / span_squared).clamp(0.0, 1.0)
    } else {
      0.0
    }

    away = offset - edge.span * way

    // A step's trial places may be on or in the bank. They count as a micrometre outside it.
    distance = max(away.length(), 1.0)
    depth = max(distance - @rim, 1.0)
    weight = 1.0 / depth.powi(4)
    blend.add(Drag.along(away / distance), weight)
    total_weight += weight
    nearest = min(nearest, depth)
  }

  drag.add(blend, 2.0 * @size * @size / (nearest * (nearest + 2.0 * @size)) / total_weight)
}

// Places that are `offset` from the bank, about `interval` apart. Some are inside another part of
// it.
fn Bank.shore(self, offset: F64, interval: F64) -> List<Vector> {
  reach = @rim + offset
  var places = List<Vector>()
  for edge in @edges {
    aside = edge.span.normalize_or_zero().perpendicular() * reach
    for way in fractions(edge.span.length() / interval) {
      places.push(edge.start + edge.span * way + aside)
      places.push(edge.start + edge.span * way - aside)
    }

    for way in fractions(tau * reach / interval) {
      places.push(edge.start + vec2((tau * way).cos(), (tau * way).sin()) * reach)
    }
  }

  places
}

// The middles of about `count` equal parts of the range from 0 to 1.
fn fractions(count: F64) -> List<F64> {
  parts = count.ceil().to_int() else panic("a design's lengths are finite")
  List.filled_by(parts, i => (F64(i) + 0.5) / F64(parts))
}

pub type Field { drift: Vector, eddies: List<Eddy>, waves: List<Wave>, banks: List<Bank> }

// The flow runs along a course that's `standoff` outside each obstacle.
pub fn Field.new(
  drift: Vector,
  eddies: [Eddy],
  obstacles: [Obstacle],
  standoff: F64,
  waves: [Wave] = [],
) -> Field {
  Field { drift, eddies, waves, banks: obstacles.map(obstacle => Bank(obstacle, standoff)) }
}

// Returns a vector of length 1, or none where the flow is still.
pub fn Field.direction_at(self, place: Vector) -> Vector? {
  var flow = @drift, drag = Drag {}
  for eddy in @eddies { flow += eddy.flow_at(place) }
  for wave in @waves { flow += wave.flow_at(place) }
  for bank in @banks { bank.add_drag(place, edit drag) }
  drag.bend(flow).normalize()
}

// Places from which a line would run close along an obstacle, about `spacing` apart.
pub fn Field.shores(self, spacing: F64) -> List<Vector> {
  @banks.flat_map(bank => bank.shore(spacing / 16.0, spacing))
}
