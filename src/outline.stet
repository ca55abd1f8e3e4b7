// Makes any obstacle look like a circle, around which the flow is known.
//
// Take a place's mean offset from the obstacle's edges, weighting each bit of them by the inverse
// square of its distance. That offset is zero all along the outline, and far away it's the offset
// from the middle. So it maps the page to one on which the obstacle has shrunk to a point. A flow
// passes a point undisturbed, and mapped back, it parts in front of the obstacle, follows its sides
// and closes behind it. The map is smooth, so there's no crease. For a circle it gives exactly an
// ideal fluid's paths, and for other shapes something close, with no equations to solve.
//
// Vectors serve as complex numbers here: `rotate` multiplies them, and `mirror` is the conjugate.
import math { tau }
import vectors { vec2 }
import ./geometry { Point, Vector, mirror }
import ./shape { Shape }

pub data Edge { start: Vector, heading: Vector, length: F64 }

// The offset to `place` from the nearest part of the edge.
pub fn Edge.offset_to(self, place: Vector) -> Vector {
  offset = place - @start
  offset - @heading * offset.dot(@heading).clamp(0.0, @length)
}

// `size` is the radius of a circle with as long an outline.
pub data Outline { obstacle: Shape, edges: List<Edge>, rim: F64, size: F64, middle: Vector }

pub fn Outline.new(obstacle: Shape, standoff: F64) -> Outline {
  var edges = List<Edge>(), middle = vec2(0.0, 0.0)
  for edge, corner in obstacle.corners {
    start = corner.vector()
    span = obstacle.edge_end(edge).vector() - start
    edges.push(Edge { start, heading: span.normalize_or_zero(), length: span.length() })
    middle += start / F64(obstacle.corners.size)
  }

  rim = F64(obstacle.rim) + standoff
  Outline { obstacle, size: rim + edges.sum(edge => edge.length) / tau, edges, rim, middle }
}

pub fn Outline.is_circle(self) -> Bool { @edges.all(edge => edge.length == 0.0) }

// A bar's second edge only retraces its first.
fn Outline.distinct_edges(self) -> [Edge] {
  if @edges.size == 2 { @edges[..1] } else { @edges[..] }
}

// Integrals along the edges, where u is the offset to a place from a bit of edge.
data Sums {
  weight: F64 = 0.0,                // Of 1 / |u|².
  offset: Vector = vec2(0.0, 0.0),  // Of u / |u|².
  fall: Vector = vec2(0.0, 0.0),    // Of 2u / |u|⁴, which is how `weight` falls as the place moves.
  shear: Vector = vec2(0.0, 0.0),   // Of u² / |u|⁴, which is how `offset` does.
}

fn Sums.add_bit(edit self, offset: Vector, length: F64) {
  nearness = 1.0 / offset.length_squared()
  weight = length * nearness
  @weight += weight
  @offset += offset * weight
  @fall += offset * (2.0 * weight * nearness)
  @shear += offset.rotate(offset) * (weight * nearness)
}

// Gauss's two-point rule samples this fraction of a range on each side of its middle.
const gauss_point = 0.288675

fn Sums.add_edge(edit self, edge: Edge, place: Vector) {
  // From two lengths away, two samples are close enough, and much quicker than the exact integrals.
  from_middle = place - edge.start - edge.heading * (edge.length / 2.0)
  if from_middle.length_squared() > 4.0 * edge.length * edge.length {
    aside = edge.heading * (edge.length * gauss_point)
    @add_bit(from_middle + aside, edge.length / 2.0)
    @add_bit(from_middle - aside, edge.length / 2.0)
    return
  }

  // Here x runs along the edge. A place that's in line with it counts as a micrometre to one side.
  local = (place - edge.start).rotate(mirror(edge.heading))
  height = if local.y.abs() < 1.0 { 1.0 } else { local.y }
  first = vec2(local.x, height)
  last = vec2(local.x - edge.length, height)
  near_first = 1.0 / first.length_squared()
  near_last = 1.0 / last.length_squared()
  angle = first.cross(last).atan2(first.dot(last))
  weight = angle / height
  change = first * near_first - last * near_last
  @weight += weight
  @offset += vec2((near_last / near_first).ln() / 2.0, angle).rotate(edge.heading)
  @fall += vec2(near_last - near_first, (change.x + weight) / height).rotate(edge.heading)
  @shear -= change.rotate(edge.heading).rotate(edge.heading)
}

// The edges' own map shrinks what they enclose. To shrink the rim too, it's scaled by
// 1 - (rim / distance)². This returns that scale, and the gradient of its logarithm. The edges are
// blended by how near they are, so that there's no crease where one takes over from another.
fn Outline.rim_scale(self, place: Vector) -> (F64, Vector) {
  rim_squared = @rim * @rim
  var outward = vec2(0.0, 0.0), total_weight = 0.0, nearest = F64.infinity()
  for edge in @distinct_edges() {
    offset = edge.offset_to(place)

    // A step's trial places may be on or in the rim. They count as just outside it.
    excess = max(offset.length_squared() - rim_squared, 1.0)
    weight = 1.0 / excess.powi(4)
    outward += offset * weight
    total_weight += weight
    nearest = min(nearest, excess)
  }

  distance_squared = nearest + rim_squared
  slope = 2.0 * rim_squared / (nearest * distance_squared * total_weight)
  (nearest / distance_squared, outward * slope)
}

// What the obstacle does to the flow at one place. It rotates a flow by `turn`, and then takes the
// flow f to f - squeeze * mirror(f). On the outline, `squeeze` has a length of 1, which leaves only
// the part of f that runs along it.
pub data View {
  turn: Vector,
  squeeze: Vector,
  shrunk: Vector,  // Where the place is once the obstacle has shrunk to the origin.
}

// A circle has no edges to average, so this is only for other shapes.
pub fn Outline.view_from(self, place: Vector) -> View {
  var sums = Sums {}
  for edge in @distinct_edges() { sums.add_edge(edge, place) }
  mean = sums.offset / sums.weight
  (scale, scale_gradient) = @rim_scale(place)

  // A small move d moves the shrunk place by a multiple of straight * d + mirrored * mirror(d).
  fall = sums.fall + scale_gradient * sums.weight
  straight = mean.rotate(mirror(fall)) / 2.0
  mirrored = mean.rotate(fall) / 2.0 - sums.shear
  inverse_length = 1.0 / straight.length()
  turn = mirror(straight) * inverse_length
  View { turn, squeeze: mirrored.rotate(turn) * inverse_length, shrunk: mean * scale }
}

// How far the view's place would move if the obstacle became a circle. A circle shrinks a distance
// r from its center to r - size² / r, and this undoes that.
pub fn Outline.shift(self, place: Vector, view: View) -> Vector {
  stretch = 0.5 + (0.25 + @size * @size / view.shrunk.length_squared()).sqrt()
  @middle + view.shrunk * stretch - place
}

// Whether a point is in a notch. There the offsets from opposite
// walls cancel, while beside a convex shape their mean is no shorter than the shortest of them.
pub fn Outline.shelters(self, point: Point) -> Bool {
  if @obstacle.has(point) { return false }

  place = point.vector()
  shrunk = @view_from(place).shrunk.length()
  @edges.all(edge => shrunk < 0.9 * (edge.offset_to(place).length() - @rim))
}
