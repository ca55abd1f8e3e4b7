// Which way the comb runs at each place on the page.
import math { tau }
import random
import vectors { vec2 }
import ./geometry { Point, Vector, mirror }
import ./shape { Shape }
import ./outline { Outline }
import ./sheet { PositiveLength }

// A whirl, a source, or a mix of both. `spin` is how hard it turns the flow clockwise at its
// radius, and `outflow` is how hard it pushes outward there.
pub data Eddy { center: Point, radius: PositiveLength, spin: F64 = 0.0, outflow: F64 = 0.0 }

fn Eddy.flow_at(self, place: Vector) -> Vector {
  offset = (place - @center.vector()) / F64(@radius)
  squared = offset.length_squared()
  if squared == 0.0 { return vec2(0.0, 0.0) }

  // It rules the middle, and fades faster than real water would, so that it stays a local feature.
  fade = (2.0 / (1.0 + squared)).sqrt() / squared
  (offset.perpendicular() * @spin + offset * @outflow) * fade
}

// A waviness, like the wander of wood grain. Its longest waves are about `size` long.
pub data Grain { size: PositiveLength, strength: F64 }

// The flow of a wave runs along its crests, so waves never squeeze the flow as a sink does.
pub data Wave { frequency: Vector, phase: F64, flow: Vector }

const waves_per_grain = 9

// The waves head in directions that are spread evenly, and each is shorter and weaker than the
// last.
pub fn Grain.waves(self, edit rng: random.Rng) -> List<Wave> {
  golden_angle = 2.399963
  first_angle = rng.float() * tau
  var waves = List<Wave>()
  for i in 0..waves_per_grain {
    angle = first_angle + golden_angle * F64(i)
    heading = vec2(angle.cos(), angle.sin())
    scale = 0.87.powi(i)
    waves.push(Wave {
      frequency: heading * (tau / (F64(@size) * scale)),
      phase: rng.float() * tau,
      flow: heading.perpendicular() * (@strength * scale / 2.0),
    })
  }

  waves
}

fn Wave.flow_at(self, place: Vector) -> Vector { @flow * (@frequency.dot(place) + @phase).sin() }

// How much harder it is to flow in each direction, as a symmetric matrix.
data Drag { xx: F64 = 0.0, xy: F64 = 0.0, yy: F64 = 0.0 }

fn Drag.along(direction: Vector) -> Drag {
  Drag {
    xx: direction.x * direction.x,
    xy: direction.x * direction.y,
    yy: direction.y * direction.y,
  }
}

fn Drag.add(edit self, other: Drag, weight: F64) {
  @xx += other.xx * weight
  @xy += other.xy * weight
  @yy += other.yy * weight
}

// Solves (1 + drag) * result = flow, apart from a positive factor.
fn Drag.bend(self, flow: Vector) -> Vector {
  vec2((1.0 + @yy) * flow.x - @xy * flow.y, (1.0 + @xx) * flow.y - @xy * flow.x)
}

// The size of the factor that `bend` leaves in its result.
fn Drag.factor(self) -> F64 { ((1.0 + @xx) * (1.0 + @yy) - @xy * @xy).abs() }

// Adds the drag that takes a flow f to a multiple of f - squeeze * mirror(f). Returns how many
// times harder that makes it to flow toward the obstacle than past it. That's negative deep in a
// notch, where the flow doubles back as a backwater.
fn Drag.add_squeeze(edit self, squeeze: Vector) -> F64 {
  amount = squeeze.length()
  weight = 1.0 / (1.0 - amount)
  @add(Drag { xx: amount + squeeze.x, xy: squeeze.y, yy: amount - squeeze.x }, weight)
  (1.0 + amount) * weight
}

// A wall resists flow toward or away from it, more and more as it gets nearer. Around a circle,
// that gives exactly the paths of an ideal fluid, but it doesn't part a flow at a flat side. Edges
// are blended by how near they are, so there's no crease where one takes over from another.
fn Drag.add_wall(edit self, outline: Outline, place: Vector) {
  var blend = Drag {}, total_weight = 0.0, nearest = F64.infinity()
  for edge in outline.edges {
    away = edge.offset_to(place)

    // A step's trial places may be on or in the wall. They count as a micrometre outside it.
    distance = max(away.length(), 1.0)
    depth = max(distance - outline.rim, 1.0)
    weight = 1.0 / depth.powi(4)
    blend.add(Drag.along(away / distance), weight)
    total_weight += weight
    nearest = min(nearest, depth)
  }

  size = outline.size
  @add(blend, 2.0 * size * size / (nearest * (nearest + 2.0 * size)) / total_weight)
}

const lanes = 4

// Circles side by side, so that the processor can work out all their drags at once.
data CircleRow { x: [F64; lanes], y: [F64; lanes], rim: [F64; lanes], size: [F64; lanes] }

// As many whole rows as the first circles make. A bar or a polygon whose corners all coincide is a
// circle too, but its drag rounds differently, so the rows stop there.
fn rows_of(circles: [Outline]) -> List<CircleRow> {
  count = circles.find_where(circle => circle.edges.size > 1) else circles.size
  circles[..count - count % lanes].chunks(lanes).map(members => {
    var row = CircleRow { x: [0.0; lanes], y: [0.0; lanes], rim: [0.0; lanes], size: [0.0; lanes] }
    for lane, circle in members {
      row.x[lane] = circle.edges[0].start.x
      row.y[lane] = circle.edges[0].start.y
      row.rim[lane] = circle.rim
      row.size[lane] = circle.size
    }

    row
  })
}

// This is `add_wall` for each circle in turn. It has to round in just the same way, or lines would
// move, so the weight isn't cancelled and the far circles aren't left out.
simd fn drag_of(rows: [CircleRow], place: Vector) -> Drag {
  var drag = Drag {}
  for row in rows {
    var xx = [0.0; lanes], xy = [0.0; lanes], yy = [0.0; lanes]
    for lane in 0..lanes {
      away = place - vec2(row.x[lane], row.y[lane])
      distance = max(away.length(), 1.0)
      depth = max(distance - row.rim[lane], 1.0)
      weight = 1.0 / depth.powi(4)
      along = Drag.along(away / distance)
      size = row.size[lane]
      strength = 2.0 * size * size / (depth * (depth + 2.0 * size)) / weight
      xx[lane] = along.xx * weight * strength
      xy[lane] = along.xy * weight * strength
      yy[lane] = along.yy * weight * strength
    }

    for lane in 0..lanes {
      drag.add(Drag { xx: xx[lane], xy: xy[lane], yy: yy[lane] }, 1.0)
    }
  }

  drag
}

// An obstacle that isn't a circle. `eddy_shifts` has the outline's `shift` of each eddy's center.
data Bank { outline: Outline, eddy_shifts: List<Vector> }

fn Bank.new(take outline: Outline, eddies: [Eddy]) -> Bank {
  eddy_shifts = eddies.map(eddy => {
    center = eddy.center.vector()

    // An eddy that's inside the obstacle acts from its middle, so a whirl there rings it.
    if outline.obstacle.has(eddy.center) { return outline.middle - center }
    outline.shift(center, outline.view_from(center))
  })

  Bank { outline, eddy_shifts }
}

// A bank has its full effect within four times its size, which takes in all of its outline. The
// effect is slight by then, and fades to 0 at twice as far, so that distant banks cost no time.
fn Bank.sway_at(self, place: Vector) -> F64 {
  reach = 4.0 * @outline.size
  distance_squared = (place - @outline.middle).length_squared()
  if distance_squared <= reach * reach { return 1.0 }

  way = max(2.0 - distance_squared.sqrt() / reach, 0.0)
  way * way * (3.0 - 2.0 * way)
}

const no_turn = vec2(1.0, 0.0)

pub type Field {
  drift: Vector,
  eddies: List<Eddy>,
  // Eddies that are in a notch, where a bank's view would distort them beyond recognition.
  // They only feel the drag of the walls.
  sheltered_eddies: List<Eddy>,
  waves: List<Wave>,
  circles: List<Outline>,
  circle_rows: List<CircleRow>,
  banks: List<Bank>,
}

// The flow runs along a course that's `standoff` outside each obstacle.
pub fn Field.new(
  drift: Vector,
  eddies: [Eddy],
  obstacles: [Shape],
  standoff: F64,
  waves: [Wave] = [],
) -> Field {
  outlines = obstacles.map(obstacle => Outline(obstacle, standoff))
  circles = outlines.filter(outline => outline.is_circle())
  others = outlines.filter(outline => not outline.is_circle())
  var open_eddies = List<Eddy>(), sheltered_eddies = List<Eddy>()
  for eddy in eddies {
    is_sheltered = others.any(outline => outline.shelters(eddy.center))
    if is_sheltered { sheltered_eddies.push(eddy) } else { open_eddies.push(eddy) }
  }

  Field {
    drift,
    banks: others.map(outline => Bank(outline, open_eddies)),
    circle_rows: rows_of(circles),
    circles,
    eddies: open_eddies,
    sheltered_eddies,
    waves,
  }
}

// Whether there's an obstacle that isn't a circle, which makes `direction_at` much slower.
pub fn Field.has_banks(self) -> Bool { not @banks.is_empty() }

// A bank's `shift` of a place, and its weight in the blend.
data Shift { bank: Size, offset: Vector, weight: F64 }

// What the obstacles do to the flow at one place. They turn it, and then they drag on it.
//
// The banks' turns are blended by how hard each drags, so on its own outline a bank has the only
// say. Otherwise two that face each other would cancel out, and the flow would part at neither.
data Steering { turn: Vector, drag: Drag, shifts: List<Shift>, total_weight: F64 }

// Every circle drags on the whole page.
fn Field.circles_drag_at(self, place: Vector) -> Drag {
  var drag = drag_of(@circle_rows, place)
  for circle in @circles[lanes * @circle_rows.size..] { drag.add_wall(circle, place) }
  drag
}

fn Field.steering_at(self, place: Vector) -> Steering {
  var drag = @circles_drag_at(place)
  var turning = vec2(0.0, 0.0), sign = 1.0, shifts = List<Shift>(), total_weight = 1.0
  for index, bank in @banks {
    sway = bank.sway_at(place)
    if sway == 0.0 { continue }

    view = bank.outline.view_from(place)
    resistance = drag.add_squeeze(view.squeeze * sway)
    if resistance < 0.0 { sign = -sign }  // So is the factor that `bend` leaves.

    weight = resistance.abs() * sway
    turning += (view.turn - no_turn) * weight
    total_weight += resistance.abs() - 1.0
    if not @eddies.is_empty() {
      shifts.push(Shift { bank: index, offset: bank.outline.shift(place, view), weight })
    }
  }

  Steering { turn: (no_turn + turning / total_weight) * sign, drag, shifts, total_weight }
}

// An eddy's flow, as it would run if the banks were circles. If it weren't turned like this, a
// whirl beside a bank would be a spiral, and a source's flow wouldn't close behind one.
fn Field.eddy_flow_at(self, eddy: Size, place: Vector, steering: Steering) -> Vector {
  flow = @eddies[eddy].flow_at(place)
  if steering.shifts.is_empty() { return flow }

  offset = place - @eddies[eddy].center.vector()
  var shifted = offset * steering.total_weight
  for shift in steering.shifts {
    shifted += (shift.offset - @banks[shift.bank].eddy_shifts[eddy]) * shift.weight
  }

  flow.rotate(shifted.rotate(mirror(offset)).normalize_or_zero())
}

fn Field.sheltered_flow_at(self, place: Vector) -> Vector {
  var flow = vec2(0.0, 0.0), drag = @circles_drag_at(place)
  for eddy in @sheltered_eddies { flow += eddy.flow_at(place) }
  for bank in @banks { drag.add_wall(bank.outline, place) }
  drag.bend(flow) / drag.factor()
}

// Returns a vector of length 1, or none where the flow is still.
pub fn Field.direction_at(self, place: Vector) -> Vector? {
  steering = @steering_at(place)
  var flow = @drift
  for eddy in 0..@eddies.size { flow += @eddy_flow_at(eddy, place, steering) }
  for wave in @waves { flow += wave.flow_at(place) }
  flow = steering.drag.bend(flow.rotate(steering.turn))
  if not @sheltered_eddies.is_empty() { flow += @sheltered_flow_at(place) * steering.drag.factor() }
  flow.normalize()
}
