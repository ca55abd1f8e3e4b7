// How the obstacles that aren't circles steer the flow. outline.stet has the mathematics of one.
import vectors { vec2 }
import ./drag { Drag }
import ./eddy { Eddy }
import ./geometry { Vector, mirror }
import ./outline { Outline }

// An obstacle that isn't a circle. `eddy_shifts` has the outline's `shift` of each eddy's center.
pub data Bank { outline: Outline, eddy_shifts: List<Vector> }

pub fn Bank.new(take outline: Outline, eddies: [Eddy]) -> Bank {
  eddy_shifts = eddies.map(eddy => {
    center = eddy.center.vector()

    // An eddy that's inside the obstacle acts from its middle, so a whirl there rings it.
    if outline.obstacle.has(eddy.center) { return outline.middle - center }
    outline.shift(center, outline.view_from(center))
  })

  Bank { outline, eddy_shifts }
}

// A bank has its full effect within four times its size, which takes in all of its outline. The
// effect is slight by then, and fades to 0 at twice as far, so that distant banks cost no time.
fn Bank.sway_at(self, place: Vector) -> F64 {
  reach = 4.0 * @outline.size
  distance_squared = (place - @outline.middle).length_squared()
  if distance_squared <= reach * reach { return 1.0 }

  way = max(2.0 - distance_squared.sqrt() / reach, 0.0)
  way * way * (3.0 - 2.0 * way)
}

const no_turn = vec2(1.0, 0.0)

// A bank's `shift` of a place, and its weight in the blend.
data Shift { bank: Size, offset: Vector, weight: F64 }

// What the obstacles do to the flow at one place. They turn it, and then they drag on it.
//
// The banks' turns are blended by how hard each drags, so on its own outline a bank has the only
// say. Otherwise two that face each other would cancel out, and the flow would part at neither.
pub type Steering {
  pub readonly turn: Vector,
  pub readonly drag: Drag,
  shifts: List<Shift>,
  total_weight: F64,
}

// The banks add to the drag that's there already.
pub fn Steering.new(banks: [Bank], place: Vector, other_drag: Drag) -> Steering {
  var drag = other_drag
  var turning = vec2(0.0, 0.0), sign = 1.0, shifts = List<Shift>(), total_weight = 1.0
  for index, bank in banks {
    sway = bank.sway_at(place)
    if sway == 0.0 { continue }

    view = bank.outline.view_from(place)
    resistance = drag.add_squeeze(view.squeeze * sway)
    if resistance < 0.0 { sign = -sign }  // So is the factor that `bend` leaves.

    weight = resistance.abs() * sway
    turning += (view.turn - no_turn) * weight
    total_weight += resistance.abs() - 1.0
    if not bank.eddy_shifts.is_empty() {
      shifts.push(Shift { bank: index, offset: bank.outline.shift(place, view), weight })
    }
  }

  Steering { turn: (no_turn + turning / total_weight) * sign, drag, shifts, total_weight }
}

// Turns an eddy's flow to run as it would if the banks were circles. Otherwise a whirl beside a
// bank would be a spiral, and a source's flow wouldn't close behind one. `offset` is from its
// center.
pub fn Steering.turn_eddy(self, banks: [Bank], eddy: Size, offset: Vector, flow: Vector) -> Vector {
  if @shifts.is_empty() { return flow }

  var shifted = offset * @total_weight
  for shift in @shifts {
    shifted += (shift.offset - banks[shift.bank].eddy_shifts[eddy]) * shift.weight
  }

  flow.rotate(shifted.rotate(mirror(offset)).normalize_or_zero())
}
