// Which way the comb runs at each place on the page. The drift, the eddies and the grain add up to
// a flow, which the circles and the banks then bend.
import vectors { vec2 }
import ./bank { Bank, Steering }
import ./circles { Circles }
import ./eddy { Eddy }
import ./geometry { Vector }
import ./grain { Wave }
import ./outline { Outline }
import ./shape { Shape }

pub type Field {
  drift: Vector,
  eddies: List<Eddy>,
  // Eddies that are in a notch, where a bank's view would distort them beyond recognition.
  // They only feel the drag of the walls.
  sheltered_eddies: List<Eddy>,
  waves: List<Wave>,
  circles: Circles,
  banks: List<Bank>,
}

// The flow runs along a course that's `standoff` outside each obstacle.
pub fn Field.new(
  drift: Vector,
  eddies: [Eddy],
  obstacles: [Shape],
  standoff: F64,
  waves: [Wave] = [],
) -> Field {
  outlines = obstacles.map(obstacle => Outline(obstacle, standoff))
  others = outlines.filter(outline => not outline.is_circle())
  var open_eddies = List<Eddy>(), sheltered_eddies = List<Eddy>()
  for eddy in eddies {
    is_sheltered = others.any(outline => outline.shelters(eddy.center))
    if is_sheltered { sheltered_eddies.push(eddy) } else { open_eddies.push(eddy) }
  }

  Field {
    drift,
    banks: others.map(outline => Bank(outline, open_eddies)),
    circles: Circles(outlines.filter(outline => outline.is_circle())),
    eddies: open_eddies,
    sheltered_eddies,
    waves,
  }
}

// Whether there's an obstacle that isn't a circle, which makes `direction_at` much slower.
pub fn Field.has_banks(self) -> Bool { not @banks.is_empty() }

fn Field.sheltered_flow_at(self, place: Vector) -> Vector {
  var flow = vec2(0.0, 0.0), drag = @circles.drag_at(place)
  for eddy in @sheltered_eddies { flow += eddy.flow_at(place) }
  for bank in @banks { drag.add_wall(bank.outline, place) }
  drag.bend(flow) / drag.factor()
}

// Returns a vector of length 1, or none where the flow is still.
pub fn Field.direction_at(self, place: Vector) -> Vector? {
  steering = Steering(@banks, place, @circles.drag_at(place))
  var flow = @drift
  for index, eddy in @eddies {
    flow += steering.turn_eddy(@banks, index, place - eddy.center.vector(), eddy.flow_at(place))
  }

  for wave in @waves { flow += wave.flow_at(place) }
  flow = steering.drag.bend(flow.rotate(steering.turn))
  if not @sheltered_eddies.is_empty() { flow += @sheltered_flow_at(place) * steering.drag.factor() }
  flow.normalize()
}
