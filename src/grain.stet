// Waves that make the flow wander.
import math { tau }
import random
import vectors { vec2 }
import ./geometry { Vector }
import ./sheet { PositiveLength }

// A waviness, like the wander of wood grain. Its longest waves are about `size` long.
pub data Grain { size: PositiveLength, strength: F64 }

// The flow of a wave runs along its crests, so waves never squeeze the flow as a sink does.
pub data Wave { frequency: Vector, phase: F64, flow: Vector }

const waves_per_grain = 9

// The waves head in directions that are spread evenly, and each is shorter and weaker than the
// last.
pub fn Grain.waves(self, edit rng: random.Rng) -> List<Wave> {
  golden_angle = 2.399963
  first_angle = rng.float() * tau
  var waves = List<Wave>()
  for i in 0..waves_per_grain {
    angle = first_angle + golden_angle * F64(i)
    heading = vec2(angle.cos(), angle.sin())
    scale = 0.87.powi(i)
    waves.push(Wave {
      frequency: heading * (tau / (F64(@size) * scale)),
      phase: rng.float() * tau,
      flow: heading.perpendicular() * (@strength * scale / 2.0),
    })
  }

  waves
}

pub fn Wave.flow_at(self, place: Vector) -> Vector {
  @flow * (@frequency.dot(place) + @phase).sin()
}
