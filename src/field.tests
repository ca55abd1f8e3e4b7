import random
import ./geometry { Point }
import ./grain { Grain }

const still = vec2(0.0, 0.0)
const eastward = vec2(1.0, 0.0)
const origin = Point { x: 0, y: 0 }

fn points_along(field: Field, place: Vector, expected: Vector) -> Bool {
  field.direction_at(place) is some(actual)
    and (actual - expected.normalize_or_zero()).length() < 0.001
}

test "a whirl turns clockwise, and is still in its eye" {
  field = Field(still, [Eddy { center: origin, radius: 1000, spin: 1.0 }], [], 0.0)
  expect points_along(field, vec2(0.0, -500.0), eastward)
  expect points_along(field, vec2(500.0, 0.0), vec2(0.0, 1.0))
  expect field.direction_at(still) is none
}

test "a source is as strong as the drift at its radius" {
  field = Field(eastward, [Eddy { center: origin, radius: 1000, outflow: 1.0 }], [], 0.0)
  expect points_along(field, vec2(0.0, 1000.0), vec2(1.0, 1.0))
  expect field.direction_at(vec2(-1000.0, 0.0)) is none
}

test "the flow around a circle is an ideal fluid's" {
  field = Field(eastward, [], [Shape([origin], rim: 1000)], 0.0)
  x = each(-3000.0, -900.0, 0.0, 1500.0)
  y = each(-1100.0, 1300.0, 5000.0)
  pull = 1e6 / (x * x + y * y).powi(2)
  expect points_along(field, vec2(x, y), vec2(1.0 - pull * (x * x - y * y), -pull * 2.0 * x * y))
}

test "the flow slides along a polygon's edge" {
  corners = [origin, Point { x: 9000, y: 9000 }, Point { x: 9000, y: 0 }]
  field = Field(eastward, [], [Shape(corners)], 100.0)
  expect points_along(field, vec2(4000.0, 4142.0), vec2(1.0, 1.0))
}

test "a light grain makes the drift wander both ways, but never turns it back" (seed: u16) {
  var rng = random.new(seed)
  waves = Grain { size: 10_000, strength: 0.25 }.waves(edit rng)
  field = Field(eastward, [], [], 0.0, waves)
  headings = List.filled_by(200, i => field.direction_at(vec2(F64(i) * 700.0, 0.0)) else still)
  expect headings.all(heading => heading.x > 0.5)
  expect headings.any(heading => heading.y > 0.05) and headings.any(heading => heading.y < -0.05)
}

test "a source's flow closes behind a bar that's close in front of it" {
  bar = Shape([Point { x: 0, y: -30_000 }, Point { x: 0, y: 30_000 }], rim: 2000)
  source = Eddy { center: Point { x: -15_000, y: 0 }, radius: 30_000, outflow: 1.0 }
  field = Field(still, [source], [bar], 0.0)
  y = each(-25_000.0, -5000.0, 5000.0, 25_000.0)
  expect field.direction_at(vec2(-2500.0, y)) is some(front) and front.y * y > 0.0
  expect field.direction_at(vec2(2500.0, y)) is some(behind) and behind.y * y < 0.0
}

test "a lone circle only drags on a whirl's flow, and doesn't turn it" {
  whirl = Eddy { center: Point { x: -2000, y: -2000 }, radius: 1000, spin: 1.0 }
  field = Field(still, [whirl], [Shape([origin], rim: 1000)], 0.0)

  // The whirl alone flows along (-1, 2) here. The circle scales x by 3/4, and y by 5/4.
  expect points_along(field, vec2(2000.0, 0.0), vec2(-3.0, 10.0))
}
