import random
import ./geometry { Point }
import ./shape { Shape }

test "circles drag in rows just as they do one by one, to the last bit" (seed: u16, count: u8) {
  var rng = random.new(seed), obstacles = List<Shape>()
  for _ in 0..count {
    center = Point { x: rng.below(200_000) - 50_000, y: rng.below(200_000) }
    corners = if rng.below(40) == 0 { 3 } else { 1 }
    obstacles.push(Shape(List.filled(corners, center), rng.below(20_000)))
  }

  outlines = obstacles.map(obstacle => Outline(obstacle, 437.0))
  circles = Circles(outlines)
  places = List.filled_by(50, _ => vec2(rng.float(), rng.float()) * 200_000.0)
  for place in places + obstacles.map(obstacle => obstacle.corners[0].vector()) {
    var drag = Drag {}
    for circle in outlines { drag.add_wall(circle, place) }
    expect circles.drag_at(place) == drag
  }
}
