// Solid shapes. Each is a polygon with a rim around it, so a circle has one corner, a bar with
// round ends has two, and a box has four and no rim.
import ./geometry { Length, Point, cross, is_clear_of_edge }

pub type Corners = List<Point> where it.size > 0
pub data Obstacle { corners: Corners, rim: Length = 0 }

// Each corner begins an edge, which ends at the next corner.
pub fn Obstacle.edge_end(self, edge: Size) -> Point {
  require edge < @corners.size
  claim result == @corners[(edge + 1) % @corners.size]

  @corners[if edge + 1 < @corners.size { edge + 1 } else { 0 }]
}

// Whether `point` is outside the polygon, and at least the root of `limit_squared` from its edges.
pub fn Obstacle.is_clear_of(self, point: Point, limit_squared: Int) -> Bool {
  claim result
    == (@winding_number(point) == 0 and every edge in 0..@corners.size {
      is_clear_of_edge(point, @corners[edge], @edge_end(edge), limit_squared)
    })

  for edge, corner in @corners {
    if not is_clear_of_edge(point, corner, @edge_end(edge), limit_squared) { return false }
  }

  @winding_number(point) == 0
}

// How many times the edges go around `point`. Where a polygon overlaps itself, it's still solid.
pub fn Obstacle.winding_number(self, point: Point) -> Int {
  var turns = 0
  for edge, start in @corners {
    end = @edge_end(edge)
    if start.y <= point.y < end.y and cross(start, end, point) > 0 { turns += 1 }
    if end.y <= point.y < start.y and cross(start, end, point) < 0 { turns -= 1 }
  }

  turns
}
