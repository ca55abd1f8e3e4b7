// The shapes of obstacles and inlays. Each is a polygon with a rim around it, so a circle has one
// corner, a bar with round ends has two, and a box has four.
import ./geometry { Area, Length, Point, cross, is_clear_of_edge }
import ./proofs/cover { covers }
import ./proofs/outside
import ./proofs/spots { Spot, spot_at }
import ./proofs/sweep { hits_eye, quarter_turns, sight, sweep_along }

pub type Corners = List<Point> where it.size > 0

// `bounds` is the least rectangle that holds the corners.
pub type Shape {
  pub readonly corners: Corners,
  pub readonly rim: Length,
  pub readonly bounds: Area,
}
  claim every corner in @corners { @bounds.has(corner) }

pub fn Shape.new(take corners: Corners, rim: Length = 0) -> Shape {
  var bounds = Area { top_left: corners[0], bottom_right: corners[0] }
  for corner in corners { bounds = bounds.grown_to(corner) }
  Shape { corners, rim, bounds }
}

// Each corner begins an edge, which ends at the next corner.
pub fn Shape.edge_end(self, edge: Size) -> Point {
  require edge < @corners.size
  claim result == @corners[(edge + 1) % @corners.size]

  @corners[if edge + 1 < @corners.size { edge + 1 } else { 0 }]
}

// As much of `area` as is in the shape's bounding box.
pub fn Shape.bounds_in(self, area: Area) -> Area {
  Area {
    top_left: Point {
      x: max(@bounds.top_left.x - @rim, area.top_left.x),
      y: max(@bounds.top_left.y - @rim, area.top_left.y),
    },
    bottom_right: Point {
      x: min(@bounds.bottom_right.x + @rim, area.bottom_right.x),
      y: min(@bounds.bottom_right.y + @rim, area.bottom_right.y),
    },
  }
}

// Whether there's paper between two shapes' bounding boxes, with their rims.
pub fn Shape.is_apart_from(self, other: Shape) -> Bool {
  claim if result {
    every spot: Spot {
      if spot.scale > 0 { not (covers(self, spot) and covers(other, spot)) }
    }
  }

  rims = @rim + other.rim
  prove every spot: Spot {
    if spot.scale > 0 and @bounds.distance_to(other.bounds) > rims {
      not (covers(self, spot) and covers(other, spot))
    }
  } by {
    outside.shapes_apart_share_no_paper(self, other, spot)
  }

  @bounds.distance_to(other.bounds) > rims
}

// Whether `point` is outside the polygon, and at least the root of `limit_squared` from its edges.
pub fn Shape.is_clear_of(self, point: Point, limit_squared: Int) -> Bool {
  claim result
    == (@winding_number(point) == 0 and every edge in 0..@corners.size {
      is_clear_of_edge(point, @corners[edge], @edge_end(edge), limit_squared)
    })

  // Most of the page is far from a shape, and there its corners cost no time.
  beyond = @bounds.distance_beyond(point)
  if beyond > 0 and beyond * beyond >= limit_squared {
    proof outside.far_point_is_clear(self, point, limit_squared)
    return true
  }

  for edge, corner in @corners {
    if not is_clear_of_edge(point, corner, @edge_end(edge), limit_squared) { return false }
  }

  @winding_number(point) == 0
}

// Whether `point` is in the polygon or its rim. A point that's just the rim's width from an edge is
// in it, and the limit is the least whole number that's more than the square of that.
pub fn Shape.has(self, point: Point) -> Bool { not @is_clear_of(point, @rim * @rim + 1) }

// Whether `point` is less than a micrometre from an edge.
pub spec fn Shape.is_on_outline(self, point: Point) -> Bool {
  any edge in 0..@corners.size {
    not is_clear_of_edge(point, @corners[edge], @edge_end(edge), 1)
  }
}

// How many times the edges go around `point`. Where a polygon overlaps itself, it's still solid.
pub fn Shape.winding_number(self, point: Point) -> Int {
  claim if not @is_on_outline(point) { 4 * result == quarter_turns(@corners, spot_at(point)) }

  spec eye = spot_at(point)
  var turns = 0
  for edge, start in @corners {
    invariant if not @is_on_outline(point) {
      sweep_along(@corners, edge, eye)
        == 4 * turns
          + sight(eye, @corners[if edge < @corners.size { edge } else { 0 }]).quadrant()
          - sight(eye, @corners[0]).quadrant()
    }

    end = @edge_end(edge)
    prove cross(start, end, point) == sight(eye, start).cross(sight(eye, end))
    prove if not @is_on_outline(point) {
      sweep.sweep(sight(eye, start), sight(eye, end))
        == 4 * sweep.crossing(sight(eye, start), sight(eye, end))
          + sight(eye, end).quadrant()
          - sight(eye, start).quadrant()
    } by {
      edge_misses_eye(point, start, end)

      // This is why counting crossings counts turns.
      sweep.crossings_count_turns(sight(eye, start), sight(eye, end))
    }

    if start.y <= point.y < end.y and cross(start, end, point) > 0 { turns += 1 }
    if end.y <= point.y < start.y and cross(start, end, point) < 0 { turns -= 1 }
  }

  turns
}

proof fn edge_misses_eye(point: Point, start: Point, end: Point) {
  require is_clear_of_edge(point, start, end, 1)
  claim not hits_eye(sight(spot_at(point), start), sight(spot_at(point), end))

  if start.y <= point.y < end.y {
    spots.edge_keeps_away(
      point,
      start,
      end,
      spots.Fraction { part: point.y - start.y, whole: end.y - start.y },
      1,
    )
  } else if end.y <= point.y < start.y {
    spots.edge_keeps_away(
      point,
      start,
      end,
      spots.Fraction { part: start.y - point.y, whole: start.y - end.y },
      1,
    )
  }
}
