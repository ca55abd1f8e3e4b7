// The ends of the strokes that are still to be drawn, for finding the nearest.
import ./geometry { Point, distance_squared }
import ./grid { Grid, Placed, Radius }

data End { point: Point, stroke: Size }

End is Placed {
  fn place(self) -> Point { @point }
}

pub type Ends { grid: Grid<End> }

// Searches are quickest if a cell has a few ends.
pub fn Ends.new(cell_size: Radius) -> Ends { Ends { grid: Grid(cell_size) } }

pub fn Ends.add(edit self, stroke: Size, points: [Point]) {
  for point in points { @grid.add(End { point, stroke }) }
}

pub fn Ends.remove(edit self, stroke: Size, points: [Point]) {
  for point in points { @grid.remove(End { point, stroke }) }
}

// The stroke that has the end nearest to `pen`. Of several, it's the one with the lowest number.
pub fn Ends.nearest(self, pen: Point) -> Size? {
  if @grid.is_empty() { return none }

  var reach = @grid.cell_size
  loop {
    var best = (Int.max_value(), Size(0))
    @grid.visit_around(pen, reach, end => {
      candidate = (distance_squared(pen, end.point), end.stroke)
      if candidate < best { best = candidate }
    })

    // Any end that wasn't visited is beyond the reach.
    if best.0 <= reach * reach { return best.1 }
    reach *= 2
  }
}
