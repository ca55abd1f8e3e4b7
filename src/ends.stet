// The ends of the strokes that are still to be drawn, filed in square cells so that it's quick to
// find the nearest.
import ./geometry { Point, distance_squared }
import ./grid { Radius, cell_of }

data End { point: Point, stroke: Size }

// No cell is empty.
pub type Ends { cell_size: Radius, cells: Map<(Int, Int), List<End>> }

// Searches are quickest if a cell has a few ends.
pub fn Ends.new(cell_size: Radius) -> Ends { Ends { cell_size, cells: Map() } }

pub fn Ends.add(edit self, stroke: Size, points: [Point]) {
  for point in points {
    @cells.get_or_insert(cell_of(point, @cell_size), []).push(End { point, stroke })
  }
}

pub fn Ends.remove(edit self, stroke: Size, points: [Point]) {
  for point in points {
    cell = cell_of(point, @cell_size)
    edit ends = @cells.get(cell) else panic("the end was added")
    _ = ends.swap_remove(ends.find(End { point, stroke }) else panic("the end was added"))
    if ends.is_empty() { _ = @cells.swap_remove(cell) }
  }
}

// The stroke that has the end nearest to `pen`. Of several, it's the one with the lowest number.
pub fn Ends.nearest(self, pen: Point) -> Size? {
  if @cells.is_empty() { return none }

  (column, row) = cell_of(pen, @cell_size)
  var cells_away = 1
  loop {
    var best = (Int.max_value(), Size(0))
    for x in column - cells_away..=column + cells_away {
      for y in row - cells_away..=row + cells_away {
        for end in (@cells.get((x, y)) else continue) {
          candidate = (distance_squared(pen, end.point), end.stroke)
          if candidate < best { best = candidate }
        }
      }
    }

    // An end in any other cell is further away than this.
    reach = cells_away * @cell_size
    if best.0 <= reach * reach { return best.1 }
    cells_away *= 2
  }
}
