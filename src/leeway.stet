// Works out how far each point of a part's lines could be moved, in any direction and all at once,
// without breaking a rule. A simplified line that stays within that breaks none either.
import ./geometry { Length, Point, distance_squared }
import ./grid { Radius, cell_of }
import ./print { Print }
import ./sheet { Rules }
import ./tracer

// A point, and which of which line it is.
data Mark { point: Point, line: Size, index: Size }

// The points of one part's lines, filed in square cells.
pub type Survey {
  pub readonly part: Size,
  rules: Rules,
  most: Length,  // No leeway is more than this.
  cell_size: Radius,
  cells: Map<(Int, Int), List<Mark>>,
}

pub fn Survey.new(print: Print, part: Size, tolerance: Length) -> Survey {
  rules = print.design.rules(part)

  // A ring can be as narrow as the spacing, and any more leeway could flatten it.
  most = min(tolerance, print.design.spacing_of(part) / 4)
  cell_size = 2 * (rules.clearance() + 2 * most)
  var cells = Map<(Int, Int), List<Mark>>()
  for line, traced in print.lines {
    if traced.part != part { continue }
    for index, point in traced.points {
      cells.get_or_insert(cell_of(point, cell_size), []).push(Mark { point, line, index })
    }
  }

  Survey { part, rules, most, cell_size, cells }
}

// `points` are those of the print's line with this number.
pub fn Survey.leeways(self, line: Size, points: [Point]) -> List<Length> {
  clearance = @rules.clearance()
  neck = tracer.neck(@rules)
  round = if points.first() == points.last() { points.size - 1 } else { Int.max_value() }
  List.filled_by(points.size, index => {
    // A line has to keep clear of itself too, but only beyond its neck, either way round a ring.
    room = @room_at(points[index], clearance + 2 * @most, mark => {
      apart = (mark.index - index).abs()
      mark.line != line or min(apart, round - apart) > neck
    })

    // The nearest point may come this way too, so each only gets half of what's spare.
    var leeway = max(room - clearance, 0) / 2

    // Each try looks at every edge, so halving would be too slow where all the lines hug one.
    while leeway > 0 and not @rules.allow_disc(points[index], leeway) { leeway /= 4 }
    leeway
  })
}

// The distance to the nearest mark that counts, rounded down, or `reach` if that's less.
fn Survey.room_at(self, center: Point, reach: Radius, counts: fn(Mark) -> Bool) -> Int {
  var least = reach * reach
  for column in (center.x - reach).floor_div(@cell_size)
      ..(center.x + reach).floor_div(@cell_size) + 1 {
    for row in (center.y - reach).floor_div(@cell_size)
        ..(center.y + reach).floor_div(@cell_size) + 1 {
      for mark in (@cells.get((column, row)) else continue) {
        squared = distance_squared(center, mark.point)
        if squared < least and counts(mark) { least = squared }
      }
    }
  }

  least.isqrt()
}
