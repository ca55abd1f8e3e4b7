// Works out how far each point of a part's lines could be moved, in any direction and all at once,
// without breaking a rule. A simplified line that stays within that breaks none either.
import ./geometry { Length, Point, distance_squared, square }
import ./grid { Grid, Placed }
import ./part { Part }
import ./print { Print }
import ./sheet { Rules }
import ./tracer

// Whether one of a line's points has this much room to spare. The points of other lines may move as
// well, so it needs twice that from them.
pub spec fn has_leeway(print: Print, line: Size, point: Point, leeway: Length) -> Bool {
  require line < print.lines.size

  part = print.lines[line].part
  rules = print.design.rules(part)
  leeway == 0
    or (rules.allow_disc(point, leeway) and every number, other in print.lines {
      if number != line and other.part == part {
        every near in other.points {
          distance_squared(point, near) >= square(rules.clearance() + 2 * leeway)
        }
      }
    })
}

// A point, and which of which line it is.
data Mark { point: Point, line: Size, index: Size }

Mark is Placed {
  fn place(self) -> Point { @point }
}

// The points of one part's lines.
pub type Survey {
  pub readonly part: Part,
  rules: Rules,
  most: Length,  // No leeway is more than this.
  marks: Grid<Mark>,
}

spec fn Survey.has_line(self, line: Size, points: [Point]) -> Bool {
  every index, point in points { @marks.has(Mark { point, line, index }) }
}

pub spec fn Survey.is_of(self, print: Print, tolerance: Int) -> Bool {
  print.design.has_part(@part)
    and @rules == print.design.rules(@part)
    and @most <= tolerance
    and every line, traced in print.lines {
      if traced.part == @part { @has_line(line, traced.points) }
    }
}

pub fn Survey.new(print: Print, part: Part, tolerance: Length) -> Survey {
  claim result.part == part and result.is_of(print, tolerance)

  rules = print.design.rules(part)

  // A ring can be as narrow as the spacing, and any more leeway could flatten it.
  most = min(tolerance, print.design.spacing_of(part) / 4)
  var survey = Survey { part, rules, most, marks: Grid(2 * (rules.clearance() + 2 * most)) }
  for line, traced in print.lines {
    if traced.part == part { survey.add_line(line, traced.points) }
  }

  survey
}

fn Survey.add_line(edit self, line: Size, points: [Point]) {
  claim @has_line(line, points)
  claim every mark: Mark {
    if (old @marks).has(mark) { @marks.has(mark) }
  }

  for index, point in points { @marks.add(Mark { point, line, index }) }
}

// One for each of the line's points.
pub fn Survey.leeways(self, print: Print, line: Size) -> List<Length> {
  require line < print.lines.size, print.lines[line].part == @part
  claim result.size == print.lines[line].points.size
  claim every tolerance: Int {
    if @is_of(print, tolerance) {
      every i, point in print.lines[line].points {
        result[i] <= tolerance and has_leeway(print, line, point, result[i])
      }
    }
  }

  points = print.lines[line].points
  neck = Neck {
    size: tracer.neck(@rules),
    round: if points.first() == points.last() { points.size - 1 } else { Int.max_value() },
  }

  List.filled_by(points.size, index => @leeway_of(Mark { point: points[index], line, index }, neck))
}

// A line has to keep clear of itself too, but not of the points that are within `size` steps. A
// ring comes back to the same point after `round` steps.
data Neck { size: Size, round: Int }

fn Neck.joins(self, one: Mark, other: Mark) -> Bool {
  steps = (one.index - other.index).abs()
  one.line == other.line and min(steps, @round - steps) <= @size
}

fn Survey.leeway_of(self, mark: Mark, neck: Neck) -> Length {
  claim result <= @most
  claim if result > 0 {
    @rules.allow_disc(mark.point, result) and every other: Mark {
      if @marks.has(other) and other.line != mark.line {
        distance_squared(mark.point, other.point) >= square(@rules.clearance() + 2 * result)
      }
    }
  }

  clearance = @rules.clearance()
  room = @marks.room_at(mark.point, clearance + 2 * @most, other => not neck.joins(mark, other))
  var leeway = max(room - clearance, 0) / 2

  // Each try looks at every edge, so halving would be too slow where all the lines hug one.
  while leeway > 0 and not @rules.allow_disc(mark.point, leeway) { leeway /= 4 }
  prove if leeway > 0 { square(clearance + 2 * leeway) <= square(room) }
  leeway
}
