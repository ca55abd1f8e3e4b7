// The lines that have been accepted in one part of a print. However a line was traced, it can only
// get onto the sheet through `add`, so the claims on Sheet hold for every part.
import ./geometry { Area, Length, Point, distance, distance_squared, path_length, square }
import ./grid { Grid, Radius }
import ./part { Part }
import ./region { Region }
import ./shape_list { ShapeList }

pub type PositiveLength = Int where 1 <= it <= geometry.max_length

pub data Rules {
  area: Area,
  obstacles: ShapeList,
  region: Region = Region {},
  gap: PositiveLength,
  own_gap: Length = 0,  // The part's own lines keep this far apart too, so that it doesn't streak.
  min_length: Length,
  half_step: Length,  // A line's points are at most twice this far from one to the next.
}

// `rank` counts lines across the flow. It's usually one more or one less than a neighbour's.
// `part` is given to a line when it joins the print.
pub data Line { points: List<Point>, rank: Int = 0, part: Part = :ground }

// A rectangle that holds all of the part that's inside the margin.
pub fn Rules.bounds(self) -> Area {
  @region.inlay.map(shape => shape.bounds_in(@area)) else @area
}

pub fn Rules.line_gap(self) -> PositiveLength { max(@gap, @own_gap) }

// How far the points of separate lines must be from each other. It's a little over the gap, since
// two lines can be closer between their points.
pub fn Rules.clearance(self) -> Radius {
  claim square(result - 1) <= square(@line_gap()) + 2 * square(@half_step) <= square(result)

  (@line_gap() * @line_gap() + 2 * @half_step * @half_step).isqrt() + 1
}

// Lines stay half the gap from an obstacle, so a pen as wide as the gap still leaves it clean.
pub fn Rules.halo(self) -> Length { @gap.ceil_div(2) }

// How far the flow is steered clear of an obstacle. It's the room that the rules need, so that
// lines slide past instead of ending there.
pub fn Rules.standoff(self) -> F64 { F64(@halo() + @half_step) }

// How far a line's points must be from the edge of their part. It's a little over half the gap,
// since a line can be closer between its points.
pub fn Rules.seam_room(self) -> Radius {
  claim square(result - 1) <= square(@halo()) + square(@half_step) <= square(result)

  (@halo() * @halo() + @half_step * @half_step).isqrt() + 1
}

pub fn Rules.is_clear_of_seams(self, point: Point) -> Bool {
  @region.is_whole_page() or @region.surrounds(point, @seam_room())
}

// Whether the way between two of the part's points passes over its edge, or very near it.
pub fn Rules.has_seam_between(self, start: Point, end: Point) -> Bool {
  if @region.is_whole_page() { return false }

  room = @seam_room()
  steps = distance(start, end) / room + 1
  for i in 1..steps {
    place = Point {
      x: start.x + (end.x - start.x) * i / steps,
      y: start.y + (end.y - start.y) * i / steps,
    }

    if not @region.surrounds(place, room) { return true }
  }

  false
}

// Whether a line may have this point, leaving other lines aside.
pub fn Rules.allow_point(self, point: Point) -> Bool {
  @area.has(point)
    and @is_clear_of_seams(point)
    and @obstacles.are_clear_of(point, @halo(), spare: @half_step)
}

// Whether every place within `radius` of `center` is far enough from the seams and the obstacles.
pub fn Rules.allow_disc(self, center: Point, radius: Length) -> Bool {
  room = @seam_room() + radius
  @region.plainly_surrounds(center, room) and @obstacles.are_clear_of(center, room)
}

// Whether the sheet may have this line, leaving other lines aside.
pub fn Rules.allow_line(self, points: [Point]) -> Bool {
  claim result == @are_kept_by(points)

  if points.size < 2 or path_length(points) < @min_length { return false }
  for i in 1..points.size {
    if distance_squared(points[i - 1], points[i]) > 4 * @half_step * @half_step { return false }
  }

  points.all(point => @allow_point(point))
}

pub spec fn Rules.are_kept_by(self, points: [Point]) -> Bool {
  points.size >= 2
    and path_length(points) >= @min_length
    and every point in points { @allow_point(point) }
    and every i in 1..points.size {
      distance_squared(points[i - 1], points[i]) <= 4 * square(@half_step)
    }
}

pub spec fn are_separate(one: [Point], other: [Point], clearance: Int) -> Bool {
  every a in one {
    every b in other { distance_squared(a, b) >= square(clearance) }
  }
}

pub type Sheet { pub readonly rules: Rules, pub readonly lines: List<Line>, ink: Grid<Point> }
  claim every line in @lines { @rules.are_kept_by(line.points) }
  claim every i in 0..@lines.size {
    every j in 0..i {
      are_separate(@lines[i].points, @lines[j].points, @rules.clearance())
    }
  }
  claim every line in @lines {
    every point in line.points { @ink.has(point) }
  }
  claim every point: Point {
    if @ink.has(point) {
      any line in @lines { line.points.has(point) }
    }
  }

pub fn Sheet.new(take rules: Rules) -> Sheet {
  claim result.lines.is_empty() and result.rules == old rules

  ink = Grid<Point>(3 * Int(rules.line_gap()) + 4 * rules.half_step)
  Sheet { rules, lines: [], ink }
}

// Whether a new line may have this point, and it's at least `room` from the accepted lines' points.
pub fn Sheet.has_room(self, point: Point, room: Radius) -> Bool {
  claim result
    == (@rules.allow_point(point) and every line in @lines {
      every other in line.points { distance_squared(point, other) >= square(room) }
    })

  @ink.is_clear(point, room) and @rules.allow_point(point)
}

pub fn Sheet.would_accept(self, points: [Point]) -> Bool {
  claim result
    == (@rules.are_kept_by(points)
      and every other in @lines { are_separate(points, other.points, @rules.clearance()) })

  clearance = @rules.clearance()
  @rules.allow_line(points) and points.all(point => @ink.is_clear(point, clearance))
}

// Returns false, and leaves the line out, if it would break a rule.
pub fn Sheet.add(edit self, line: Line) -> Bool {
  claim result == (old self).would_accept(line.points)
  claim @lines == if result { old @lines + [line] } else { old @lines }
  claim @rules == old @rules

  if not @would_accept(line.points) { return false }

  @ink.add_all(line.points)
  @lines.push(line)
  true
}

pub fn Sheet.set_rank(edit self, line: Size, rank: Int) {
  require line < @lines.size
  claim @rules == old @rules and @lines.size == old @lines.size
  claim every index, after in @lines {
    after.points == (old @lines)[index].points
      and after.rank == if index == line { rank } else { (old @lines)[index].rank }
  }

  @lines[line].rank = rank
}

pub fn Sheet.into_lines(take self) -> List<Line> {
  claim result == (old self).lines

  @lines
}
