// The lines that have been accepted in one part of a print. However a line was traced, it can only
// get onto the sheet through `add`, so the claims on Sheet hold for every part.
import ./geometry { Area, Length, Point, distance, distance_squared, path_length, square }
import ./grid { Grid, Radius }
import ./moves
import ./obstacle { Obstacle }
import ./region { Region }
import ./spots { Fraction, are_apart, spot_at, spot_between }
import ./sweep { quarter_turns }

pub type PositiveLength = Int where 1 <= it <= geometry.max_length

pub data Rules {
  area: Area,
  obstacles: List<Obstacle>,
  region: Region = Region {},
  gap: PositiveLength,
  own_gap: Length = 0,  // The part's own lines keep this far apart too, so that it doesn't streak.
  min_length: Length,
  half_step: Length,  // A line's points are at most twice this far from one to the next.
}

// `rank` counts lines across the flow. It's usually one more or one less than a neighbour's.
// `part` is given to a line when it joins the print.
pub data Line { points: List<Point>, rank: Int = 0, part: Size = 0 }

// A rectangle that holds all of the part that's inside the margin.
pub fn Rules.bounds(self) -> Area {
  @region.inlay.map(shape => shape.bounds_in(@area)) else @area
}

pub fn Rules.line_gap(self) -> PositiveLength { max(@gap, @own_gap) }

// How far the points of separate lines must be from each other. It's a little over the gap, since
// two lines can be closer between their points.
pub fn Rules.clearance(self) -> Radius {
  claim square(result - 1) <= square(@line_gap()) + 2 * square(@half_step) <= square(result)

  (@line_gap() * @line_gap() + 2 * @half_step * @half_step).isqrt() + 1
}

// Lines stay half the gap from an obstacle, so a pen as wide as the gap still leaves it clean.
pub fn Rules.halo(self) -> Length { @gap.ceil_div(2) }

// How far a line's points must be from the edge of their part. It's a little over half the gap,
// since a line can be closer between its points.
pub fn Rules.seam_room(self) -> Radius {
  claim square(result - 1) <= square(@halo()) + square(@half_step) <= square(result)

  (@halo() * @halo() + @half_step * @half_step).isqrt() + 1
}

pub fn Rules.is_clear_of_seams(self, point: Point) -> Bool {
  @region.is_whole_page() or @region.surrounds(point, @seam_room())
}

// Whether the way between two of the part's points passes over its edge, or very near it.
pub fn Rules.has_seam_between(self, start: Point, end: Point) -> Bool {
  if @region.is_whole_page() { return false }

  room = @seam_room()
  steps = distance(start, end) / room + 1
  for i in 1..steps {
    place = Point {
      x: start.x + (end.x - start.x) * i / steps,
      y: start.y + (end.y - start.y) * i / steps,
    }

    if not @region.surrounds(place, room) { return true }
  }

  false
}

// Whether a line may have this point, leaving other lines aside.
pub fn Rules.allow_point(self, point: Point) -> Bool {
  @area.has(point) and @is_clear_of_seams(point) and @obstacles.all(obstacle => {
    reach = obstacle.rim + @halo()
    obstacle.is_clear_of(point, reach * reach + @half_step * @half_step)
  })
}

// Whether the sheet may have this line, leaving other lines aside.
pub fn Rules.allow_line(self, points: [Point]) -> Bool {
  claim result == @are_kept_by(points)

  if points.size < 2 or path_length(points) < @min_length { return false }
  for i in 1..points.size {
    if distance_squared(points[i - 1], points[i]) > 4 * @half_step * @half_step { return false }
  }

  points.all(point => @allow_point(point))
}

pub spec fn Rules.are_kept_by(self, points: [Point]) -> Bool {
  points.size >= 2
    and path_length(points) >= @min_length
    and every point in points { @allow_point(point) }
    and every i in 1..points.size {
      distance_squared(points[i - 1], points[i]) <= 4 * square(@half_step)
    }
}

spec fn are_separate(one: [Point], other: [Point], clearance: Int) -> Bool {
  every a in one {
    every b in other { distance_squared(a, b) >= square(clearance) }
  }
}

pub type Sheet { pub readonly rules: Rules, pub readonly lines: List<Line>, ink: Grid }
  claim every line in @lines { @rules.are_kept_by(line.points) }
  claim every i in 0..@lines.size {
    every j in 0..i {
      are_separate(@lines[i].points, @lines[j].points, @rules.clearance())
    }
  }
  claim every line in @lines {
    every point in line.points { @ink.has(point) }
  }
  claim every point: Point {
    if @ink.has(point) {
      any line in @lines { line.points.has(point) }
    }
  }

pub fn Sheet.new(take rules: Rules) -> Sheet {
  claim result.lines.is_empty() and result.rules == old rules

  ink = Grid(3 * Int(rules.line_gap()) + 4 * rules.half_step)
  Sheet { rules, lines: [], ink }
}

// Whether a new line may have this point, and it's at least `room` from the accepted lines' points.
pub fn Sheet.has_room(self, point: Point, room: Radius) -> Bool {
  claim result
    == (@rules.allow_point(point) and every line in @lines {
      every other in line.points { distance_squared(point, other) >= square(room) }
    })

  @ink.is_clear(point, room) and @rules.allow_point(point)
}

pub fn Sheet.would_accept(self, points: [Point]) -> Bool {
  claim result
    == (@rules.are_kept_by(points)
      and every other in @lines { are_separate(points, other.points, @rules.clearance()) })

  clearance = @rules.clearance()
  @rules.allow_line(points) and points.all(point => @ink.is_clear(point, clearance))
}

// Returns false, and leaves the line out, if it would break a rule.
pub fn Sheet.add(edit self, line: Line) -> Bool {
  claim result == (old self).would_accept(line.points)
  claim @lines == if result { old @lines + [line] } else { old @lines }
  claim @rules == old @rules

  if not @would_accept(line.points) { return false }

  @ink.add_all(line.points)
  @lines.push(line)
  true
}

pub fn Sheet.set_rank(edit self, line: Size, rank: Int) {
  require line < @lines.size
  claim @rules == old @rules and @lines.size == old @lines.size
  claim every index, after in @lines {
    after.points == (old @lines)[index].points
      and after.rank == if index == line { rank } else { (old @lines)[index].rank }
  }

  @lines[line].rank = rank
}

pub fn Sheet.into_lines(take self) -> List<Line> { @lines }

// A place where the pen touches the paper: some of the way to a line's point from the one before.
pub spec data Ink { line: Int, point: Int, way: Fraction }

pub spec fn Sheet.has_ink(self, ink: Ink) -> Bool {
  0 <= ink.line < @lines.size
    and 1 <= ink.point < @lines[ink.line].points.size
    and ink.way.is_proper()
}

pub spec fn Sheet.spot_of(self, ink: Ink) -> spots.Spot {
  require @has_ink(ink)

  points = @lines[ink.line].points
  spot_between(points[ink.point - 1], points[ink.point], ink.way)
}

pub proof fn separate_lines_keep_the_gap(sheet: Sheet, one: Ink, other: Ink) {
  require sheet.has_ink(one), sheet.has_ink(other), one.line != other.line
  claim are_apart(sheet.spot_of(one), sheet.spot_of(other), square(sheet.rules.gap))

  spec first = sheet.lines[one.line].points
  spec second = sheet.lines[other.line].points
  spots.steps_keep_apart(
    first[one.point - 1],
    first[one.point],
    one.way,
    second[other.point - 1],
    second[other.point],
    other.way,
    square(sheet.rules.gap),
    sheet.rules.half_step,
  )
}

// No ink comes within half the gap of an obstacle's rim.
pub proof fn lines_keep_off_obstacles(
  sheet: Sheet,
  ink: Ink,
  obstacle: Obstacle,
  edge: Size,
  way: Fraction,
) {
  require sheet.has_ink(ink), sheet.rules.obstacles.has(obstacle)
  require edge < obstacle.corners.size, way.is_proper()
  claim are_apart(
    sheet.spot_of(ink),
    spot_between(obstacle.corners[edge], obstacle.edge_end(edge), way),
    square(obstacle.rim + sheet.rules.gap.ceil_div(2)),
  )
  claim every point in sheet.lines[ink.line].points { obstacle.winding_number(point) == 0 }

  spec points = sheet.lines[ink.line].points
  spec start = obstacle.corners[edge]
  spec end = obstacle.edge_end(edge)
  spec limit = square(obstacle.rim + sheet.rules.halo())
  spec half_step = sheet.rules.half_step
  spots.edge_keeps_away(points[ink.point - 1], start, end, way, limit + square(half_step))
  spots.edge_keeps_away(points[ink.point], start, end, way, limit + square(half_step))
  spots.step_keeps_away(
    points[ink.point - 1],
    points[ink.point],
    ink.way,
    spot_between(start, end, way),
    limit,
    half_step,
  )
}

// Nor does an obstacle's outline go around any ink.
pub proof fn no_ink_is_inside_an_obstacle(sheet: Sheet, ink: Ink, obstacle: Obstacle) {
  require sheet.has_ink(ink), sheet.rules.obstacles.has(obstacle)
  claim quarter_turns(obstacle.corners, sheet.spot_of(ink)) == 0

  spec points = sheet.lines[ink.line].points
  allowed_point_is_outside(sheet.rules, obstacle, points[ink.point - 1])
  allowed_point_is_outside(sheet.rules, obstacle, points[ink.point])
  moves.step_stays_outside(
    obstacle.corners,
    points[ink.point - 1],
    points[ink.point],
    ink.way,
    sheet.rules.half_step,
  )
}

proof fn allowed_point_is_outside(rules: Rules, obstacle: Obstacle, point: Point) {
  require rules.allow_point(point), rules.obstacles.has(obstacle)
  claim moves.is_far_from_outline(point, obstacle.corners, rules.half_step)
  claim quarter_turns(obstacle.corners, spot_at(point)) == 0

  spec limit = square(obstacle.rim + rules.halo()) + square(rules.half_step)
  prove limit >= square(rules.half_step) + 1
  prove obstacle.is_clear_of(point, limit)
  prove every edge in 0..obstacle.corners.size {
    geometry.is_clear_of_edge(point, obstacle.corners[edge], obstacle.edge_end(edge), 1)
  }

  prove every edge in 0..obstacle.corners.size {
    moves.is_far_from_edge(
      point,
      obstacle.corners[edge],
      sweep.next_corner(obstacle.corners, edge),
      rules.half_step,
    )
  } by {
    moves.clear_is_far(
      point,
      obstacle.corners[edge],
      obstacle.edge_end(edge),
      limit,
      rules.half_step,
    )
  }
}

// The same in plain terms, for the commonest shape.
pub proof fn no_ink_is_inside_a_box(
  sheet: Sheet,
  ink: Ink,
  box: Obstacle,
  first: Point,
  opposite: Point,
) {
  require sheet.has_ink(ink), sheet.rules.obstacles.has(box)
  require box.corners
    == [first, Point { ..first, x: opposite.x }, opposite, Point { ..opposite, x: first.x }]

  spec spot = sheet.spot_of(ink)
  claim not (min(first.x, opposite.x) * spot.scale < spot.x < max(first.x, opposite.x) * spot.scale
    and min(first.y, opposite.y) * spot.scale < spot.y < max(first.y, opposite.y) * spot.scale)

  no_ink_is_inside_an_obstacle(sheet, ink, box)
  sweep.a_box_goes_around_its_inside(first, opposite, spot)
}

pub proof fn lines_are_long_enough_and_inside_the_margin(sheet: Sheet, line: Line) {
  require sheet.lines.has(line)
  claim path_length(line.points) >= sheet.rules.min_length
  claim every point in line.points { sheet.rules.area.has(point) }
}

pub proof fn all_ink_is_inside_the_margin(sheet: Sheet, ink: Ink) {
  require sheet.has_ink(ink)

  spec spot = sheet.spot_of(ink)
  spec area = sheet.rules.area
  claim area.top_left.x * spot.scale <= spot.x <= area.bottom_right.x * spot.scale
  claim area.top_left.y * spot.scale <= spot.y <= area.bottom_right.y * spot.scale
}
