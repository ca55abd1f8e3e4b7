// All the lines of a print. Each part of it is combed on a sheet of its own, by its own rules, and
// the proofs here show what that comes to for the whole print.
import ./comb { comb }
import ./design { Design, Inlay, Spacing }
import ./geometry { Point, path_length, square }
import ./part { Part }
import ./proofs/cover { covers }
import ./proofs/moves
import ./proofs/spots { Fraction, Spot, are_apart, halfway, spot_at, spot_between }
import ./proofs/sweep { quarter_turns }
import ./shape { Shape }
import ./sheet { Line, Rules, are_separate }

pub type Print { pub readonly design: Design, pub readonly lines: List<Line> }
  claim every line in @lines {
    @design.draws(line.part) and @design.rules(line.part).are_kept_by(line.points)
  }
  claim every i in 0..@lines.size {
    every j in 0..i {
      if @lines[i].part == @lines[j].part {
        are_separate(@lines[i].points, @lines[j].points, @design.rules(@lines[i].part).clearance())
      }
    }
  }

pub fn Print.new(design: Design) -> Print {
  claim identical(result.design, design)

  // It has just the lines that each part's sheet accepted.
  claim every part: Part {
    if design.draws(part) {
      result.lines.filter(line => line.part == part) == lines_of(design, part)
    }
  }

  parts = design.drawn_parts()
  var lines = List<Line>()
  for done, part in parts {
    invariant every line in lines {
      parts[..done].has(line.part) and design.rules(line.part).are_kept_by(line.points)
    }

    invariant every earlier in parts[..done] {
      lines.filter(line => line.part == earlier) == lines_of(design, earlier)
    }

    lines.append(lines_of(design, part))
  }

  Print { design, lines }
}

fn lines_of(design: Design, part: Part) -> List<Line> {
  claim result.size == comb(design, part).lines.size
  claim every i, line in comb(design, part).lines { result[i] == Line { ..line, part } }
  claim every line in result {
    line.part == part and design.rules(part).are_kept_by(line.points)
  }

  claim every i in 0..result.size {
    every j in 0..i {
      are_separate(result[i].points, result[j].points, design.rules(part).clearance())
    }
  }

  var lines = comb(design, part).into_lines()
  for edit line in lines { line.part = part }
  lines
}

// The inlays that got no line, in the design's order.
pub fn Print.empty_inlays(self) -> List<Inlay> {
  drawn = Set.of(@lines.map(line => line.part))
  var empty = List<Inlay>()
  for index, inlay in @design.inlays {
    if not drawn.has(:inlay(index)) { empty.push(inlay) }
  }

  empty
}

// A place where the pen touches the paper: some of the way to a line's point from the one before.
pub spec data Ink { line: Int, point: Int, way: Fraction }

pub spec fn Print.has_ink(self, ink: Ink) -> Bool {
  0 <= ink.line < @lines.size
    and 1 <= ink.point < @lines[ink.line].points.size
    and ink.way.is_proper()
}

pub spec fn Print.spot_of(self, ink: Ink) -> Spot {
  require @has_ink(ink)

  points = @lines[ink.line].points
  spot_between(points[ink.point - 1], points[ink.point], ink.way)
}

spec fn Print.rules_of(self, ink: Ink) -> Rules {
  require @has_ink(ink)

  @design.rules(@lines[ink.line].part)
}

// Whatever is less than half the gap from a line belongs to that line's part. That includes the
// line itself, so it crosses no seam.
pub proof fn lines_keep_off_seams(print: Print, ink: Ink, spot: Spot) {
  require print.has_ink(ink), spot.scale > 0
  require not are_apart(print.spot_of(ink), spot, square(print.design.gap.ceil_div(2)))
  claim print.design.is_in_part(spot, print.lines[ink.line].part)

  spec points = print.lines[ink.line].points
  spec rules = print.rules_of(ink)
  if not rules.region.has(spot) {
    allowed_point_is_in_region(rules, points[ink.point - 1], spot)
    allowed_point_is_in_region(rules, points[ink.point], spot)
    spots.step_keeps_away(
      points[ink.point - 1],
      points[ink.point],
      ink.way,
      spot,
      square(rules.halo()),
      rules.half_step,
    )
  }
}

proof fn allowed_point_is_in_region(rules: Rules, point: Point, outside: Spot) {
  require rules.allow_point(point), outside.scale > 0, not rules.region.has(outside)
  claim are_apart(spot_at(point), outside, square(rules.halo()) + square(rules.half_step))

  scaling_keeps_order(
    square(rules.halo()) + square(rules.half_step),
    square(rules.seam_room()),
    square(outside.scale),
  )
}

pub proof fn a_bare_ground_has_no_ink(print: Print, ink: Ink) {
  require print.has_ink(ink), print.design.is_ground_bare
  claim any inlay in print.design.inlays { covers(inlay.shape, print.spot_of(ink)) }

  lines_keep_off_seams(print, ink, print.spot_of(ink))
}

pub proof fn separate_lines_keep_the_gap(print: Print, one: Ink, other: Ink) {
  require print.has_ink(one), print.has_ink(other), one.line != other.line

  spec first = print.spot_of(one)
  spec second = print.spot_of(other)
  claim are_apart(first, second, square(print.design.gap))

  if print.lines[one.line].part == print.lines[other.line].part {
    lines_of_a_part_keep_apart(print, one, other, print.design.gap)
  } else if not are_apart(first, second, square(print.design.gap)) {
    // The spot that's halfway between them would have to be in both parts.
    spots.halfway_is_near(first, second, print.design.gap, print.design.gap.ceil_div(2))
    lines_keep_off_seams(print, one, halfway(first, second))
    lines_keep_off_seams(print, other, halfway(first, second))
  }
}

pub proof fn an_inlay_keeps_half_its_spacing(
  print: Print,
  one: Ink,
  other: Ink,
  inlay: Size,
  spacing: Spacing,
) {
  require print.has_ink(one), print.has_ink(other), one.line != other.line
  require inlay < print.design.inlays.size, print.design.inlays[inlay].spacing == spacing
  require print.lines[one.line].part == :inlay(inlay), print.lines[other.line].part == :inlay(inlay)
  claim are_apart(print.spot_of(one), print.spot_of(other), square(spacing.ceil_div(2)))

  lines_of_a_part_keep_apart(print, one, other, spacing.ceil_div(2))
}

proof fn lines_of_a_part_keep_apart(print: Print, one: Ink, other: Ink, gap: Int) {
  require print.has_ink(one), print.has_ink(other), one.line != other.line
  require print.lines[one.line].part == print.lines[other.line].part
  require 0 <= gap <= print.rules_of(one).line_gap()
  claim are_apart(print.spot_of(one), print.spot_of(other), square(gap))

  spec first = print.lines[one.line].points
  spec second = print.lines[other.line].points
  cover.squares_keep_order(gap, print.rules_of(one).line_gap())
  spots.steps_keep_apart(
    first[one.point - 1],
    first[one.point],
    one.way,
    second[other.point - 1],
    second[other.point],
    other.way,
    square(gap),
    print.rules_of(one).half_step,
  )
}

// No ink comes within half the gap of an obstacle's rim.
pub proof fn lines_keep_off_obstacles(
  print: Print,
  ink: Ink,
  obstacle: Shape,
  edge: Size,
  way: Fraction,
) {
  require print.has_ink(ink), print.design.obstacles.has(obstacle)
  require edge < obstacle.corners.size, way.is_proper()
  claim are_apart(
    print.spot_of(ink),
    spot_between(obstacle.corners[edge], obstacle.edge_end(edge), way),
    square(obstacle.rim + print.design.gap.ceil_div(2)),
  )
  claim every point in print.lines[ink.line].points { obstacle.winding_number(point) == 0 }

  spec points = print.lines[ink.line].points
  spec start = obstacle.corners[edge]
  spec end = obstacle.edge_end(edge)
  spec limit = square(obstacle.rim + print.rules_of(ink).halo())
  spec half_step = print.rules_of(ink).half_step
  spots.edge_keeps_away(points[ink.point - 1], start, end, way, limit + square(half_step))
  spots.edge_keeps_away(points[ink.point], start, end, way, limit + square(half_step))
  spots.step_keeps_away(
    points[ink.point - 1],
    points[ink.point],
    ink.way,
    spot_between(start, end, way),
    limit,
    half_step,
  )
}

// Nor does an obstacle's outline go around any ink.
pub proof fn no_ink_is_inside_an_obstacle(print: Print, ink: Ink, obstacle: Shape) {
  require print.has_ink(ink), print.design.obstacles.has(obstacle)
  claim quarter_turns(obstacle.corners, print.spot_of(ink)) == 0

  spec points = print.lines[ink.line].points
  allowed_point_is_outside(print.rules_of(ink), obstacle, points[ink.point - 1])
  allowed_point_is_outside(print.rules_of(ink), obstacle, points[ink.point])
  moves.step_stays_outside(
    obstacle.corners,
    points[ink.point - 1],
    points[ink.point],
    ink.way,
    print.rules_of(ink).half_step,
  )
}

proof fn allowed_point_is_outside(rules: Rules, obstacle: Shape, point: Point) {
  require rules.allow_point(point), rules.obstacles.list.has(obstacle)
  claim moves.is_far_from_outline(point, obstacle.corners, rules.half_step)
  claim quarter_turns(obstacle.corners, spot_at(point)) == 0

  spec limit = square(obstacle.rim + rules.halo()) + square(rules.half_step)
  prove limit >= square(rules.half_step) + 1
  prove obstacle.is_clear_of(point, limit)
  prove every edge in 0..obstacle.corners.size {
    geometry.is_clear_of_edge(point, obstacle.corners[edge], obstacle.edge_end(edge), 1)
  }

  prove every edge in 0..obstacle.corners.size {
    moves.is_far_from_edge(
      point,
      obstacle.corners[edge],
      sweep.next_corner(obstacle.corners, edge),
      rules.half_step,
    )
  } by {
    moves.clear_is_far(
      point,
      obstacle.corners[edge],
      obstacle.edge_end(edge),
      limit,
      rules.half_step,
    )
  }
}

// The same in plain terms, for the commonest shape.
pub proof fn no_ink_is_inside_a_box(
  print: Print,
  ink: Ink,
  box: Shape,
  first: Point,
  opposite: Point,
) {
  require print.has_ink(ink), print.design.obstacles.has(box)
  require box.corners
    == [first, Point { ..first, x: opposite.x }, opposite, Point { ..opposite, x: first.x }]

  spec spot = print.spot_of(ink)
  claim not (min(first.x, opposite.x) * spot.scale < spot.x < max(first.x, opposite.x) * spot.scale
    and min(first.y, opposite.y) * spot.scale < spot.y < max(first.y, opposite.y) * spot.scale)

  no_ink_is_inside_an_obstacle(print, ink, box)
  sweep.a_box_goes_around_its_inside(first, opposite, spot)
}

pub proof fn lines_are_long_enough_and_inside_the_margin(print: Print, line: Line) {
  require print.lines.has(line)
  claim path_length(line.points) >= print.design.min_length
  claim every point in line.points { print.design.rules(line.part).area.has(point) }
}

pub proof fn all_ink_is_inside_the_margin(print: Print, ink: Ink) {
  require print.has_ink(ink)

  spec spot = print.spot_of(ink)
  spec area = print.rules_of(ink).area
  claim area.top_left.x * spot.scale <= spot.x <= area.bottom_right.x * spot.scale
  claim area.top_left.y * spot.scale <= spot.y <= area.bottom_right.y * spot.scale
}
