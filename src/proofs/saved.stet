// What holds of a print's lines once they're simplified. None of it is built into the program.
import ../design { Spacing }
import ../geometry { Length, Point, distance_squared, path_length, square }
import ../leeway { has_leeway }
import ../print { Ink, Print }
import ../shape { Shape }
import ../sheet { Rules }
import ../simplify { Simplified, are_simplified }
import ./cover { covers, squares_keep_order }
import ./feet { has_short_steps, is_disc_apart }
import ./spots { Fraction, Spot, are_apart, halfway, is_in_disc, spot_at, spot_between }
import ./stretches { is_near_path }
import ./sweep { quarter_turns }

// Here an Ink's `point` counts only the points that are saved.
pub spec fn has_ink(lines: [Simplified], ink: Ink) -> Bool {
  0 <= ink.line < lines.size
    and 1 <= ink.point < lines[ink.line].points.size
    and ink.way.is_proper()
}

pub spec fn spot_of(lines: [Simplified], ink: Ink) -> Spot {
  require has_ink(lines, ink)

  points = lines[ink.line].points
  spot_between(points[ink.point - 1], points[ink.point], ink.way)
}

pub proof fn no_line_strays(print: Print, lines: [Simplified], tolerance: Int, ink: Ink) {
  require are_simplified(print, lines, tolerance), has_ink(lines, ink)
  claim is_near_path(spot_of(lines, ink), print.lines[ink.line].points, tolerance)

  spec line = lines[ink.line]
  stretches.stretch_is_near_path(
    print.lines[ink.line].points,
    line.leeways,
    line.kept[ink.point - 1],
    line.kept[ink.point],
    ink.way,
    tolerance,
  )
}

// Nor is any of the traced path left further than that from the saved one.
pub proof fn no_path_is_lost(print: Print, lines: [Simplified], tolerance: Int, ink: Ink) {
  require are_simplified(print, lines, tolerance), print.has_ink(ink)
  claim is_near_path(print.spot_of(ink), lines[ink.line].points, tolerance)

  spec line = lines[ink.line]
  spec stretch = stretch_over(line.kept, ink.point, line.kept.size - 1)
  stretches.step_is_near_stretch(
    print.lines[ink.line].points,
    line.leeways,
    line.kept[stretch - 1],
    line.kept[stretch],
    ink.point,
    ink.way,
    tolerance,
  )
}

// Which stretch replaces the step to a traced point. It's looked for from `at` back.
spec fn stretch_over(kept: [Size], point: Int, at: Int) -> Int {
  require 1 <= at < kept.size, kept[0] < point <= kept[at]
  claim 1 <= result <= at and kept[result - 1] < point <= kept[result]
  decreases at

  if kept[at - 1] < point { at } else { stretch_over(kept, point, at - 1) }
}

// The rest are the rules that print.stet proves of the traced lines. Each is shown for the discs
// that the traced points' leeways make, and this carries it over to the ink.
proof fn ink_keeps_away(
  print: Print,
  lines: [Simplified],
  tolerance: Int,
  ink: Ink,
  other: Spot,
  limit_squared: Int,
) {
  require are_simplified(print, lines, tolerance), has_ink(lines, ink)

  spec line = lines[ink.line]
  spec half_step = rules_of(print, ink.line).half_step

  require every i, point in print.lines[ink.line].points {
    is_disc_apart(point, line.leeways[i], other, limit_squared + square(half_step))
  }

  claim are_apart(spot_of(lines, ink), other, limit_squared)

  feet.stretch_keeps_away(
    print.lines[ink.line].points,
    line.leeways,
    line.kept[ink.point - 1],
    line.kept[ink.point],
    ink.way,
    other,
    limit_squared,
    half_step,
  )
}

spec fn rules_of(print: Print, line: Int) -> Rules {
  require 0 <= line < print.lines.size

  print.design.rules(print.lines[line].part)
}

spec fn is_allowed(rules: Rules, point: Point, leeway: Length) -> Bool {
  rules.allow_point(point) and (leeway == 0 or rules.allow_disc(point, leeway))
}

// Whatever is less than half the gap from a saved line belongs to that line's part.
pub proof fn saved_lines_keep_off_seams(
  print: Print,
  lines: [Simplified],
  tolerance: Int,
  ink: Ink,
  spot: Spot,
) {
  require are_simplified(print, lines, tolerance), has_ink(lines, ink), spot.scale > 0
  require not are_apart(spot_of(lines, ink), spot, square(print.design.gap.ceil_div(2)))
  claim print.design.is_in_part(spot, print.lines[ink.line].part)

  spec rules = rules_of(print, ink.line)
  if not rules.region.has(spot) {
    prove every i, point in print.lines[ink.line].points {
      is_disc_apart(
        point,
        lines[ink.line].leeways[i],
        spot,
        square(rules.halo()) + square(rules.half_step),
      )
    } by {
      disc_keeps_off_seams(rules, point, lines[ink.line].leeways[i], spot)
    }

    ink_keeps_away(print, lines, tolerance, ink, spot, square(rules.halo()))
  }
}

proof fn disc_keeps_off_seams(rules: Rules, point: Point, leeway: Length, outside: Spot) {
  require is_allowed(rules, point, leeway), outside.scale > 0, not rules.region.has(outside)
  claim is_disc_apart(point, leeway, outside, square(rules.halo()) + square(rules.half_step))

  prove not is_in_disc(outside, point, rules.seam_room() + leeway)

  disc_keeps_away(
    point,
    leeway,
    outside,
    rules.seam_room(),
    square(rules.halo()) + square(rules.half_step),
  )
}

proof fn disc_keeps_away(point: Point, leeway: Int, other: Spot, room: Int, limit_squared: Int) {
  require other.scale > 0, leeway >= 0, room >= 0, limit_squared <= square(room)
  require are_apart(spot_at(point), other, square(room + leeway))
  claim is_disc_apart(point, leeway, other, limit_squared)

  prove every spot: Spot {
    if is_in_disc(spot, point, leeway) { are_apart(spot, other, limit_squared) }
  } by {
    cover.moved_point_stays_apart(spot, point, leeway, other, room)
  }
}

pub proof fn a_bare_ground_has_no_saved_ink(
  print: Print,
  lines: [Simplified],
  tolerance: Int,
  ink: Ink,
) {
  require are_simplified(print, lines, tolerance), has_ink(lines, ink), print.design.is_ground_bare
  claim any inlay in print.design.inlays { covers(inlay.shape, spot_of(lines, ink)) }

  saved_lines_keep_off_seams(print, lines, tolerance, ink, spot_of(lines, ink))
}

pub proof fn saved_lines_keep_the_gap(
  print: Print,
  lines: [Simplified],
  tolerance: Int,
  one: Ink,
  other: Ink,
) {
  require are_simplified(print, lines, tolerance),
    has_ink(lines, one),
    has_ink(lines, other),
    one.line != other.line

  spec first = spot_of(lines, one)
  spec second = spot_of(lines, other)
  claim are_apart(first, second, square(print.design.gap))

  if print.lines[one.line].part == print.lines[other.line].part {
    lines_of_a_part_keep_apart(print, lines, tolerance, one, other, print.design.gap)
  } else if not are_apart(first, second, square(print.design.gap)) {
    // The spot that's halfway between them would have to be in both parts.
    spots.halfway_is_near(first, second, print.design.gap, print.design.gap.ceil_div(2))
    saved_lines_keep_off_seams(print, lines, tolerance, one, halfway(first, second))
    saved_lines_keep_off_seams(print, lines, tolerance, other, halfway(first, second))
  }
}

pub proof fn a_saved_inlay_keeps_half_its_spacing(
  print: Print,
  lines: [Simplified],
  tolerance: Int,
  one: Ink,
  other: Ink,
  inlay: Size,
  spacing: Spacing,
) {
  require are_simplified(print, lines, tolerance),
    has_ink(lines, one),
    has_ink(lines, other),
    one.line != other.line
  require inlay < print.design.inlays.size, print.design.inlays[inlay].spacing == spacing
  require print.lines[one.line].part == :inlay(inlay), print.lines[other.line].part == :inlay(inlay)
  claim are_apart(spot_of(lines, one), spot_of(lines, other), square(spacing.ceil_div(2)))

  lines_of_a_part_keep_apart(print, lines, tolerance, one, other, spacing.ceil_div(2))
}

proof fn lines_of_a_part_keep_apart(
  print: Print,
  lines: [Simplified],
  tolerance: Int,
  one: Ink,
  other: Ink,
  gap: Int,
) {
  require are_simplified(print, lines, tolerance),
    has_ink(lines, one),
    has_ink(lines, other),
    one.line != other.line
  require print.lines[one.line].part == print.lines[other.line].part
  require 0 <= gap <= rules_of(print, one.line).line_gap()
  claim are_apart(spot_of(lines, one), spot_of(lines, other), square(gap))

  spec rules = rules_of(print, one.line)
  spec limit_squared = square(gap) + square(rules.half_step)
  prove every i, point in print.lines[one.line].points {
    is_disc_apart(point, lines[one.line].leeways[i], spot_of(lines, other), limit_squared)
  } by {
    prove every spot: Spot {
      if is_in_disc(spot, point, lines[one.line].leeways[i]) {
        are_apart(spot, spot_of(lines, other), limit_squared)
      }
    } by {
      ink_keeps_off_disc(print, lines, tolerance, other, one.line, i, spot, limit_squared)
    }
  }

  ink_keeps_away(print, lines, tolerance, one, spot_of(lines, other), square(gap))
}

// `spot` is in the disc around a point of another line.
proof fn ink_keeps_off_disc(
  print: Print,
  lines: [Simplified],
  tolerance: Int,
  ink: Ink,
  line: Size,
  index: Size,
  spot: Spot,
  limit_squared: Int,
) {
  require are_simplified(print, lines, tolerance),
    has_ink(lines, ink),
    line < lines.size,
    line != ink.line
  require print.lines[line].part == print.lines[ink.line].part,
    index < print.lines[line].points.size

  spec rules = rules_of(print, line)
  spec center = print.lines[line].points[index]
  spec radius = lines[line].leeways[index]

  require is_in_disc(spot, center, radius),
    limit_squared + square(rules.half_step) <= square(rules.clearance())

  claim are_apart(spot, spot_of(lines, ink), limit_squared)

  prove every i, point in print.lines[ink.line].points {
    is_disc_apart(point, lines[ink.line].leeways[i], spot, limit_squared + square(rules.half_step))
  } by {
    spec leeway = lines[ink.line].leeways[i]
    prove distance_squared(center, point) >= square(rules.clearance() + 2 * max(radius, leeway))
    discs_keep_apart(
      point,
      leeway,
      center,
      radius,
      spot,
      rules.clearance(),
      limit_squared + square(rules.half_step),
    )
  }

  ink_keeps_away(print, lines, tolerance, ink, spot, limit_squared)
}

proof fn discs_keep_apart(
  point: Point,
  leeway: Length,
  center: Point,
  radius: Length,
  spot: Spot,
  clearance: Int,
  limit_squared: Int,
) {
  require clearance >= 0, limit_squared <= square(clearance), is_in_disc(spot, center, radius)
  require distance_squared(center, point) >= square(clearance + 2 * max(radius, leeway))
  claim is_disc_apart(point, leeway, spot, limit_squared)

  cover.moved_point_stays_apart(spot, center, radius, spot_at(point), clearance + leeway)
  disc_keeps_away(point, leeway, spot, clearance, limit_squared)
}

// No saved ink comes within half the gap of an obstacle's rim.
pub proof fn saved_lines_keep_off_obstacles(
  print: Print,
  lines: [Simplified],
  tolerance: Int,
  ink: Ink,
  obstacle: Shape,
  edge: Size,
  way: Fraction,
) {
  require are_simplified(print, lines, tolerance),
    has_ink(lines, ink),
    print.design.obstacles.has(obstacle)
  require edge < obstacle.corners.size, way.is_proper()

  spec on_edge = spot_between(obstacle.corners[edge], obstacle.edge_end(edge), way)
  claim are_apart(spot_of(lines, ink), on_edge, square(obstacle.rim + print.design.gap.ceil_div(2)))

  spec rules = rules_of(print, ink.line)
  spec limit_squared = square(obstacle.rim + rules.halo())
  prove every i, point in print.lines[ink.line].points {
    is_disc_apart(
      point,
      lines[ink.line].leeways[i],
      on_edge,
      limit_squared + square(rules.half_step),
    )
  } by {
    disc_keeps_off_edge(rules, point, lines[ink.line].leeways[i], obstacle, edge, way)
  }

  ink_keeps_away(print, lines, tolerance, ink, on_edge, limit_squared)
}

proof fn disc_keeps_off_edge(
  rules: Rules,
  point: Point,
  leeway: Length,
  obstacle: Shape,
  edge: Size,
  way: Fraction,
) {
  require is_allowed(rules, point, leeway), rules.obstacles.list.has(obstacle)
  require edge < obstacle.corners.size, way.is_proper()

  spec start = obstacle.corners[edge]
  spec end = obstacle.edge_end(edge)
  spec limit_squared = square(obstacle.rim + rules.halo()) + square(rules.half_step)
  claim is_disc_apart(point, leeway, spot_between(start, end, way), limit_squared)

  if leeway == 0 {
    spots.edge_keeps_away(point, start, end, way, limit_squared)
    prove every spot: Spot {
      if is_in_disc(spot, point, 0) {
        are_apart(spot, spot_between(start, end, way), limit_squared)
      }
    } by {
      cover.unmoved_point_stays_apart(spot, point, spot_between(start, end, way), limit_squared)
    }
  } else {
    spec room = obstacle.rim + rules.seam_room()
    squares_keep_order(rules.halo(), rules.seam_room())
    scaling_keeps_order(rules.halo(), rules.seam_room(), obstacle.rim)
    spots.edge_keeps_away(point, start, end, way, square(room + leeway))
    disc_keeps_away(point, leeway, spot_between(start, end, way), room, limit_squared)
  }
}

// Nor does an obstacle's outline go around any saved ink.
pub proof fn no_saved_ink_is_inside_an_obstacle(
  print: Print,
  lines: [Simplified],
  tolerance: Int,
  ink: Ink,
  obstacle: Shape,
) {
  require are_simplified(print, lines, tolerance),
    has_ink(lines, ink),
    print.design.obstacles.has(obstacle)
  claim quarter_turns(obstacle.corners, spot_of(lines, ink)) == 0

  spec line = lines[ink.line]
  spec rules = rules_of(print, ink.line)
  feet.stretch_is_near_a_point(
    print.lines[ink.line].points,
    line.leeways,
    line.kept[ink.point - 1],
    line.kept[ink.point],
    ink.way,
    rules.half_step,
  )
  prove every i, point in print.lines[ink.line].points {
    if is_in_disc(spot_of(lines, ink), point, rules.half_step + line.leeways[i]) {
      quarter_turns(obstacle.corners, spot_of(lines, ink)) == 0
    }
  } by {
    near_a_point_is_outside(rules, point, line.leeways[i], obstacle, spot_of(lines, ink))
  }
}

proof fn near_a_point_is_outside(
  rules: Rules,
  point: Point,
  leeway: Length,
  obstacle: Shape,
  spot: Spot,
) {
  require is_allowed(rules, point, leeway), rules.obstacles.list.has(obstacle)
  require is_in_disc(spot, point, rules.half_step + leeway)
  claim quarter_turns(obstacle.corners, spot) == 0

  spec limit_squared = if leeway == 0 {
    square(obstacle.rim + rules.halo()) + square(rules.half_step)
  } else {
    square(obstacle.rim + rules.seam_room() + leeway)
  }

  cover.disc_is_on_one_side(obstacle, point, rules.half_step + leeway, limit_squared, spot)
}

pub proof fn saved_lines_are_long_enough_and_inside_the_margin(
  print: Print,
  lines: [Simplified],
  tolerance: Int,
  ink: Ink,
) {
  require are_simplified(print, lines, tolerance), has_ink(lines, ink)

  spec spot = spot_of(lines, ink)
  spec area = rules_of(print, ink.line).area
  claim path_length(lines[ink.line].points) >= print.design.min_length
  claim area.top_left.x * spot.scale <= spot.x <= area.bottom_right.x * spot.scale
  claim area.top_left.y * spot.scale <= spot.y <= area.bottom_right.y * spot.scale

  prove area.has(lines[ink.line].points[ink.point - 1])
    and area.has(lines[ink.line].points[ink.point])
}
