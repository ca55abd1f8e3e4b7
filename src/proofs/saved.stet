// What holds of every line as it's saved, at its points and anywhere between them, with or without
// `simplify`. Each rule is a proof's `claim`. The steps below it can be skipped, and lean on
// inking.stet and discs.stet. None of this is built into the program.
//
// Any print can be plotted without simplifying it, so all this holds of its traced lines too.
import ../design { Spacing }
import ../geometry { Point, path_length, square }
import ../plot { Plot }
import ../shape { Shape }
import ./cover { covers }
import ./discs
import ./feet { is_disc_apart }
import ./inking {
  ink_is_near_a_disc, ink_keeps_away, leeways_of, lines_of_a_part_keep_apart, rules_of,
  stretch_may_join, stretch_over, traced_index,
}
import ./spots { Fraction, Spot, are_apart, halfway, is_in_disc, spot_between }
import ./stretches { is_near_path }
import ./sweep { quarter_turns }

// A place where the pen touches the paper: some of the way to a saved point from the one before.
pub spec data Ink { line: Int, point: Int, way: Fraction }

pub spec fn has_ink(plot: Plot, ink: Ink) -> Bool {
  0 <= ink.line < plot.print.lines.size
    and 1 <= ink.point < plot.saved_points(ink.line).size
    and ink.way.is_proper()
}

pub spec fn spot_of(plot: Plot, ink: Ink) -> Spot {
  require has_ink(plot, ink)

  points = plot.saved_points(ink.line)
  spot_between(points[ink.point - 1], points[ink.point], ink.way)
}

pub spec fn tolerance_of(plot: Plot) -> Int { plot.print.design.tolerance else 0 }

pub proof fn separate_lines_keep_the_gap(plot: Plot, one: Ink, other: Ink) {
  require has_ink(plot, one), has_ink(plot, other), one.line != other.line

  spec gap = plot.print.design.gap
  spec first = spot_of(plot, one)
  spec second = spot_of(plot, other)
  claim are_apart(first, second, square(gap))

  if plot.print.lines[one.line].part == plot.print.lines[other.line].part {
    lines_of_a_part_keep_apart(plot, one, other, gap)
  } else if not are_apart(first, second, square(gap)) {
    // The spot that's halfway between them would have to be in both parts.
    spots.halfway_is_near(first, second, gap, gap.ceil_div(2))
    lines_keep_off_seams(plot, one, halfway(first, second))
    lines_keep_off_seams(plot, other, halfway(first, second))
  }
}

pub proof fn an_inlay_keeps_half_its_spacing(
  plot: Plot,
  one: Ink,
  other: Ink,
  inlay: Size,
  spacing: Spacing,
) {
  spec print = plot.print

  require has_ink(plot, one), has_ink(plot, other), one.line != other.line
  require inlay < print.design.inlays.size, print.design.inlays[inlay].spacing == spacing
  require print.lines[one.line].part == :inlay(inlay), print.lines[other.line].part == :inlay(inlay)

  claim are_apart(spot_of(plot, one), spot_of(plot, other), square(spacing.ceil_div(2)))

  lines_of_a_part_keep_apart(plot, one, other, spacing.ceil_div(2))
}

// Whatever is less than half the gap from a line belongs to that line's part. That includes the
// line itself, so it crosses no seam.
pub proof fn lines_keep_off_seams(plot: Plot, ink: Ink, spot: Spot) {
  require has_ink(plot, ink), spot.scale > 0
  require not are_apart(spot_of(plot, ink), spot, square(plot.print.design.gap.ceil_div(2)))
  claim plot.print.design.is_in_part(spot, plot.print.lines[ink.line].part)

  spec rules = rules_of(plot, ink.line)
  spec leeways = leeways_of(plot, ink.line)
  if not rules.region.has(spot) {
    prove every i, point in plot.print.lines[ink.line].points {
      is_disc_apart(point, leeways[i], spot, square(rules.halo()) + square(rules.half_step))
    } by {
      discs.disc_keeps_off_seams(rules, point, leeways[i], spot)
    }

    ink_keeps_away(plot, ink, spot, square(rules.halo()))
  }
}

pub proof fn a_bare_ground_has_no_ink(plot: Plot, ink: Ink) {
  require has_ink(plot, ink), plot.print.design.is_ground_bare
  claim any inlay in plot.print.design.inlays { covers(inlay.shape, spot_of(plot, ink)) }

  lines_keep_off_seams(plot, ink, spot_of(plot, ink))
}

// No ink comes within half the gap of an obstacle's rim.
pub proof fn lines_keep_off_obstacles(
  plot: Plot,
  ink: Ink,
  obstacle: Shape,
  edge: Size,
  way: Fraction,
) {
  require has_ink(plot, ink), plot.print.design.obstacles.has(obstacle)
  require edge < obstacle.corners.size, way.is_proper()

  spec on_edge = spot_between(obstacle.corners[edge], obstacle.edge_end(edge), way)
  spec limit_squared = square(obstacle.rim + plot.print.design.gap.ceil_div(2))
  claim are_apart(spot_of(plot, ink), on_edge, limit_squared)
  claim every point in plot.print.lines[ink.line].points { obstacle.winding_number(point) == 0 }

  spec rules = rules_of(plot, ink.line)
  spec leeways = leeways_of(plot, ink.line)
  prove every i, point in plot.print.lines[ink.line].points {
    is_disc_apart(point, leeways[i], on_edge, limit_squared + square(rules.half_step))
  } by {
    discs.disc_keeps_off_edge(rules, point, leeways[i], obstacle, edge, way)
  }

  ink_keeps_away(plot, ink, on_edge, limit_squared)
}

// Nor does an obstacle's outline go around any ink.
pub proof fn no_ink_is_inside_an_obstacle(plot: Plot, ink: Ink, obstacle: Shape) {
  require has_ink(plot, ink), plot.print.design.obstacles.has(obstacle)

  spec spot = spot_of(plot, ink)
  claim quarter_turns(obstacle.corners, spot) == 0

  spec rules = rules_of(plot, ink.line)
  spec leeways = leeways_of(plot, ink.line)
  ink_is_near_a_disc(plot, ink)
  prove every i, point in plot.print.lines[ink.line].points {
    if is_in_disc(spot, point, rules.half_step + leeways[i]) {
      quarter_turns(obstacle.corners, spot) == 0
    }
  } by {
    discs.near_a_point_is_outside(rules, point, leeways[i], obstacle, spot)
  }
}

// The same in plain terms, for the commonest shape.
pub proof fn no_ink_is_inside_a_box(
  plot: Plot,
  ink: Ink,
  box: Shape,
  first: Point,
  opposite: Point,
) {
  require has_ink(plot, ink), plot.print.design.obstacles.has(box)
  require box.corners
    == [first, Point { ..first, x: opposite.x }, opposite, Point { ..opposite, x: first.x }]

  spec spot = spot_of(plot, ink)
  claim not (min(first.x, opposite.x) * spot.scale < spot.x < max(first.x, opposite.x) * spot.scale
    and min(first.y, opposite.y) * spot.scale < spot.y < max(first.y, opposite.y) * spot.scale)

  no_ink_is_inside_an_obstacle(plot, ink, box)
  sweep.a_box_goes_around_its_inside(first, opposite, spot)
}

pub proof fn lines_are_long_enough(plot: Plot, line: Size) {
  require line < plot.print.lines.size
  claim path_length(plot.saved_points(line)) >= plot.print.design.min_length
}

pub proof fn all_ink_is_inside_the_margin(plot: Plot, ink: Ink) {
  require has_ink(plot, ink)

  spec spot = spot_of(plot, ink)
  spec design = plot.print.design
  claim design.margin * spot.scale <= spot.x <= (design.width - design.margin) * spot.scale
  claim design.margin * spot.scale <= spot.y <= (design.height - design.margin) * spot.scale

  spec start = plot.saved_points(ink.line)[ink.point - 1]
  spec end = plot.saved_points(ink.line)[ink.point]
  stretch_may_join(plot, ink.line, ink.point)
  spots.blend_is_in_range(design.margin, design.width - design.margin, start.x, end.x, ink.way)
  spots.blend_is_in_range(design.margin, design.height - design.margin, start.y, end.y, ink.way)
}

// No ink is further than the tolerance from the path that was traced.
pub proof fn no_line_strays(plot: Plot, ink: Ink) {
  require has_ink(plot, ink)

  spec traced = plot.print.lines[ink.line].points
  claim is_near_path(spot_of(plot, ink), traced, tolerance_of(plot))

  stretch_may_join(plot, ink.line, ink.point)
  stretches.stretch_is_near_path(
    traced,
    leeways_of(plot, ink.line),
    traced_index(plot, ink.line, ink.point - 1),
    traced_index(plot, ink.line, ink.point),
    ink.way,
    tolerance_of(plot),
  )
}

// Nor is any of the step to a traced point left further than that from the saved path.
pub proof fn no_path_is_lost(plot: Plot, line: Size, point: Size, way: Fraction) {
  require line < plot.print.lines.size

  spec traced = plot.print.lines[line].points
  spec saved = plot.saved_points(line)

  require 1 <= point < traced.size, way.is_proper()

  claim is_near_path(spot_between(traced[point - 1], traced[point], way), saved, tolerance_of(plot))

  spec stretch = stretch_over(plot, line, point, saved.size - 1)
  stretch_may_join(plot, line, stretch)
  stretches.step_is_near_stretch(
    traced,
    leeways_of(plot, line),
    traced_index(plot, line, stretch - 1),
    traced_index(plot, line, stretch),
    point,
    way,
    tolerance_of(plot),
  )
}
