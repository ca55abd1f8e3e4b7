// Carries what holds of the traced points' discs over to the ink that's saved. A line that isn't
// simplified is the case in which every point is kept, with a leeway of 0. None of this is built
// into the program.
import ../geometry { Length, distance_squared, square }
import ../leeway { has_leeway }
import ../plot { Plot }
import ../sheet { Rules }
import ../simplify { may_join }
import ./discs
import ./feet { is_disc_apart }
import ./saved { Ink, has_ink, spot_of, tolerance_of }
import ./spots { Spot, are_apart, is_in_disc }

pub spec fn rules_of(plot: Plot, line: Int) -> Rules {
  require 0 <= line < plot.print.lines.size

  plot.print.design.rules(plot.print.lines[line].part)
}

// One for each of a line's traced points.
pub spec fn leeways_of(plot: Plot, line: Int) -> [Length] {
  require 0 <= line < plot.print.lines.size
  claim result.size == plot.print.lines[line].points.size
  claim every i, point in plot.print.lines[line].points {
    result[i] <= tolerance_of(plot) and has_leeway(plot.print, line, point, result[i])
  }

  if plot.simplified is some(lines) { return lines[line].leeways }
  plot.print.lines[line].points.map(_ => Length(0))
}

// Which of a line's traced points one of its saved points is.
pub spec fn traced_index(plot: Plot, line: Int, point: Int) -> Int {
  require 0 <= line < plot.print.lines.size, 0 <= point < plot.saved_points(line).size

  if plot.simplified is some(lines) { lines[line].kept[point] } else { point }
}

// The stretch to a saved point may stand for the traced points that it passes.
pub proof fn stretch_may_join(plot: Plot, line: Int, point: Int) {
  require 0 <= line < plot.print.lines.size, 1 <= point < plot.saved_points(line).size

  spec traced = plot.print.lines[line].points
  spec first = traced_index(plot, line, point - 1)
  spec last = traced_index(plot, line, point)
  claim may_join(traced, leeways_of(plot, line), first, last)
  claim plot.saved_points(line)[point - 1] == traced[first]
  claim plot.saved_points(line)[point] == traced[last]
}

// Which stretch replaces the step to a traced point. It's looked for from `at` back.
pub spec fn stretch_over(plot: Plot, line: Int, point: Int, at: Int) -> Int {
  require 0 <= line < plot.print.lines.size, 1 <= at < plot.saved_points(line).size
  require traced_index(plot, line, 0) < point <= traced_index(plot, line, at)
  claim 1 <= result <= at
    and traced_index(plot, line, result - 1) < point <= traced_index(plot, line, result)
  decreases at

  if traced_index(plot, line, at - 1) < point {
    at
  } else {
    stretch_over(plot, line, point, at - 1)
  }
}

// Ink keeps its distance from a spot if all its line's discs have half a step to spare.
pub proof fn ink_keeps_away(plot: Plot, ink: Ink, other: Spot, limit_squared: Int) {
  require has_ink(plot, ink)

  spec traced = plot.print.lines[ink.line].points
  spec leeways = leeways_of(plot, ink.line)
  spec half_step = rules_of(plot, ink.line).half_step

  require every i, point in traced {
    is_disc_apart(point, leeways[i], other, limit_squared + square(half_step))
  }

  claim are_apart(spot_of(plot, ink), other, limit_squared)

  stretch_may_join(plot, ink.line, ink.point)
  spec first = traced_index(plot, ink.line, ink.point - 1)
  spec last = traced_index(plot, ink.line, ink.point)
  feet.stretch_keeps_away(traced, leeways, first, last, ink.way, other, limit_squared, half_step)
}

pub proof fn ink_is_near_a_disc(plot: Plot, ink: Ink) {
  require has_ink(plot, ink)

  spec traced = plot.print.lines[ink.line].points
  spec leeways = leeways_of(plot, ink.line)
  spec half_step = rules_of(plot, ink.line).half_step
  claim any i, point in traced {
    is_in_disc(spot_of(plot, ink), point, half_step + leeways[i])
  }

  spec first = traced_index(plot, ink.line, ink.point - 1)
  spec last = traced_index(plot, ink.line, ink.point)
  feet.stretch_is_near_a_point(traced, leeways, first, last, ink.way, half_step)
}

pub proof fn lines_of_a_part_keep_apart(plot: Plot, one: Ink, other: Ink, gap: Int) {
  require has_ink(plot, one), has_ink(plot, other), one.line != other.line
  require plot.print.lines[one.line].part == plot.print.lines[other.line].part
  require 0 <= gap <= rules_of(plot, one.line).line_gap()
  claim are_apart(spot_of(plot, one), spot_of(plot, other), square(gap))

  spec leeways = leeways_of(plot, one.line)
  spec limit_squared = square(gap) + square(rules_of(plot, one.line).half_step)
  prove every i, point in plot.print.lines[one.line].points {
    is_disc_apart(point, leeways[i], spot_of(plot, other), limit_squared)
  } by {
    prove every spot: Spot {
      if is_in_disc(spot, point, leeways[i]) {
        are_apart(spot, spot_of(plot, other), limit_squared)
      }
    } by {
      ink_keeps_off_disc(plot, other, one.line, i, spot, limit_squared)
    }
  }

  ink_keeps_away(plot, one, spot_of(plot, other), square(gap))
}

// `spot` is in the disc around a point of another line.
proof fn ink_keeps_off_disc(
  plot: Plot,
  ink: Ink,
  line: Size,
  index: Size,
  spot: Spot,
  limit_squared: Int,
) {
  spec lines = plot.print.lines

  require has_ink(plot, ink), line < lines.size, line != ink.line
  require lines[line].part == lines[ink.line].part, index < lines[line].points.size

  spec rules = rules_of(plot, line)
  spec center = lines[line].points[index]
  spec radius = leeways_of(plot, line)[index]

  require is_in_disc(spot, center, radius),
    limit_squared + square(rules.half_step) <= square(rules.clearance())

  claim are_apart(spot, spot_of(plot, ink), limit_squared)

  spec leeways = leeways_of(plot, ink.line)
  spec with_spare = limit_squared + square(rules.half_step)
  prove every i, point in lines[ink.line].points {
    is_disc_apart(point, leeways[i], spot, with_spare)
  } by {
    prove distance_squared(center, point) >= square(rules.clearance() + 2 * max(radius, leeways[i]))
    discs.discs_keep_apart(point, leeways[i], center, radius, spot, rules.clearance(), with_spare)
  }

  ink_keeps_away(plot, ink, spot, limit_squared)
}
