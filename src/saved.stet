// What holds of a print's lines once they're simplified. None of it is built into the program.
import ./print { Ink, Print }
import ./simplify { Simplified, are_simplified }
import ./spots { Spot, spot_between }
import ./stretches { is_near_path }

// Here an Ink's `point` counts only the points that are saved.
pub spec fn has_ink(lines: [Simplified], ink: Ink) -> Bool {
  0 <= ink.line < lines.size
    and 1 <= ink.point < lines[ink.line].points.size
    and ink.way.is_proper()
}

pub spec fn spot_of(lines: [Simplified], ink: Ink) -> Spot {
  require has_ink(lines, ink)

  points = lines[ink.line].points
  spot_between(points[ink.point - 1], points[ink.point], ink.way)
}

pub proof fn no_line_strays(print: Print, lines: [Simplified], tolerance: Int, ink: Ink) {
  require are_simplified(print, lines, tolerance), has_ink(lines, ink)
  claim is_near_path(spot_of(lines, ink), print.lines[ink.line].points, tolerance)

  spec line = lines[ink.line]
  stretches.stretch_is_near_path(
    print.lines[ink.line].points,
    line.leeways,
    line.kept[ink.point - 1],
    line.kept[ink.point],
    ink.way,
    tolerance,
  )
}

// Nor is any of the traced path left further than that from the saved one.
pub proof fn no_path_is_lost(print: Print, lines: [Simplified], tolerance: Int, ink: Ink) {
  require are_simplified(print, lines, tolerance), print.has_ink(ink)
  claim is_near_path(print.spot_of(ink), lines[ink.line].points, tolerance)

  spec line = lines[ink.line]
  spec stretch = stretch_over(line.kept, ink.point, line.kept.size - 1)
  stretches.step_is_near_stretch(
    print.lines[ink.line].points,
    line.leeways,
    line.kept[stretch - 1],
    line.kept[stretch],
    ink.point,
    ink.way,
    tolerance,
  )
}

// Which stretch replaces the step to a traced point. It's looked for from `at` back.
spec fn stretch_over(kept: [Size], point: Int, at: Int) -> Int {
  require 1 <= at < kept.size, kept[0] < point <= kept[at]
  claim 1 <= result <= at and kept[result - 1] < point <= kept[result]
  decreases at

  if kept[at - 1] < point { at } else { stretch_over(kept, point, at - 1) }
}
