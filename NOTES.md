# Notes

## Open questions
None.

## Rules that must always hold
1. Two separate lines never come closer than the gap, anywhere along them, whatever their pens. The
   gap is measured between their centres.
2. No line enters an obstacle, or comes within half the gap of it.
3. No line is shorter than the minimum length.
4. Every accepted line is drawn exactly once, in exactly one pen's layer.
5. The pen stays on the page, inside the margin.
6. The same design always gives the same print.
7. Lines part and go around an obstacle, whichever way it faces.
8. Saving a print never destroys a design, whichever one it is and however it was read.
9. No line crosses a seam. Each lies wholly in one part, at least half the gap from that part's
   edge, and a bare ground gets none. Rules 1 to 7 hold across the whole print, whatever its parts.
10. An inlay that gives a spacing keeps its own lines at least half of that apart.
11. A design keeps its lines from one version to the next, point for point. One in which only a
    single pen takes turns keeps its SVG, byte for byte.
12. Simplifying only leaves points out. It never loses a line, moves an end or changes a pen.
13. No line strays more than `simplify`'s tolerance from the path that it has without it.
14. Rules 1 to 10 hold of the lines as they're saved. A point stays if leaving it out would break one.
15. Bands are exact where the flow is even, and dyes and inlays keep their pens.
16. Each pen's reported ink is the length of its lines as they're saved.

## Other rules
- Lengths are rounded to a thousandth of a millimetre as they're read. They go up to 10 m, which
  keeps the geometry exact. The spacing is at least 0.05 mm, and the gap is from 0.025 mm up to the
  spacing. A strength or a pull is from -1000 to 1000, and an angle from -360 to 360.
- A gap that's very near the spacing widens the spacing by up to about 7%, or no line could start.
- A line also ends before it crowds itself, or turns more tightly than a circle whose diameter is
  the spacing. One that comes back to its start is closed into a ring, unless the ring would break
  a rule. The step that closes it may be only micrometres long, and isn't held to the limit on turns.
- Paper stays bare where lines would be too short or turn too tightly, as in a fine, strong grain.
  There a line that would fit can be missed, since none is tried close to one that failed. With
  `drift 0` and `grain 5 strength 2`, about 12% more lines would fit, and in smooth flows up to 2%.
- Neither an obstacle's outline nor an inlay's is drawn.
- In an inlay, the spacing that these rules speak of is the inlay's own.
- An inlay's `drift` takes the design's strength as it's written, above or below the inlay. So a
  negative one runs the other way, and with `strength 0` the inlay has no drift either.
- The size limit counts every spacing, even a hidden inlay's, or the design's when the ground is bare.
- Some pen needs a band of 1 or more, even if the ground is bare and every inlay has its own pen.
- Where an inlay's rim fills a notch, there's no seam. One may still show where the rims only just
  meet, by a hundredth of a millimetre or so, or along a slit in a polygon with no rim.
- A line that passes within half the gap of an inlay's corner, without running into it, is broken
  there too. Its pieces keep the gap, so with a gap near the spacing, one may end a little more than
  the spacing from the corner.
- An inlay with no width, such as a bar of radius 0, gets no line, but still cuts a seam.
- An inlay in which nothing flows gets the same warning as one that's too small. One may be too small
  for its own spacing, if it's under about half of that long, since steps grow with the spacing.
- One box, bar or convex polygon that's well inside the margin, in a drift at any angle, has at most
  six head-on line ends: those within 2 mm of it that point within 45 degrees of straight at it.
  That's at spacings of 0.7 mm and up. A bar of radius 0 can have 9 at 0.5 mm, and 14 at 0.3 mm.
- In a notch, or between shapes that touch or nearly touch, lines may end where they must, but the
  paper is still filled. In a deep notch, the flow doubles back as a backwater.
- A whirl that's inside a box, a bar or a polygon rings the whole shape, and a source there flows out
  of all its sides. One that's in a notch slides along the walls, but isn't steered around obstacles.
- A source in a notch also seems to well up behind its walls, and about seven lines can end head-on
  at a box nearby. One that's off centre inside a circle flows out of the nearest side.
- Shapes may overlap, or lie off the page. A polygon that crosses itself is solid wherever its
  outline goes around.
- With or without an obstacle, a band that would get more than one line too wide is broken up by the
  next pen or the previous one, unless that would widen their bands as much. A band of over 30 lines
  is measured less closely.
- Where a whirl's rings are broken, the lines on both sides of its eye count toward one band, so the
  bands there may be half as many rings wide. Rings that only the margin breaks count once.
- An eddy that has under two lines for each pen going around it isn't given a whole round of pens.
- Even in a plain drift, a dash that's under two spacings long and touches the margin may be out of
  turn. The default minimum length drops those.
- Where an inlay that's thinner than the spacing cuts a row, and what's left on one side is too short
  to keep, a line beside it may be out of turn.
- A dye stains a line if any of its path is in the circle or on its edge. That's the path that it has
  without `simplify`, so a saved line may just miss its dye, or just touch another.
- `simplify`'s tolerance is rounded down to a thousandth of a millimetre, so that it's never exceeded.
- However large the tolerance, a simplified line strays at most a quarter of its part's spacing, and
  uses at most half of the room that it has to spare from a neighbour. So a small ring stays a ring,
  and a gap that's near the spacing saves fewer points.
- A simplified line doesn't crowd itself either, but its corners aren't held to the limit on turns.
- Layers are in the order of the design's pens, and are labelled as in "1 navy". A pen with nothing
  to draw has an empty layer, so the numbers don't shift.
- Each pen's travel is counted from the page's top left corner, and a line may be drawn from either end.
- A design in which no line fits is a mistake, and writes nothing.
- `--out` looks at its file before tracing, and again just before saving. It takes no lock, so a
  design that's put there while the SVG is being written out would still be replaced.
- Only tracing shows that no line fits, so a file that isn't an SVG is reported before that mistake.
- `--out` refuses a file that it may not read, with 2, unless it's empty. A save that fails leaves
  the old file whole.
