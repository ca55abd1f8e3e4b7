# Notes

## Open questions
None.

## Rules that must always hold
The rules about lines hold across the whole print, whatever its parts and pens, and they hold of the
lines as they're saved. So `simplify` keeps a point if leaving it out would break one.

1. Two separate lines never come closer than the gap, anywhere along them, measured between their
   centres. In an inlay that gives a spacing, they keep at least half of that apart too.
2. Lines part and go around an obstacle, whichever way it faces. None enters it, or comes within half
   the gap of it.
3. No line crosses a seam. Each lies wholly in one part, at least half the gap from that part's edge,
   and a bare ground gets none.
4. No line is shorter than the minimum length.
5. The pen stays on the page, inside the margin.
6. Every accepted line is drawn exactly once, in exactly one pen's layer.
7. Simplifying only leaves points out. It never loses a line, moves an end or changes a pen, and no
   line strays more than the tolerance from its full path.
8. Bands are exact where the flow is even.
9. Each pen's reported ink is the length of its lines as they're saved.
10. The same design always gives the same print.
11. Saving a print never destroys a design, whichever one it is and however it was read.

## Other rules

### Reading a design
- Lengths are rounded to a thousandth of a millimetre as they're read, and go up to 10 m. `simplify`'s
  tolerance is rounded down, so that it's never exceeded.
- The spacing is at least 0.05 mm, and the gap is from 0.025 mm up to the spacing. A strength or a
  pull is from -1000 to 1000, and an angle from -360 to 360.
- The size limit counts every spacing, even a hidden inlay's, or the design's when the ground is bare.
- Some pen needs a band of 1 or more, even if the ground is bare and every inlay has its own pen.

### Lines
- A gap that's very near the spacing widens the spacing by up to about 7%, or no line could start.
- A line ends before it crowds itself, or turns more tightly than a circle whose diameter is the
  spacing. One that comes back to its start is closed into a ring, unless the ring would break a
  rule. The step that closes it may be only micrometres long, and isn't held to the limit on turns.
- In a fine, strong grain, a line that would fit can be missed, since none is tried close to one that
  failed. With `drift 0` and `grain 5 strength 2`, about 12% more lines would fit, and in smooth flows
  up to 2%.
- However large the tolerance, a simplified line strays at most a quarter of its part's spacing, and
  uses at most half of the room that it has to spare from a neighbour. Its corners aren't held to the
  limit on turns.

### Obstacles
- Shapes may overlap, or lie off the page. A polygon that crosses itself is solid wherever its
  outline goes around.
- One box, bar or convex polygon that's well inside the margin, in a drift at any angle, has at most
  six head-on line ends: those within 2 mm of it that point within 45 degrees of straight at it.
  That's at spacings of 0.7 mm and up. A bar of radius 0 can have 9 at 0.5 mm, and 14 at 0.3 mm.
- In a notch, or between shapes that touch or nearly touch, lines may end where they must, but the
  paper is still filled. In a deep notch, the flow doubles back as a backwater.
- A whirl that's inside a box, a bar or a polygon rings the whole shape, and a source there flows out
  of all its sides. A source that's off centre inside a circle flows out of the nearest side.
- A whirl or a source that's in a notch slides along the walls, but isn't steered around obstacles. A
  source there also seems to well up behind the walls, and about seven lines can end head-on at a box
  nearby.

### Inlays
- In an inlay, the spacing that these rules speak of is the inlay's own.
- An inlay's `drift` takes the design's strength as it's written, above or below the inlay. So a
  negative one runs the other way, and with `strength 0` the inlay has no drift either.
- Where an inlay's rim fills a notch, there's no seam. One may still show where the rims only just
  meet, by a hundredth of a millimetre or so, or along a slit in a polygon with no rim.
- A line that passes within half the gap of an inlay's corner, without running into it, is broken
  there too. Its pieces keep the gap, so with a gap near the spacing, one may end a little more than
  the spacing from the corner.
- An inlay with no width, such as a bar of radius 0, gets no line, but still cuts a seam.
- An inlay in which nothing flows gets the same warning as one that's too small. One may be too small
  for its own spacing, if it's under about half of that long, since steps grow with the spacing.

### Pens
- A band that would get more than one line too wide is broken up by the next pen or the previous one,
  unless that would widen their bands as much. A band of over 30 lines is measured less closely.
- Where a whirl's rings are broken, the lines on both sides of its eye count toward one band, so the
  bands there may be half as many rings wide. Rings that only the margin breaks count once.
- An eddy that has under two lines for each pen going around it isn't given a whole round of pens.
- Even in a plain drift, a dash that's under two spacings long and touches the margin may be out of
  turn. The default minimum length drops those.
- Where an inlay that's thinner than the spacing cuts a row, and what's left on one side is too short
  to keep, a line beside it may be out of turn.
- A dye stains a line that only touches the edge of its circle. It goes by the full path, so a
  simplified line may just miss its dye, or just touch another.

### Saving
- Layers are in the order of the design's pens, and are labelled as in "1 navy". A pen with nothing
  to draw has an empty layer, so the numbers don't shift.
- Each pen's travel is counted from the page's top left corner.
- A design in which no line fits is a mistake, and writes nothing. Only tracing shows that, so a file
  that isn't an SVG is reported first.
- `--out` refuses a file that it may not read, with 2, unless it's empty.
