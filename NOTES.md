# Notes

## Open questions
- Is the gap between the lines' centres, or between the edges of their ink? We measure between
  centres, so a pen that's wider than the gap will touch its neighbour.
- Should an obstacle's outline be drawn? We leave it as bare paper, since an outline would be a line
  on the obstacle, and closer than the gap to the lines beside it.

## Rules that must always hold
1. Two separate lines never come closer than the gap, anywhere along them, whatever their pens.
2. No line enters an obstacle.
3. No line is shorter than the minimum length.
4. Every accepted line is drawn exactly once, in exactly one pen's layer.
5. The pen stays on the page, inside the margin.
6. The same design always gives the same print.

## Other rules
- Lengths are rounded to a thousandth of a millimetre as they're read. They go up to 10 m, which
  keeps the geometry exact. The spacing is at least 0.05 mm, and the gap is from 0.025 mm up to the
  spacing. A strength or a pull is from -1000 to 1000, and an angle from -360 to 360.
- A gap that's very near the spacing widens the spacing by up to about 7%, or no line could start.
- A line also ends before it crowds itself, or turns more tightly than a circle whose diameter is
  the spacing. One that comes back to its start is closed into a ring.
- Shapes may overlap, or lie off the page. A polygon that crosses itself is solid wherever its
  outline goes around.
- With an obstacle on the page, a band that would get more than one line too wide is broken up by
  the next pen or the previous one. Where that would widen their bands as much, it stays whole. With
  no obstacle, bands widen as the flow spreads.
- Where two dyes stain a line, the later one wins.
- Layers are in the order of the design's pens, and are labelled as in "1 navy". A pen with nothing
  to draw has an empty layer, so the numbers don't shift.
- Each pen's travel is counted from the page's top left corner, and a line may be drawn from either end.
- A design in which no line fits is a mistake, and writes nothing.
- The output is never saved over the design that the command line names, and a save that fails leaves the old file whole.
