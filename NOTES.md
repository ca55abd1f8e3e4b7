# Notes

## Open questions
- Is the gap between the lines' centres, or between the edges of their ink? We measure between
  centres, so a pen that's wider than the gap will touch its neighbour.
- Should an obstacle's outline be drawn? We leave it as bare paper, since an outline would be a line
  on the obstacle, and closer than the gap to the lines beside it.

## Rules that must always hold
1. Two separate lines never come closer than the gap, anywhere along them, whatever their pens.
2. No line enters an obstacle.
3. No line is shorter than the minimum length.
4. Every accepted line is drawn exactly once, in exactly one pen's layer.
5. The pen stays on the page, inside the margin.
6. The same design always gives the same print.
