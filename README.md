# comb

`comb` makes pen-plotter prints that look like combed hair or wood grain. You write a short text file,
called a design, that places whirls, sources, a drift and obstacles on a page. `comb` fills the page
with evenly spaced lines that follow that flow. It writes an SVG with a layer for each pen, and orders
the strokes to keep the pen's travel short.

## Making a print
Run these commands in this folder. The first builds the program, which can take half a minute.
The print itself takes less than a second.

```sh
stet build -o tmp/comb
cat > tmp/pebble.comb <<'END'
# A current that runs past a whirl and a pebble.
page 210 148
drift 10
whirl 70 70 radius 25
circle 150 85 radius 18
pen navy #17324d band 5
pen teal #2a8c96 band 2
END
tmp/comb tmp/pebble.comb -o tmp/pebble.svg
```

Open tmp/pebble.svg in a browser, or in your plotter's software. The command also says what each pen
has to do:

```text
navy: 110 lines, 10.06 m drawn, 0.64 m of travel
teal: 49 lines, 4.27 m drawn, 0.55 m of travel
```

[designs/](designs) has four larger designs to start from. To ship the program, run
`stet release -o out/comb`. That also checks the proofs and runs the tests, so it takes over two minutes.

## Writing a design
A design has one thing on each line. Lengths are in millimetres, and places are measured from the
page's top left corner. Options in brackets may be left out, and options come in any order. A `#`
begins a comment, if it starts the line or stands alone. A line ends with LF, CRLF or a lone CR.

| Line | What it does | Default |
|-|-|-|
| `page WIDTH HEIGHT` | The size of the paper | 297 210 |
| `margin M` | The bare border | 15 |
| `spacing S` | A line starts this far from its neighbour | twice the gap, or 1.4 |
| `gap G` | A line ends before it's this close to another. Nearer the spacing, the tone is more even and the lines are shorter | half the spacing |
| `min-length L` | Shorter lines are dropped | four spacings |
| `seed N` | Chooses the grain's waves, and where lines start | 1 |
| `drift DEGREES [strength S]` | A steady flow. 0 is to the right, and 90 is down | no drift; strength 1 |
| `grain SIZE [strength S]` | Waves up to SIZE long, which make the flow wander | strength 0.25 |
| `whirl X Y radius R [strength S] [pull P]` | Turns clockwise, or the other way if S is negative. A pull such as 0.2 makes its rings a spiral | strength 1, pull 0 |
| `source X Y radius R [strength S]` | Pushes outward. `sink` is the same, but draws inward | strength 1 |
| `circle X Y radius R` | An obstacle | |
| `bar X Y X Y radius R` | An obstacle with round ends | |
| `box X Y X Y [rim R]` | An obstacle, by opposite corners. A rim grows it and rounds its corners | rim 0 |
| `polygon X Y X Y X Y … [rim R]` | An obstacle of any outline | rim 0 |
| `pen NAME #COLOR [width W] [band N]` | Pens take turns across the flow, for N lines each. A pen with `band 0` only draws dyes and inlays | one black pen; width 0.3, band 1 |
| `dye X Y radius R pen NAME` | Gives a pen that's named above to every line that passes through this circle | |
| `inlay SHAPE [spacing S] [drift DEGREES] [pen NAME]` | Fills a `circle`, `bar`, `box` or `polygon` with its own lines. The shape is written as an obstacle is | the design's spacing, drift and pens |
| `ground bare` | Leaves the paper outside the inlays undrawn | |
| `simplify T` | Saves each line with fewer points, at most T from its full path. T is from 0.001 to 1 | every point is saved |

A whirl or a source has its strength at its radius, so that's about where it gives way to a drift of
the same strength. The flow parts in front of an obstacle, runs along its sides and closes behind it.
Only the flow lines are drawn, and never the outline of an obstacle or an inlay.

The same design always gives the same print. Another seed usually gives another print, but in a plain
level or upright drift it gives the same one.

### Bands
A band is the neighbouring lines that one pen draws in its turn. The pens take turns in their order, in
a drift and all the way around a source, a sink or a spiral. Bands are exact where the flow is even.
Elsewhere a band is at most two lines too wide, and narrows where its lines end.
[Limits](#limits) has the exceptions.

### Inlays
An inlay is a shape that's filled with its own lines, as for a round print, a silhouette or a dark moon
in a pale sky. This design has two:

    drift 0
    pen sky #7fa8c9
    pen night #17203a band 0
    inlay circle 105 105 radius 88 spacing 2.4
    inlay box 20 20 90 60 rim 5 drift 90 pen night

Each place belongs to the last inlay that covers it, or else to the ground. Each of those parts is
filled as a page is, and obstacles and the margin stay bare in all of them. Lines don't swerve for an
inlay. They stop at least half the gap short of its edge, on both sides, which leaves a seam. An
outline that's hidden under a later inlay leaves none.
- `spacing` can't be less than the design's gap, so set a small `gap` for a dark inlay. The gap and
  the minimum length are the design's everywhere. An inlay that gives a spacing also keeps its own
  lines half of that apart.
- `drift` gives the design's drift another direction. It keeps its strength, which is 1 if the design
  has no drift. Whirls, sources, sinks and grain act in every part.
- `pen` gives all the inlay's lines to a pen that's named above, though a dye still wins. Otherwise
  the pens take turns in each part, and bands needn't match across a seam.

### Lighter files
Adding `simplify 0.01` takes the plank sample from 143,000 points to 16,000. It's the same print, with
the same lines, pens, order, direction and warnings. A line keeps both its ends, and no point is moved
or added. A level or upright line becomes just its ends.

A point stays if cutting its corner could take a line too near another, an obstacle or a seam, or
make it shorter than the minimum length. So a large T saves less than you might expect, most of all
where the gap is near the spacing.

## Running the command
    comb [DESIGN] [-o FILE]

Without a DESIGN, it reads standard input. Without `-o`, which is short for `--out`, it writes the SVG
to standard output.

It prints each pen's lines, ink and travel on standard error. The ink is the length of the pen's lines
as they're saved, to the nearest 0.01 m. After those comes a warning for each pen that draws and is
wider than the gap, since its ink may touch other lines and obstacles, and then one for each inlay
that gets no line. It exits with 1 for a mistake in the design, 2 for a wrong option or a file that it
can't read, and 3 if it can't save.

`--out` replaces an existing plain file only if it's empty or its first byte is `<`, as an SVG's is.
Otherwise the command exits with 2 before any line is traced, and leaves the file untouched, so a
print isn't saved over a design. A mistake that reading the design finds is reported first. A link is
judged by what it leads to. `--out` can write to a terminal, a pipe or /dev/null, but not to every
device: /dev/zero is refused with exit 3.

## Limits

### Size, time and memory
- An A4 print takes under a second, and a busy A0 poster about ten. Half the spacing takes four times
  the time, memory and disk.
- The area inside the margin can be at most 5,000,000 times the square of the design's finest spacing,
  whatever the obstacles and inlays cover. A larger print is a mistake in the design. A0 at 0.5 mm is
  within that. A print at the limit takes about 1.6 GB, and from half a minute to a few minutes.
- Thousands of inlays, or of corners in one, make an A4 print take up to about ten seconds.
- Obstacles cost time where they steer the flow. A polygon's corners count for about four times its
  width around it, so a 30 mm logo of 2,000 corners makes an A0 poster take two or three times as long.
  They count on the whole page if a whirl or a source is in a notch of any shape.
- Every circle steers the whole page. At `spacing 0.7`, each adds about a quarter of a second to an A0
  poster, so 560 of them take over two minutes.
- With `simplify`, a print usually takes up to a third longer to make, and one at the size limit takes
  about half as much memory again.

### The flow and its shapes
- A large obstacle flattens a whirl, even one that's well clear of it. An obstacle that's given twice,
  or is off the page, still bends the flow.
- A hollow polygon's window may fill with whirls that nobody placed. A frame of four bars gets none.
- A spiral's own turns may come as near as the gap.
- An inlay whose polygon crosses itself may show a seam along every side.

### The width and order of bands
- A band can narrow to nothing, as near the middle of a source. Its pen has no turn there.
- Around a source, a sink or a spiral, all bands are narrowed to make whole rounds of the pens. That
  takes them to about half their width at most, unless there are fewer lines than one round.
- Where a flow parts or two flows meet, or where several eddies share lines, the bands on the two
  sides needn't match. A pen may miss a turn there, or get a stray line that breaks up a wide band.
- A band's width is its separate lines, counted straight across the flow and through a whirl's eye. So
  a spiral's own turns count as one line. A ruler that slants, or that goes into a curved band and out
  again, can meet more. So can one through a place where two flows meet head-on.
- Through the break where one line of a narrow band ends and the next starts, the bands on both sides
  of it touch. In a busy flow, a band may rarely be three lines too wide.

### Files and warnings
- `--out` replaces any file that begins with `<`, even if it isn't an SVG.
- Paper that's left bare gets no warning, unless it's a whole inlay. Nor does ink in the margin.

## What's proved
The compiler proves the rules in this section for every design, and a release isn't built unless it can.

Four rules are proved of every saved line, at its points and anywhere between them, with or without
`simplify`. They're about the path of the pen's centre. Its width isn't counted, so a pen that's
wider than the gap can touch another line or an obstacle, and any pen can ink half its width into the
margin.
- **Separate lines never come closer than the gap,** even across a seam. In an inlay that gives a
  spacing, they keep half of that apart too.
- **No line crosses a seam, or comes within half the gap of one, and a bare ground gets no ink.**
- **No line enters an obstacle, or comes within half the gap of it.** A place is inside if the
  outline goes around it, which for a box is proved to mean between its sides.
- **No line is shorter than the minimum length, or goes into the margin.**

Each line is checked as it's accepted, and one that could break those rules is left out. So they don't
say that the page is filled, which is only tested. It's proved that a traced line is kept if its
steps are short enough, and it keeps the rules with room to spare: a fifth of the spacing from other
lines and obstacles, and a micrometre of length for each step. How much room a seam takes is only
tested, and so is where lines start, and how far they run.

These are proved too:
- **Every accepted line is drawn exactly once, in exactly one pen's layer,** however the strokes are
  reordered, and the layers hold nothing else. Sharing the lines out among the pens moves no point.
- **Simplifying only leaves points out.** Each line keeps its ends, and its other saved points are
  in their order. The saved line and its full path are nowhere more than T apart. Without `simplify`,
  every point is saved.
- **A line that passes through a dye gets its pen,** and of several dyes, the last in the design wins.
  That goes by its full path, with or without `simplify`. Any other line gets its inlay's pen, if it
  has one.
- **The remaining lines get the pen whose turn it is,** and never a pen with `band 0`. Turns go by a
  number that each line is given. Numbering the lines across the flow is only tested, so the width
  and order of the bands on the page aren't proved.
- **The SVG has each saved line, point for point,** from one end or the other, in exact millimetres,
  and nothing else to draw. The command only saves the drawing of the design that it read, and never
  a blank one. The proof stops short of the last two steps: replacing characters that XML forbids,
  and writing the bytes out.
- **`--out` only replaces a plain file if it's empty or begins with `<`,** when it's looked at just
  before saving. A file that's put there during the save isn't protected. That no design begins with
  `<` is only tested.
- **No line is traced for a print that's over the size limit.** That one within it is accepted is
  only tested.

The proofs start from the design as it was read, and don't rule out a run that crashes or never ends.
They don't cover the reported ink and travel, or the warnings. The compiler checks that making a
print can't read the clock or anything else outside the design.

## What's only tested
The tests try these on examples and on random designs, but nothing proves them.
- A design is read as it's described above, with its defaults.
- The flow has the right shape, and goes around obstacles.
- A line doesn't crowd itself, simplified or not, and its full path doesn't turn too tightly.
- Each part is filled, apart from where lines would be too short or turn too tightly.
- Each part has its own spacing and drift. In a plain drift, a line ends within that spacing of the
  edge that it runs into.
- Bands have their exact width and order where the flow is even. Around one shape, whirl, source or
  sink, bands of up to 40 lines are at most two too wide.
- The pens keep their order around one source, sink or spiral, with bands of 10 to 20 lines, and a band
  isn't too wide through a whirl's eye.
- `simplify` leaves out most of the samples' points. A level or upright line is just its ends, and a
  ring isn't flattened.
- A design has the same lines, pens, order and warnings with `simplify` as without it.
- The reported ink and travel are those of the saved lines, and the right pens and inlays get warnings.
- Travel is short, and a second run gives the same bytes.
- The samples give the same bytes as ever where only one pen takes turns, and the small designs in
  test/answers/ do with all their pens.
- An SVG is replaced, links are followed, and a failed save leaves the old file whole.
- A small, detailed shape at most triples a poster's time, and a mosaic takes at most twenty times as
  long as a plain page. test/shapes.py checks those.
- Time grows in step with the size of the print, and `simplify` at most doubles it. slow/growth.py
  checks those, and is run by hand.

test/audit.py shares no code with the program. It measures the gap, the obstacles, the lengths, the
margin, the seams, self-crowding, the filling and the pens again, on the SVG files of the sample
designs and 105 random ones. On 15 of those, which are plain drifts, it checks every line's turn too.
test/audit_inlays.py does the same for 61 with inlays, and on half of them checks where lines end.
test/audit_simplify.py compares the samples and 104 other designs with their simplified prints, and
measures the rules again on the lines as they're saved.

## Finding your way in the code
`stet test` runs the tests, `stet test --scripts` also runs the scripts in test/, and `stet prove`
checks the proofs. [NOTES.md](NOTES.md) has the rules that a change has to keep, and the finer ones
that this page leaves out.

A print goes through these files in src/, each of which begins by saying what it's for:
1. main.stet is the command, and parser.stet reads the text into a design.
2. field.stet works out which way the flow runs at each place.
3. comb.stet fills one part. It has tracer.stet follow the flow from each seed, and offers the line to
   sheet.stet, which only accepts one that keeps the rules. print.stet joins the parts.
4. bands/ numbers each part's lines across the flow, and palette.stet gives each line its pen.
   bands/turns.stet says how that folder's files fit together.
5. plot.stet has route.stet order each pen's strokes, and simplify.stet leave points out.
6. svg.stet writes the SVG.

The files in src/proofs/ are only proofs, and none of them is built into the program. Start with
saved.stet, which states what holds of every saved line, and svg_format.stet, which says what the SVG
holds, byte for byte. The other claims are beside the code that they're about. The proofs/ folder at
the top only holds searches that the prover has saved.

A module's tests are in the .tests file of the same name. bands.tests, flow.tests and filling.tests
test whole prints. They take their designs from trial_designs.tests, and their measuring tools from
measures.tests and curves.tests.
