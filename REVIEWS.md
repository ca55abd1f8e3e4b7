# Reviews

## 2027-01-07, of 0eb28c6
No print broke the gap, an obstacle, a seam, the margin or the minimum length, and none panicked.

What I tried, on the built program:
- 1,200 random designs, on pages from 3.5 mm to 9.8 m wide, with flat and coinciding shapes, inlays
  and `simplify`. Those up to 700 mm also went through the audits in test/. These only objected to
  bare paper where nothing flows, or in a grain as fine as the spacing.
- 1,200 convex shapes in a drift, with and without `simplify 1`. None had over five head-on ends.
- The width of bands in 3,100 designs, and pictures of about 30 awkward ones.
- Thousands of inlays or corners, and a print near the size limit. `simplify` took at most 1.8 times
  as long.
- Odd text, names and numbers. Saving through links, pipes and devices, to a full disk, and to a file
  that changes during the run.

### Bugs, worst first
**1. Around a whirl, a band can be twelve lines too wide.**

    page 210 148
    margin 10
    spacing 1
    gap 0.9
    pen a #000 band 20
    pen b #c33 band 20
    grain 80
    whirl 63 63 radius 25
    box 77 39 103 22

README.md allows a band to be "a line or two wider", or three where shapes overlap. These don't, so
the most is 22. Going down x = 63, from y = 66.9 to 108.5, there are 32 separate lines of pen a in a
row, which cross 38 times. It's the same at x = 64, and it shows as a black disc.

It happens at the default gap too, with no obstacle:

    pen a #000 band 20
    pen b #c33 band 20
    whirl 210 80 radius 30
    sink 70 110 radius 25

Along y = 80, from x = 215 to 260.8, there are 24 separate lines of pen a in a row, which also cross
38 times. Both cases are rare: about one random design in 150 with two equal bands was over the limit.

**2. A mosaic of inlays takes minutes on A4.** This one has 5,340 tiles, each 3 mm square:

    python3 -c "
    print('drift 0\nspacing 0.7\nmin-length 1\npen a #000\npen b #c33')
    for x in range(15, 282, 3):
        for y in range(15, 195, 3):
            print(f'inlay box {x} {y} {x + 3} {y + 3} drift {90 * ((x + y) % 2)}')
    " | tmp/main -o tiles.svg

README.md says that thousands of inlays make an A4 print take "about ten seconds". It took 110 s on
a quiet machine, and 66 s with one pen. Without the tiles, the page has more ink and takes 0.5 s.

**3. The reported ink is too low, and `simplify` makes it go up.** It should be the length of the
pen's lines as they're saved (README.md), and leaving points out can't make a line longer.

| Design | In the SVG | Reported | Reported with `simplify 0.01` |
|-|-|-|-|
| `drift 45` | 34.24 m | 34.17 m | 34.24 m |
| designs/plank.comb, the pen honey | 20.45 m | 20.42 m | 20.45 m |
| `spacing 0.3`, `whirl 148 105 radius 40` | 160.16 m | 159.06 m | 160.12 m |
| `page 50 50`, `margin 5`, `spacing 0.05`, `drift 45` | 32.32 m | 30.03 m | 32.32 m |

**4. `--out` refuses some devices.** README.md says that "devices and pipes are simply written to".
With any good design, `-o /dev/zero` says "access is denied" and exits with 3, though `> /dev/zero`
works. `-o /dev/full` says the same. /dev/null, a terminal and a pipe work. I had no plotter's port
to try, which is where it would matter.

### For the owner to decide
- **Should a large obstacle flatten a whirl that's well clear of it?** `drift 0` with
  `whirl 148 100 radius 30` has 8 rings. With `box 0 160 297 210`, 60 mm from its eye, it has 3.
  `box -500 160 800 500` hides just the same paper, but leaves none: the whirl becomes a patch of
  level lines, with a crease around it. A hill, `circle 148 650 radius 500`, leaves one.
- **Should each turn of a spiral count toward its band?** With two pens of `band 3` and
  `whirl 148 105 radius 30 pull 0.01`, one pen crosses y = 105 35 times in a row, from x = 99.6 to
  139.6. Those are only four lines, so the rule is kept, but the band is 40 mm wide.
- **Should `--out` spare files that begin with `<` but aren't SVGs?** It replaced an HTML page without
  a word, as README.md's rule allows. It also replaced a design that was put there while the SVG was
  being written out, as NOTES.md says. One that was put there during tracing was safe.
- **Should paper that's left bare get a warning?** `inlay box 70 44 140 104 drift 90` alone leaves
  the whole ground bare, since nothing flows there. `drift 0` with `grain 5 strength 2` draws 13 m,
  where the drift alone draws 34 m. Neither says anything.
- **Should ink that reaches into the margin get a warning?** With `margin 0`, `drift 30` and a pen of
  `width 0.7`, lines touch the paper's edge, so 0.35 mm of ink is off the page.

A simplified line that misses its dye does no harm that I could see. The worst missed by 0.1 mm.

## 2027-01-07, a second look, of 779479f
The code is the same, so the four bugs above still stand. I looked where that review didn't. Nothing
panicked, and no design was lost.

What I tried, on the built program:
- Bands that are too narrow or out of order, with up to six pens, in a dozen flows.
- Hundreds or thousands of obstacles, obstacles' corners, whirls and dyes. A0 posters with many or
  detailed shapes, or with 265,000 dashes. Prints near the size limit took at most 1.7 GB.
- Pictures of about 40 designs: a shape given twice or inside another, frames, a bow tie, whirls
  inside shapes, tiny gaps and long minimum lengths. The amount of ink around 400 random whirls.
- `simplify 1` where every line hugs a seam or an obstacle, which took at most 1.6 times as long.
- Other seeds, and the reported travel, which matched the SVG.
- Six runs saving to one file at once, and a save that's interrupted. Hard, dangling and looping
  links, `..` after a link, long and non-UTF-8 names, closed streams, and piping it into itself.

### Bugs, worst first
**1. Around a source or a spiral, the pens don't take turns, and one can get no line at all.**

    source 148 105 radius 30
    pen a #000 band 20
    pen b #c33 band 20
    pen c #08f band 20
    pen d #0a0 band 20

README.md says that "pens take turns across the flow, for N lines each", and that bands "keep their
width", or are a line or two wider. So each pen should get about a quarter of the 460 lines. They got
280, 30, 0 and 150, with no warning. Pen c got no line with nine of the seeds from 1 to 10, and three
with the other. Clockwise from the left, 85 mm from the source, the runs begin a2 b3 a19 b2 a11 d9 a1
d12 a1 d20 a3 d4. None of pen b's is over four lines wide. NOTES.md lets a band that's too wide be
broken up, but doesn't let a pen lose its turn. The same shows in these:

| Design | Pens' bands | Lines that each got |
|-|-|-|
| That source | 200, 1 | 426, 34, where the second should get two or three |
| That source, with `whirl 148 105 radius 30` | 10, 10, 10, 10 | 149, 25, 2, 163 |
| `whirl 148 105 radius 30 pull 0.2` | 20, 20, 20, 20 | 22, 137, 18, 0 |
| designs/hair.comb, with pens added | 20, 20, 20, 20 | 293, 144, 12, 72 |

Bands of 1 or 3 around that source are shared out evenly.

**2. One small, detailed shape makes a poster take minutes.** This is a 30 mm disc in a corner of an
A0 sheet, with 2,000 corners, as a traced logo might have:

    python3 -c "
    from math import cos, sin, tau
    print('page 1189 841\nspacing 0.7\ndrift 10')
    print('polygon', *(f'{1100 + 15 * cos(i * tau / 2000):.3f} {780 + 15 * sin(i * tau / 2000):.3f}'
                       for i in range(2000)))
    " | tmp/main -o logo.svg

README.md says that a busy A0 poster takes about ten seconds. With `circle 1100 780 radius 15` in the
polygon's place, it's nearly the same picture, and takes 11 s. With the polygon it took 243 s, though
that covers under a thousandth of the page. As an inlay, with `drift 90`, it took 231 s. Many plain
obstacles are as slow: 560 circles of radius 3, 40 mm apart on that page, took 318 s. README.md only
warns of inlays. I ran three of these at a time, on four cores.

**3. Another seed can give the very same print.** README.md says that "another seed gives another
print of the same design". With `drift 0`, the seeds from 1 to 20 all give the same bytes. So they do
with `drift 90`, and with `drift 0` and `inlay box 70 44 140 104 drift 90`. `drift 30`, a whirl and a
source do vary. It does little harm, and it may be the sentence that should change.

### For the owner to decide
- **Should a spiral's turns keep the spacing, and not just the gap?** With `spacing 4`, `gap 0.3` and
  `whirl 148 105 radius 30 pull 0.002`, the rings are 4 mm apart out to 37 mm from the eye, and then
  at once 0.5 mm apart. It shows as a dark ring with a hard edge, and doubles the page's ink. No rule
  is broken, but it isn't "evenly spaced". With the default gap and `pull 0.003`, the step is from
  1.4 mm to 0.8. A small gap is what README.md advises for a dark inlay.
- **Should the flow inside a frame follow the drift?** With `drift 0` and this hollow box, the window
  fills with six whirls that nobody placed. NOTES.md only speaks of a backwater in a deep notch. A
  frame of four bars gets none.

      polygon 60 40 240 40 240 170 60 170 60 40 70 50 70 160 230 160 230 50 70 50

- **Should an obstacle that hides nothing more change the flow?** With `drift 0`, giving
  `box 110 70 180 140` twice makes the lines swing wider, and there are 207 of them in place of 188.
  `box -100 0 -1 210` is wholly off the page, but turns `drift 45` nearly upright at the left margin.
