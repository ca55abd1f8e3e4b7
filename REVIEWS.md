# Reviews

## 2027-01-07, of 0eb28c6
No print broke the gap, an obstacle, a seam, the margin or the minimum length, and none panicked.

What I tried, on the built program:
- 1,200 random designs, on pages from 3.5 mm to 9.8 m wide, with flat and coinciding shapes, inlays
  and `simplify`. Those up to 700 mm also went through the audits in test/. These only objected to
  bare paper where nothing flows, or in a grain as fine as the spacing.
- 1,200 convex shapes in a drift, with and without `simplify 1`. None had over five head-on ends.
- The width of bands in 3,100 designs, and pictures of about 30 awkward ones.
- Thousands of inlays or corners, and a print near the size limit. `simplify` took at most 1.8 times
  as long.
- Odd text, names and numbers. Saving through links, pipes and devices, to a full disk, and to a file
  that changes during the run.

### Bugs, worst first
**1. Around a whirl, a band can be twelve lines too wide.**

    page 210 148
    margin 10
    spacing 1
    gap 0.9
    pen a #000 band 20
    pen b #c33 band 20
    grain 80
    whirl 63 63 radius 25
    box 77 39 103 22

README.md allows a band to be "a line or two wider", or three where shapes overlap. These don't, so
the most is 22. Going down x = 63, from y = 66.9 to 108.5, there are 32 separate lines of pen a in a
row, which cross 38 times. It's the same at x = 64, and it shows as a black disc.

It happens at the default gap too, with no obstacle:

    pen a #000 band 20
    pen b #c33 band 20
    whirl 210 80 radius 30
    sink 70 110 radius 25

Along y = 80, from x = 215 to 260.8, there are 24 separate lines of pen a in a row, which also cross
38 times. Both cases are rare: about one random design in 150 with two equal bands was over the limit.

**2. A mosaic of inlays takes minutes on A4.** This one has 5,340 tiles, each 3 mm square:

    python3 -c "
    print('drift 0\nspacing 0.7\nmin-length 1\npen a #000\npen b #c33')
    for x in range(15, 282, 3):
        for y in range(15, 195, 3):
            print(f'inlay box {x} {y} {x + 3} {y + 3} drift {90 * ((x + y) % 2)}')
    " | tmp/main -o tiles.svg

README.md says that thousands of inlays make an A4 print take "about ten seconds". It took 110 s on
a quiet machine, and 66 s with one pen. Without the tiles, the page has more ink and takes 0.5 s.

**3. The reported ink is too low, and `simplify` makes it go up.** It should be the length of the
pen's lines as they're saved (README.md), and leaving points out can't make a line longer.

| Design | In the SVG | Reported | Reported with `simplify 0.01` |
|-|-|-|-|
| `drift 45` | 34.24 m | 34.17 m | 34.24 m |
| designs/plank.comb, the pen honey | 20.45 m | 20.42 m | 20.45 m |
| `spacing 0.3`, `whirl 148 105 radius 40` | 160.16 m | 159.06 m | 160.12 m |
| `page 50 50`, `margin 5`, `spacing 0.05`, `drift 45` | 32.32 m | 30.03 m | 32.32 m |

**4. `--out` refuses some devices.** README.md says that "devices and pipes are simply written to".
With any good design, `-o /dev/zero` says "access is denied" and exits with 3, though `> /dev/zero`
works. `-o /dev/full` says the same. /dev/null, a terminal and a pipe work. I had no plotter's port
to try, which is where it would matter.

### For the owner to decide
- **Should a large obstacle flatten a whirl that's well clear of it?** `drift 0` with
  `whirl 148 100 radius 30` has 8 rings. With `box 0 160 297 210`, 60 mm from its eye, it has 3.
  `box -500 160 800 500` hides just the same paper, but leaves none: the whirl becomes a patch of
  level lines, with a crease around it. A hill, `circle 148 650 radius 500`, leaves one.
- **Should each turn of a spiral count toward its band?** With two pens of `band 3` and
  `whirl 148 105 radius 30 pull 0.01`, one pen crosses y = 105 35 times in a row, from x = 99.6 to
  139.6. Those are only four lines, so the rule is kept, but the band is 40 mm wide.
- **Should `--out` spare files that begin with `<` but aren't SVGs?** It replaced an HTML page without
  a word, as README.md's rule allows. It also replaced a design that was put there while the SVG was
  being written out, as NOTES.md says. One that was put there during tracing was safe.
- **Should paper that's left bare get a warning?** `inlay box 70 44 140 104 drift 90` alone leaves
  the whole ground bare, since nothing flows there. `drift 0` with `grain 5 strength 2` draws 13 m,
  where the drift alone draws 34 m. Neither says anything.
- **Should ink that reaches into the margin get a warning?** With `margin 0`, `drift 30` and a pen of
  `width 0.7`, lines touch the paper's edge, so 0.35 mm of ink is off the page.

A simplified line that misses its dye does no harm that I could see. The worst missed by 0.1 mm.
