fn at(x: Int, y: Int) -> Point { Point { x: x * 1000, y: y * 1000 } }

fn mistake_in(text: Str) -> Text {
  _ = parse(text) catch mistake { return mistake.message }
  "none"
}

test "every kind of line is read" {
  design = parse("""
    # A comment, and then a blank line.

    page 100 80.5
    margin 5
    spacing 2
    gap 1.5  # Another comment.
    min-length 0
    seed 7
    drift 0 strength 2
    grain 50
    whirl 10 20 radius 30 strength -2 pull 0.25
    source 1 2 radius 3
    sink -1 -2 strength 4 radius 3
    circle 5 6 radius 7
    bar 1 2 3 4 radius 1
    box 1 2 3 4
    polygon 0 0 9 0 0 9 rim 2
    """)
  expect design == Design {
    width: 100_000,
    height: 80_500,
    margin: 5000,
    spacing: 2000,
    gap: 1500,
    min_length: 0,
    seed: 7,
    drift: vec2(2.0, 0.0),
    grains: [Grain { size: 50_000, strength: 0.25 }],
    eddies: [
      Eddy { center: at(10, 20), radius: 30_000, spin: -2.0, outflow: -0.5 },
      Eddy { center: at(1, 2), radius: 3000, outflow: 1.0 },
      Eddy { center: at(-1, -2), radius: 3000, outflow: -4.0 },
    ],
    obstacles: [
      Shape([at(5, 6)], rim: 7000),
      Shape([at(1, 2), at(3, 4)], rim: 1000),
      Shape([at(1, 2), at(3, 2), at(3, 4), at(1, 4)]),
      Shape([at(0, 0), at(9, 0), at(0, 9)], rim: 2000),
    ],
  }
}

test "pens and dyes are read" {
  expect parse(
    "pen navy #123\npen rust #a0522d band 0 width 0.5\ndye 1 2 radius 3 pen rust"
  ).palette
    == Palette {
      pens: [
        Pen { name: "navy", color: "#123" },
        Pen { name: "rust", color: "#a0522d", width: 500, band: 0 },
      ],
      dyes: [Dye { center: at(1, 2), radius: 3000, pen: 1 }],
    }

  expect mistake_in("pen a red") == "line 1: the color should be like #1b3a5c, but is 'red'"
  expect mistake_in("pen a #000\npen a #111")
    == "line 2: the pen's name should be a new one, but is 'a'"
  expect mistake_in("pen a #000 band -1") == "line 1: band should be from 0 to 1000000, but is '-1'"
  expect mistake_in("pen a #000 band 0") == "some pen needs a band of 1 or more"
  expect mistake_in("dye 1 2 radius 3 pen a")
    == "line 1: pen should be one that's named above, but is 'a'"
}

test "an inlay's shape is written as an obstacle is" {
  shape =
    each("circle 5 6 radius 7", "bar 1 2 3 4 radius 1", "box 1 2 3 4", "polygon 0 0 9 0 0 9 rim 2")
  design = parse("inlay {shape}")
  expect design.inlays.map(inlay => inlay.shape) == parse(shape).obstacles
  expect design.obstacles.is_empty()
}

test "a mistake in an inlay's shape is reported" {
  expect mistake_in("inlay") == "line 1: the shape is missing"
  expect mistake_in("inlay whirl 1 2 radius 3")
    == "line 1: the shape should be circle, bar, box or polygon, but is 'whirl'"
  expect mistake_in("inlay circle 1 2") == "line 1: radius is missing"
  expect mistake_in("inlay polygon 0 0 1 1") == "line 1: a polygon needs at least three corners"
}

test "the ground can only be made bare, and only once" {
  expect parse("ground bare").is_ground_bare and not parse("").is_ground_bare
  expect mistake_in("ground") == "line 1: the ground is missing"
  expect mistake_in("ground red") == "line 1: the ground should be bare, but is 'red'"
  expect mistake_in("ground bare\nground bare") == "line 2: ground is given twice"
}

fn texture_of(text: Str) -> (Int, Int, Int) {
  design = parse(text)
  (design.spacing, design.gap, design.min_length)
}

test "the spacing, the gap and the minimum length default to suit each other" {
  expect texture_of("") == (1400, 700, 5600)
  expect texture_of("gap 1") == (2000, 1000, 8000)
  expect texture_of("\u{feff}spacing 3\r\n") == (3000, 1500, 12_000)
  expect texture_of("page 100 100\ngap 0.025") == (50, 25, 200)
  expect texture_of("gap 10000") == (max_length, max_length, max_length)
}

test "a mistake is reported with its line" {
  expect mistake_in("\nswirl 1 2")
    .starts_with("line 2: the first word should be one of page, margin, ")
  expect mistake_in("gap 1\ngap 2") == "line 2: gap is given twice"
  expect mistake_in("gap 0") == "line 1: the gap should be from 0.025 to 10000, but is '0'"
  expect mistake_in("page 100 100 100") == "line 1: expected the end of the line, but found '100'"
  expect mistake_in("whirl 1 2") == "line 1: radius is missing"
  expect mistake_in("polygon 0 0 1 1") == "line 1: a polygon needs at least three corners"
  expect mistake_in("gap 2\nspacing 1") == "the gap can't be more than the spacing"
  expect mistake_in("page 100 30") == "the margin covers the whole page"
}

table Word | text: Str {
  zero     | "0"
  tiny     | "0.0001"
  one      | "1"
  negative | "-3"
  largest  | "10000"
  huge     | "1e308"
  radius   | "radius"
  strength | "strength"
  rim      | "rim"
  color    | "#000"
  band     | "band"
  pen      | "pen"
  accent   | "é"
  circle   | "circle"
  polygon  | "polygon"
  bare     | "bare"
}

test "no jumble of words makes the parser panic" (lines: List<(Keyword, List<Word>)>) {
  texts = lines.map(((keyword, words)) => "{keyword.word} {words.map(word => word.text).join(" ")}")
  _ = mistake_in(texts.join("\n"))
}

// Saving a print relies on this to tell a design from an SVG.
test "no design begins with <" (middle: Text, keyword: Keyword) {
  expect mistake_in("<" + each("", " ", "#", " # ", keyword.word, middle) + "\ndrift 0")
    .starts_with("line 1: the first word should be one of ")
}

const too_large = "the print is too large for its spacing: use a wider spacing or a smaller page"

// These are in micrometres.
type HalfSpacing = Int where 25 <= it <= 800
type Margin = Int where 0 <= it <= 500_000

fn millimetres(micrometres: Int) -> Text { (F64(micrometres) / 1000.0).to_fixed(3) }

test "a page may be 5,000,000 squares of its spacing, and not a micrometre more" (
  half: HalfSpacing,
  margin: Margin,
) {
  spacing = 2 * half
  texture = each(
    "spacing {millimetres(spacing)}",
    "gap {millimetres(half)}",
    "spacing {millimetres(spacing)}\ngap {millimetres(spacing)}",
    "spacing {millimetres(spacing)}\ngap 0.025",
  )

  (columns, rows) = each((5000, 1000), (2000, 2500))
  (wider, taller) = each((0, 0), (1, 0), (0, 1))
  width = millimetres(columns * spacing + 2 * margin + wider)
  height = millimetres(rows * spacing + 2 * margin + taller)
  expect mistake_in("page {width} {height}\nmargin {millimetres(margin)}\n{texture}")
    == if wider + taller == 0 { "none" } else { too_large }
}

test "the size limit at the ends of the ranges, and with the defaults" {
  expect mistake_in("spacing 0.05") == too_large
  expect mistake_in("page 10000 10000") == too_large
  expect mistake_in("page 10000 10000\nmargin 0\nspacing 0.05") == too_large
  expect mistake_in("page 10000 10000\nmargin 0\nspacing 10000") == "none"
  expect mistake_in("page 1189 841\nmargin 0\nspacing 0.5") == "none"
}

test "a comment that a lone carriage return ends doesn't swallow a shape" {
  expect parse("# note\rcircle 30 20 radius 5").obstacles == [Shape([at(30, 20)], rim: 5000)]
}

table Ending | text: Str {
  lf         | "\n"
  crlf       | "\r\n"
  cr         | "\r"
}

table Row   | text: Str                      | has_shape: Bool {
  blank     | " "                            | false
  comment   | "# note"                       | false
  shape     | "circle 30 20 radius 5"        | true
  commented | "circle 30 20 radius 5 # note" | true
}

test "however its lines end, each is read and is counted once" (rows: List<(Row, Ending)>) {
  text = rows.map(((row, ending)) => "{row.text}{ending.text}").join("")
  expect parse(text).obstacles.size == rows.count(((row, _)) => row.has_shape)
  expect mistake_in(text + "drift") == "line {rows.size + 1}: the angle is missing"
}

test "empty lines are counted, and only CR and then LF count as one" {
  expect mistake_in(each("\r\r", "\n\r", "\r\r\n", "\r\n\r", "\r\n\n", "\r\n\r\n") + "drift")
    == "line 3: the angle is missing"
}

test "an inlay's spacing has the design's limits, and is at least the gap, wherever that's set" {
  expect parse("inlay circle 1 2 spacing 0.7 radius 3").inlays[0].spacing == 700
  expect mistake_in("inlay box 1 2 3 4 spacing 0.049")
    == "line 1: spacing should be from 0.05 to 10000, but is '0.049'"

  expect mistake_in(
    "drift 0\ninlay circle 100 100 radius 30 spacing 0.799\n{each("spacing 1.6", "gap 0.8")}\n"
  ) == "line 2: the inlay's spacing is less than the gap"
}

test "an inlay's spacing changes none of the design's defaults" {
  expect texture_of("inlay box 1 2 3 4 spacing {each(1, 9)}") == (1400, 700, 5600)
}

test "the size limit takes the finest spacing over the whole page" {
  inlay = "margin 10\nspacing 2\ngap 0.05\ndrift 0\ninlay circle 60 60 radius 5 spacing 0.1\n"
  others = each("", "inlay box 0 0 600 200 spacing 3")
  expect mistake_in("page 520 120\n{inlay}{others}") == "none"
  expect mistake_in("page 520.001 120\n{inlay}{others}") == too_large
  expect mistake_in("spacing 0.05\nground bare\ninlay box 1 2 3 4 spacing 2") == too_large
}

test "an inlay's drift has the strength of the design's, or else 1" {
  inlay = "inlay box 1 2 3 4 drift 0\n"
  expect parse(inlay).inlays[0].drift == vec2(1.0, 0.0)
  expect parse("drift 90 strength 3\n{inlay}").inlays[0].drift == vec2(3.0, 0.0)
  expect parse("{inlay}drift 90 strength -2").inlays[0].drift == vec2(-2.0, 0.0)
  expect parse("{inlay}drift 90 strength 0").inlays[0].drift == vec2(0.0, 0.0)
  expect parse("drift 90\ninlay box 1 2 3 4").inlays[0].drift is none
  expect mistake_in("inlay box 1 2 3 4 drift 361")
    == "line 1: drift should be from -360 to 360, but is '361'"
}

test "an inlay's pen is one that's named above" {
  pens = "pen a #000\npen b #f00 band 0\n"
  expect parse("{pens}inlay box 1 2 3 4\ninlay polygon 0 0 9 0 0 9 pen b rim 1").palette.inlay_pens
    == [InlayPen { part: :inlay(1), pen: 1 }]
  expect mistake_in("inlay box 1 2 3 4 pen a\n{pens}")
    == "line 1: pen should be one that's named above, but is 'a'"
  expect mistake_in("inlay box 1 2 3 4 strength 2")
    == "line 1: expected rim or spacing or drift or pen, but found 'strength'"
}

test "a tolerance is from 0.001 to 1, and is only given once" {
  expect parse("").tolerance is none
  wrong = each("0", "0.0009", "1.0001", "1.001", "-0.5", "1e308")
  expect mistake_in("drift 0\nsimplify {wrong}\n")
    == "line 2: the tolerance should be from 0.001 to 1, but is '{wrong}'"
  expect mistake_in("simplify") == "line 1: the tolerance is missing"
  expect mistake_in("simplify fine") == "line 1: the tolerance should be a number, but is 'fine'"
  expect mistake_in("simplify 1 1") == "line 1: expected the end of the line, but found '1'"
  expect mistake_in("simplify 0.01\ndrift 0\nsimplify 0.01\n") == "line 3: simplify is given twice"
}

test "a tolerance is read exactly, and is never rounded up" {
  for micrometres in 1..=1000 {
    expect parse("simplify {millimetres(micrometres)}").tolerance == micrometres
    if micrometres < 1000 {
      expect parse("simplify {millimetres(micrometres)}9").tolerance == micrometres
    }
  }
}
