// Reads a design file. README.md describes the format.
import vectors { vec2 }
import ./design { Design, Inlay, Spacing, min_spacing }
import ./eddy { Eddy }
import ./geometry { Length, Point, Vector, max_length }
import ./grain { Grain }
import ./palette { Dye, InlayPen, Palette, Pen, default_pen_width, is_color, max_band }
import ./shape { Shape }
import ./sheet { PositiveLength }
import ./statement { Mistake, Options, Statement, Value }

const max_strength = 1000.0
const max_squares = 5_000_000  // Of the spacing, inside the margin.

// `is_single` says that a design may only have one such line.
table Keyword | word: Str    | is_single: Bool {
  page        | "page"       | true
  margin      | "margin"     | true
  spacing     | "spacing"    | true
  gap         | "gap"        | true
  min_length  | "min-length" | true
  seed        | "seed"       | true
  drift       | "drift"      | true
  grain       | "grain"      | false
  whirl       | "whirl"      | false
  source      | "source"     | false
  sink        | "sink"       | false
  circle      | "circle"     | false
  bar         | "bar"        | false
  box         | "box"        | false
  polygon     | "polygon"    | false
  pen         | "pen"        | false
  dye         | "dye"        | false
  inlay       | "inlay"      | false
  ground      | "ground"     | true
  simplify    | "simplify"   | true
}

// What's been read so far. The optional settings have defaults that depend on each other.
type Draft {
  seen: List<Keyword> = [],
  width: PositiveLength = 297_000,
  height: PositiveLength = 210_000,
  margin: Length = 15_000,
  spacing: Spacing? = none,
  gap: PositiveLength? = none,
  min_length: Length? = none,
  seed: Int = 1,
  heading: Vector = vec2(0.0, 0.0),  // Of the drift.
  drift_strength: F64 = 1.0,
  grains: List<Grain> = [],
  eddies: List<Eddy> = [],
  obstacles: List<Shape> = [],
  inlays: List<Inlay> = [],
  is_ground_bare: Bool = false,
  pens: List<Pen> = [],
  dyes: List<Dye> = [],
  inlay_pens: List<InlayPen> = [],
  tolerance: Length? = none,
}

pub fn parse(text: Str) -> Design {
  // `lines` doesn't know that a lone CR ends a line too.
  with_line_feeds = text.replace("\r\n", "\n").replace("\r", "\n")
  var draft = Draft {}
  for index, line in with_line_feeds.trim_prefix("\u{feff}").lines() {
    var statement = Statement(line)
    if statement.is_finished() { continue }
    draft.read(edit statement, index + 1) catch mistake { fail on_line(index + 1, mistake.message) }
  }

  draft.finish()
}

fn on_line(line_number: Int, message: Str) -> Mistake {
  Mistake { message: "line {line_number}: {message}" }
}

fn Draft.read(edit self, edit statement: Statement, line_number: Int) {
  word = statement.value("the first word")
  keyword = Keyword.all.first_where(keyword => keyword.word == word.text)
    else fail word.should_be("one of {Keyword.all.map(keyword => keyword.word).join(", ")}")
  if keyword.is_single and @seen.has(keyword) {
    fail Mistake { message: "{keyword.word} is given twice" }
  }

  @seen.push_unique(keyword)

  match keyword {
    :page => {
      @width = statement.value("the width").length(at_least: 1)
      @height = statement.value("the height").length(at_least: 1)
    }
    :margin => @margin = statement.value("the margin").length()
    :spacing => @spacing = statement.value("the spacing").length(at_least: min_spacing)
    :gap => @gap = statement.value("the gap").length(at_least: min_spacing / 2)
    :min_length => @min_length = statement.value("the length").length()
    :seed => @seed = statement.value("the seed").whole_number()
    :drift => {
      @heading = heading(statement.value("the angle"))
      @drift_strength = strength(statement.options(["strength"]))
    }
    :grain => @grains.push(read_grain(edit statement))
    :whirl => @eddies.push(read_whirl(edit statement))
    :source => @eddies.push(read_source(edit statement, 1.0))
    :sink => @eddies.push(read_source(edit statement, -1.0))
    :circle | :bar | :box | :polygon => @obstacles.push(read_shape(word, edit statement, []).0)
    :pen => @pens.push(read_pen(edit statement, @pens))
    :dye => @dyes.push(read_dye(edit statement, @pens))
    :inlay => @read_inlay(edit statement, line_number)
    :ground => {
      finish = statement.value("the ground")
      if finish.text != "bare" { fail finish.should_be("bare") }
      @is_ground_bare = true
    }
    :simplify => @tolerance = tolerance(statement.value("the tolerance"))
  }

  _ = statement.options([])
}

fn strength(options: Options, unless_given: F64 = 1.0) -> F64 {
  options.get("strength")?.number(-max_strength, max_strength) else unless_given
}

fn heading(degrees: Value) -> Vector {
  angle = degrees.number(-360.0, 360.0).to_radians()
  vec2(angle.cos(), angle.sin())
}

// It's rounded down, since no line may stray further than the design says.
fn tolerance(value: Value) -> Length {
  millimetres = value.number(0.001, 1.0)
  nearest = value.length()
  if F64(nearest) / 1000.0 > millimetres { nearest - 1 } else { nearest }
}

fn read_grain(edit statement: Statement) -> Grain {
  size = statement.value("the size").length(at_least: 1)
  Grain { size, strength: strength(statement.options(["strength"]), unless_given: 0.25) }
}

fn read_whirl(edit statement: Statement) -> Eddy {
  center = statement.point()
  options = statement.options(["radius", "strength", "pull"])
  spin = strength(options)
  pull = options.get("pull")?.number(-max_strength, max_strength) else 0.0
  Eddy {
    center,
    radius: options.required("radius").length(at_least: 1),
    spin,
    outflow: -pull * spin.abs(),
  }
}

fn read_source(edit statement: Statement, sign: F64) -> Eddy {
  center = statement.point()
  options = statement.options(["radius", "strength"])
  Eddy {
    center,
    radius: options.required("radius").length(at_least: 1),
    outflow: sign * strength(options),
  }
}

// Reads the rest of the line, which may have the options in `others` as well as the shape's own.
fn read_shape(kind: Value, edit statement: Statement, others: [Str]) -> (Shape, Options) {
  corners: List<Point> = match kind.text {
    "circle" => [statement.point()]
    "bar" => [statement.point(), statement.point()]
    "box" => read_box(edit statement)
    "polygon" => read_polygon(edit statement)
    else => fail kind.should_be("circle, bar, box or polygon")
  }

  is_rounded = kind.text is "circle" | "bar"
  options = statement.options([if is_rounded { "radius" } else { "rim" }] + others)
  rim = if is_rounded {
    options.required("radius").length()
  } else {
    options.get("rim")?.length() else 0
  }

  (Shape(corners, rim), options)
}

fn read_box(edit statement: Statement) -> List<Point> {
  first = statement.point()
  opposite = statement.point()
  [first, Point { ..first, x: opposite.x }, opposite, Point { ..opposite, x: first.x }]
}

fn read_polygon(edit statement: Statement) -> List<Point> {
  corners = statement.points()
  if corners.size < 3 {
    fail Mistake { message: "a polygon needs at least three corners" }
  }

  corners
}

// Its drift has a strength of 1, until the design's is known.
fn Draft.read_inlay(edit self, edit statement: Statement, line_number: Int) {
  (shape, options) =
    read_shape(statement.value("the shape"), edit statement, ["spacing", "drift", "pen"])
  index = @inlays.size
  @inlays.push(Inlay {
    shape,
    line_number,
    spacing: options.get("spacing")?.length(at_least: min_spacing),
    drift: options.get("drift").map(heading),
  })

  if options.get("pen") is some(name) {
    @inlay_pens.push(InlayPen { part: :inlay(index), pen: find_pen(name, @pens) })
  }
}

fn read_pen(edit statement: Statement, earlier: [Pen]) -> Pen {
  name = statement.value("the pen's name")
  if earlier.any(pen => pen.name == name.text) { fail name.should_be("a new one") }
  if name.text.char_list().any(char => char.is_unsafe_to_print()) {
    fail name.should_be("printable")
  }

  color = statement.value("the color")
  if not is_color(color.text) { fail color.should_be("like #1b3a5c") }

  options = statement.options(["width", "band"])
  Pen {
    name: name.text,
    color: color.text,
    width: options.get("width")?.length(at_least: 1) else default_pen_width,
    band: options.get("band")?.whole_number(at_most: max_band) else 1,
  }
}

fn read_dye(edit statement: Statement, pens: [Pen]) -> Dye {
  center = statement.point()
  options = statement.options(["radius", "pen"])
  pen = find_pen(options.required("pen"), pens)
  Dye { center, radius: options.required("radius").length(), pen }
}

fn find_pen(name: Value, pens: [Pen]) -> Size {
  pens.find_where(pen => pen.name == name.text) else fail name.should_be("one that's named above")
}

fn Draft.palette(self) -> Palette {
  if @pens.is_empty() { return Palette.plain() }
  if @pens.all(pen => pen.band == 0) {
    fail Mistake { message: "some pen needs a band of 1 or more" }
  }

  Palette { pens: @pens, dyes: @dyes, inlay_pens: @inlay_pens }
}

fn Draft.finish(self) -> Design {
  claim if succeeds { result.is_within_size_limit() }

  spacing: Spacing = @spacing else (@gap.map(gap => min(2 * gap, max_length)) else 1400)
  gap = @gap else (spacing / 2)
  if gap > spacing {
    fail Mistake { message: "the gap can't be more than the spacing" }
  }

  var finest = spacing
  for done, inlay in @inlays {
    invariant finest <= spacing
      and every earlier in @inlays[..done] { finest <= (earlier.spacing else spacing) }

    own = inlay.spacing else continue
    if own < gap {
      fail on_line(inlay.line_number, "the inlay's spacing is less than the gap")
    }

    finest = min(finest, own)
  }

  if 2 * @margin >= min(@width, @height) {
    fail Mistake { message: "the margin covers the whole page" }
  }

  area = (@width - 2 * @margin) * (@height - 2 * @margin)
  if area > i128(finest) * finest * max_squares {
    fail Mistake {
      message: "the print is too large for its spacing: use a wider spacing or a smaller page",
    }
  }

  Design {
    width: @width,
    height: @height,
    margin: @margin,
    spacing,
    gap,
    min_length: @min_length else min(4 * spacing, max_length),
    seed: @seed,
    drift: @heading * @drift_strength,
    grains: @grains,
    eddies: @eddies,
    obstacles: @obstacles,
    inlays: @inlays.map(inlay => Inlay {
      ..inlay,
      drift: inlay.drift.map(drift => drift * @drift_strength),
    }),
    is_ground_bare: @is_ground_bare,
    palette: @palette(),
    tolerance: @tolerance,
  }
}
