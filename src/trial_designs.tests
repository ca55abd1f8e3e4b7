// Designs for the tests of whole prints, most of them drawn at random. measures.tests has the tools
// that measure their prints.
import ./parser
import ./plot { Plot }

pub fn print_of(design: Str) -> Plot {
  Plot(parser.parse(design) catch e { panic("{e.message}") })
}

// The design is given a pen for each band.
pub fn print_with_bands(design: Str, bands: [Int]) -> Plot {
  pens = List.filled_by(bands.size, pen => "pen p{pen} #000 band {bands[pen]}\n")
  print_of(design + pens.join(""))
}

// A4 folded in half, with two pens.
pub const card = "page 210 148\nmargin 10\npen a #000\npen b #c33\n"

// Shapes with a flat side to the left, and the x that's 10 mm in front of it.
pub table FlatSide | shape: Str                    | front: Int {
  box              | "box 70 44 140 104"           | 60
  bar              | "bar 105 44 105 104 radius 5" | 90
  triangle         | "polygon 70 44 140 74 70 104" | 60
}

// A shape is in the middle of this page, and well inside its margin.
pub const small_page = "page 120 120\nmargin 5\n"

pub type Degrees = Int where 0 <= it < 360
pub type Reach = Int where 1 <= it <= 25

pub table Rim | millimetres: Int {
  sharp       | 0
  slight      | 1
  thick       | 8
}

// A polygon's corners are on an ellipse, so it's convex.
pub type Form = circle | box | bar(Degrees) | polygon(Degrees, Degrees, Degrees, FewDegrees)
pub type FewDegrees = List<Degrees> where it.size <= 5
pub data ConvexShape { form: Form, wide: Reach, tall: Reach, rim: Rim, is_reversed: Bool }

fn place_at(angle: Degrees, wide: Int, tall: Int) -> Text {
  radians = F64(angle).to_radians()
  x = 60.0 + F64(wide) * radians.cos()
  y = 60.0 + F64(tall) * radians.sin()
  "{x.to_fixed(3)} {y.to_fixed(3)}"
}

pub fn ConvexShape.line(self) -> Text {
  rim = @rim.millimetres
  match @form {
    :circle => "circle 60 60 radius {@wide}\n"
    :box => "box {60 - @wide} {60 - @tall} {60 + @wide} {60 + @tall} rim {rim}\n"
    :bar(angle) => {
      ends = [angle, (angle + 180) % 360].map(end => place_at(end, @wide, @tall))
      "bar {ends.join(" ")} radius {rim}\n"
    }
    :polygon(first, second, third, more) => {
      var angles = (more + [first, second, third]).sorted()
      if @is_reversed { angles.reverse() }
      "polygon {angles.map(angle => place_at(angle, @wide, @tall)).join(" ")} rim {rim}\n"
    }
  }
}

pub type EddyKind = source | sink | whirl

// `place` is its x and y. Only a whirl has a pull.
pub fn EddyKind.line(
  self,
  place: Str,
  radius: Int = 20,
  pull: F64 = 0.0,
  strength: Int = 1,
) -> Text {
  options = if self is :whirl { " pull {pull}" } else { "" }
  "{@name} {place} radius {radius} strength {strength}{options}\n"
}

// An eddy that's outside the shape, at this angle from it, or else a drift at this angle.
pub data Flow { eddy: EddyKind?, angle: Degrees }

pub fn Flow.line(self) -> Text {
  @eddy.map(kind => kind.line(place_at(@angle, 50, 50))) else "drift {@angle}\n"
}

// An eddy anywhere on the page, alone or in a drift.
pub type OnPage = Int where 10 <= it <= 110
pub data PlacedEddy { kind: EddyKind, x: OnPage, y: OnPage, radius: Reach, drift: Degrees? }

pub fn PlacedEddy.lines(self) -> Text {
  drift = @drift.map(angle => "drift {angle}\n") else ""
  @kind.line("{@x} {@y}", @radius) + drift
}

// An eddy whose lines spread or gather, so that going across them leads all the way around it.
pub type Spreading = source | sink | spiral(Spiral)
pub type PullInTenths = Int where 4 <= it <= 20
pub data Spiral { pull: PullInTenths, is_inward: Bool, is_clockwise: Bool }

pub fn Spreading.line(self, place: Str) -> Text {
  match self {
    :source => EddyKind.source.line(place)
    :sink => EddyKind.sink.line(place)
    :spiral(spiral) => EddyKind.whirl.line(
      place,
      pull: F64(if spiral.is_inward { spiral.pull } else { -spiral.pull }) / 10.0,
      strength: if spiral.is_clockwise { 1 } else { -1 },
    )
  }
}

pub table Pull | amount: F64 {
  ringed       | 0.0
  slight       | 0.01
  outward      | -0.04
  spiral       | 0.1
}

pub type Quarters = Int where 1 <= it <= 4
pub type Millimetres = Int where 1 <= it <= 3
pub data Whirl { offset: Reach, radius: Reach, pull: Pull }

// A small page with a whirl on each side, for lines that come back past themselves: spirals, and
// rings with a waist.
pub data Pool {
  spacing: Millimetres,
  gap: Quarters,  // Of the spacing.
  left: Whirl,
  right: Whirl,
  has_grain: Bool,
  has_box: Bool,
  seed: u8,
}

pub fn Pool.design(self) -> Text {
  var design = "page 70 50\nmargin 1\nmin-length 0\nseed {@seed}\n"
  design.add("spacing {@spacing}\ngap {F64(@spacing * @gap) / 4.0}\n")
  design.add(EddyKind.whirl.line("{35 - @left.offset} 26", @left.radius, @left.pull.amount))
  design.add(EddyKind.whirl.line("{35 + @right.offset} 25", @right.radius, @right.pull.amount))
  if @has_grain { design.add("grain 12 strength 0.2\n") }
  if @has_box { design.add("box 30 3 40 12\n") }
  design
}
