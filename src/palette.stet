// Decides which pen draws each line.
import ./geometry { Length, Point, is_clear_of_edge, square }
import ./part { Part }
import ./proofs/spots { edge_comes_nearer }
import ./sheet { Line }

pub type Color = Text where is_color(it)

pub fn is_color(text: Str) -> Bool {
  digits = text.strip_prefix("#") else return false
  digits.size is 3 | 6 and digits.bytes.all(digit => digit.to_digit(16) is not none)
}

pub const default_pen_width = 300
pub const max_band = 1_000_000  // That's more lines than fit across the largest page.

pub type Band = Int where 0 <= it <= max_band

// Pens take turns across the flow, and each draws a band of `band` neighbouring lines.
pub data Pen { name: Text, color: Color, width: Length = default_pen_width, band: Band = 1 }

// Like dye in a stream, this gives its pen to every line that passes through a circle.
pub data Dye { center: Point, radius: Length, pen: Size }

// An inlay's own pen, which draws all the lines of that part.
pub data InlayPen { part: Part, pen: Size }

pub data Palette { pens: List<Pen>, dyes: List<Dye> = [], inlay_pens: List<InlayPen> = [] }
  where pens.any(pen => pen.band > 0)
    and dyes.all(dye => dye.pen < pens.size)
    and inlay_pens.all(own => own.pen < pens.size)

pub fn Palette.plain() -> Palette { Palette { pens: [Pen { name: "black", color: "#000" }] } }

// Whether any of the line's ink is in the circle or on its edge.
spec fn Dye.touches(self, line: Line) -> Bool {
  any i in 1..line.points.size {
    edge_comes_nearer(@center, line.points[i - 1], line.points[i], square(@radius) + 1)
  }
}

fn Dye.stains(self, line: Line) -> Bool {
  claim result == @touches(line)

  limit_squared = @radius * @radius + 1
  for i in 1..line.points.size {
    proof spots.edge_test_is_exact(@center, line.points[i - 1], line.points[i], limit_squared)
    if not is_clear_of_edge(@center, line.points[i - 1], line.points[i], limit_squared) {
      return true
    }
  }

  false
}

pub fn Palette.has_turns(self) -> Bool { @pens.count(pen => pen.band > 0) > 1 }

// A pen's turn covers `band` ranks, from `first` on.
pub data Turn { pen: Size, first: Int, band: Band }

// How many lines are drawn in a round by the pens that come before this one.
spec fn Palette.lines_before(self, pen: Int) -> Int {
  require 0 <= pen <= @pens.size

  @pens[..pen].sum(earlier => Int(earlier.band))
}

// Rank 0 starts a round, in which each pen has its band, in the design's order.
spec fn Palette.is_turn_of(self, pen: Int, rank: Int) -> Bool {
  round = @lines_before(@pens.size)
  0 <= pen < @pens.size
    and round > 0
    and @lines_before(pen) <= rank.floor_mod(round) < @lines_before(pen) + @pens[pen].band
}

pub fn Palette.turn_at(self, rank: Int) -> Turn {
  claim result.pen < @pens.size and @is_turn_of(result.pen, rank)
  claim result.band == @pens[result.pen].band and result.first <= rank < result.first + result.band
  claim rank - result.first == rank.floor_mod(@lines_before(@pens.size)) - @lines_before(result.pen)

  var into = rank.floor_mod(@pens.sum(pen => Int(pen.band)))
  for index, pen in @pens {
    if into < pen.band {
      return Turn { pen: index, first: rank - into, band: pen.band }
    }

    into -= pen.band
  }

  panic("a remainder is less than the sum of the bands")
}

pub fn Palette.pen_for(self, line: Line) -> Size {
  claim result < @pens.size

  // The last dye that touches a line decides, and if there's none, its inlay's pen or else its
  // rank.
  claim every i, dye in @dyes {
    if dye.touches(line) and every j in i + 1..@dyes.size { not @dyes[j].touches(line) } {
      result == dye.pen
    }
  }

  claim if every dye in @dyes { not dye.touches(line) } {
    if any own in @inlay_pens { own.part == line.part } {
      @inlay_pens.has(InlayPen { part: line.part, pen: result })
    } else {
      @is_turn_of(result, line.rank)
    }
  }

  // A pen that takes no turn only draws its own dyes and inlays.
  claim if @pens[result].band == 0 {
    @inlay_pens.has(InlayPen { part: line.part, pen: result })
      or any dye in @dyes { dye.pen == result and dye.touches(line) }
  }

  if @dyes.last_where(dye => dye.stains(line)) is some(dye) { return dye.pen }
  if @inlay_pens.first_where(own => own.part == line.part) is some(own) { return own.pen }

  @turn_at(line.rank).pen
}

// For each pen, the indexes of the lines that it draws.
pub fn Palette.share_out(self, lines: [Line]) -> List<List<Size>> {
  claim result.size == @pens.size
  claim every pen in 0..@pens.size {
    every line: Size {
      result[pen].count_of(line)
        == if line < lines.size and @pen_for(lines[line]) == pen { 1 } else { 0 }
    }
  }

  var shares = List.filled(@pens.size, List<Size>())
  for index, next in lines { shares[@pen_for(next)].push(index) }

  shares
}
