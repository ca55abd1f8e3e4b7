// Ranks the lines of a finished print by how they lie, so that the pens take turns across them.
import ./geometry { Point }
import ./neighbours { Neighbours }
import ./palette { Palette }
import ./sheet { Line }

// How many lines too wide a band may get before another pen breaks it up.
const slack = 1

data Ranked { rank: Int, pen: Size }

type Ranking { neighbours: Neighbours, lines: List<Ranked?> }

// Each line is ranked after a neighbour, where it has one. The earliest go first, since they're the
// longest and set the pattern.
pub fn ranks(
  lines: [Line],
  palette: Palette,
  spacing: Int,
  has_seam_between: fn(Point, Point) -> Bool,
) -> List<Int> {
  var ranking = Ranking {
    neighbours: Neighbours(lines, spacing, has_seam_between),
    lines: List.filled(lines.size, none),
  }

  var is_reached = List.filled(lines.size, false), queue = Heap<Size>()
  for first in 0..lines.size {
    if is_reached[first] { continue }
    is_reached[first] = true
    queue.push(first, is_earlier)
    while queue.pop(is_earlier) is some(line) {
      ranking.lines[line] = ranking.best_near(line, ranking.count_on(line), palette).0
      for contact in ranking.neighbours.of(line) {
        if not replace(edit is_reached[contact.line], true) { queue.push(contact.line, is_earlier) }
      }
    }
  }

  // A line that came between two full bands had to widen one. Another in that band can often move.
  for line in reverse 0..lines.size {
    (ranked, excess) = ranking.best_near(line, ranking.rank_of(line), palette)
    if excess <= slack + 1 { ranking.lines[line] = ranked }
  }

  List.filled_by(lines.size, line => ranking.rank_of(line))
}

fn Ranking.rank_of(self, line: Size) -> Int {
  @lines[line]?.rank else panic("every line is reached")
}

fn is_earlier(line: Size, other: Size) -> Bool { line < other }

// The rank that follows from the line's neighbours, along most of its length.
fn Ranking.count_on(self, line: Size) -> Int {
  var votes = Map<Int, Int>()
  for contact in @neighbours.of(line) {
    if @lines[contact.line] is some(other) { votes.increment(other.rank - contact.side) }
  }

  votes.entry_list().max_by(vote => vote.value)?.key else 0
}

// Returns a rank for the line, and its excess. Where the flow spreads, the rank that's wanted would
// widen a band without end, so the line may go to the next pen or the previous one.
fn Ranking.best_near(self, line: Size, wanted: Int, palette: Palette) -> (Ranked, Int) {
  turn = palette.turn_at(wanted)
  var best = wanted, least = Int.max_value()
  for rank in [wanted, turn.first + turn.band, turn.first - 1] {
    excess = @excess(line, palette.turn_at(rank))
    if excess < least {
      best = rank
      least = excess
    }

    if excess <= slack { break }
  }

  (Ranked { rank: best, pen: palette.turn_at(best).pen }, least)
}

// How many lines too wide the band would be at its widest, if the line were in this turn.
fn Ranking.excess(self, line: Size, turn: palette.Turn) -> Int {
  limit = min(2 * turn.band + slack, @lines.size)
  @neighbours.widest_run(line, limit, other => @lines[other]?.pen == turn.pen) - turn.band
}
