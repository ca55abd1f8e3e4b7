// Ranks the lines of a finished print by how they lie, so that the pens take turns across them.
import ./neighbours { Neighbours }
import ./palette { Palette }
import ./sheet { Line }

// How many lines too wide a band may get before another pen breaks it up.
const slack = 1

data Ranked { rank: Int, pen: Size }

type Ranking { neighbours: Neighbours, lines: List<Ranked?> }

// Each line is ranked after a neighbour, where it has one. The earliest go first, since they're the
// longest and set the pattern.
pub fn ranks(lines: [Line], palette: Palette, spacing: Int) -> List<Int> {
  var ranking = Ranking {
    neighbours: Neighbours(lines, spacing),
    lines: List.filled(lines.size, none),
  }

  var is_reached = List.filled(lines.size, false), queue = Heap<Size>()
  for first in 0..lines.size {
    if is_reached[first] { continue }
    is_reached[first] = true
    queue.push(first, is_earlier)
    while queue.pop(is_earlier) is some(line) {
      rank = ranking.choose(line, palette)
      ranking.lines[line] = Ranked { rank, pen: palette.turn_at(rank).pen }
      for contact in ranking.neighbours.of(line) {
        if not replace(edit is_reached[contact.line], true) { queue.push(contact.line, is_earlier) }
      }
    }
  }

  ranking.lines.map(line => line?.rank else panic("every line is reached"))
}

fn is_earlier(line: Size, other: Size) -> Bool { line < other }

// Counts on from the neighbours. Where the flow spreads, that would widen a band without end, so
// the line may go to the next pen or the previous one.
fn Ranking.choose(self, line: Size, palette: Palette) -> Int {
  var votes = Map<Int, Int>()
  for contact in @neighbours.of(line) {
    if @lines[contact.line] is some(other) { votes.increment(other.rank - contact.side) }
  }

  counted = votes.entry_list().max_by(vote => vote.value)?.key else 0
  turn = palette.turn_at(counted)
  var best = counted, least = Int.max_value()
  for rank in [counted, turn.first + turn.band, turn.first - 1] {
    excess = @excess(line, palette.turn_at(rank))
    if excess <= slack { return rank }
    if excess < least {
      best = rank
      least = excess
    }
  }

  best
}

// How many lines too wide the band would be at its widest, if the line were in this turn.
fn Ranking.excess(self, line: Size, turn: palette.Turn) -> Int {
  limit = min(2 * turn.band + slack, @lines.size)
  @neighbours.widest_run(line, limit, other => @lines[other]?.pen == turn.pen) - turn.band
}
