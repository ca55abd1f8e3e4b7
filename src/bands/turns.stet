// Ranks the lines of a finished print by how they lie, so that the pens take turns across them. A
// line's rank is its number in a count across the flow, and the palette says whose turn that is.
//
// The rest of the program only uses `ranks`, which puts this folder's files together:
// - neighbours.stet puts stations along each line, and finds what lies beside each of them.
// - across.stet uses that to put the lines in order across the flow, in laps.
// - This file counts the lines off in that order.
// - runs.stet walks from neighbour to neighbour, to tell whether a rank would make a band too wide.
import ../geometry { Point }
import ../palette { Palette }
import ../sheet { Line }
import ./across { Borders, Lap }
import ./neighbours { Neighbours }
import ./runs { Runs }
import ./side { Side }

// How many lines too wide a band may get before another pen breaks it up.
const slack = 1

// A line that comes between two bands that have both used their slack has to widen one of them by
// a line more. That's the most that README.md allows.
const max_excess = slack + 1

data Ranked { rank: Int, pen: Size }

type Ranking { palette: read Palette, runs: Runs, lines: List<Ranked?> }

pub fn ranks(
  lines: [Line],
  palette: Palette,
  spacing: Int,
  has_seam_between: fn(Point, Point) -> Bool,
) -> List<Int> {
  neighbours = Neighbours(lines, spacing, has_seam_between)
  borders = Borders(lines.size, line => neighbours.of(line))
  runs = Runs(neighbours, lines, spacing)
  var ranking = Ranking { palette, runs, lines: List.filled(lines.size, none) }
  for lap in borders.laps() { ranking.count_on(lap, borders) }
  ranking.put_back_in_order()
  ranking.look_again()
  ranking.ranks()
}

fn Ranking.rank_of(self, line: Size) -> Int {
  @lines[line]?.rank else panic("every line is in a lap")
}

fn Ranking.ranks(self) -> List<Int> { List.filled_by(@lines.size, line => @rank_of(line)) }

// Each line is ranked beyond all that are just behind it. So a band has its full width where the
// most lines run, and narrows where they end.
//
// A lap may have more ranks to get through than it's long. It spreads them evenly, so a line that's
// halfway around is on pace if it's halfway through them.
fn Ranking.count_on(edit self, lap: Lap, borders: Borders) {
  toward = lap.toward
  first_rank = @rank_behind(lap.first_line(), toward, borders) + toward.step
  rank_count = ranks_around(lap.length, @palette)
  for line, depth in lap.depths {
    on_pace = first_rank + toward.step * (depth * rank_count / lap.length)
    wanted = advance(@rank_behind(line, toward, borders), on_pace, toward, @palette)
    @lines[line] = @best_near(line, wanted, toward).0
  }
}

// How far the count has got just behind a line. If it hasn't begun there, that's a step short of 0.
fn Ranking.rank_behind(self, line: Size, toward: Side, borders: Borders) -> Int {
  borders.behind(line, toward)
      .filter_map((other, _) => @lines[other]?.rank)
      .max_by(rank => rank * toward.step)
    else -toward.step
}

// Goes from a rank as near to `goal` as it may. It always takes at least one step, and stops at the
// end of the next turn, so that no pen is passed over.
fn advance(rank: Int, goal: Int, toward: Side, palette: Palette) -> Int {
  end_of_next_turn = next_turn(next_turn(rank, toward, palette), toward, palette) - toward.step
  steps = ((goal - rank) * toward.step).clamp(1, (end_of_next_turn - rank).abs())
  rank + toward.step * steps
}

// A lap has whole rounds of the pens, so that they're still in order where its ends meet. One
// that's too short to give them two lines each is left as it is.
fn ranks_around(length: Int, palette: Palette) -> Int {
  if length < 2 * palette.pens.count(pen => pen.band > 0) { return length }

  length.round_up(palette.pens.sum(pen => Int(pen.band)))
}

// The nearest rank, going toward that side, that's in another turn.
fn next_turn(rank: Int, toward: Side, palette: Palette) -> Int {
  turn = palette.turn_at(rank)
  match toward {
    :left => turn.first - 1
    :right => turn.first + turn.band
  }
}

// Where a narrow band's lines end, the bands on both sides of it join, and may be too wide. So the
// lines are taken off and put back, earliest first. Those are the longest, and leave it to short
// ones to give way.
fn Ranking.put_back_in_order(edit self) {
  counted = @ranks()
  @lines = List.filled(counted.size, none)
  for line, rank in counted { @lines[line] = @best_near(line, rank, :right).0 }
}

// A line that came between two full bands had to widen one. Another in that band can often move,
// but it only does so to a band that's then narrow enough.
fn Ranking.look_again(edit self) {
  for line in reverse 0..@lines.size {
    (ranked, excess) = @best_near(line, @rank_of(line), :right)
    if excess <= max_excess { @lines[line] = ranked }
  }
}

// Returns a rank for the line, and how many lines too wide its band would be. If the rank that's
// wanted would make a band too wide, the line may go to the next pen or the previous one.
fn Ranking.best_near(self, line: Size, wanted: Int, toward: Side) -> (Ranked, Int) {
  ahead = next_turn(wanted, toward, @palette)
  behind = next_turn(wanted, toward.opposite(), @palette)
  var best = wanted, least = Int.max_value()
  for rank in [wanted, ahead, behind] {
    turn = @palette.turn_at(rank)
    excess = @runs.excess(line, turn.band, other => @lines[other]?.pen == turn.pen)
    if excess < least {
      best = rank
      least = excess
    }

    if excess <= slack { break }
  }

  (Ranked { rank: best, pen: @palette.turn_at(best).pen }, least)
}
