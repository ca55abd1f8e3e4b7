// Ranks the lines of a finished print by how they lie, so that the pens take turns across them.
import ../geometry { Point }
import ../palette { Palette }
import ../sheet { Line }
import ./across { Borders, Lap }
import ./neighbours { Neighbours }
import ./runs { Runs }
import ./side { Side }

// How many lines too wide a band may get before another pen breaks it up.
const slack = 1

data Ranked { rank: Int, pen: Size }

type Ranking { runs: Runs, lines: List<Ranked?> }

pub fn ranks(
  lines: [Line],
  palette: Palette,
  spacing: Int,
  has_seam_between: fn(Point, Point) -> Bool,
) -> List<Int> {
  neighbours = Neighbours(lines, spacing, has_seam_between)
  borders = Borders(lines.size, line => neighbours.of(line))
  unranked: List<Ranked?> = List.filled(lines.size, none)
  var ranking = Ranking { runs: Runs(neighbours, lines, spacing), lines: unranked }
  for lap in borders.laps() { ranking.count_on(lap, borders, palette) }

  // Where a narrow band's lines end, the bands on both sides of it join, and may be too wide. So
  // the lines are put back, earliest first. Those are the longest, and leave it to short ones to
  // give way.
  counted = ranking.ranks()
  ranking.lines = unranked
  for line, rank in counted {
    ranking.lines[line] = ranking.best_near(line, rank, :right, palette).0
  }

  // A line that came between two full bands had to widen one. Another in that band can often move.
  for line in reverse 0..lines.size {
    (ranked, excess) = ranking.best_near(line, ranking.rank_of(line), :right, palette)
    if excess <= slack + 1 { ranking.lines[line] = ranked }
  }

  ranking.ranks()
}

fn Ranking.rank_of(self, line: Size) -> Int {
  @lines[line]?.rank else panic("every line is in a lap")
}

fn Ranking.ranks(self) -> List<Int> { List.filled_by(@lines.size, line => @rank_of(line)) }

// Each line is ranked beyond all that are just behind it. So a band has its full width where the
// most lines run, and narrows where they end.
fn Ranking.count_on(edit self, lap: Lap, borders: Borders, palette: Palette) {
  toward = lap.toward
  span = ranks_around(lap.length, palette)
  var start: Int? = none
  for line, depth in lap.depths {
    last = borders.behind(line, toward)
        .filter_map((other, _) => @lines[other]?.rank)
        .max_by(rank => rank * toward.step)
      else -toward.step
    first = start else last + toward.step
    start = first

    // It may hurry on to keep the lap's pace, but never past a whole turn.
    due = (first - last) * toward.step + depth * span / lap.length
    most = (next_turn(next_turn(last, toward, palette), toward, palette) - last).abs() - 1
    @lines[line] = @best_near(line, last + toward.step * due.clamp(1, most), toward, palette).0
  }
}

// A lap has whole rounds of the pens, so that they're still in order where its ends meet. One
// that's too short to give them two lines each is left as it is.
fn ranks_around(length: Int, palette: Palette) -> Int {
  if length < 2 * palette.pens.count(pen => pen.band > 0) { return length }

  length.round_up(palette.pens.sum(pen => Int(pen.band)))
}

// The nearest rank, going toward that side, that's in another turn.
fn next_turn(rank: Int, toward: Side, palette: Palette) -> Int {
  turn = palette.turn_at(rank)
  match toward {
    :right => turn.first + turn.band
    :left => turn.first - 1
  }
}

// Returns a rank for the line, and how many lines too wide its band would be. If the rank that's
// wanted would make a band too wide, the line may go to the next pen or the previous one.
fn Ranking.best_near(
  self,
  line: Size,
  wanted: Int,
  toward: Side,
  palette: Palette,
) -> (Ranked, Int) {
  var best = wanted, least = Int.max_value()
  for rank in [
    wanted,
    next_turn(wanted, toward, palette),
    next_turn(wanted, toward.opposite(), palette),
  ] {
    turn = palette.turn_at(rank)
    excess = @runs.excess(line, turn.band, other => @lines[other]?.pen == turn.pen)
    if excess < least {
      best = rank
      least = excess
    }

    if excess <= slack { break }
  }

  (Ranked { rank: best, pen: palette.turn_at(best).pen }, least)
}
