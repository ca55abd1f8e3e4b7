// Fills one part of the page, by starting each new line beside one that's already accepted. The
// method is Jobard and Lefer's, from "Creating Evenly-Spaced Streamlines of Arbitrary Density".
import random
import ./bands/turns
import ./design { Design, Spacing }
import ./geometry { Point, distance_squared, path_length, square }
import ./grid { Grid, Radius }
import ./palette { Palette }
import ./part { Part }
import ./seeds
import ./sheet { Line, Sheet }
import ./tracer { Tracer }

type Comb {
  tracer: Tracer,
  seed_offset: F64,   // How far beside a line its neighbours start.
  seed_room: Radius,  // How much room a seed needs. It's a little less, to allow for curves.
  // Lines that were too short. A seed on one would only trace it again.
  rejects: Grid<Point>,
  rng: random.Rng,
}

pub fn comb(design: Design, part: Part = :ground) -> Sheet {
  claim result.rules == design.rules(part)

  var sheet = Sheet(design.rules(part))
  var comb = Comb(design, part, sheet.rules)
  spacing = design.spacing_of(part)

  // The lines along the obstacles go first, so that nothing is in their way and shapes are crisp.
  for seed in seeds.along_obstacles(sheet.rules, spacing) { comb.try_seed(edit sheet, seed) }

  comb.fill(edit sheet, seeds.across_part(sheet.rules, spacing))
  comb.fill(edit sheet, seeds.along_seams(sheet.rules, spacing))

  if design.palette.has_turns() { rank_lines(edit sheet, design.palette, spacing) }

  sheet
}

// Only a finished print shows how many lines lie side by side where the flow spreads.
fn rank_lines(edit sheet: Sheet, palette: Palette, spacing: Spacing) {
  claim sheet.rules == (old sheet).rules and sheet.lines.size == (old sheet).lines.size
  claim every index, line in sheet.lines { line.points == (old sheet).lines[index].points }

  ranks = turns.ranks(
    sheet.lines,
    palette,
    spacing,
    (start, end) => sheet.rules.has_seam_between(start, end),
  )
  for line, rank in ranks { sheet.set_rank(line, rank) }
}

fn Comb.new(design: Design, part: Part, rules: sheet.Rules) -> Comb {
  spacing = design.spacing_of(part)
  seed_offset = max(Int(spacing), rules.clearance() * 21 / 20)
  Comb {
    tracer: Tracer(design.field(part), rules, spacing),
    seed_offset: F64(seed_offset),
    seed_room: seed_offset * 97 / 100,
    rejects: Grid(spacing),
    rng: random.new(design.seed),
  }
}

// Whether a place needs no further line: there's no room at it, or one was tried there and refused.
spec fn Comb.is_done_at(self, sheet: Sheet, place: Point) -> Bool {
  not sheet.rules.allow_point(place)
    or (any line in sheet.lines {
      any point in line.points { distance_squared(place, point) < square(@seed_room) }
    })
    or (any point: Point {
      @rejects.has(point) and distance_squared(place, point) < square(@seed_room / 4)
    })
}

// Whether this state has only added lines and rejects to an earlier one.
spec fn Comb.follows(self, sheet: Sheet, before: Comb, earlier: Sheet) -> Bool {
  @seed_room == before.seed_room
    and sheet.rules == earlier.rules
    and earlier.lines.is_prefix_of(sheet.lines)
    and every point: Point {
      if before.rejects.has(point) { @rejects.has(point) }
    }
}

// Starts a line at each seed that has room for one, and spreads from there.
fn Comb.fill(edit self, edit sheet: Sheet, seeds: [Point]) {
  claim sheet.rules == (old sheet).rules
  claim every seed in seeds { @is_done_at(sheet, seed) }

  for done, seed in seeds {
    invariant every earlier in seeds[..done] { @is_done_at(sheet, earlier) }

    first_new = sheet.lines.size
    @try_seed(edit sheet, seed)
    @spread(edit sheet, first_new)
  }
}

// Starts lines on both sides of each line from `first` on, including those that it adds.
fn Comb.spread(edit self, edit sheet: Sheet, first: Size) {
  claim @follows(sheet, old self, old sheet)

  var next = first
  while next < sheet.lines.size {
    points = copy sheet.lines[next].points

    // In order, each line would start level with the last, and so end level with it, as a crack.
    var order = List.filled_by(points.size - 1, i => i + 1)
    @rng.shuffle(edit order)
    for i in order {
      place = points[i].vector()
      heading = (place - points[i - 1].vector()).normalize_or_zero()
      for side in [1.0, -1.0] {
        seed = Point.nearest(place + heading.perpendicular() * (side * @seed_offset)) else continue
        @try_seed(edit sheet, seed)
      }
    }

    next += 1
  }
}

fn Comb.try_seed(edit self, edit sheet: Sheet, seed: Point) {
  claim @follows(sheet, old self, old sheet)
  claim @is_done_at(sheet, seed)

  // A line is only refused for breaking a rule.
  spec traced = (old self).tracer.trace(old sheet, seed)
  claim if not (old self).is_done_at(old sheet, seed) and (old sheet).would_accept(traced) {
    sheet.lines.size == (old sheet).lines.size + 1
      and sheet.lines[sheet.lines.size - 1].points == traced
  }

  if not sheet.has_room(seed, @seed_room) or not @rejects.is_clear(seed, @seed_room / 4) { return }

  line = Line { points: @tracer.trace(sheet, seed) }
  if not sheet.add(line) { @rejects.add_all(line.points) }
}
