// Fills the page, by starting each new line beside one that's already accepted. The method is
// Jobard and Lefer's, from "Creating Evenly-Spaced Streamlines of Arbitrary Density".
import random
import ./design { Design }
import ./geometry { Point, path_length }
import ./grid { Grid, Radius }
import ./sheet { Line, Sheet }
import ./tracer { Tracer }
import ./turns

type Comb {
  tracer: Tracer,
  seed_offset: F64,   // How far beside a line its neighbours start.
  seed_room: Radius,  // How much room a seed needs. It's a little less, to allow for curves.
  // Lines that were too short. A seed on one would only trace it again.
  rejects: Grid,
  rng: random.Rng,
}

pub fn comb(design: Design) -> Sheet {
  claim result.rules == design.rules()

  var sheet = Sheet(design.rules())
  var comb = Comb(design, sheet.rules)

  // The lines along the obstacles go first, so that nothing is in their way and shapes are crisp.
  for seed in design.field().shores(F64(design.spacing)).filter_map(Point.nearest) {
    comb.try_seed(edit sheet, seed, 0)
  }

  for seed in first_seeds(design) {
    first_new = sheet.lines.size
    comb.try_seed(edit sheet, seed, 0)
    comb.spread(edit sheet, first_new)
  }

  if not design.obstacles.is_empty() and design.palette.has_turns() {
    rank_again(edit sheet, design)
  }

  sheet
}

// The lines along the obstacles started beside no other, and the flow spreads widely where it
// parts, so there the ranks that lines started with don't make the pens take turns.
fn rank_again(edit sheet: Sheet, design: Design) {
  claim sheet.rules == (old sheet).rules and sheet.lines.size == (old sheet).lines.size
  claim every index, line in sheet.lines { line.points == (old sheet).lines[index].points }

  for line, rank in turns.ranks(sheet.lines, design.palette, design.spacing) {
    sheet.set_rank(line, rank)
  }
}

fn Comb.new(design: Design, rules: sheet.Rules) -> Comb {
  seed_offset = max(Int(design.spacing), rules.clearance() * 21 / 20)
  Comb {
    tracer: Tracer(design.field(), rules, design.spacing),
    seed_offset: F64(seed_offset),
    seed_room: seed_offset * 97 / 100,
    rejects: Grid(design.spacing),
    rng: random.new(design.seed),
  }
}

// The middle of the page, and then a lattice, for the places that spreading can't reach.
fn first_seeds(design: Design) -> List<Point> {
  var seeds: List<Point> = [Point { x: design.width / 2, y: design.height / 2 }]
  for y in Int(design.margin)..=design.height - design.margin by design.spacing {
    for x in Int(design.margin)..=design.width - design.margin by design.spacing {
      seeds.push(Point { x, y })
    }
  }

  seeds
}

// Starts lines on both sides of each line from `first` on, including those that it adds.
fn Comb.spread(edit self, edit sheet: Sheet, first: Size) {
  claim sheet.rules == (old sheet).rules

  var next = first
  while next < sheet.lines.size {
    Line { points, rank } = copy sheet.lines[next]

    // In order, each line would start level with the last, and so end level with it, as a crack.
    var order = List.filled_by(points.size - 1, i => i + 1)
    @rng.shuffle(edit order)
    for i in order {
      place = points[i].vector()
      heading = (place - points[i - 1].vector()).normalize_or_zero()
      for side in [1, -1] {
        seed =
          Point.nearest(place + heading.perpendicular() * (F64(side) * @seed_offset)) else continue
        @try_seed(edit sheet, seed, rank + side)
      }
    }

    next += 1
  }
}

fn Comb.try_seed(edit self, edit sheet: Sheet, seed: Point, rank: Int) {
  claim sheet.rules == (old sheet).rules

  if not sheet.has_room(seed, @seed_room) or not @rejects.is_clear(seed, @seed_room / 4) { return }

  line = Line { points: @tracer.trace(sheet, seed), rank }
  if not sheet.add(line) { @rejects.add_all(line.points) }
}
