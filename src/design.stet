// What the artist asked for.
import random
import ./eddy { Eddy }
import ./field { Field }
import ./geometry { Area, Length, Point, Vector }
import ./grain { Grain, Wave }
import ./palette { Palette }
import ./part { Part }
import ./proofs/cover { covers }
import ./proofs/spots { Spot }
import ./region { Region }
import ./shape { Shape }
import ./shape_list { ShapeList }
import ./sheet { PositiveLength, Rules }

// Finer than any pen, and coarse enough that a step is many micrometres long.
pub const min_spacing = 50

pub type Spacing = Int where min_spacing <= it <= geometry.max_length

// A shape that's filled with its own lines. What it doesn't give is the design's.
pub data Inlay {
  shape: Shape,
  line_number: Int,  // Where it is in the design's file.
  spacing: Spacing? = none,
  drift: Vector? = none,
}

pub data Design {
  width: PositiveLength,
  height: PositiveLength,
  margin: Length,
  spacing: Spacing,     // New lines start this far from their neighbours.
  gap: PositiveLength,  // They end before they get this close.
  min_length: Length,
  seed: Int = 1,  // It chooses the grain's waves, and where lines start.
  drift: Vector,
  grains: List<Grain> = [],
  eddies: List<Eddy> = [],
  obstacles: List<Shape> = [],
  inlays: List<Inlay> = [],
  is_ground_bare: Bool = false,
  palette: Palette = Palette.plain(),
  tolerance: Length? = none,  // How far a saved line may stray, if lines are simplified.
}

pub fn Design.has_part(self, part: Part) -> Bool { part is :ground or @inlay(part) is not none }

pub spec fn Design.draws(self, part: Part) -> Bool {
  @has_part(part) and not (part is :ground and @is_ground_bare)
}

// The ground comes first, and then each inlay in the design's order.
pub fn Design.drawn_parts(self) -> List<Part> {
  claim every part: Part { result.has(part) == @draws(part) }
  claim every i in 0..result.size {
    every j in 0..i { result[i] != result[j] }
  }

  inlays = List.filled_by(@inlays.size, index => Part.inlay(index))
  prove every part: Part {
    if part is :inlay(index) and index < inlays.size { inlays[index] == part }
  }

  if @is_ground_bare { inlays } else { [Part.ground] + inlays }
}

pub fn Design.inlay(self, part: Part) -> read Inlay? {
  :inlay(index) = part else return none
  @inlays.get(index)
}

// Each place belongs to the last inlay that covers it, or else to the ground.
pub spec fn Design.is_in_part(self, spot: Spot, part: Part) -> Bool {
  @has_part(part)
    and (if part is :inlay(index) { covers(@inlays[index].shape, spot) })
    and every later in part.first_overlay()..@inlays.size { not covers(@inlays[later].shape, spot) }
}

pub fn Design.spacing_of(self, part: Part) -> Spacing { @inlay(part)?.spacing else @spacing }

// Time and memory grow with how many squares of the spacing would cover the area inside the margin.
pub spec fn Design.is_within_size_limit(self) -> Bool {
  area = (@width - 2 * @margin) * (@height - 2 * @margin)
  area <= 5_000_000 * @spacing * @spacing and every inlay in @inlays {
    if inlay.spacing is some(spacing) { area <= 5_000_000 * spacing * spacing }
  }
}

pub fn Design.rules(self, part: Part) -> Rules {
  require @has_part(part)
  claim result.gap == @gap
    and result.min_length == @min_length
    and result.obstacles.list == @obstacles

  claim every spot: Spot {
    if spot.scale > 0 { result.region.has(spot) == @is_in_part(spot, part) }
  }

  // Rules ask for spare room by the step, so a long one would refuse lines that fit.
  claim 1 <= result.half_step <= @spacing_of(part) / 8
  claim every point: Point {
    result.area.has(point)
      == (@margin <= point.x <= @width - @margin and @margin <= point.y <= @height - @margin)
  }

  spacing = @spacing_of(part)
  Rules {
    area: Area {
      top_left: Point { x: @margin, y: @margin },
      bottom_right: Point { x: @width - @margin, y: @height - @margin },
    },
    obstacles: ShapeList(@obstacles),
    region: @region(part),
    gap: @gap,
    own_gap: @inlay(part)?.spacing?.ceil_div(2) else 0,
    min_length: @min_length,
    // Steps of half a millimetre look smooth. Very fine or coarse prints scale them to suit.
    half_step: 250.clamp(spacing / 32, spacing / 8),
  }
}

// A part of a mosaic has thousands of later inlays, but only those that could cover it matter.
fn Design.region(self, part: Part) -> Region {
  require @has_part(part)
  claim every spot: Spot {
    if spot.scale > 0 { result.has(spot) == @is_in_part(spot, part) }
  }

  inlay = @inlay(part)?.shape
  var overlays = List<Shape>()
  for index in part.first_overlay()..@inlays.size {
    invariant every spot: Spot {
      if spot.scale > 0 and (if inlay is some(shape) { covers(shape, spot) }) {
        (every shape in overlays { not covers(shape, spot) })
          == every done in part.first_overlay()..index { not covers(@inlays[done].shape, spot) }
      }
    }

    later = @inlays[index].shape
    if inlay is some(shape) and shape.is_apart_from(later) { continue }
    overlays.push(later)
  }

  Region { inlay, overlays: ShapeList(overlays) }
}

pub fn Design.field(self, part: Part) -> Field {
  var rng = random.stream(@seed, 1), waves = List<Wave>()
  for grain in @grains { waves.append(grain.waves(edit rng)) }

  drift = @inlay(part)?.drift else @drift
  Field(drift, @eddies, @obstacles, @rules(part).standoff(), waves)
}
