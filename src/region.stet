// The paper that belongs to one part of a print, and whether a point is clear of its edge.
import ./geometry { Coordinate, Point, is_clear_of_edge, square }
import ./grid { Radius }
import ./proofs/cover { covers, covers_all_within, covers_none_within, squares_keep_order }
import ./proofs/spots { Spot, is_in_disc }
import ./shape { Shape }
import ./shape_list { ShapeList }

// What the shape `inlay` covers, or for the ground the whole page, less what the `overlays` cover.
pub data Region { inlay: Shape? = none, overlays: ShapeList = ShapeList() }

pub spec fn Region.has(self, spot: Spot) -> Bool {
  (if @inlay is some(shape) { covers(shape, spot) })
    and every shape in @overlays.list { not covers(shape, spot) }
}

pub fn Region.is_whole_page(self) -> Bool { @inlay is none and @overlays.list.is_empty() }

// Whether the region has all the paper within `reach` of `point`.
pub fn Region.surrounds(self, point: Point, reach: Radius) -> Bool {
  claim if result {
    every spot: Spot {
      if is_in_disc(spot, point, reach) { @has(spot) }
    }
  }

  if @inlay is some(shape) and not covers_disc(shape, point, reach) { return false }

  all_miss_disc(@overlays, point, reach)
}

// This misses a disc that only several pieces of the inlay cover together, but is much quicker to
// say no.
pub fn Region.plainly_surrounds(self, point: Point, reach: Radius) -> Bool {
  claim if result {
    every spot: Spot {
      if is_in_disc(spot, point, reach) { @has(spot) }
    }
  }

  if @inlay is some(shape) and not one_piece_covers(shape, point, reach) { return false }

  all_miss_disc(@overlays, point, reach)
}

fn all_miss_disc(shapes: ShapeList, center: Point, radius: Radius) -> Bool {
  claim if result {
    every shape in shapes.list { covers_none_within(shape, center, radius) }
  }

  // A shape and a disc both include their edges, so if they were just `radius` apart, they would
  // share a spot. The least room to spare rules that out.
  if not shapes.are_clear_of(center, radius, spare: 1) { return false }

  prove every shape in shapes.list { covers_none_within(shape, center, radius) } by {
    cover.shape_misses_disc(shape, center, radius)
  }

  true
}

// A disc may only be covered by several pieces of a shape together, as where the rims of two sides
// meet in a notch. There's no edge there, so there mustn't be a seam.
fn covers_disc(shape: Shape, center: Point, radius: Radius) -> Bool {
  claim if result { covers_all_within(shape, center, radius) }

  if one_piece_covers(shape, center, radius) { return true }

  prove every spot: Spot {
    if is_in_disc(spot, center, radius) { Tile { middle: center, half: radius }.has(spot) }
  } by {
    disc_is_in_tile(center, radius, spot)
  }

  shape.has(center) and covers_tile(shape, center, radius, Tile { middle: center, half: radius })
}

// A shape's pieces are its polygon, and the rim around each edge.
fn one_piece_covers(shape: Shape, center: Point, radius: Int) -> Bool {
  require 0 <= radius < 1 << 31
  claim if result { covers_all_within(shape, center, radius) }

  depth = max(shape.rim - radius, 0)
  var is_clear_of_edges = true
  for edge, start in shape.corners {
    end = shape.edge_end(edge)
    if not is_clear_of_edge(center, start, end, depth * depth) {
      proof cover.rim_covers_disc(shape, edge, center, radius)
      return true
    }

    if not is_clear_of_edge(center, start, end, radius * radius + 1) { is_clear_of_edges = false }
  }

  if not is_clear_of_edges or shape.winding_number(center) == 0 { return false }

  proof cover.polygon_covers_disc(shape, center, radius)
  true
}

// A square that reaches `half` from its middle to each side.
data Tile { middle: Point, half: Radius }

spec fn Tile.has(self, spot: Spot) -> Bool {
  spot.scale > 0
    and (spot.x - @middle.x * spot.scale).abs() <= @half * spot.scale
    and (spot.y - @middle.y * spot.scale).abs() <= @half * spot.scale
}

// A tile that's this many times smaller than the disc isn't split again, and counts as uncovered.
const max_fineness = 256

// Whether the shape covers as much of the disc as is in the tile.
fn covers_tile(shape: Shape, center: Point, radius: Radius, tile: Tile) -> Bool {
  claim if result {
    every spot: Spot {
      if tile.has(spot) and is_in_disc(spot, center, radius) { covers(shape, spot) }
    }
  }

  across = max((tile.middle.x - center.x).abs() - tile.half, 0)
  down = max((tile.middle.y - center.y).abs() - tile.half, 0)
  if across * across + down * down > radius * radius {
    prove every spot: Spot {
      if tile.has(spot) { not is_in_disc(spot, center, radius) }
    } by {
      far_tile_misses_disc(tile, center, radius, across, down, spot)
    }

    return true
  }

  to_corners = (3 * tile.half).ceil_div(2)
  if one_piece_covers(shape, tile.middle, to_corners) {
    prove every spot: Spot {
      if tile.has(spot) { is_in_disc(spot, tile.middle, to_corners) }
    } by {
      tile_is_in_disc(tile, to_corners, spot)
    }

    return true
  }

  if tile.half <= radius.ceil_div(max_fineness) { return false }

  quarters = tile.quarters() else return false
  quarters.all(quarter => covers_tile(shape, center, radius, quarter))
}

// Returns none at the very end of the range of coordinates.
fn Tile.quarters(self) -> [Tile; 4]? {
  claim if result is some(quarters) {
    every spot: Spot {
      if @has(spot) {
        any quarter in quarters { quarter.has(spot) }
      }
    }
  }

  half = @half.ceil_div(2)
  (left, right) = (try Coordinate.of(@middle.x - half), try Coordinate.of(@middle.x + half))
  (top, bottom) = (try Coordinate.of(@middle.y - half), try Coordinate.of(@middle.y + half))
  quarters = [
    Tile { middle: Point { x: left, y: top }, half },
    Tile { middle: Point { x: right, y: top }, half },
    Tile { middle: Point { x: left, y: bottom }, half },
    Tile { middle: Point { x: right, y: bottom }, half },
  ]

  quarters
}

proof fn disc_is_in_tile(center: Point, radius: Radius, spot: Spot) {
  require is_in_disc(spot, center, radius)
  claim Tile { middle: center, half: radius }.has(spot)

  squares_keep_order(spot.x - center.x * spot.scale, radius * spot.scale)
  squares_keep_order(spot.y - center.y * spot.scale, radius * spot.scale)
}

proof fn tile_is_in_disc(tile: Tile, radius: Int, spot: Spot) {
  require tile.has(spot), 2 * radius >= 3 * tile.half
  claim is_in_disc(spot, tile.middle, radius)

  squares_keep_order(spot.x - tile.middle.x * spot.scale, tile.half * spot.scale)
  squares_keep_order(spot.y - tile.middle.y * spot.scale, tile.half * spot.scale)
}

proof fn far_tile_misses_disc(
  tile: Tile,
  center: Point,
  radius: Int,
  across: Int,
  down: Int,
  spot: Spot,
) {
  require tile.has(spot), square(across) + square(down) > square(radius)
  require across == max((tile.middle.x - center.x).abs() - tile.half, 0)
  require down == max((tile.middle.y - center.y).abs() - tile.half, 0)
  claim not is_in_disc(spot, center, radius)

  prove (spot.x - center.x * spot.scale).abs() >= across * spot.scale
  prove (spot.y - center.y * spot.scale).abs() >= down * spot.scale

  squares_keep_order(across * spot.scale, spot.x - center.x * spot.scale)
  squares_keep_order(down * spot.scale, spot.y - center.y * spot.scale)

  scaling_keeps_order(square(radius), square(across) + square(down), square(spot.scale))
}
