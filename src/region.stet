// The paper that belongs to one part of a print, and whether a point is clear of its edge.
import ./geometry { Coordinate, Point, is_clear_of_edge }
import ./grid { Radius }
import ./obstacle { Obstacle }

// What the shape `inlay` covers, or for the ground the whole page, less what the `overlays` cover.
pub data Region { inlay: Obstacle? = none, overlays: List<Obstacle> = [] }

pub fn Region.is_whole_page(self) -> Bool { @inlay is none and @overlays.is_empty() }

// Whether the region has all the paper within `reach` of `point`.
pub fn Region.surrounds(self, point: Point, reach: Radius) -> Bool {
  if @inlay is some(shape) and not covers_disc(shape, point, reach) { return false }

  @overlays.all(shape => misses_disc(shape, point, reach))
}

fn misses_disc(shape: Obstacle, center: Point, radius: Int) -> Bool {
  shape.is_clear_of(center, (shape.rim + radius) * (shape.rim + radius) + 1)
}

// A disc may only be covered by several pieces of a shape together, as where the rims of two sides
// meet in a notch. There's no edge there, so there mustn't be a seam.
fn covers_disc(shape: Obstacle, center: Point, radius: Radius) -> Bool {
  if one_piece_covers(shape, center, radius) { return true }

  not misses_disc(shape, center, 0)
    and covers_tile(shape, center, radius, Tile { middle: center, half: radius })
}

// A shape's pieces are its polygon, and the rim around each edge.
fn one_piece_covers(shape: Obstacle, center: Point, radius: Int) -> Bool {
  depth = max(shape.rim - radius, 0)
  var is_clear_of_edges = true
  for edge, start in shape.corners {
    end = shape.edge_end(edge)
    if not is_clear_of_edge(center, start, end, depth * depth) { return true }
    if not is_clear_of_edge(center, start, end, radius * radius + 1) { is_clear_of_edges = false }
  }

  is_clear_of_edges and shape.winding_number(center) != 0
}

// A square that reaches `half` from its middle to each side.
data Tile { middle: Point, half: Radius }

// A tile that's this many times smaller than the disc isn't split again, and counts as uncovered.
const max_fineness = 256

// Whether the shape covers as much of the disc as is in the tile.
fn covers_tile(shape: Obstacle, center: Point, radius: Radius, tile: Tile) -> Bool {
  across = max((tile.middle.x - center.x).abs() - tile.half, 0)
  down = max((tile.middle.y - center.y).abs() - tile.half, 0)
  if across * across + down * down > radius * radius { return true }
  if one_piece_covers(shape, tile.middle, (3 * tile.half).ceil_div(2)) { return true }
  if tile.half <= radius.ceil_div(max_fineness) { return false }

  half = tile.half.ceil_div(2)
  for (right, below) in [(-half, -half), (half, -half), (-half, half), (half, half)] {
    x = Coordinate.of(tile.middle.x + right) else return false
    y = Coordinate.of(tile.middle.y + below) else return false
    if not covers_tile(shape, center, radius, Tile { middle: Point { x, y }, half }) {
      return false
    }
  }

  true
}
