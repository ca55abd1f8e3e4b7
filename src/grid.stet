// A set of points, filed in square cells so that it's quick to ask what's near a place.
import ./geometry { Point, distance_squared, square }

pub type Radius = Int where 1 <= it <= 1 << 30

pub type Grid { cell_size: Radius, cells: Map<(Int, Int), List<Point>> }
  claim every cell, points in @cells {
    every point in points { cell_of(point, @cell_size) == cell }
  }

pub fn cell_of(point: Point, cell_size: Radius) -> (Int, Int) {
  (point.x.floor_div(cell_size), point.y.floor_div(cell_size))
}

// Searches are quickest if `cell_size` is about twice their radius.
pub fn Grid.new(cell_size: Radius) -> Grid {
  claim every point: Point { not result.has(point) }

  Grid { cell_size, cells: Map() }
}

pub spec fn Grid.has(self, point: Point) -> Bool {
  @cells.get(cell_of(point, @cell_size)) is some(points) and points.has(point)
}

pub fn Grid.add(edit self, point: Point) {
  claim every other: Point { @has(other) == (other == point or (old self).has(other)) }

  @cells.get_or_insert(cell_of(point, @cell_size), []).push(point)
}

pub fn Grid.add_all(edit self, points: [Point]) {
  claim every other: Point { @has(other) == (points.has(other) or (old self).has(other)) }

  for point in points { @add(point) }
}

// Whether no point is nearer than `radius` to `center`.
pub fn Grid.is_clear(self, center: Point, radius: Radius) -> Bool {
  claim if result {
    every point: Point {
      if @has(point) { distance_squared(center, point) >= square(radius) }
    }
  }

  claim if not result {
    any point: Point {
      @has(point) and distance_squared(center, point) < square(radius)
    }
  }

  left = (center.x - radius).floor_div(@cell_size)
  right = (center.x + radius).floor_div(@cell_size)
  top = (center.y - radius).floor_div(@cell_size)
  bottom = (center.y + radius).floor_div(@cell_size)
  for column in left..right + 1 {
    invariant every point: Point {
      if @has(point)
          and left <= cell_of(point, @cell_size).0 < column
          and top <= cell_of(point, @cell_size).1 <= bottom {
        distance_squared(center, point) >= square(radius)
      }
    }

    for row in top..bottom + 1 {
      invariant every point: Point {
        if @has(point)
            and cell_of(point, @cell_size).0 == column
            and top <= cell_of(point, @cell_size).1 < row {
          distance_squared(center, point) >= square(radius)
        }
      }

      points = @cells.get((column, row)) else continue
      if points.first_where(point => distance_squared(center, point) < radius * radius)
          is some(near) {
        prove @has(near)
        return false
      }
    }
  }

  prove every point: Point {
    if distance_squared(center, point) < square(radius) {
      left <= cell_of(point, @cell_size).0 <= right
        and top <= cell_of(point, @cell_size).1 <= bottom
    }
  } by {
    near_is_in_range(center.x, point.x, center.y - point.y, radius, @cell_size)
    near_is_in_range(center.y, point.y, center.x - point.x, radius, @cell_size)
  }

  true
}

pub proof fn near_is_in_range(center: Int, at: Int, aside: Int, radius: Radius, cell_size: Radius) {
  require square(center - at) + square(aside) < square(radius)
  claim (center - radius).floor_div(cell_size)
    <= at.floor_div(cell_size)
    <= (center + radius).floor_div(cell_size)

  prove center - radius <= at <= center + radius
}
