// Things on the page, filed in square cells so that it's quick to ask what's near a place.
import ./geometry { Point, distance_squared, square }

pub type Radius = Int where 1 <= it <= 1 << 30

// What a grid can hold: a point, or something that's at one.
pub trait Placed { place(self) -> Point }

pub Point is Placed {
  fn place(self) -> Point { self }
}

pub type Grid<T: Placed + Plain + Equal> {
  pub readonly cell_size: Radius,
  cells: Map<(Int, Int), List<T>>,
}
  claim every cell, items in @cells {
    every item in items { cell_of(item.place(), @cell_size) == cell }
  }

fn cell_of(point: Point, cell_size: Radius) -> (Int, Int) {
  (point.x.floor_div(cell_size), point.y.floor_div(cell_size))
}

// Searches are quickest if `cell_size` is about twice their radius.
pub fn Grid.new(cell_size: Radius) -> Grid<T> {
  claim every item: T { not result.has(item) }

  Grid { cell_size, cells: Map() }
}

pub spec fn Grid.has(self, item: T) -> Bool {
  @cells.get(cell_of(item.place(), @cell_size)) is some(items) and items.has(item)
}

// A cell is dropped along with its last item.
pub fn Grid.is_empty(self) -> Bool { @cells.is_empty() }

pub fn Grid.add(edit self, item: T) {
  claim every other: T { @has(other) == (other == item or (old self).has(other)) }

  @cells.get_or_insert(cell_of(item.place(), @cell_size), []).push(item)
}

pub fn Grid.add_all(edit self, items: [T]) {
  claim every other: T { @has(other) == (items.has(other) or (old self).has(other)) }

  for item in items { @add(item) }
}

pub fn Grid.remove(edit self, item: T) {
  cell = cell_of(item.place(), @cell_size)
  edit items = @cells.get(cell) else panic("the item was added")
  _ = items.swap_remove(items.find(item) else panic("the item was added"))
  if items.is_empty() { _ = @cells.swap_remove(cell) }
}

pub inline fn Grid.visit_all(self, visit: fn(T)) {
  for _, items in @cells {
    for item in items { visit(item) }
  }
}

// A rectangle of cells, which includes its last column and row.
data Block { left: Int, right: Int, top: Int, bottom: Int }

// The cells that have any of the square that reaches `radius` from `center` to each side.
fn Grid.block_around(self, center: Point, radius: Radius) -> Block {
  Block {
    left: (center.x - radius).floor_div(@cell_size),
    right: (center.x + radius).floor_div(@cell_size),
    top: (center.y - radius).floor_div(@cell_size),
    bottom: (center.y + radius).floor_div(@cell_size),
  }
}

// Visits every item that's within `radius` of `center`, and others that share their cells. It goes
// down each column of cells in turn, from the left.
pub inline fn Grid.visit_around(self, center: Point, radius: Radius, visit: fn(T)) {
  block = @block_around(center, radius)
  for column in block.left..=block.right {
    for row in block.top..=block.bottom {
      for item in (@cells.get((column, row)) else continue) { visit(item) }
    }
  }
}

// Whether no item is nearer than `radius` to `center`.
pub fn Grid.is_clear(self, center: Point, radius: Radius) -> Bool {
  claim if result {
    every item: T {
      if @has(item) { distance_squared(center, item.place()) >= square(radius) }
    }
  }

  claim if not result {
    any item: T {
      @has(item) and distance_squared(center, item.place()) < square(radius)
    }
  }

  limit = radius * radius
  @least_squared(center, radius, stop_below: limit, counts: _ => true) == limit
}

// The distance from `center` to the nearest item that counts, rounded down, or `radius` if that's
// less.
pub inline fn Grid.room_at(self, center: Point, radius: Radius, counts: fn(T) -> Bool) -> Int {
  claim 0 <= result <= radius
  claim every item: T {
    if @has(item) and counts(item) { distance_squared(center, item.place()) >= square(result) }
  }

  @least_squared(center, radius, stop_below: 0, counts).isqrt()
}

// The square of the distance to the nearest item that counts, or of `radius` if that's less. It
// settles for the first that it finds below `stop_below`.
inline fn Grid.least_squared(
  self,
  center: Point,
  radius: Radius,
  stop_below: Int,
  counts: fn(T) -> Bool,
) -> Int {
  claim 0 <= result <= square(radius)
  claim if result >= stop_below {
    every item: T {
      if @has(item) and counts(item) { distance_squared(center, item.place()) >= result }
    }
  }

  claim if result < square(radius) {
    any item: T {
      @has(item) and distance_squared(center, item.place()) == result
    }
  }

  Block { left, right, top, bottom } = @block_around(center, radius)
  var least = radius * radius
  for column in left..right + 1 {
    invariant 0 <= least <= square(radius) and every item: T {
      if @has(item)
          and counts(item)
          and left <= cell_of(item.place(), @cell_size).0 < column
          and top <= cell_of(item.place(), @cell_size).1 <= bottom {
        distance_squared(center, item.place()) >= least
      }
    }

    spec before = least
    for row in top..bottom + 1 {
      invariant 0 <= least <= before and every item: T {
        if @has(item)
            and counts(item)
            and cell_of(item.place(), @cell_size).0 == column
            and top <= cell_of(item.place(), @cell_size).1 < row {
          distance_squared(center, item.place()) >= least
        }
      }

      items = @cells.get((column, row)) else continue
      spec before_cell = least
      for done, item in items {
        invariant 0 <= least <= before_cell and every earlier in items[..done] {
          if counts(earlier) { distance_squared(center, earlier.place()) >= least }
        }

        squared = distance_squared(center, item.place())
        if squared >= least or not counts(item) { continue }

        prove @has(item)
        if squared < stop_below { return squared }
        least = squared
      }
    }
  }

  prove every point: Point {
    if distance_squared(center, point) < square(radius) {
      left <= cell_of(point, @cell_size).0 <= right
        and top <= cell_of(point, @cell_size).1 <= bottom
    }
  } by {
    near_is_in_range(center.x, point.x, center.y - point.y, radius, @cell_size)
    near_is_in_range(center.y, point.y, center.x - point.x, radius, @cell_size)
  }

  least
}

proof fn near_is_in_range(center: Int, at: Int, aside: Int, radius: Radius, cell_size: Radius) {
  require square(center - at) + square(aside) < square(radius)
  claim (center - radius).floor_div(cell_size)
    <= at.floor_div(cell_size)
    <= (center + radius).floor_div(cell_size)

  prove center - radius <= at <= center + radius
}
