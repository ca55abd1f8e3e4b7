// Which lines lie side by side in a finished print, and where.
import ../geometry { Point, Vector }
import ../grid { Grid, Placed }
import ../sheet { Line }
import ./side { Side }

// A place on a line. `beside` has the nearest station across the flow on each side, if there's one.
data Station { line: Size, heading: Vector, beside: [Size?; 2] = [none, none] }

// Where a station is. That only matters until its neighbours have been found.
data Pin { point: Point, station: Size }

Pin is Placed {
  fn place(self) -> Point { @point }
}

// A line's stations run from its own start to the next line's.
pub type Neighbours { stations: List<Station>, pub readonly starts: List<Size> }

// Lines aren't neighbours across a seam, which may hide one that would lie between them.
pub fn Neighbours.new(
  lines: [Line],
  spacing: Int,
  has_seam_between: fn(Point, Point) -> Bool,
) -> Neighbours {
  var neighbours = Neighbours { stations: [], starts: [0] }, pins = Grid<Pin>(reach(spacing))
  for index, line in lines {
    neighbours.add_line(index, line.points, F64(spacing), edit pins)
  }

  pins.visit_all(pin => {
    for side, nearest in neighbours.nearest_beside(pin, pins, spacing) {
      if nearest is some(other) and not has_seam_between(pin.point, other.point) {
        neighbours.stations[pin.station].beside[side] = other.station
      }
    }
  })

  neighbours
}

// How far apart neighbours can be. Any wider space would have had a line started in it.
fn reach(spacing: Int) -> Int { 5 * spacing / 2 }

// Puts stations at both ends of a line, and no more than `interval` apart.
fn Neighbours.add_line(
  edit self,
  line: Size,
  points: [Point],
  interval: F64,
  edit pins: Grid<Pin>,
) {
  var last: Vector? = none
  for i in 1..points.size {
    (start, end) = (points[i - 1].vector(), points[i].vector())
    station = Station { line, heading: (end - start).normalize_or_zero() }
    is_due = last.map(place => (end - place).length() > interval) else true
    if is_due {
      @add_station(station, points[i - 1], edit pins)
      last = start
    }

    if i == points.size - 1 { @add_station(station, points[i], edit pins) }
  }

  @starts.push(@stations.size)
}

fn Neighbours.add_station(edit self, station: Station, point: Point, edit pins: Grid<Pin>) {
  pins.add(Pin { point, station: @stations.size })
  @stations.push(station)
}

// For each side, the nearest station that's about straight across the flow from this one.
fn Neighbours.nearest_beside(self, pin: Pin, pins: Grid<Pin>, spacing: Int) -> [Pin?; 2] {
  heading = @stations[pin.station].heading
  var least = [F64(reach(spacing)); 2], nearest: [Pin?; 2] = [none, none]
  pins.visit_around(pin.point, reach(spacing), other => {
    offset = other.point.vector() - pin.point.vector()
    across = heading.cross(offset)
    side = Int(if across > 0.0 { Side.right } else { Side.left })

    // Stations are up to a spacing apart, so a line that passes by has one this near to level.
    is_level = heading.dot(offset).abs() < 0.6 * F64(spacing)
    if is_level and across.abs() < least[side] and not @are_in_a_row(pin.station, other.station) {
      least[side] = across.abs()
      nearest[side] = other
    }
  })

  nearest
}

// Whether two stations follow closely along one line, or would if it were a ring. Any others of
// that line can be neighbours, since it may come back beside itself, as a spiral or a small ring
// does.
fn Neighbours.are_in_a_row(self, one: Size, other: Size) -> Bool {
  line = @stations[one].line
  if @stations[other].line != line or @are_opposed(one, other) { return false }

  count = @starts[line + 1] - @starts[line]
  apart = (one - other).abs()
  min(apart, count - 1 - apart) <= 2
}

fn Neighbours.are_opposed(self, one: Size, other: Size) -> Bool {
  @stations[one].heading.dot(@stations[other].heading) < 0.0
}

// Another line, and which side it's on.
pub data Contact { line: Size, side: Side }

// Lines that meet at a wider angle than this, as at a corner or where flows collide, don't say
// which of them comes first across the flow.
const min_parallel_cosine = 0.8

// The other lines that run along a line. Each is listed once for every station at which it's the
// nearest.
pub fn Neighbours.of(self, line: Size) -> List<Contact> {
  var contacts = List<Contact>()
  for station in @stations[@starts[line]..@starts[line + 1]] {
    for side in Side.all {
      other = @stations[station.beside[Int(side)] else continue]
      if other.line != line and station.heading.dot(other.heading) >= min_parallel_cosine {
        contacts.push(Contact { line: other.line, side })
      }
    }
  }

  contacts
}

// A walk across the flow is at a station, and is about to leave it by one side.
pub data Walk { station: Size, side: Side }

pub fn Neighbours.line_at(self, walk: Walk) -> Size { @stations[walk.station].line }

pub fn Neighbours.step(self, walk: Walk) -> Walk? {
  station = try @stations[walk.station].beside[Int(walk.side)]
  is_reversed = @are_opposed(walk.station, station)
  Walk { station, side: if is_reversed { walk.side.opposite() } else { walk.side } }
}

// Whether the next step is to the same line, coming back the other way around a whirl's eye.
pub fn Neighbours.is_at_eye(self, walk: Walk) -> Bool {
  @step(walk) is some(next) and next.side != walk.side and @line_at(next) == @line_at(walk)
}
