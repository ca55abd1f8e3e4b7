// Which lines lie side by side in a finished print, and where.
import ../geometry { Point, Vector }
import ../sheet { Line }
import ./side { Side }

// A place on a line. `beside` has the nearest station across the flow on each side, if there's one.
data Station { line: Size, place: Vector, heading: Vector, beside: [Size?; 2] = [none, none] }

// A line's stations run from its own start to the next line's.
pub type Neighbours { stations: List<Station>, pub readonly starts: List<Size> }

// Lines aren't neighbours across a seam, which may hide one that would lie between them.
pub fn Neighbours.new(
  lines: [Line],
  spacing: Int,
  has_seam_between: fn(Point, Point) -> Bool,
) -> Neighbours {
  var stations = List<Station>(), starts: List<Size> = [0]
  for index, line in lines {
    stations.append(stations_along(line.points, index, F64(spacing)))
    starts.push(stations.size)
  }

  reach = 5 * spacing / 2  // Any wider space would have had a line started in it.
  var cells = Map<(Int, Int), List<Size>>()
  for index, station in stations {
    cells.get_or_insert(cell_of(station.place, reach), []).push(index)
  }

  for index in 0..stations.size {
    station = stations[index]
    (column, row) = cell_of(station.place, reach)
    var nearest = [F64(reach); 2], beside: [Size?; 2] = [none, none]
    for x in column - 1..=column + 1 {
      for y in row - 1..=row + 1 {
        for other in (cells.get((x, y)) else continue) {
          offset = stations[other].place - station.place
          across = station.heading.cross(offset)
          side = Int(if across > 0.0 { Side.right } else { Side.left })

          // Stations are up to a spacing apart, so a line that passes by has one this near to
          // level.
          is_level = station.heading.dot(offset).abs() < 0.6 * F64(spacing)

          // A line may come back beside itself, as a spiral or a small ring does.
          if stations[other].line == station.line
              and station.heading.dot(stations[other].heading) >= 0.0 {
            count = starts[station.line + 1] - starts[station.line]
            if are_in_a_row(index, other, count) { continue }
          }

          if is_level and across.abs() < nearest[side] {
            nearest[side] = across.abs()
            beside[side] = other
          }
        }
      }
    }

    for side in 0..2 {
      other = stations[beside[side] else continue]
      if has_seam_between(point_at(station.place), point_at(other.place)) { beside[side] = none }
    }

    stations[index].beside = beside
  }

  Neighbours { stations, starts }
}

// Whether two of a line's `count` stations are close along it, or would be if it were a ring.
fn are_in_a_row(one: Size, other: Size, count: Int) -> Bool {
  apart = (one - other).abs()
  min(apart, count - 1 - apart) <= 2
}

fn point_at(place: Vector) -> Point { Point.nearest(place) else panic("a line is on the page") }

fn cell_of(place: Vector, size: Int) -> (Int, Int) {
  point = point_at(place)
  (point.x / size, point.y / size)
}

// Stations at both ends of a line, and no more than `interval` apart.
fn stations_along(points: [Point], line: Size, interval: F64) -> List<Station> {
  var stations = List<Station>()
  for i in 1..points.size {
    start = points[i - 1].vector()
    end = points[i].vector()
    heading = (end - start).normalize_or_zero()
    is_due = stations.last().map(last => (end - last.place).length() > interval) else true
    if is_due { stations.push(Station { line, place: start, heading }) }
    if i == points.size - 1 { stations.push(Station { line, place: end, heading }) }
  }

  stations
}

// Another line, and which side it's on.
pub data Contact { line: Size, side: Side }

// Lines that meet at a wider angle than this, as at a corner or where flows collide, don't say
// which of them comes first across the flow.
const min_parallel_cosine = 0.8

// The other lines that run along a line. Each is listed once for every station at which it's the
// nearest.
pub fn Neighbours.of(self, line: Size) -> List<Contact> {
  var contacts = List<Contact>()
  for station in @stations[@starts[line]..@starts[line + 1]] {
    for side in Side.all {
      other = @stations[station.beside[Int(side)] else continue]
      if other.line != line and station.heading.dot(other.heading) >= min_parallel_cosine {
        contacts.push(Contact { line: other.line, side })
      }
    }
  }

  contacts
}

// A walk across the flow is at a station, and is about to leave it by one side.
pub data Walk { station: Size, side: Side }

pub fn Neighbours.line_at(self, walk: Walk) -> Size { @stations[walk.station].line }

pub fn Neighbours.step(self, walk: Walk) -> Walk? {
  station = try @stations[walk.station].beside[Int(walk.side)]
  is_reversed = @stations[walk.station].heading.dot(@stations[station].heading) < 0.0
  Walk { station, side: if is_reversed { walk.side.opposite() } else { walk.side } }
}

// Whether the next step is to the same line, coming back the other way around a whirl's eye.
pub fn Neighbours.is_at_eye(self, walk: Walk) -> Bool {
  @step(walk) is some(next) and next.side != walk.side and @line_at(next) == @line_at(walk)
}
