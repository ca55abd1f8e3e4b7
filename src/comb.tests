import vectors { vec2 }
import ./eddy { Eddy }
import ./geometry { distance }
import ./palette { Palette, Pen }
import ./shape { Shape }

const plain = Design {
  width: 60_000,
  height: 40_000,
  margin: 5000,
  spacing: 2000,
  gap: 1000,
  min_length: 4000,
  drift: vec2(1.0, 0.0),
}

const middle = Point { x: 30_000, y: 20_000 }

test "a plain drift rules the page at the spacing" {
  pens = [Pen { name: "red", color: "#f00" }, Pen { name: "blue", color: "#00f" }]
  lines = comb(Design { ..plain, palette: Palette { pens } }).lines
  expect lines.map(line => Int(line.points[0].y)).sorted()
    == List.filled_by(15, i => 6000 + 2000 * i)
  expect lines.all(line => line.points[0].y == middle.y + 2000 * line.rank)
  expect lines.all(line => path_length(line.points) > 49_000)
}

test "lines still start beside each other when the gap is the whole spacing" {
  expect comb(Design { ..plain, gap: 2000 }).lines.size == 15
}

test "a part of the page that's walled off is filled too" {
  wall = Shape([Point { x: 0, y: 12_000 }, Point { x: 60_000, y: 12_000 }], rim: 3000)

  lines = comb(Design { ..plain, obstacles: [wall] }).lines
  expect lines.any(line => line.points[0].y < 9000) and lines.any(line => line.points[0].y > 15_000)
}

test "no part of a busy page is left bald" {
  stone = Point { x: 45_000, y: 25_000 }
  sheet = comb(Design {
    ..plain,
    eddies: [
      Eddy { center: middle, radius: 9000, spin: 1.0 },
      Eddy { center: Point { x: 12_000, y: 12_000 }, radius: 5000, outflow: 1.0 },
    ],
    obstacles: [Shape([stone], rim: 4000)],
  })

  for x in 6000..55_000 by 1000 {
    for y in 6000..35_000 by 1000 {
      place = Point { x, y }
      if distance(place, stone) > 5000 { expect not sheet.has_room(place, 3000) }
    }
  }
}

test "a page is left empty if no line on it is long enough" {
  expect comb(Design { ..plain, min_length: 51_000 }).lines.is_empty()
}

test "the seed alone decides where lines start" {
  design = Design { ..plain, eddies: [Eddy { center: middle, radius: 9000, spin: 1.0 }] }
  expect comb(design).lines == comb(design).lines
  expect comb(design).lines != comb(Design { ..design, seed: 2 }).lines
}

test "lines run close along an obstacle" {
  sheet = comb(Design { ..plain, obstacles: [Shape([middle], rim: 8000)] })
  angle = F64(each(45, 70, 90, 120, 235, 270, 315)).to_radians()
  shore = Point.nearest(middle.vector() + vec2(angle.cos(), angle.sin()) * 8800.0)
    else panic("on the page")
  expect sheet.lines.any(line => line.points.any(point => distance(point, shore) < 400))
}

// Places and sizes are in sixteenths of the page, so that shapes often touch or coincide.
type Sixteenths = Int where 0 <= it <= 16
type Strength = Int where -2 <= it <= 2
type Spot = (Sixteenths, Sixteenths)
type Shapes<T> = List<T> where it.size <= 3

table Scale | sixteenth: Int {
  finest    | 50
  ordinary  | 2000
  largest   | 625_000
}

test "any shapes at any scale give lines that keep their distance" (
  scale: Scale,
  gap: Sixteenths,
  drift: Strength,
  eddies: Shapes<(Spot, Sixteenths, Strength, Strength)>,
  obstacles: Shapes<(Spot, Shapes<Spot>, Sixteenths)>,
) {
  unit = scale.sixteenth
  design = Design {
    width: 16 * unit,
    height: 16 * unit,
    margin: 0,
    spacing: unit,
    gap: max(gap * unit / 16, 25),
    min_length: 0,
    drift: vec2(F64(drift), 0.0),
    eddies: eddies.map(((spot, radius, spin, outflow)) => Eddy {
      center: point_at(spot, unit),
      radius: max(radius * unit, 1),
      spin: F64(spin),
      outflow: F64(outflow),
    }),
    obstacles: obstacles.map(
      ((first, others, rim)) => Shape(
        [point_at(first, unit)] + others.map(spot => point_at(spot, unit)),
        rim: rim * unit / 4,
      )
    ),
  }

  lines = comb(design).lines
  if drift != 0 and obstacles.is_empty() { expect lines.size >= 5 }

  // The ends are where a line comes closest to crowding.
  for i, line in lines {
    for end in [line.points[0], line.points[line.points.size - 1]] {
      for j, other in lines {
        expect i == j or other.points.all(point => distance(point, end) >= design.gap)
      }
    }
  }
}

fn point_at(spot: Spot, unit: Int) -> Point { Point { x: spot.0 * unit, y: spot.1 * unit } }
