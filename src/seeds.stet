// Places from which to try a line, before there's another to start it beside.
import math { tau }
import vectors { vec2 }
import ./design { Spacing }
import ./geometry { Point, Vector }
import ./outline { Outline }
import ./sheet { Rules }

// Places from which a line would run close along an obstacle. The circles' come first.
pub fn along_obstacles(rules: Rules, spacing: Spacing) -> List<Point> {
  outlines = rules.obstacles.list.map(obstacle => Outline(obstacle, rules.standoff()))
  outlines
    .sorted_by(outline => not outline.is_circle())
    .flat_map(outline => shore(outline, F64(spacing) / 16.0, F64(spacing)))
}

// The middle of the part, and then a lattice, for the places that spreading can't reach.
pub fn across_part(rules: Rules, spacing: Spacing) -> List<Point> {
  bounds = rules.bounds()
  var seeds: List<Point> = [bounds.middle()]
  for y in Int(bounds.top_left.y)..=bounds.bottom_right.y by spacing {
    for x in Int(bounds.top_left.x)..=bounds.bottom_right.x by spacing {
      seeds.push(Point { x, y })
    }
  }

  seeds
}

// Places just clear of the part's seams, since the lattice can miss a strip that's narrower than
// the spacing.
pub fn along_seams(rules: Rules, spacing: Spacing) -> List<Point> {
  (offset, interval) = (F64(rules.seam_room()) * 17.0 / 16.0, F64(spacing))
  var seeds = rules.region.inlay.map(shape => shore(Outline(shape, 0.0), -offset, interval)) else []
  bounds = rules.bounds()
  for shape in rules.region.overlays.list {
    if shape.bounds_in(bounds).is_empty() { continue }
    seeds.append(shore(Outline(shape, 0.0), offset, interval))
  }

  seeds
}

// Places that are `offset` outside the outline, or inside if that's negative, about `interval`
// apart. Some are on the wrong side, or nearer to another part of it.
fn shore(outline: Outline, offset: F64, interval: F64) -> List<Point> {
  reach = (outline.rim + offset).abs()
  var places = List<Vector>()
  for edge in outline.edges {
    aside = edge.heading.perpendicular() * reach
    for way in fractions(edge.length / interval) {
      places.push(edge.start + edge.heading * (edge.length * way) + aside)
      places.push(edge.start + edge.heading * (edge.length * way) - aside)
    }

    for way in fractions(tau * reach / interval) {
      places.push(edge.start + vec2((tau * way).cos(), (tau * way).sin()) * reach)
    }
  }

  places.filter_map(Point.nearest)
}

// The middles of about `count` equal parts of the range from 0 to 1.
fn fractions(count: F64) -> List<F64> {
  parts = count.ceil().to_int() else panic("a design's lengths are finite")
  List.filled_by(parts, i => (F64(i) + 0.5) / F64(parts))
}
