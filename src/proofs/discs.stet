// A traced point's leeway makes a disc around it. All of that disc keeps clear of the seams, the
// obstacles and other lines' discs. None of this is built into the program.
import ../geometry { Length, Point, distance_squared, square }
import ../shape { Shape }
import ../sheet { Rules }
import ./cover
import ./feet { is_disc_apart }
import ./spots { Fraction, Spot, are_apart, is_in_disc, spot_at, spot_between }
import ./sweep { quarter_turns }

pub spec fn is_allowed(rules: Rules, point: Point, leeway: Length) -> Bool {
  rules.allow_point(point) and (leeway == 0 or rules.allow_disc(point, leeway))
}

pub proof fn disc_keeps_off_seams(rules: Rules, point: Point, leeway: Length, outside: Spot) {
  require is_allowed(rules, point, leeway), outside.scale > 0, not rules.region.has(outside)
  claim is_disc_apart(point, leeway, outside, square(rules.halo()) + square(rules.half_step))

  prove not is_in_disc(outside, point, rules.seam_room() + leeway)

  disc_keeps_away(
    point,
    leeway,
    outside,
    rules.seam_room(),
    square(rules.halo()) + square(rules.half_step),
  )
}

proof fn disc_keeps_away(point: Point, leeway: Int, other: Spot, room: Int, limit_squared: Int) {
  require other.scale > 0, leeway >= 0, room >= 0, limit_squared <= square(room)
  require are_apart(spot_at(point), other, square(room + leeway))
  claim is_disc_apart(point, leeway, other, limit_squared)

  prove every spot: Spot {
    if is_in_disc(spot, point, leeway) { are_apart(spot, other, limit_squared) }
  } by {
    cover.moved_point_stays_apart(spot, point, leeway, other, room)
  }
}

pub proof fn discs_keep_apart(
  point: Point,
  leeway: Length,
  center: Point,
  radius: Length,
  spot: Spot,
  clearance: Int,
  limit_squared: Int,
) {
  require clearance >= 0, limit_squared <= square(clearance), is_in_disc(spot, center, radius)
  require distance_squared(center, point) >= square(clearance + 2 * max(radius, leeway))
  claim is_disc_apart(point, leeway, spot, limit_squared)

  cover.moved_point_stays_apart(spot, center, radius, spot_at(point), clearance + leeway)
  disc_keeps_away(point, leeway, spot, clearance, limit_squared)
}

pub proof fn disc_keeps_off_edge(
  rules: Rules,
  point: Point,
  leeway: Length,
  obstacle: Shape,
  edge: Size,
  way: Fraction,
) {
  require is_allowed(rules, point, leeway), rules.obstacles.list.has(obstacle)
  require edge < obstacle.corners.size, way.is_proper()

  spec start = obstacle.corners[edge]
  spec end = obstacle.edge_end(edge)
  spec limit_squared = square(obstacle.rim + rules.halo()) + square(rules.half_step)
  claim is_disc_apart(point, leeway, spot_between(start, end, way), limit_squared)

  if leeway == 0 {
    spots.edge_keeps_away(point, start, end, way, limit_squared)
    prove every spot: Spot {
      if is_in_disc(spot, point, 0) {
        are_apart(spot, spot_between(start, end, way), limit_squared)
      }
    } by {
      cover.unmoved_point_stays_apart(spot, point, spot_between(start, end, way), limit_squared)
    }
  } else {
    spec room = obstacle.rim + rules.seam_room()

    // The point is its leeway further from the edge than any of its disc has to be.
    spots.edge_keeps_away(point, start, end, way, square(room + leeway))
    disc_keeps_away(point, leeway, spot_between(start, end, way), room, limit_squared)
  }
}

pub proof fn near_a_point_is_outside(
  rules: Rules,
  point: Point,
  leeway: Length,
  obstacle: Shape,
  spot: Spot,
) {
  require is_allowed(rules, point, leeway), rules.obstacles.list.has(obstacle)
  require is_in_disc(spot, point, rules.half_step + leeway)
  claim quarter_turns(obstacle.corners, spot) == 0

  spec limit_squared = if leeway == 0 {
    square(obstacle.rim + rules.halo()) + square(rules.half_step)
  } else {
    square(obstacle.rim + rules.seam_room() + leeway)
  }

  cover.disc_is_on_one_side(obstacle, point, rules.half_step + leeway, limit_squared, spot)
}
