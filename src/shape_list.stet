// A list of shapes, grouped so that it's quick to tell whether a point is clear of them all.
import ./geometry { Area, Length, Point, square }
import ./proofs/outside
import ./shape { Shape }

// `bounds` holds all the shapes' corners, and `rim` is the widest of their rims.
type Group { shapes: List<Shape>, bounds: Area, rim: Length }
  claim every shape in @shapes {
    shape.rim <= @rim
      and @bounds.has(shape.bounds.top_left)
      and @bounds.has(shape.bounds.bottom_right)
  }

fn Group.new(shapes: [Shape]) -> Group {
  require not shapes.is_empty()
  claim result.shapes == shapes

  var bounds = shapes[0].bounds, rim: Length = 0
  for shape in shapes {
    bounds = bounds.grown_to(shape.bounds.top_left).grown_to(shape.bounds.bottom_right)
    rim = max(rim, shape.rim)
  }

  Group { shapes, bounds, rim }
}

pub type ShapeList { pub readonly list: List<Shape>, groups: List<Group> }
  claim every shape in @list {
    any group in @groups { group.shapes.has(shape) }
  }
  claim every group in @groups {
    every shape in group.shapes { @list.has(shape) }
  }

// The groups are strips down the page, and there are about as many as each has shapes.
pub fn ShapeList.new(take list: List<Shape> = []) -> ShapeList {
  claim result.list == old list

  sorted = list.sorted_by(shape => (shape.bounds.top_left.x, shape.bounds.top_left.y))
  group_size = list.size.isqrt() + 1
  var groups = List<Group>(), done: Size = 0
  while done < sorted.size {
    invariant done <= sorted.size and every shape in sorted[..done] {
      any group in groups { group.shapes.has(shape) }
    }

    end = min(done + group_size, sorted.size)
    groups.push(Group(sorted[done..end]))
    done = end
  }

  ShapeList { list, groups }
}

// Whether a point is outside every shape, and at least `room` from its rim. It needs `spare` more
// than that, in the sense of Pythagoras: the square of `spare` is added to that of the distance.
pub fn ShapeList.are_clear_of(self, point: Point, room: Int, spare: Length = 0) -> Bool {
  require 0 <= room <= 1 << 30
  claim result == every shape in @list {
    shape.is_clear_of(point, square(shape.rim + room) + square(spare))
  }

  for done, group in @groups {
    invariant every earlier in @groups[..done] {
      every shape in earlier.shapes {
        shape.is_clear_of(point, square(shape.rim + room) + square(spare))
      }
    }

    if group.bounds.distance_beyond(point) > group.rim + room + spare {
      prove every shape in group.shapes {
        shape.is_clear_of(point, square(shape.rim + room) + square(spare))
      } by {
        far_shape_is_clear(shape, point, room, spare)
      }

      continue
    }

    for shape in group.shapes {
      reach = shape.rim + room
      if not shape.is_clear_of(point, reach * reach + spare * spare) { return false }
    }
  }

  true
}

proof fn far_shape_is_clear(shape: Shape, point: Point, room: Int, spare: Length) {
  require room >= 0, shape.bounds.distance_beyond(point) > shape.rim + room + spare
  claim shape.is_clear_of(point, square(shape.rim + room) + square(spare))

  outside.far_point_is_clear(shape, point, square(shape.rim + room) + square(spare))
}
