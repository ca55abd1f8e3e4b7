type Place = Int where -30 <= it <= 30
type Small = Int where 0 <= it <= 6

test "a point is as clear of a list of shapes as of each of them" (
  bars: List<(Place, Place, Small, Small, Small)>,
  room: Small,
  spare: Small,
) {
  list = bars.map(
    ((x, y, wide, tall, rim)) => Shape([Point { x, y }, Point { x: x + wide, y: y - tall }], rim)
  )
  shapes = ShapeList(list)
  for x in -50..=50 {
    for y in -50..=50 by 3 {
      point = Point { x, y }
      expect shapes.are_clear_of(point, room, spare)
        == list.all(shape => shape.is_clear_of(point, (shape.rim + room).pow(2) + spare.pow(2)))
    }
  }
}
