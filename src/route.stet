// Orders one pen's lines, and chooses which end each starts from, to shorten the travel with the
// pen lifted. The pen sets out from the page's top left corner.
import ./ends { Ends }
import ./geometry { Point, distance, distance_squared, unrounded_distance }
import ./sheet { Line }

const home = Point { x: 0, y: 0 }

// The most strokes that are turned around at once. It keeps a huge print from taking much longer
// to order than to comb.
const max_run = 500

// `start` and `end` are where the pen goes down and comes up.
pub data Stroke { line: Size, is_reversed: Bool, start: Point, end: Point }

fn Stroke.new(lines: [Line], line: Size) -> Stroke {
  points = lines[line].points
  Stroke { line, is_reversed: false, start: points[0], end: points[points.size - 1] }
}

fn Stroke.turned(self) -> Stroke {
  Stroke { line: @line, is_reversed: not @is_reversed, start: @end, end: @start }
}

fn Stroke.ends(self) -> [Point; 2] { [@start, @end] }

pub spec fn times_drawn(strokes: [Stroke], line: Int) -> Int {
  strokes.count(stroke => stroke.line == line)
}

// Whether the stroke's ends, by which travel is counted, are those of its line.
pub spec fn Stroke.fits(self, lines: [Line]) -> Bool {
  if @line >= lines.size { return false }

  points = lines[@line].points
  if @is_reversed {
    points.last() == @start and points.first() == @end
  } else {
    points.first() == @start and points.last() == @end
  }
}

// Whether each stroke is one of `earlier`, drawn from either end.
spec fn come_from(strokes: [Stroke], earlier: [Stroke]) -> Bool {
  every stroke in strokes { earlier.has(stroke) or earlier.has(stroke.turned()) }
}

// `share` has the indexes of the lines to draw.
pub fn plan(lines: [Line], share: [Size]) -> List<Stroke> {
  claim every line: Size { times_drawn(result, line) == share.count_of(line) }
  claim every stroke in result { stroke.fits(lines) }

  var strokes = share.map(line => Stroke(lines, line))
  order_by_nearest(edit strokes)
  untangle(edit strokes)
  strokes
}

pub fn travel(strokes: [Stroke]) -> F64 {
  var total = 0.0
  for i, stroke in strokes {
    total += unrounded_distance(pen_before(strokes, i), stroke.start)
  }

  total
}

fn pen_before(strokes: [Stroke], index: Size) -> Point {
  if index == 0 { home } else { strokes[index - 1].end }
}

// The cells are sized so that there are about as many as there are strokes.
fn ends_of(strokes: [Stroke]) -> Ends {
  points = strokes.flat_map(stroke => stroke.ends())
  extent = points.map(point => max(point.x.abs(), point.y.abs())).max() else 0
  var ends = Ends(extent / (strokes.size.isqrt() + 1) + 1)
  for index, stroke in strokes { ends.add(index, stroke.ends()) }
  ends
}

// Always goes on to the nearest end of a stroke that's still to be drawn.
fn order_by_nearest(edit strokes: [Stroke]) {
  claim every line: Size { times_drawn(strokes, line) == times_drawn(old strokes, line) }
  claim come_from(strokes, old strokes)

  var ends = ends_of(strokes)
  for next in 0..strokes.size {
    pen = pen_before(strokes, next)
    nearest = ends.nearest(pen) else panic("a stroke is left")

    // Strokes are filed by where they are in the list, so the one that makes way is filed again.
    ends.remove(nearest, strokes[nearest].ends())
    if nearest != next {
      ends.remove(next, strokes[next].ends())
      ends.add(nearest, strokes[next].ends())
    }

    strokes.swap(next, nearest)
    if distance_squared(pen, strokes[next].end) < distance_squared(pen, strokes[next].start) {
      strokes[next] = strokes[next].turned()
    }
  }
}

// Draws a run of strokes backward wherever that saves travel, which is known as 2-opt. Each change
// saves at least a micrometre, so this ends.
fn untangle(edit strokes: [Stroke]) {
  claim every line: Size { times_drawn(strokes, line) == times_drawn(old strokes, line) }
  claim come_from(strokes, old strokes)

  var is_improving = true
  while is_improving {
    is_improving = false
    for first in 0..strokes.size {
      for last in first..min(first + max_run, strokes.size) {
        if saving(strokes, first, last) > 0 {
          turn_around(edit strokes, first, last)
          is_improving = true
        }
      }
    }
  }
}

fn saving(strokes: [Stroke], first: Size, last: Size) -> Int {
  pen = pen_before(strokes, first)
  start = strokes[first].start
  end = strokes[last].end
  on_entry = distance(pen, start) - distance(pen, end)
  after = strokes.get(last + 1) else return on_entry
  on_entry + distance(end, after.start) - distance(start, after.start)
}

fn turn_around(edit strokes: [Stroke], first: Size, last: Size) {
  claim every line: Size { times_drawn(strokes, line) == times_drawn(old strokes, line) }
  claim come_from(strokes, old strokes)

  strokes[first..last + 1].reverse()
  for i in first..last + 1 { strokes[i] = strokes[i].turned() }
}
