// Puts a print's lines in order across the flow, so that a count can sweep over them without
// passing a line that it has to come back for.
import graph { Graph }
import ./neighbours { Contact }
import ./side { Side }

// For each side and each line, the lines that border it there, and along how many stations. A count
// goes `toward` one side, and has those lines ahead of it.
pub type Borders { ahead: [List<Map<Size, Int>>; 2] }

pub fn Borders.new(line_count: Size, contacts_of: fn(Size) -> List<Contact>) -> Borders {
  blank = List.filled(line_count, Map<Size, Int>())
  var ahead = [blank, blank]
  for line in 0..line_count {
    for contact in contacts_of(line) {
      ahead[Int(contact.side)][line].increment(contact.line)
      ahead[Int(contact.side.opposite())][contact.line].increment(line)
    }
  }

  Borders { ahead }
}

fn Borders.ahead_of(self, line: Size, toward: Side) -> read Map<Size, Int> {
  @ahead[Int(toward)][line]
}

pub fn Borders.behind(self, line: Size, toward: Side) -> read Map<Size, Int> {
  @ahead_of(line, toward.opposite())
}

// Around a source, a sink or a spiral, going across the flow leads back to the start. Lines that
// lead to each other like that make one lap, and any other line is a lap by itself.
//
// `depths` has the lap's lines in order. A line's depth is the longest chain of them that's behind
// it, and `length` is the longest that goes all the way around.
pub data Lap { toward: Side, depths: Map<Size, Int>, length: Int }

pub fn Lap.first_line(self) -> Size { @depths.key_at(0) }

// Every line is in one lap. The count goes right from the first line as far as it can, then left
// from all that it has reached, and so on. So a lap only has earlier ones behind it, and none
// ahead.
pub fn Borders.laps(self) -> List<Lap> {
  graphs = Side.all.map(
    toward => Graph.of_lists(@ahead[Int(toward)].map(border => border.map((line, _) => Int(line))))
  )

  // These are the same for all of a lap's lines, and rise to the right.
  labels = graphs[Int(Side.left)].strongly_connected_components().labels
  var laps = List<Lap>(), is_reached = List.filled(labels.size, false)
  for first in 0..labels.size {
    var starts: List<Int> = [first], toward = Side.right
    while not starts.is_empty() {
      // allow(slow-guard): it only loops over the starts.
      reached = graphs[Int(toward)].mark_reached(edit is_reached, starts, (_, _) => true)
      lines = reached.map(line => Size(line)).sorted_by(line => toward.step * labels[line])
      for lap in lines.chunks_by(line => labels[line]) { laps.push(@lap_of(lap, toward)) }

      starts = lines.flat_map(line => @behind(line, toward).map((other, _) => Int(other)))
      toward = toward.opposite()
    }
  }

  laps
}

fn Borders.lap_of(self, lines: [Size], toward: Side) -> Lap {
  var depths = Map<Size, Int>(), length = 1
  for line in @order(lines, toward) {
    var depth = 0
    for other, _ in @behind(line, toward) {
      if depths.get(other) is some(earlier) { depth = max(depth, earlier + 1) }
    }

    depths[line] = depth
    for other, _ in @ahead_of(line, toward) {
      if depths.get(other) is some(start) { length = max(length, depth + 1 - start) }
    }
  }

  Lap { toward, depths, length }
}

// A lap has to be cut somewhere, so the next line is the one that waits for others along the least
// share of its length. Once the cut is made, that's nearly always one that waits for none.
fn Borders.order(self, lines: [Size], toward: Side) -> List<Size> {
  var waiting = Map.of(lines, line => (line, 0))
  for line in lines {
    for other, length in @ahead_of(line, toward) {
      if edit waiting.get(other) is some(blocked) { blocked += length }
    }
  }

  var queue = Heap<Wait>(), order = List<Size>()
  for line, blocked in waiting { queue.push(@wait(line, blocked, toward), is_less) }
  while queue.pop(is_less) is some(Wait { line, .. }) {
    if waiting.swap_remove(line) is none { continue }

    order.push(line)
    for other, length in @ahead_of(line, toward) {
      edit blocked = waiting.get(other) else continue
      blocked -= length
      queue.push(@wait(other, blocked, toward), is_less)
    }
  }

  order
}

// A line waits along `blocked` of the `whole` stations at which it has another behind it.
data Wait { line: Size, blocked: Int, whole: Int }

fn Borders.wait(self, line: Size, blocked: Int, toward: Side) -> Wait {
  Wait { line, blocked, whole: @behind(line, toward).values().sum() }
}

// Of two that wait as much, the earlier line goes first, since it's likely to be the longer.
fn is_less(one: Wait, other: Wait) -> Bool {
  (one.blocked * other.whole, one.line) < (other.blocked * one.whole, other.line)
}
