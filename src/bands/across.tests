// Each pair is a line, and one that's on its right, along so many stations.
fn laps_of(line_count: Size, pairs: [(Size, Size, Size)]) -> List<Lap> {
  Borders(
    line_count,
    line => pairs
      .filter(pair => pair.0 == line)
      .flat_map(((_, other, length)) => List.filled(length, Contact { line: other, side: :right })),
  ).laps()
}

fn visits(laps: [Lap]) -> List<(Size, Side)> {
  laps.flat_map(lap => lap.depths.map((line, _) => (line, lap.toward)))
}

test "a line that lies between two others comes between them" {
  expect visits(laps_of(3, [(0, 1, 9), (0, 2, 1), (2, 1, 1)]))
    == [(0, :right), (2, :right), (1, :right)]
}

test "a branch that joins from behind is counted back from where it joins" {
  expect visits(laps_of(5, [(0, 1, 1), (2, 1, 1), (3, 2, 1), (3, 4, 1)]))
    == [(0, :right), (1, :right), (2, :left), (3, :left), (4, :right)]
}

test "a lap is as long as its longest way around" {
  [lap] = laps_of(4, [(0, 1, 5), (1, 2, 5), (2, 0, 5), (1, 3, 2), (3, 2, 2)])
    else panic("there's one lap")
  expect lap.length == 4 and lap.depths.entry_list().map(entry => entry.key) == [0, 1, 3, 2]
}

type Number = Int where 0 <= it < 8

test "every line is in one lap, and no line of an earlier lap is ahead of it" (
  pairs: List<(Number, Number)>,
) {
  contacts = pairs
    .filter(((one, other)) => one != other)
    .map(((one, other)) => (Size(one), Size(other), Size(1)))
  laps = laps_of(8, contacts)
  expect visits(laps).map(visit => visit.0).sorted() == [0, 1, 2, 3, 4, 5, 6, 7]
  for index, lap in laps {
    for (low, high, _) in contacts {
      (line, ahead) = if lap.toward is :right { (low, high) } else { (high, low) }
      expect not (lap.depths.has(line) and laps[..index].any(earlier => earlier.depths.has(ahead)))
    }
  }
}
