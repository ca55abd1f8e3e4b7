// All the lines of a print. Each part of it is combed on a sheet of its own, by its own rules.
import ./comb { comb }
import ./design { Design, Inlay }
import ./sheet { Line }

pub type Print { pub readonly design: Design, pub readonly lines: List<Line> }

pub fn Print.new(design: Design) -> Print {
  var lines = List<Line>()
  for part in design.first_part()..design.inlays.size + 1 {
    for line in take comb(design, part).into_lines() { lines.push(Line { ..line, part }) }
  }

  Print { design, lines }
}

// The inlays that got no line, in the design's order.
pub fn Print.empty_inlays(self) -> List<Inlay> {
  drawn = Set.of(@lines.map(line => line.part))
  var empty = List<Inlay>()
  for index, inlay in @design.inlays {
    if not drawn.has(index + 1) { empty.push(inlay) }
  }

  empty
}
