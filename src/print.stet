// All the lines of a print. Each part of it is combed on a sheet of its own, by its own rules.
import ./comb { comb }
import ./design { Design }
import ./sheet { Line }

pub type Print { pub readonly design: Design, pub readonly lines: List<Line> }

pub fn Print.new(design: Design) -> Print {
  var lines = List<Line>()
  for part in design.first_part()..design.inlays.size + 1 {
    for line in take comb(design, part).into_lines() { lines.push(Line { ..line, part }) }
  }

  Print { design, lines }
}
