// All the lines of a print, as they were traced. Each part of it is combed on a sheet of its own,
// by its own rules. proofs/saved.stet shows what that comes to for the whole print.
import ./comb { comb }
import ./design { Design, Inlay }
import ./part { Part }
import ./sheet { Line, are_separate }

pub type Print { pub readonly design: Design, pub readonly lines: List<Line> }
  claim every line in @lines {
    @design.draws(line.part) and @design.rules(line.part).are_kept_by(line.points)
  }
  claim every i in 0..@lines.size {
    every j in 0..i {
      if @lines[i].part == @lines[j].part {
        are_separate(@lines[i].points, @lines[j].points, @design.rules(@lines[i].part).clearance())
      }
    }
  }

pub fn Print.new(design: Design) -> Print {
  claim identical(result.design, design)

  // It has just the lines that each part's sheet accepted.
  claim every part: Part {
    if design.draws(part) {
      result.lines.filter(line => line.part == part) == lines_of(design, part)
    }
  }

  parts = design.drawn_parts()
  var lines = List<Line>()
  for done, part in parts {
    invariant every line in lines {
      parts[..done].has(line.part) and design.rules(line.part).are_kept_by(line.points)
    }

    invariant every earlier in parts[..done] {
      lines.filter(line => line.part == earlier) == lines_of(design, earlier)
    }

    lines.append(lines_of(design, part))
  }

  Print { design, lines }
}

fn lines_of(design: Design, part: Part) -> List<Line> {
  claim result.size == comb(design, part).lines.size
  claim every i, line in comb(design, part).lines { result[i] == Line { ..line, part } }
  claim every line in result {
    line.part == part and design.rules(part).are_kept_by(line.points)
  }

  claim every i in 0..result.size {
    every j in 0..i {
      are_separate(result[i].points, result[j].points, design.rules(part).clearance())
    }
  }

  var lines = comb(design, part).into_lines()
  for edit line in lines { line.part = part }
  lines
}

// The inlays that got no line, in the design's order.
pub fn Print.empty_inlays(self) -> List<Inlay> {
  drawn = Set.of(@lines.map(line => line.part))
  var empty = List<Inlay>()
  for index, inlay in @design.inlays {
    if not drawn.has(:inlay(index)) { empty.push(inlay) }
  }

  empty
}
