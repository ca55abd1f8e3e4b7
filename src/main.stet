// comb [DESIGN] [-o FILE]
import cli
import io
import system
import ./design { Design }
import ./parser
import ./plot { Plot }
import ./svg

// Fills a page with evenly spaced flow lines, and writes an SVG for a pen plotter.
data Options {
  design: cli.File?,  // the design to read, or else standard input
  out: cli.File?,     // where to save the SVG, or else standard output
}

Options is cli.Cli { design as "DESIGN", out as "-o --out FILE" }

type Failure = bad_design(Text) | bad_input(Text) | write_failed(Text)

// Only `write` changes a file.
claim never uses io.save_or_print except [write]
claim never uses files except [files.read, write]

// Whether the path was last seen to lead to no plain file, an empty one, or one that begins with <.
spec fn was_seen_replaceable(path: Path) -> Bool {
  last io.stat(seen) returned found and seen == path and match found {
    none => true
    some(stat) => stat.kind != :file or stat.size == 0 or every contents: List<u8> {
      if io.holds(path.display(), contents) { contents.first() == '<' }
    }
  }
}

// Tracing can take minutes, so the look that counts is one that `write` takes itself.
claim before io.save_or_print(out, _) inside write {
  if out is some(path) { was_seen_replaceable(path) }
}

// No line is traced until the design has been read, and then the output has been looked at.
claim before refuse_unless_replaceable(_) { parse_design returned _ }
claim before Plot.new(_) { refuse_unless_replaceable returned _ }

// No print that's too large is ever begun.
claim before Plot.new(design) { design.is_within_size_limit() }

// All that's saved is the drawing of the design that was read, and it's never blank.
claim before write(_, document) {
  last svg.drawing returned drawing and document == drawing.xml()
}

claim before svg.drawing(design, plot) {
  last parser.parse returned parsed
    and identical(design, parsed)
    and last Plot.new(plotted) returned made
    and identical(plotted, design)
    and identical(plot, made)
    and not plot.print.lines.is_empty()
}

fn read_source(file: cli.File?) -> List<u8> {
  io.reader_or_stdin(file?.path()).read_all() catch e { fail Failure.bad_input("{e}") }
}

fn parse_design(source: [u8]) -> Design {
  text = source.utf8() else fail Failure.bad_design("the design isn't UTF-8 text")
  parser.parse(text) catch mistake { fail Failure.bad_design(mistake.message) }
}

// An SVG begins with <, and no design does. Only a plain file is read, since reading a pipe or a
// terminal would wait.
fn refuse_unless_replaceable(out: cli.File?) {
  path = out?.path() else return
  found = io.stat(path) catch e { fail Failure.write_failed("{e}") }
  stat = found else return
  if stat.kind != :file or stat.size == 0 { return }

  start = io.open(path).read_exact(0, 1) catch e { fail Failure.bad_input("{e}") }
  if start != "<".bytes {
    fail Failure.bad_input("\"{path.display()}\" isn't an SVG, so --out won't replace it")
  }
}

fn write(options: Options, document: Str) {
  refuse_unless_replaceable(options.out)
  io.save_or_print(options.out?.path(), add => add(document)) catch e {
    fail Failure.write_failed("{e}")
  }
}

fn run(options: Options) {
  claim if succeeds { write returned _ }
  claim never uses Stdout except [write]

  design = parse_design(read_source(options.design))
  refuse_unless_replaceable(options.out)

  plot = Plot(design)
  if plot.print.lines.is_empty() {
    fail Failure.bad_design(
      "no line fits: the design needs a drift, a whirl or a source, and room for min-length"
    )
  }

  write(options, svg.drawing(design, plot).xml())
  for layer in plot.layers { io.print_error(plot.summary(layer)) }
  for warning in plot.warnings() { io.print_error("comb: warning: {warning}") }
}

fn report_error(exit_code: u8, message: Str) -> u8 {
  io.report(exit_code, "comb: {system.unquoted_line(message)}")
}

fn main() -> u8 {
  options = cli.read<Options>("comb") catch e { return cli.report(e) }
  run(options) catch failure {
    return match failure {
      :bad_design(message) => report_error(1, message)
      :bad_input(message) => report_error(2, message)
      :write_failed(message) => report_error(3, message)
    }
  }

  0
}
