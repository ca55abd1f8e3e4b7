// comb [DESIGN] [-o FILE]
import cli
import io
import system
import ./design { Design }
import ./parser
import ./plot { Plot }
import ./svg

// Fills a page with evenly spaced flow lines, and writes an SVG for a pen plotter.
data Options {
  design: cli.File?,  // the design to read, or else standard input
  out: cli.File?,     // where to save the SVG, or else standard output
}

Options is cli.Cli { design as "DESIGN", out as "-o --out FILE" }

type Failure = bad_design(Text) | bad_input(Text) | write_failed(Text)

fn read_design(file: cli.File?) -> Design {
  bytes = io.reader_or_stdin(file?.path()).read_all() catch e { fail Failure.bad_input("{e}") }
  text = bytes.utf8() else fail Failure.bad_design("the design isn't UTF-8 text")
  parser.parse(text) catch mistake { fail Failure.bad_design(mistake.message) }
}

fn refuse_to_overwrite_design(options: Options) {
  design = options.design else return
  out = options.out else return
  is_same = io.is_same_file(design.path(), out.path()) catch e { fail Failure.write_failed("{e}") }
  if is_same { fail Failure.bad_input("--out would overwrite the design") }
}

fn run(options: Options) {
  design = read_design(options.design)
  refuse_to_overwrite_design(options)

  plot = Plot(design)
  if plot.sheet.lines.is_empty() {
    fail Failure.bad_design(
      "no line fits: the design needs a drift, a whirl or a source, and room for min-length"
    )
  }

  document = svg.document(design, plot)
  io.save_or_print(options.out?.path(), add => add(document)) catch e {
    fail Failure.write_failed("{e}")
  }

  for layer in plot.layers { io.print_error(plot.summary(layer)) }
}

fn report_error(exit_code: u8, message: Str) -> u8 {
  io.report(exit_code, "comb: {system.unquoted_line(message)}")
}

fn main() -> u8 {
  options = cli.read<Options>("comb") catch e { return cli.report(e) }
  run(options) catch failure {
    return match failure {
      :bad_design(message) => report_error(1, message)
      :bad_input(message) => report_error(2, message)
      :write_failed(message) => report_error(3, message)
    }
  }

  0
}
