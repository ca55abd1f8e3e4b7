// These tests run the real main on a simulated machine.
import sim
import server/scenarios { CommandResult, check_all_or_nothing, read_file, run_command }

const tiny_design = "page 4 5\nmargin 1\nspacing 4\nmin-length 1\ndrift 0\n"

const tiny_svg = """
  <svg xmlns="http://www.w3.org/2000/svg" xmlns:inkscape="http://www.inkscape.org/namespaces/inkscape" width="4mm" height="5mm" viewBox="0 0 4 5">
  <g id="pen1" inkscape:groupmode="layer" inkscape:label="1 black" fill="none" stroke="#000" stroke-width="0.3" stroke-linecap="round" stroke-linejoin="round">
  <polyline points="1.044,2.5 1.522,2.5 2,2.5 2.478,2.5 2.956,2.5"/>
  </g>
  </svg>

  """

const upright_design = "page 5 4\nmargin 1\nspacing 4\nmin-length 1\ndrift 90\n"

const upright_svg = """
  <svg xmlns="http://www.w3.org/2000/svg" xmlns:inkscape="http://www.inkscape.org/namespaces/inkscape" width="5mm" height="4mm" viewBox="0 0 5 4">
  <g id="pen1" inkscape:groupmode="layer" inkscape:label="1 black" fill="none" stroke="#000" stroke-width="0.3" stroke-linecap="round" stroke-linejoin="round">
  <polyline points="2.5,1.044 2.5,1.522 2.5,2 2.5,2.478 2.5,2.956"/>
  </g>
  </svg>

  """

const tiny_summary = "black: 1 line, 0.00 m drawn, 0.00 m of travel\n"

fn with_tool(scene: fn()) {
  scenarios.run(
    main,
    autostart: false,
    files: [("tiny", tiny_design), ("old.svg", "<old/>")],
    scene,
  )
}

fn refusal(exit_code: u8, message: Str) -> CommandResult {
  CommandResult { exit_code, stderr: "comb: {message}\n" }
}

fn not_an_svg(name: Str) -> CommandResult {
  refusal(2, "\"{name}\" isn't an SVG, so --out won't replace it")
}

test "a design comes from a file or a pipe, and its print goes to either" with scenarios {
  with_tool(() => {
    expect run_command("tiny") == CommandResult { stdout: tiny_svg, stderr: tiny_summary }
    expect run_command("-o new.svg", input: tiny_design) == CommandResult { stderr: tiny_summary }
    expect read_file("new.svg") == tiny_svg
  })
}

test "a pen's name can't break the SVG, and an idle pen keeps its layer" with scenarios {
  with_tool(() => {
    result = run_command("", input: tiny_design + "pen <\"&> #f00 band 0\npen ink #00f width 0.5")
    expect result.stdout.contains(
      `inkscape:label="1 &lt;&quot;&amp;&gt;" fill="none" stroke="#f00"`
    )
    expect result.stdout.contains(
      `inkscape:label="2 ink" fill="none" stroke="#00f" stroke-width="0.5"`
    )
    expect result.stdout.count("<polyline") == 1
  })
}

test "a run that's refused says why, and changes no file" with scenarios {
  with_tool(() => {
    expect run_command("-o old.svg", input: "drift") == refusal(1, "line 1: the angle is missing")
    expect run_command("-o old.svg", input: "page 40 40") == refusal(
      1,
      "no line fits: the design needs a drift, a whirl or a source, and room for min-length",
    )
    expect run_command("lost -o old.svg") == refusal(2, "\"lost\": no such file or folder")
    expect run_command("tiny -o ./tiny") == not_an_svg("./tiny")
    expect run_command("tiny -o lost/new.svg").exit_code == 3
    expect read_file("old.svg") == "<old/>" and read_file("tiny") == tiny_design
  })
}

test "a design that's read from standard input isn't saved over" with scenarios {
  with_tool(() => {
    result = run_command("-o tiny", input: tiny_design)
    expect read_file("tiny") == tiny_design
    expect result == not_an_svg("tiny")
  })
}

test "a design that's changed on its way through a pipe isn't saved over" with scenarios {
  with_tool(() => {
    scenarios.write_file("d.comb", upright_design)
    result = run_command("-o d.comb", input: upright_design.replace("drift 90", "drift 0"))
    expect read_file("d.comb") == upright_design
    expect result == not_an_svg("d.comb")
  })
}

test "one design's print isn't saved over another design" with scenarios {
  with_tool(() => {
    other = "# <b>another design</b>\ndrift 10\n"
    scenarios.write_file("b.comb", other)
    result = run_command("tiny -o b.comb")
    expect read_file("b.comb") == other
    expect result == not_an_svg("b.comb")
  })
}

// Ways that a file may begin. Most are ways that a design can.
table Opening | text: Str {
  nothing     | ""
  tag         | "<"
  svg         | "<svg/>"
  space       | " "
  blank_line  | "\n"
  order_mark  | "\u{feff}"
  comment     | "# "
  design      | "drift 0\n"
}

test "a file is only replaced if it's empty or begins as an SVG does" (
  openings: List<Opening>,
  rest: List<u8>,
) with scenarios {
  with_tool(() => {
    contents = concat([openings.map(opening => opening.text).join(""), rest])
    scenarios.write_file("out", contents)
    result = run_command(each("tiny -o out", "-o out"), input: tiny_design)
    if contents.is_empty() or contents.starts_with("<") {
      expect result == CommandResult { stderr: tiny_summary } and read_file("out") == tiny_svg
    } else {
      expect result == not_an_svg("out") and scenarios.read_file_bytes("out") == contents
    }
  })
}

test "a mistake in the design is reported first, and then a file that isn't an SVG" with scenarios {
  with_tool(() => {
    expect run_command("-o tiny", input: "drift") == refusal(1, "line 1: the angle is missing")

    // Only tracing would show that no line fits.
    expect run_command("-o tiny", input: "page 40 40") == not_an_svg("tiny")
  })
}

test "a design that's saved while the lines are traced isn't saved over" with scenarios {
  with_tool(() => {
    // The first file operation is the look that's taken before tracing.
    (result, _) = sim.pause_at_file_operation(
      2,
      1m,
      () => run_command("-o new", input: tiny_design),
      _ => scenarios.write_file("new", "drift 10"),
    )

    expect result == not_an_svg("new") and read_file("new") == "drift 10"
  })
}

test "a print replaces an SVG that begins with an XML declaration" with scenarios {
  with_tool(() => {
    design =
      "page 210 148\nmargin 10\nsource 105 74 radius 30\npen a #000 band 4\npen b #c33 band 4\n"
    scenarios.write_file("design.comb", design)
    scenarios.write_file(
      "print.svg",
      "<?xml version=\"1.0\"?>\n<svg xmlns=\"http://www.w3.org/2000/svg\"/>\n",
    )
    result = run_command("design.comb -o print.svg")
    expect result.exit_code == 0 and result.stdout == ""
    expect read_file("print.svg") == run_command("design.comb").stdout
  })
}

test "an empty file isn't taken for the design" with scenarios {
  with_tool(() => {
    scenarios.write_file("new.svg", "")
    expect run_command("-o new.svg", input: "").stderr.contains("no line fits")
  })
}

test "whatever fails, the saved print is the old one or the new one" with scenarios {
  with_tool(() => check_all_or_nothing("tiny -o old.svg"))
}

test "a downward drift with no obstacle gives this exact print" with scenarios {
  with_tool(() => {
    result = run_command("", input: upright_design)
    expect result.exit_code == 0
    expect result.stdout == upright_svg
  })
}

test "no line fits on a page that a box covers" with scenarios {
  with_tool(() => {
    result = run_command("", input: "page 210 148\nmargin 10\ndrift 0\nbox 0 0 210 148\n")
    expect result.exit_code == 1 and result.stdout == "" and result.stderr.contains("fits")
  })
}

// A box covers these pages, so nothing is traced on them even if they're accepted.
test "a print is too large once its area is over 5,000,000 squares of the spacing" with scenarios {
  with_tool(() => {
    at_limit =
      run_command("", input: "page 520 120\nmargin 10\nspacing 0.1\ndrift 0\nbox 0 0 520 120\n")
    expect at_limit.exit_code == 1 and at_limit.stdout == "" and at_limit.stderr.contains("fits")

    over = "page 520.001 120\nmargin 10\ngap 0.05\ndrift 0\nbox 0 0 521 120\n"
    expect run_command(each("", "-o old.svg", "-o tiny"), input: over)
      == refusal(1, "the print is too large for its spacing: use a wider spacing or a smaller page")
    expect read_file("old.svg") == "<old/>"
  })
}

fn warning_for(pen: Str) -> Text {
  "comb: warning: pen {pen} is wider than the gap, so its ink may touch other lines and obstacles\n"
}

test "a pen that's wider than the gap gets a warning, and still draws" with scenarios {
  with_tool(() => {
    expect run_command("", input: upright_design + "pen black #000 width 2.001\n")
      == CommandResult {
        stdout: upright_svg.replace(`stroke-width="0.3"`, `stroke-width="2.001"`),
        stderr: tiny_summary + warning_for("black"),
      }
  })
}

// How a pen's width compares with a gap of 1 mm.
table Nib | width: Str | is_too_wide: Bool {
  fine    | "0.3"      | false
  as_gap  | "1"        | false
  over    | "1.001"    | true
  broad   | "30"       | true
}

type Band = Int where 0 <= it <= 3
data TrialPen { nib: Nib, band: Band, has_dye: Bool }
type TrialPens = List<TrialPen> where 1 <= it.size <= 5

test "just the wide pens that draw get warnings, in order, after the summaries" (pens: TrialPens)
    with scenarios {
  // It has five lines, so a pen may not get a turn, or may lose its lines to a dye.
  var design = "page 12 12\nmargin 1\nspacing 2\ngap 1\ndrift 0\npen first #000\n"
  for i, pen in pens {
    design.add("pen p{i} #000 width {pen.nib.width} band {pen.band}\n")
    if pen.has_dye { design.add("dye 6 {2 + 2 * i} radius 0.5 pen p{i}\n") }
  }

  with_tool(() => {
    result = run_command("", input: design)
    layers = result.stdout.split_text("<g ")[2..]
    var warnings = ""
    for i, pen in pens {
      if pen.nib.is_too_wide and layers[i].contains("<polyline") {
        warnings.add(warning_for("p{i}"))
      }
    }

    expect result.exit_code == 0 and result.stderr.ends_with(" of travel\n" + warnings)
    expect result.stderr.count("\n") == 1 + pens.size + warnings.count("\n")
  })
}

test "the default pen gets a warning too, unless the run fails" with scenarios {
  with_tool(() => {
    expect run_command("", input: tiny_design + "gap 0.3").stderr == tiny_summary

    design = tiny_design + "gap 0.299"
    expect run_command("-o new.svg", input: design)
      == CommandResult { stderr: tiny_summary + warning_for("black") }
    expect run_command("-o tiny", input: design) == not_an_svg("tiny")
    unsaved = run_command("-o lost/new.svg", input: design)
    expect unsaved.exit_code == 3 and not unsaved.stderr.contains("warning")
  })
}

test "a lone carriage return ends a comment" with scenarios {
  with_tool(() => {
    design = "# an old file\rpage 5 4\r\nmargin 1 # all round\rspacing 4\nmin-length 1\rdrift 90\r"
    expect run_command("", input: design)
      == CommandResult { stdout: upright_svg, stderr: tiny_summary }
  })
}

test "no line fits on a bare ground, if no inlay gets one" with scenarios {
  with_tool(() => {
    inlays = each("", "simplify 1\n", "circle 105 74 radius 31\ninlay circle 105 74 radius 30\n")
    expect run_command("", input: "page 210 148\nmargin 10\ndrift 0\nground bare\n{inlays}")
      == refusal(
        1,
        "no line fits: the design needs a drift, a whirl or a source, and room for min-length",
      )
  })
}

fn warning_for_inlay(line_number: Int) -> Text {
  "comb: warning: no line fits in the inlay on line {line_number}\n"
}

test "an inlay that's hidden gets a warning" with scenarios {
  with_tool(() => {
    design = "page 210 148\nmargin 10\ndrift 0\ninlay polygon 100 70 110 70 105 80\ninlay bar 80 74 130 74 radius 20 spacing 0.7\n"
    result = run_command("-o print.svg", input: design)
    expect result.exit_code == 0 and result.stdout == ""
    expect result.stderr.ends_with(" of travel\n" + warning_for_inlay(4))
  })
}

test "each inlay with no line gets a warning, in order, after the pens' warnings" with scenarios {
  with_tool(() => {
    result = run_command("", input: """
      page 70 70
      drift 0
      inlay circle 20 20 radius 2  # Too small.

      inlay box 30 30 50 50
      inlay box 0 0 14 70  # In the margin.
      inlay circle -900 0 radius 5
      pen wide #000 width 1
      """)
    expect result.exit_code == 0
    expect result.stderr.ends_with(
      " of travel\n" + warning_for("wide") + [3, 6, 7].map(warning_for_inlay).join("")
    )
  })
}

test "a simplified upright line is just its two ends" with scenarios {
  with_tool(() => {
    expect run_command("", input: upright_design + "simplify 1\n") == CommandResult {
      stdout: upright_svg.replace(" 2.5,1.522 2.5,2 2.5,2.478", ""),
      stderr: tiny_summary,
    }
  })
}

test "a print with an inlay is simplified in each part" with scenarios {
  with_tool(() => {
    result = run_command("", input: """
      simplify 0.001
      page 24 12
      margin 1
      spacing 4
      gap 1
      min-length 1
      drift 0
      pen a #000
      pen b #c33 band 0
      inlay box 14 0 24 12 drift 90 pen b
      """)
    expect result.exit_code == 0
    expect result.stdout == """
      <svg xmlns="http://www.w3.org/2000/svg" xmlns:inkscape="http://www.inkscape.org/namespaces/inkscape" width="24mm" height="12mm" viewBox="0 0 24 12">
      <g id="pen1" inkscape:groupmode="layer" inkscape:label="1 a" fill="none" stroke="#000" stroke-width="0.3" stroke-linecap="round" stroke-linejoin="round">
      <polyline points="1.006,2 13.434,2"/>
      <polyline points="13.434,6 1.006,6"/>
      <polyline points="1.006,10 13.434,10"/>
      </g>
      <g id="pen2" inkscape:groupmode="layer" inkscape:label="2 b" fill="none" stroke="#c33" stroke-width="0.3" stroke-linecap="round" stroke-linejoin="round">
      <polyline points="14.595,1.396 14.595,10.956"/>
      <polyline points="18.5,10.78 18.5,1.22"/>
      <polyline points="22.5,1.22 22.5,10.78"/>
      </g>
      </svg>

      """
  })
}

test "a tolerance that's out of range, or a second one, is refused" with scenarios {
  with_tool(() => {
    wrong = each("0", "1.001")
    expect run_command("", input: "drift 0\nsimplify {wrong}\n")
      == refusal(1, "line 2: the tolerance should be from 0.001 to 1, but is '{wrong}'")
    expect run_command("", input: "simplify 0.01\ndrift 0\nsimplify 0.01\n")
      == refusal(1, "line 3: simplify is given twice")
  })
}

test "the reported ink is the SVG's, even where every step slants" with scenarios {
  set_time_limit(120s)
  (design, summary) = each(
    ("drift 45\n", "black: 221 lines, 34.24 m drawn"),
    ("page 50 50\nmargin 5\nspacing 0.05\ndrift 45\n", "black: 1,139 lines, 32.32 m drawn"),
  )

  with_tool(() => {
    result = run_command("-o print.svg", input: design)
    expect result.exit_code == 0 and result.stdout == ""
    expect result.stderr.starts_with(summary)
  })
}

// Each design in this folder has its exact print beside it.
const answers = embed "../test/answers/"

fn answer_file(name: Str) -> Text {
  answers.first_where(file => file.0 == name)?.1.utf8() else panic("{name} is among the answers")
}

test "bands, dyes, eddies and obstacles give these exact prints" with scenarios {
  name = each("exact_bands", "touching_dyes", "source", "whirl", "stones")
  with_tool(() => {
    result = run_command("", input: answer_file("{name}.comb"))
    expect result.exit_code == 0 and result.stdout == answer_file("{name}.svg")
  })
}

test "a lost design, a lost folder and a mistake each have their own exit code" with scenarios {
  with_tool(() => {
    expect run_command("lost.comb") == refusal(2, "\"lost.comb\": no such file or folder")

    scenarios.write_file("design.comb", "page 40 40\nmargin 5\ndrift 0\n")
    unsaved = run_command("design.comb -o lost/print.svg")
    expect unsaved.exit_code == 3 and unsaved.stdout == "" and read_file("lost/print.svg") is none

    expect run_command("", input: "drift 0\n\n# A knot.\nwhirl 100 100\n")
      == refusal(1, "line 4: radius is missing")
  })
}
