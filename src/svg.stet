// Writes a print as SVG, in millimetres. It holds nothing but the lines, since a plotter would draw
// a background or a frame too.
import markup
import ./design { Design }
import ./geometry { Point }
import ./sheet { Line }

type Millimetres = Decimal(3)

fn millimetres(micrometres: Int) -> Text {
  Millimetres.units(micrometres).text().without_trailing_zeros()
}

fn polyline(points: [Point]) -> Html {
  pairs = points.map(point => "{millimetres(point.x)},{millimetres(point.y)}").join(" ")
  "<polyline points=\"{pairs}\"/>\n"
}

pub fn document(design: Design, lines: [Line]) -> Text {
  width = millimetres(design.width)
  height = millimetres(design.height)
  polylines = lines.map(line => polyline(line.points))
  svg: Html = """
    <svg xmlns="http://www.w3.org/2000/svg" width="{width}mm" height="{height}mm" viewBox="0 0 {width} {height}">
    <g fill="none" stroke="black" stroke-width="0.3" stroke-linecap="round" stroke-linejoin="round">
    {polylines}</g>
    </svg>

    """
  svg.xml()
}

expect [0, 5, 1500, 100_000].map(millimetres) == ["0", "0.005", "1.5", "100"]
