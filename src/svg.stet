// Writes a print as SVG, in millimetres. It holds nothing but the lines, since a plotter would draw
// a background or a frame too. Each function claims to write just what svg_format describes.
import markup
import ./design { Design }
import ./geometry { Coordinate, Point }
import ./palette { Pen }
import ./plot { Layer, Plot }
import ./proofs/svg_format {
  group_text, layer_text, layers_text, millimetres_text, page_text, pairs_text, polyline_text,
}

type Tenths = Decimal(1)
type Hundredths = Decimal(2)
type Thousandths = Decimal(3)

fn millimetres(micrometres: Coordinate) -> Text {
  claim result == millimetres_text(micrometres)

  if micrometres % 1000 == 0 { return "{micrometres / 1000}" }
  if micrometres % 100 == 0 { return Tenths.units(micrometres / 100).text() }
  if micrometres % 10 == 0 { return Hundredths.units(micrometres / 10).text() }
  Thousandths.units(micrometres).text()
}

fn polyline(points: [Point]) -> Html {
  claim result.text() == polyline_text(points)

  pairs = points.map(point => "{millimetres(point.x)},{millimetres(point.y)}").join(" ")
  proof svg_format.pairs_need_no_escapes(points)
  "<polyline points=\"{pairs}\"/>\n"
}

fn joined(parts: [Html]) -> Html {
  claim result.text() == parts.flat_map(part => part.text().bytes)

  Html.join(parts)
}

// Plotter software knows a layer by Inkscape's attributes, and by the number that starts its label.
fn group(pen: Pen, number: Int, content: Html) -> Html {
  claim result.text() == group_text(pen, number, content.text())

  name = "{number} {pen.name}"
  label = markup.attribute_text(name)  // It's only ever shown as text.
  width = millimetres(pen.width)
  """
    <g id="pen{number}" inkscape:groupmode="layer" inkscape:label="{label}" fill="none" stroke="{pen.color}" stroke-width="{width}" stroke-linecap="round" stroke-linejoin="round">
    {content}</g>

    """
}

fn layer_group(plot: Plot, layer: Layer, number: Int) -> Html {
  claim result.text() == layer_text(plot, layer, number)

  polylines = layer.strokes.map(stroke => polyline(plot.points_of(stroke)))

  prove polylines.flat_map(polyline => polyline.text().bytes)
    == layer.strokes.flat_map(stroke => svg_format.stroke_text(plot, stroke))
  group(layer.pen, number, joined(polylines))
}

fn page(design: Design, content: Html) -> Html {
  claim result.text() == page_text(design.width, design.height, content.text())

  width = millimetres(design.width)
  height = millimetres(design.height)
  proof svg_format.length_needs_no_escapes(design.width)
  proof svg_format.length_needs_no_escapes(design.height)
  """
    <svg xmlns="http://www.w3.org/2000/svg" xmlns:inkscape="http://www.inkscape.org/namespaces/inkscape" width="{width}mm" height="{height}mm" viewBox="0 0 {width} {height}">
    {content}</svg>

    """
}

pub fn drawing(design: Design, plot: Plot) -> Html {
  claim result.text() == page_text(design.width, design.height, layers_text(plot))

  groups = List.filled_by(plot.layers.size, i => layer_group(plot, plot.layers[i], i + 1))

  prove groups.flat_map(group => group.text().bytes) == layers_text(plot)
  page(design, joined(groups))
}

expect [0, 5, 1500, 100_000].map(millimetres) == ["0", "0.005", "1.5", "100"]
