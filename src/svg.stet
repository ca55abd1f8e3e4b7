// Writes a print as SVG, in millimetres. It holds nothing but the lines, since a plotter would draw
// a background or a frame too.
import markup
import ./design { Design }
import ./geometry { Point }
import ./plot { Layer, Plot }

type Millimetres = Decimal(3)

fn millimetres(micrometres: Int) -> Text {
  Millimetres.units(micrometres).text().without_trailing_zeros()
}

fn polyline(points: [Point]) -> Html {
  pairs = points.map(point => "{millimetres(point.x)},{millimetres(point.y)}").join(" ")
  "<polyline points=\"{pairs}\"/>\n"
}

// Plotter software knows a layer by Inkscape's attributes, and by the number that starts its label.
fn layer_group(plot: Plot, layer: Layer, number: Int) -> Html {
  label = markup.attribute_text("{number} {layer.pen.name}")  // It's only ever shown as text.
  polylines = layer.strokes.map(stroke => polyline(plot.points_of(stroke)))
  """
    <g id="pen{number}" inkscape:groupmode="layer" inkscape:label="{label}" fill="none" stroke="{layer.pen.color}" stroke-width="{millimetres(layer.pen.width)}" stroke-linecap="round" stroke-linejoin="round">
    {polylines}</g>

    """
}

pub fn document(design: Design, plot: Plot) -> Text {
  width = millimetres(design.width)
  height = millimetres(design.height)
  groups = List.filled_by(plot.layers.size, i => layer_group(plot, plot.layers[i], i + 1))
  svg: Html = """
    <svg xmlns="http://www.w3.org/2000/svg" xmlns:inkscape="http://www.inkscape.org/namespaces/inkscape" width="{width}mm" height="{height}mm" viewBox="0 0 {width} {height}">
    {groups}</svg>

    """
  svg.xml()
}

expect [0, 5, 1500, 100_000].map(millimetres) == ["0", "0.005", "1.5", "100"]
