// What a print's SVG says, byte for byte. It's for claims, and isn't built into the program.
import ../geometry { Point }
import ../palette { Pen }
import ../plot { Layer, Plot }
import ../route { Stroke }

// The exact length, with no more decimal places than it needs.
pub spec fn millimetres_text(micrometres: Int) -> [u8] {
  if micrometres % 1000 == 0 { return fixed_point_text(micrometres / 1000, 0) }
  if micrometres % 100 == 0 { return fixed_point_text(micrometres / 100, 1) }
  if micrometres % 10 == 0 { return fixed_point_text(micrometres / 10, 2) }
  fixed_point_text(micrometres, 3)
}

pub spec fn pairs_text(points: [Point]) -> [u8] {
  points.map(point => millimetres_text(point.x) + "," + millimetres_text(point.y)).join(" ")
}

pub spec fn polyline_text(points: [Point]) -> [u8] {
  `<polyline points="`.bytes + pairs_text(points) + "\"/>\n"
}

// All of the line's saved points, from one end or the other.
pub spec fn stroke_text(plot: Plot, stroke: Stroke) -> [u8] {
  if stroke.line >= plot.print.lines.size { return [] }

  points = plot.saved_points(stroke.line)
  polyline_text(if stroke.is_reversed { points.reversed() } else { points })
}

pub spec fn group_text(pen: Pen, number: Int, content: [u8]) -> [u8] {
  `<g id="pen`.bytes
    + signed_decimal(number)
    + `" inkscape:groupmode="layer" inkscape:label="`
    + (signed_decimal(number) + " " + pen.name).html_escaped()
    + `" fill="none" stroke="`
    + pen.color.html_escaped()
    + `" stroke-width="`
    + millimetres_text(pen.width)
    + "\" stroke-linecap=\"round\" stroke-linejoin=\"round\">\n"
    + content
    + "</g>\n"
}

pub spec fn layer_text(plot: Plot, layer: Layer, number: Int) -> [u8] {
  group_text(layer.pen, number, layer.strokes.flat_map(stroke => stroke_text(plot, stroke)))
}

// Layers are numbered from 1.
pub spec fn layers_text(plot: Plot) -> [u8] {
  range_list(0, plot.layers.size).flat_map(i => layer_text(plot, plot.layers[i], i + 1))
}

// The view box is the size of the page, so a unit is a millimetre.
pub spec fn page_text(width: Int, height: Int, content: [u8]) -> [u8] {
  `<svg xmlns="http://www.w3.org/2000/svg" xmlns:inkscape="http://www.inkscape.org/namespaces/inkscape" width="`.bytes
    + millimetres_text(width)
    + `mm" height="`
    + millimetres_text(height)
    + `mm" viewBox="0 0 `
    + millimetres_text(width)
    + " "
    + millimetres_text(height)
    + "\">\n"
    + content
    + "</svg>\n"
}

spec fn is_numeric(text: [u8]) -> Bool {
  every byte in text { byte is '0'..='9' | '-' | '.' | ',' | ' ' }
}

pub proof fn length_needs_no_escapes(micrometres: Int) {
  claim is_numeric(millimetres_text(micrometres))
  claim millimetres_text(micrometres).html_escaped() == millimetres_text(micrometres)
}

pub proof fn pairs_need_no_escapes(points: [Point]) {
  claim pairs_text(points).html_escaped() == pairs_text(points)

  prove every point in points {
    is_numeric(millimetres_text(point.x) + "," + millimetres_text(point.y))
  }
}
