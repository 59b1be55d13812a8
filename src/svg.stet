// Writes a drawing as an SVG file.
import markup
import ./drawing { Drawing, Lettering, Mark, Pen, Plate, Point }
import ./font

fn text_element(lettering: Lettering) -> Html {
  Lettering { text, start, width, size, slant, color } = lettering
  style: Html = if slant == :italic {
    "<tspan font-style='italic'>{text}</tspan>"
  } else {
    "{text}"
  }

  """
    <text x="{start.x}" y="{start.y}" font-size="{size}" fill="{color}" textLength="{width}" lengthAdjust="spacingAndGlyphs">{style}</text>\n
    """
}

fn rect_element(plate: Plate) -> Html {
  Plate { corner, width, height, radius, fill, border } = plate
  """
    <rect x="{corner.x}" y="{corner.y}" width="{width}" height="{height}" rx="{radius}" fill="{fill}" stroke="{border}"/>\n
    """
}

fn path_element(points: [Point; 4], pen: Pen) -> Html {
  [a, b, c, d] = points
  course = "M{a.x} {a.y}C{b.x} {b.y} {c.x} {c.y} {d.x} {d.y}"
  dashes = if pen.is_dashed { "4 5" } else { "none" }
  """
    <path d="{course}" stroke="{pen.color}" stroke-width="{pen.weight.to_fixed(1)}" stroke-dasharray="{dashes}"/>\n
    """
}

fn element(mark: Mark) -> Html {
  match mark {
    :lettering(lettering) => text_element(lettering)
    :plate(plate) => rect_element(plate)
    :curve(points, pen) => path_element(points, pen)
  }
}

pub fn document(picture: Drawing, title: Str) -> Text {
  Drawing { width, height, marks } = picture
  elements = marks.map(mark => element(mark))
  file: Html = """
    <svg xmlns="http://www.w3.org/2000/svg" width="{width}" height="{height}" viewBox="0 0 {width} {height}" font-family="{font.family}" fill="none" stroke-linecap="round">
    <title>{title}</title>
    <rect width="{width}" height="{height}" fill="white"/>
    {elements}</svg>\n
    """
  file.xml()
}
