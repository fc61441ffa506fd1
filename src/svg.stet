// The few SVG shapes that the notice is made of. Html escapes every name that goes into them.
import markup
import ./geometry { Extent, Point, Rect }
import ./lettering { Paragraph }

pub const ink = "#24292e"
pub const faint_ink = "#565e66"
pub const white = "#ffffff"

pub data Paint { fill: Str, outline: Str = "none", is_dashed: Bool = false }

pub fn box(rect: Rect, corner: Int, paint: Paint) -> Html {
  dashes = if paint.is_dashed { "6 4" } else { "none" }
  """
    <rect x="{rect.x}" y="{rect.y}" width="{rect.width}" height="{rect.height}" rx="{corner}" fill="{paint.fill}" stroke="{paint.outline}" stroke-width="1.5" stroke-dasharray="{dashes}"/>

    """
}

// Which point of each line is at x.
pub type Anchor = start | middle

pub fn text(paragraph: Paragraph, x: Int, top: Int, color: Str, anchor: Anchor = :start) -> Html {
  style = paragraph.style
  weight = if style.is_bold { "bold" } else { "normal" }
  var lines = List<Html>()
  for at, line in paragraph.lines {
    baseline = top + at * style.line_height() + style.size
    lines.push("""
      <text x="{x}" y="{baseline}" font-size="{style.size}" font-weight="{weight}" text-anchor="{anchor.name}" fill="{color}">{line}</text>

      """)
  }

  Html.join(lines)
}

fn coordinates(points: [Point]) -> Text {
  points.map(point => "{point.x.to_fixed(1)},{point.y.to_fixed(1)}").join(" ")
}

const head_length = 13.0
const head_half_width = 6.5

pub fn arrow(path: [Point], color: Str) -> Html {
  tip = path[path.size - 1]
  last = path.find_last_where(point => point.distance_to(tip) >= head_length) else {
    panic("an arrow is longer than its head")
  }

  // The line stops at the base of the head, so that it doesn't blunt the tip.
  length = path[last].distance_to(tip)
  (dx, dy) = ((tip.x - path[last].x) / length, (tip.y - path[last].y) / length)
  base = Point { x: tip.x - dx * head_length, y: tip.y - dy * head_length }
  left = Point { x: base.x + dy * head_half_width, y: base.y - dx * head_half_width }
  right = Point { x: base.x - dy * head_half_width, y: base.y + dx * head_half_width }
  """
    <polyline points="{coordinates(path[..=last] + [base])}" fill="none" stroke="{color}" stroke-width="3" stroke-linecap="round" stroke-linejoin="round"/>
    <polygon points="{coordinates([tip, left, right])}" fill="{color}"/>

    """
}

pub fn moved(x: Int, y: Int, parts: [Html]) -> Html {
  "<g transform=\"translate({x} {y})\">\n{Html.join(parts)}</g>\n"
}

// Unless it's told to fit the sheet, a browser cuts off the side of a wide image when it prints.
// Inside an SVG a style is read as markup, so this one can't have a < or an &.
const print_style: Html = "<style>@media print \{ svg \{ width: 100%; height: auto } }</style>"

pub fn document(title: Str, size: Extent, parts: [Html]) -> Text {
  image: Html = """
    <svg xmlns="http://www.w3.org/2000/svg" width="{size.width}" height="{size.height}" viewBox="0 0 {size.width} {size.height}" font-family="{lettering.font_family}">
    <title>{title}</title>
    {print_style}
    {Html.join(parts)}</svg>

    """
  image.xml()
}
