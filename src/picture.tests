// Reads an SVG image back as the marks that a viewer would paint, in page coordinates. It panics at
// any element or attribute that it doesn't know, since that might move or hide something.
import ./geometry { Point, Rect }
import ./lettering { Style }

pub type Shape = box | line_of_text(Text) | shaft(List<Point>) | arrowhead(List<Point>)

pub data Mark { shape: Shape, area: Rect, color: Text }

// The marks are in the order that they're painted, so a later one covers an earlier one.
pub data Picture { page: Rect, marks: List<Mark> }

table Element | attributes: Str {
  svg         | "xmlns width height viewBox font-family"
  title       | ""
  style       | ""
  g           | "transform"
  rect        | "x y width height rx fill stroke stroke-width stroke-dasharray"
  text        | "x y font-size font-weight text-anchor fill"
  polyline    | "points fill stroke stroke-width stroke-linecap stroke-linejoin"
  polygon     | "points fill"
}

type Tag { element: Element, attributes: Map<Text, Text> }

fn read_tag(source: Str) -> Tag {
  (name, rest) = source.trim_suffix("/").cut(' ')
  element = Element.from_name(name) else panic("an unknown element")
  pieces = (rest else "").split('"').list()
  var attributes = Map<Text, Text>()
  for at in 1..pieces.size by 2 {
    key = pieces[at - 1].trim().trim_suffix("=")
    if not element.attributes.words().has(key) { panic("an unknown attribute") }
    attributes[key] = pieces[at]
  }

  Tag { element, attributes }
}

fn Tag.get(self, key: Str) -> Text { @attributes.get(key) else panic("an attribute is missing") }
fn Tag.number(self, key: Str) -> Int { whole_number(@get(key)) }
fn whole_number(text: Str) -> Int { text.to_int() else panic("not a whole number") }

fn Tag.points(self, left: Int, top: Int) -> List<Point> {
  @get("points").words().map(pair => {
    [x, y] = pair.split(',').filter_map(number => number.to_float()) else panic("not a point")
    Point { x, y }.moved(left, top)
  })
}

fn unescaped(text: Str) -> Text {
  text
    .replace("&lt;", "<")
    .replace("&gt;", ">")
    .replace("&quot;", "\"")
    .replace("&#39;", "'")
    .replace("&amp;", "&")
}

// Letters reach about a fifth of the font's size below their baseline. Their widths are the only
// thing that this takes from the code that draws, since there's no font here to measure.
fn Tag.text_area(self, text: Str, left: Int, top: Int) -> Rect {
  size = @number("font-size")
  is_bold = @get("font-weight") == "bold"
  style = Style.all.first_where(known => known.size == size and known.is_bold == is_bold)
    else panic("an unknown font")

  width = style.wrap(text, 1_000_000).width
  indent = match @get("text-anchor") {
    "start" => 0
    "middle" => width / 2
    else => panic("an unknown anchor")
  }

  Rect {
    x: left + @number("x") - indent,
    y: top + @number("y") - size * 4 / 5,
    width,
    height: size,
  }
}

fn area_around(points: [Point]) -> Rect {
  geometry.bounds(points.map(point => geometry.Extent { width: 4, height: 4 }.centered_on(point)))
}

pub fn Picture.new(image: Str) -> Picture {
  var page = Rect { x: 0, y: 0, width: 0, height: 0 }, marks = List<Mark>()
  var origins: List<(Int, Int)> = [(0, 0)]
  for piece in image.split('<').list()[1..] {
    (source, some(content)) = piece.cut('>') else panic("a tag isn't closed")
    if source == "/g" { _ = origins.pop() }
    if source.starts_with("/") { continue }

    tag = read_tag(source)
    (left, top) = origins[origins.size - 1]
    match tag.element {
      :svg => {
        page = Rect { x: 0, y: 0, width: tag.number("width"), height: tag.number("height") }
        expect tag.get("viewBox") == "0 0 {page.width} {page.height}"
      }
      :title => {}
      :style => expect content == `@media print { svg { width: 100%; height: auto } }`
      :g => {
        offset = tag.get("transform").trim_prefix("translate(").trim_suffix(")")
        [x, y] = offset.words().map(word => whole_number(word)) else panic("not a translation")
        origins.push((left + x, top + y))
      }
      :rect => {
        (x, y) = (left + tag.number("x"), top + tag.number("y"))
        area = Rect { x, y, width: tag.number("width"), height: tag.number("height") }
        marks.push(Mark { shape: :box, area, color: tag.get("fill") })
      }
      :text => {
        text = unescaped(content)
        area = tag.text_area(text, left, top)
        marks.push(Mark { shape: :line_of_text(text), area, color: tag.get("fill") })
      }
      :polyline => {
        points = tag.points(left, top)
        expect tag.get("fill") == "none" and 2 <= tag.number("stroke-width") <= 4
        marks.push(Mark {
          shape: :shaft(points),
          area: area_around(points),
          color: tag.get("stroke"),
        })
      }
      :polygon => {
        points = tag.points(left, top)
        marks.push(Mark {
          shape: :arrowhead(points),
          area: area_around(points),
          color: tag.get("fill"),
        })
      }
    }
  }

  expect origins.size == 1
  Picture { page, marks }
}

pub fn encloses(outer: Rect, inner: Rect) -> Bool {
  outer.x <= inner.x
    and outer.y <= inner.y
    and inner.right() <= outer.right()
    and inner.bottom() <= outer.bottom()
}

// Walks along the path, about a pixel at a time.
pub fn passes_through(path: [Point], area: Rect) -> Bool {
  for at in 1..path.size {
    (a, b) = (path[at - 1], path[at])
    steps = a.distance_to(b).to_int_clamped(1, 1_000_000)
    for step in 0..=steps {
      part = F64(step) / F64(steps)
      point = Point { x: a.x + (b.x - a.x) * part, y: a.y + (b.y - a.y) * part }
      if area.contains(point) { return true }
    }
  }

  false
}

// Whether the mark puts any paint in the area.
pub fn Mark.touches(self, area: Rect) -> Bool {
  @area.overlaps(area) and match @shape {
    :shaft(path) => passes_through(path, area.grown(2))
    :arrowhead(corners) => passes_through(corners + [corners[0]], area)
    :box | :line_of_text(_) => true
  }
}

// As the web's accessibility guidelines define it, for a color such as "#24292e".
fn luminance(color: Str) -> F64 {
  var total = 0.0
  for at, weight in [0.2126, 0.7152, 0.0722] {
    level = color[1 + 2 * at..3 + 2 * at].parse_digits(16) else panic("not a color")
    total += weight * ((F64(level) / 255.0 + 0.055) / 1.055).pow(2.4)
  }

  total
}

fn stands_out(color: Str, background: Str) -> Bool {
  (a, b) = (luminance(color) + 0.05, luminance(background) + 0.05)
  max(a / b, b / a) >= 4.5
}

// What would make the picture hard to read. A mark may only be painted wholly inside a box, and
// nothing may be painted over anything else, except for one box that sits on each arrow's shaft.
pub fn Picture.flaws(self) -> List<Text> {
  var flaws = List<Text>(), carried = Set<Int>()
  for at, mark in @marks {
    if not encloses(@page, mark.area) { flaws.push("{mark} is off the page") }

    var background: Text? = none
    for below, earlier in reverse @marks[..at] {
      if not (earlier.touches(mark.area) and mark.touches(earlier.area)) { continue }
      if earlier.shape is :box and encloses(earlier.area, mark.area) {
        if background is none and earlier.color != "none" { background = earlier.color }
        continue
      }

      is_allowed = match (earlier.shape, mark.shape) {
        (:shaft(_), :arrowhead(_)) => below == at - 1
        (:shaft(_), :box) => not encloses(mark.area.grown(5), earlier.area) and carried.add(below)
        (:shaft(_), :line_of_text(_)) => background is not none
        else => false
      }

      if not is_allowed { flaws.push("{mark} runs into {earlier}") }
    }

    if mark.shape is not :box
        and not (background is some(color) and stands_out(mark.color, color)) {
      flaws.push("{mark} can't be seen on its background")
    }
  }

  flaws
}

fn flaws_of(marks: Str) -> Size {
  paper = `<rect x="0" y="0" width="200" height="100" fill="#ffffff"/>`
  Picture(`<svg width="200" height="100" viewBox="0 0 200 100">` + paper + marks).flaws().size
}

test "covered, cut off, crossed out and faint text are all noticed" {
  name = `<text x="10" y="30" font-size="15" font-weight="bold" text-anchor="start" fill="#000000">Ann</text>`
  line = `<polyline points="5,25 90,25" fill="none" stroke="#000000" stroke-width="3"/>`
  expect flaws_of(name) == 0
  expect flaws_of(name + name) == 1
  expect flaws_of(name + `<rect x="0" y="0" width="50" height="50" fill="#eeeeee"/>`) == 1
  expect flaws_of(`<rect x="0" y="0" width="20" height="50" fill="#eeeeee"/>` + name) == 1
  expect flaws_of(name + line) == 1 and flaws_of(line + name) == 1
  expect flaws_of(name.replace("#000000", "#cccccc")) == 1
  expect flaws_of(`<g transform="translate(180 0)">` + name + "</g>") > 0
}
