// Lays out one ring or chain. Each shift is a box called a stop, and each move is an arrow to the
// next stop, with a tag on it for the mover's name.
import math { pi, tau }
import ./geometry { Extent, Point, Rect }

// The room between an arrow's ends and its stops.
const clearance = 5

// How much of an arrow shows on each side of its tag, which is enough for its head.
const shaft = 26

pub data Arrow { path: List<Point>, tag: Rect }

// Arrow i leaves stop i. A ring has as many stops as arrows, and a chain has one more.
pub data Diagram { stops: List<Rect>, arrows: List<Arrow> }

// What has to be laid out. All the stops have one size.
pub data Parts { stop: Extent, tags: List<Extent>, is_ring: Bool } where tags.size > 0

fn Parts.stop_count(self) -> Int {
  if @is_ring { @tags.size } else { @tags.size + 1 }
}

pub fn Diagram.bounds(self) -> Rect {
  dot = Extent { width: 4, height: 4 }
  lines = @arrows.flat_map(arrow => arrow.path.map(point => dot.centered_on(point)))
  geometry.bounds(@stops + @arrows.map(arrow => arrow.tag) + lines)
}

// The point just outside the middle of the side of `stop` that faces `other`.
fn facing_side(stop: Rect, other: Rect) -> Point {
  stop.center().moved(
    (other.x - stop.x).sign() * (stop.width / 2 + clearance),
    (other.y - stop.y).sign() * (stop.height / 2 + clearance),
  )
}

fn straight_arrow(from: Rect, to: Rect, tag: Extent) -> Arrow {
  middle = geometry.bounds([from, to]).center()
  Arrow { path: [facing_side(from, to), facing_side(to, from)], tag: tag.centered_on(middle) }
}

// Closes a ring that's laid out in rows, by running below them and up their left side.
fn return_arrow(last: Rect, first: Rect, tag: Extent, rows: Rect) -> Arrow {
  last_x = last.x + last.width / 2
  first_y = first.y + first.height / 2
  lane_x = rows.x - shaft - 2 * clearance
  lane_y = rows.bottom() + tag.height + 2 * shaft
  Arrow {
    path: [
      Point.at(last_x, last.bottom() + clearance),
      Point.at(last_x, lane_y),
      Point.at(lane_x, lane_y),
      Point.at(lane_x, first_y),
      Point.at(first.x - clearance, first_y),
    ],
    tag: tag.centered_on(Point.at(last_x, rows.bottom() + shaft + tag.height / 2)),
  }
}

// Rows that run rightward and leftward in turn.
fn in_rows(parts: Parts, columns: Int) -> Diagram {
  largest_tag = geometry.bounds(parts.tags.map(tag => tag.centered_on(Point.at(0, 0))))
  step_x = parts.stop.width + largest_tag.width + 2 * (shaft + clearance)
  row_height = max(parts.stop.height, largest_tag.height)
  step_y = row_height + largest_tag.height + 2 * (shaft + clearance)
  stops = List.filled_by(parts.stop_count(), at => {
    row = at / columns
    column = if row % 2 == 0 { at % columns } else { columns - 1 - at % columns }
    parts.stop.centered_on(Point.at(column * step_x, row * step_y))
  })

  arrows =
    List.filled_by(stops.size - 1, at => straight_arrow(stops[at], stops[at + 1], parts.tags[at]))

  var diagram = Diagram { stops, arrows }
  if parts.is_ring {
    last = stops.size - 1
    diagram.arrows.push(return_arrow(stops[last], stops[0], parts.tags[last], diagram.bounds()))
  }

  diagram
}

// Uses as few rows as fit, and spreads the stops evenly over them.
fn winding(parts: Parts, max_width: Int) -> Diagram {
  count = parts.stop_count()
  var columns = 1
  while columns < count and in_rows(parts, columns + 1).bounds().width <= max_width { columns += 1 }
  even = in_rows(parts, count.ceil_div(count.ceil_div(columns)))
  if even.bounds().width <= max_width { even } else { in_rows(parts, columns) }
}

// Rings are a little wider than they're tall, as their stops are.
const flatness = 0.78

// An arc is drawn as straight pieces, and its ends are trimmed by whole pieces. So none may be
// long, or the arrow would stop well short of its stop.
const fewest_pieces = 48
const longest_piece = 9.5

fn arc_pieces(radius: Int, arc_count: Int) -> Int {
  length = tau * F64(radius) / F64(arc_count)
  max((length / longest_piece).ceil().to_int() else panic("an arc is finite"), fewest_pieces)
}

// `turns` is how far round to go, clockwise from the left.
fn on_ellipse(radius: Int, turns: F64) -> Point {
  angle = pi + turns * tau
  Point { x: F64(radius) * angle.cos(), y: F64(radius) * flatness * angle.sin() }
}

// Returns none if the arc is too short to show on both sides of its tag.
fn curved_arrow(arc: [Point], from: Rect, to: Rect, size: Extent) -> Arrow? {
  start = try arc.find_where(point => not from.grown(clearance).contains(point))
  end = try arc.find_last_where(point => not to.grown(clearance).contains(point))
  if start >= end { return none }

  tag = size.centered_on(arc[(start + end) / 2])
  if [arc[start], arc[end]].any(point => tag.grown(shaft * 2 / 3).contains(point)) { return none }
  Arrow { path: arc[start..=end], tag }
}

// Whether the boxes are apart, and each arrow passes through its own tag alone.
fn Diagram.is_clear(self) -> Bool {
  boxes = @arrows.map(arrow => arrow.tag) + @stops
  for at, box in boxes {
    if boxes[..at].any(other => other.grown(2 * clearance).overlaps(box)) { return false }
    for owner, arrow in @arrows {
      if owner != at and arrow.path.any(point => box.grown(3).contains(point)) { return false }
    }
  }

  true
}

// Returns none if the ring is crowded at this radius.
fn round(parts: Parts, radius: Int) -> Diagram? {
  count = parts.tags.size

  // A pair sits side by side, and any other ring starts at the top.
  start = if count == 2 { 0.0 } else { 0.25 }
  pieces = arc_pieces(radius, count)
  arcs = List.filled_by(count, at => List.filled_by(pieces + 1, piece => {
    on_ellipse(radius, start + F64(at * pieces + piece) / F64(count * pieces))
  }))

  var diagram = Diagram { stops: arcs.map(arc => parts.stop.centered_on(arc[0])), arrows: [] }
  for at, arc in arcs {
    next = diagram.stops[(at + 1) % count]
    diagram.arrows.push(try curved_arrow(arc, diagram.stops[at], next, parts.tags[at]))
  }

  if diagram.is_clear() { diagram } else { none }
}

// A ring is as small a circle as will do. One that's too large for that winds as a chain does.
pub fn lay_out(parts: Parts, max_width: Int) -> Diagram {
  if parts.is_ring {
    for radius in parts.stop.width * 3 / 4..(max_width - parts.stop.width) / 2 by 4 {
      diagram = round(parts, radius) else continue
      if diagram.bounds().width <= max_width { return diagram }
    }
  }

  winding(parts, max_width)
}
