import ./picture

fn usual_parts(moves: Int, is_ring: Bool) -> Parts {
  tags = List.filled(moves, Extent { width: 60, height: 28 })
  Parts { stop: Extent { width: 120, height: 50 }, tags, is_ring }
}

test "a chain too long for one row turns back on the next" {
  stops = lay_out(usual_parts(5, is_ring: false), 1000).stops
  expect stops.map(stop => (stop.x - stops[0].x, stop.y - stops[0].y))
    == [(0, 0), (242, 0), (484, 0), (484, 140), (242, 140), (0, 140)]
}

test "a ring of up to ten is round" {
  diagram = lay_out(usual_parts(each(2..=10), is_ring: true), 1000)
  expect diagram.arrows.all(arrow => arrow.path.size > 5)
}

test "a ring too large for a circle winds, and returns up the left side" {
  diagram = lay_out(usual_parts(40, is_ring: true), 1000)
  expect diagram.arrows[39].path.any(point => point.x < F64(geometry.bounds(diagram.stops).x))
}

test "tags that are larger than their stops stay apart" {
  tags: List<Extent> = [Extent { width: 83, height: 83 }, Extent { width: 94, height: 20 }]
  arrows =
    winding(Parts { stop: Extent { width: 20, height: 20 }, tags, is_ring: true }, 1000).arrows
  expect not arrows[0].tag.overlaps(arrows[1].tag)
}

type Width = Int where 20 <= it <= 200
type Height = Int where 20 <= it <= 150
type MoveCount = Int where 2 <= it <= 14

test "each arrow joins its two stops through its own tag, and nothing covers anything" (
  stop: (Width, Height),
  tag_sizes: [(Width, Height); 14],
  moves: MoveCount,
  is_ring: Bool,
) {
  tags = tag_sizes[..moves].map(((width, height)) => Extent { width, height })
  diagram = lay_out(Parts { stop: Extent { width: stop.0, height: stop.1 }, tags, is_ring }, 1000)
  expect diagram.bounds().width <= 1000
  expect diagram.arrows.size == moves and diagram.stops.size == moves + Int(not is_ring)

  boxes = diagram.stops + diagram.arrows.map(arrow => arrow.tag)
  for at, box in boxes { expect not boxes[..at].any(other => other.overlaps(box)) }

  for at, arrow in diagram.arrows {
    (tail, tip) = (arrow.path[0], arrow.path[arrow.path.size - 1])
    expect diagram.stops[at].grown(15).contains(tail)
    expect diagram.stops[(at + 1) % diagram.stops.size].grown(15).contains(tip)
    expect boxes.filter(box => picture.passes_through(arrow.path, box)) == [arrow.tag]
    expect not arrow.tag.grown(14).contains(tip)
  }
}
