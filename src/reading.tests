// Reads a picture of the notice as a volunteer would, going only by where things are on the page.
import ./geometry { Point, Rect }
import ./picture { Mark, Picture }

// A box, and the words that are written directly on it, from the top down.
pub data Label { area: Rect, words: Text }

// What someone finds by following one arrow.
pub data Trip { card: Label, from: Label, name: Label, to: Label }

// Lines may break anywhere, so words are compared without their spaces.
pub fn unspaced(text: Str) -> Text { text.replace(" ", "") }

// Every box that has words on it, beginning with the paper.
pub fn labels(image: Picture) -> List<Label> {
  boxes = image.marks.filter(mark => mark.shape is :box)
  var lines = List.filled(boxes.size, List<(Int, Int, Text)>())
  for mark in image.marks {
    :line_of_text(text) = mark.shape else continue
    at = boxes.find_last_where(box => picture.encloses(box.area, mark.area))
      else panic("the words are off the page")

    // Words that are side by side have nearly the same baseline.
    level = lines[at].first_where(line => (line.0 - mark.area.bottom()).abs() < 5)?.0
    lines[at].push((level else mark.area.bottom(), mark.area.x, text))
  }

  List
    .filled_by(boxes.size, at => Label {
      area: boxes[at].area,
      words: unspaced(lines[at].sorted().map(line => line.2).join("")),
    })
    .filter(label => not label.words.is_empty())
}

fn the_only<T: Copy>(found: [T]) -> T {
  expect found.size == 1
  found[0]
}

// An arrow's head has two corners beside the end of its shaft, and its tip further on.
fn tip_beyond(end: Point, marks: [Mark]) -> Point? {
  for mark in marks {
    :arrowhead(corners) = mark.shape else continue
    by_distance = corners.sorted_by(corner => corner.distance_to(end))
    (left, right, tip) = (by_distance[0], by_distance[1], by_distance[2])
    middle = Point { x: (left.x + right.x) / 2.0, y: (left.y + right.y) / 2.0 }
    if middle.distance_to(end) < 1.0 { return tip }
  }

  none
}

pub fn trips(image: Picture) -> List<Trip> {
  boxes = labels(image)
  var found = List<Trip>()
  for mark in image.marks {
    :shaft(path) = mark.shape else continue
    tip = tip_beyond(path[path.size - 1], image.marks) else panic("an arrow has no head")
    card = boxes.last_where(box => picture.encloses(box.area, mark.area)) else panic("no card")
    inner = boxes.filter(box => box != card and picture.encloses(card.area, box.area))
    name = the_only(inner.filter(box => mark.touches(box.area.grown(-4))))
    stops = inner.filter(box => box != name)
    from = the_only(stops.filter(box => box.area.grown(15).contains(path[0])))
    to = the_only(stops.filter(box => box.area.grown(15).contains(tip)))
    found.push(Trip { card, from, name, to })
  }

  found
}
