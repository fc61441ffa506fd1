// Shapes in pixels, with y growing downward.

pub data Extent { width: Int, height: Int }
pub data Rect { x: Int, y: Int, width: Int, height: Int }

pub fn Rect.right(self) -> Int { @x + @width }
pub fn Rect.bottom(self) -> Int { @y + @height }

pub fn Rect.overlaps(self, other: Rect) -> Bool {
  @x < other.right() and other.x < @right() and @y < other.bottom() and other.y < @bottom()
}

pub data Point { x: F64, y: F64 }

pub fn Point.at(x: Int, y: Int) -> Point { Point { x: F64(x), y: F64(y) } }

pub fn Point.moved(self, x: Int, y: Int) -> Point { Point { x: @x + F64(x), y: @y + F64(y) } }

pub fn Point.distance_to(self, other: Point) -> F64 { (other.x - @x).hypot(other.y - @y) }

fn pixel(coordinate: F64) -> Int { coordinate.round().to_int() else panic("a point is finite") }

pub fn Extent.centered_on(self, center: Point) -> Rect {
  x = pixel(center.x) - @width / 2
  y = pixel(center.y) - @height / 2
  Rect { x, y, width: @width, height: @height }
}

pub fn Rect.center(self) -> Point { Point.at(@x + @width / 2, @y + @height / 2) }

pub fn Rect.grown(self, margin: Int) -> Rect {
  Rect { x: @x - margin, y: @y - margin, width: @width + 2 * margin, height: @height + 2 * margin }
}

pub fn Rect.contains(self, point: Point) -> Bool {
  F64(@x) < point.x < F64(@right()) and F64(@y) < point.y < F64(@bottom())
}

// The smallest Rect that holds them all.
pub fn bounds(rects: [Rect]) -> Rect {
  require rects.size > 0

  var x = rects[0].x, y = rects[0].y, right = x, bottom = y
  for rect in rects {
    x = min(x, rect.x)
    y = min(y, rect.y)
    right = max(right, rect.right())
    bottom = max(bottom, rect.bottom())
  }

  Rect { x, y, width: right - x, height: bottom - y }
}
