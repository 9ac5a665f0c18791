import ./point { Point }

// The part of a drawing that's shown.
pub data Frame { middle: Point, size: Point }

// The smallest frame that has a margin round these points, and is at least `least` each way.
pub fn Frame.around(points: [Point], margin: F64, least: F64 = 0.0) -> Frame {
  var low = points.first() else Point {}, high = low
  for point in points {
    low = Point { x: min(low.x, point.x), y: min(low.y, point.y) }
    high = Point { x: max(high.x, point.x), y: max(high.y, point.y) }
  }

  size = high - low + Point { x: margin, y: margin } * 2.0
  Frame {
    middle: low.blend(high, 0.5),
    size: Point { x: max(size.x, least), y: max(size.y, least) },
  }
}

pub fn Frame.view_box(self) -> Text { "{(@middle - @size * 0.5).svg()} {@size.svg()}" }

pub fn Frame.blend(self, other: Frame, part: F64) -> Frame {
  Frame { middle: @middle.blend(other.middle, part), size: @size.blend(other.size, part) }
}

// The point of the drawing at a pixel of an `<svg>`, which centers the frame and scales it to fit.
pub fn Frame.point_at(self, pixel: Point, element: Point) -> Point {
  scale = max(@size.x / max(element.x, 1.0), @size.y / max(element.y, 1.0))
  @middle + (pixel - element * 0.5) * scale
}
