import json { Json }

// A position or an offset, with y pointing down. So an angle that grows goes clockwise.
pub data Point { x: F64 = 0.0, y: F64 = 0.0 }
pub Point is vector
pub Point is Json

// The offset of length 1 at this angle, in radians from the right.
pub fn Point.toward(angle: F64) -> Point { Point { x: angle.cos(), y: angle.sin() } }

pub fn Point.length(self) -> F64 { (@x * @x + @y * @y).sqrt() }
pub fn Point.angle(self) -> F64 { @y.atan2(@x) }
pub fn Point.distance_to(self, other: Point) -> F64 { (other - self).length() }
pub fn Point.dot(self, other: Point) -> F64 { @x * other.x + @y * other.y }
pub fn Point.cross(self, other: Point) -> F64 { @x * other.y - @y * other.x }
pub fn Point.blend(self, other: Point, part: F64) -> Point { self + (other - self) * part }

// The same direction at length 1. An offset of zero stays zero.
pub fn Point.unit(self) -> Point {
  if @length() == 0.0 { self } else { self * (1.0 / @length()) }
}

pub fn Point.rotated(self, angle: F64) -> Point {
  turn = Point.toward(angle)
  Point { x: @x * turn.x - @y * turn.y, y: @x * turn.y + @y * turn.x }
}

// As it's written in a path or a transform.
pub fn Point.svg(self) -> Text { "{@x.to_fixed(1)} {@y.to_fixed(1)}" }

pub fn path_through(line: [Point]) -> Text { "M{line.map(point => point.svg()).join("L")}" }
