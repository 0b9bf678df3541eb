// Places on the dish are measured from its center, in steps of the mesh that the mold grows on.
import json { Json }

pub data Point { x: F64 = 0.0, y: F64 = 0.0 }
pub Point is Json

pub fn Point.polar(radius: F64, angle: F64) -> Point {
  Point { x: radius * angle.cos(), y: radius * angle.sin() }
}

pub fn Point.plus(self, other: Point) -> Point { Point { x: @x + other.x, y: @y + other.y } }

pub fn Point.minus(self, other: Point) -> Point { Point { x: @x - other.x, y: @y - other.y } }

pub fn Point.length(self) -> F64 { (@x * @x + @y * @y).sqrt() }

pub fn Point.distance_to(self, other: Point) -> F64 { @minus(other).length() }

// The point that's `share` of the way from this one to `other`.
pub fn Point.toward(self, other: Point, share: F64) -> Point {
  Point { x: @x + (other.x - @x) * share, y: @y + (other.y - @y) * share }
}

pub fn Point.turned(self, angle: F64) -> Point {
  (cos, sin) = (angle.cos(), angle.sin())
  Point { x: @x * cos - @y * sin, y: @x * sin + @y * cos }
}

// The nearest point that's no farther than `radius` from the center.
pub fn Point.within(self, radius: F64) -> Point {
  if @length() <= radius { self } else { Point {}.toward(self, radius / @length()) }
}

pub data Segment { from: Point, to: Point }
pub Segment is Json

pub fn Segment.dot(at: Point) -> Segment { Segment { from: at, to: at } }

pub fn Segment.distance_to(self, point: Point) -> F64 {
  (along, offset) = (@to.minus(@from), point.minus(@from))
  squared_length = along.x * along.x + along.y * along.y
  if squared_length == 0.0 { return offset.length() }
  share = (offset.x * along.x + offset.y * along.y) / squared_length
  point.distance_to(@from.toward(@to, share.clamp(0.0, 1.0)))
}

test "a segment's distance is to its nearest point, which may be an end" {
  segment = Segment { from: Point {}, to: Point { x: 10.0 } }
  expect segment.distance_to(Point { x: 5.0, y: 2.0 }) == 2.0
  expect segment.distance_to(Point { x: 13.0, y: 4.0 }) == 5.0
  expect Segment.dot(Point {}).distance_to(Point { x: -3.0, y: 4.0 }) == 5.0
}

expect Point { x: 6.0, y: 8.0 }.within(5.0) == Point { x: 3.0, y: 4.0 }
