import json { Json }

// A place on the stage. The origin is on the floor under the puppet, and y points down.
pub data Point { x: F64 = 0.0, y: F64 = 0.0 }
pub Point is vector
pub Point is Json

pub fn at(x: F64, y: F64) -> Point { Point { x, y } }

pub fn Point.length(self) -> F64 { (@x * @x + @y * @y).sqrt() }
pub fn Point.distance(self, other: Point) -> F64 { (self - other).length() }
pub fn Point.rounded(self) -> Point { at(@x.round(), @y.round()) }
pub fn Point.toward(self, other: Point, share: F64) -> Point { self + (other - self) * share }

// Turns the point clockwise about the origin, as it looks on the screen.
pub fn Point.turned(self, degrees: F64) -> Point {
  (sine, cosine) = (degrees.to_radians().sin(), degrees.to_radians().cos())
  at(@x * cosine - @y * sine, @x * sine + @y * cosine)
}

// How far this is from the nearest point of the straight line that runs between two others.
pub fn Point.distance_to_line(self, from: Point, to: Point) -> F64 {
  (line, offset) = (to - from, self - from)
  squared = max(line.x * line.x + line.y * line.y, 1e-9)
  share = (offset.x * line.x + offset.y * line.y) / squared
  @distance(from.toward(to, share.clamp(0.0, 1.0)))
}

expect at(10.0, 0.0).turned(90.0).rounded() == at(0.0, 10.0)
expect at(5.0, 3.0).distance_to_line(at(0.0, 0.0), at(10.0, 0.0)) == 3.0
expect at(13.0, 4.0).distance_to_line(at(0.0, 0.0), at(10.0, 0.0)) == 5.0
