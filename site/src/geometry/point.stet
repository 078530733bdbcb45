// Places and directions on the ground. Lengths are in meters, x runs east and y runs south, as on
// a screen. So a positive angle is a turn to the right.
import json { Json }

pub data Point { x: F64, y: F64 }
pub Point is vector
pub Point is Json

pub fn Point.new(x: F64, y: F64) -> Point { Point { x, y } }
pub fn Point.at_angle(angle: F64) -> Point { Point(angle.cos(), angle.sin()) }

// A short way to write out a fence or a line.
pub fn points(pairs: [(F64, F64)]) -> List<Point> { pairs.map(((x, y)) => Point(x, y)) }

pub fn Point.dot(self, other: Point) -> F64 { @x * other.x + @y * other.y }

// This is positive if `other` points to the right of this direction.
pub fn Point.cross(self, other: Point) -> F64 { @x * other.y - @y * other.x }

pub fn Point.length(self) -> F64 { @dot(self).sqrt() }
pub fn Point.angle(self) -> F64 { @y.atan2(@x) }
pub fn Point.angle_to(self, other: Point) -> F64 { @cross(other).atan2(@dot(other)) }
pub fn Point.right(self) -> Point { Point(-@y, @x) }

pub fn Point.distance_to(self, other: Point) -> F64 {
  (east, south) = (other.x - @x, other.y - @y)
  (east * east + south * south).sqrt()
}

// The direction alone. A vector of no length is taken to point east.
pub fn Point.unit(self) -> Point {
  length = @length()
  if length > 0.0 { self / length } else { Point(1.0, 0.0) }
}

pub fn Point.toward(self, other: Point, share: F64) -> Point {
  Point(@x + (other.x - @x) * share, @y + (other.y - @y) * share)
}

// How far along a segment its nearest point is, from 0 to 1.
pub fn Point.share_along(self, from: Point, to: Point) -> F64 {
  (east, south) = (to.x - from.x, to.y - from.y)
  squared = east * east + south * south
  if squared == 0.0 { return 0.0 }
  (((@x - from.x) * east + (@y - from.y) * south) / squared).clamp(0.0, 1.0)
}

pub fn Point.distance_to_segment(self, from: Point, to: Point) -> F64 {
  @distance_to(from.toward(to, @share_along(from, to)))
}

// Where the machine is, and the way that it faces, as a vector of length 1.
pub data Pose { at: Point, heading: Point }

pub fn Pose.reversed(self) -> Pose { Pose { at: @at, heading: -@heading } }

// The point this far to the right, or to the left if the distance is negative.
pub fn Pose.beside(self, distance: F64) -> Point {
  Point(@at.x - @heading.y * distance, @at.y + @heading.x * distance)
}

pub fn Pose.shifted(self, distance: F64) -> Pose {
  Pose { at: @beside(distance), heading: @heading }
}

pub fn Pose.toward(self, other: Pose, share: F64) -> Pose {
  Pose { at: @at.toward(other.at, share), heading: @heading.toward(other.heading, share).unit() }
}
