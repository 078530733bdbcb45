// The smallest circle round some points, by Welzl's method.
import random
import ./point { Point }

// A point that rounding puts this far outside a circle is on it.
const hair = 1e-7

pub data Circle { center: Point, radius: F64 }

pub fn round(points: [Point]) -> Circle {
  require not points.is_empty()

  // However good the center is, no point is left outside.
  claim every point in points { not (point.distance_to(result.center) > result.radius) }

  center = best_center(points)
  var radius = 0.0
  for point in points { radius = max(radius, point.distance_to(center)) }

  Circle { center, radius }
}

// A point that's outside the circle so far must be on the rim of the next. That's rare if the
// points are shuffled, which is what makes this quick.
fn best_center(points: [Point]) -> Point {
  var shuffled: List<Point> = points, dice = random.new(1)
  dice.shuffle(edit shuffled)
  var best = Circle { center: shuffled[0], radius: 0.0 }
  for i, first in shuffled {
    if best.holds(first) { continue }
    best = Circle { center: first, radius: 0.0 }
    for j, second in shuffled[..i] {
      if best.holds(second) { continue }
      best = Circle { center: first.toward(second, 0.5), radius: first.distance_to(second) / 2.0 }
      for third in shuffled[..j] {
        if not best.holds(third) { best = through(first, second, third) }
      }
    }
  }

  best.center
}

fn Circle.holds(self, point: Point) -> Bool { point.distance_to(@center) <= @radius + hair }

fn through(first: Point, second: Point, third: Point) -> Circle {
  (one, other) = (second - first, third - first)
  reach = (one * other.dot(other) - other * one.dot(one)).right() / (2.0 * one.cross(other))
  Circle { center: first + reach, radius: reach.length() }
}
