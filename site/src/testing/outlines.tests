// Shapes on the map, such as the boundaries that are recorded by driving round.
import math { tau }
import random
import ../geometry/point { Point }
import ../geometry/polygon

pub fn ring(radius: F64, count: Int) -> List<Point> {
  List.filled_by(count, i => Point.at_angle(F64(i) * tau / F64(count)) * radius)
}

// The same sides, with a point at least every `spacing`.
pub fn driven_round(corners: [Point], spacing: F64) -> List<Point> {
  polygon.edges(corners).flat_map(side => {
    count = (side.length() / spacing).ceil().to_int_clamped()
    List.filled_by(count, i => side.from.toward(side.to, F64(i) / F64(count)))
  })
}

// 600 by 400 m, with a point every meter and a creek along the north.
pub fn creekside() -> List<Point> {
  driven_round([Point(0, 0), Point(600, 0), Point(600, 400), Point(0, 400)], 1.0).map(it => {
    if it.y == 0.0 { Point(it.x, 20.0 * (tau * it.x / 200.0).sin()) } else { it }
  })
}

// Bays and headlands round the origin, with a receiver's wobble of up to `wobble` meters.
pub fn wandering(seed: u32, count: Int, wobble: F64) -> List<Point> {
  var dice = random.new(seed)
  size = 100.0 + 1200.0 * dice.float().powi(2)
  waves = List.filled_by(4, _ => (F64(1 + dice.below(6)), 0.15 * dice.float(), tau * dice.float()))
  List.filled_by(count, i => {
    angle = F64(i) * tau / F64(count)
    swell = waves.sum(((beats, height, phase)) => height * (beats * angle + phase).sin())
    Point.at_angle(angle) * (size * (1.0 + swell) + wobble * (2.0 * dice.float() - 1.0))
  })
}

// Corners anywhere in a square, joined in any order and then untangled, so that it's all spikes,
// necks and hooks.
pub fn tangle(seed: u32, count: Int, size: F64) -> List<Point> {
  var dice = random.new(seed)
  var corners = List.filled_by(count, _ => Point(dice.float() - 0.5, dice.float() - 0.5) * size)
  while polygon.meets_itself(corners) {
    for i in 0..count {
      for j in i + 2..count - if i == 0 { 1 } else { 0 } {
        one = polygon.Edge { from: corners[i], to: corners[i + 1] }
        other = polygon.Edge { from: corners[j], to: corners[(j + 1) % count] }
        if one.meets(other) { corners[i + 1..=j].reverse() }
      }
    }
  }

  polygon.clockwise(corners)
}

// The point, turned about the origin.
pub fn turned(point: Point, angle: F64) -> Point {
  point * angle.cos() + point.right() * angle.sin()
}
