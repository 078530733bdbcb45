// A slow, fine survey of a layout's areas, which shares nothing with coverage.stet.
import math { tau }
import ../geometry/point { Point }
import ../geometry/polygon
import ../planning/layout { Layout }
import ../planning/paddock { Paddock }
import ./outlines { turned }

// Where a line of the survey goes onto or off the ground, or a swath.
type Mark { x: F64, ground: Int = 0, sown: Int = 0 }

// The lines run east, and line n is at y = n * pitch.
type Lines { pitch: F64, marks: Map<Int, List<Mark>> = Map() }

fn Lines.between(self, north: F64, south: F64) -> (Int, Int) {
  ((north / @pitch).ceil().to_int_clamped(), (south / @pitch).ceil().to_int_clamped())
}

fn Lines.add_shape(edit self, corners: [Point], ground: Int, sown: Int) {
  for edge in polygon.edges(polygon.clockwise(corners)) {
    sign = if edge.to.y < edge.from.y { 1 } else { -1 }
    (first, end) = @between(min(edge.from.y, edge.to.y), max(edge.from.y, edge.to.y))
    for i in first..end {
      x = polygon.x_at(edge.from, edge.to, F64(i) * @pitch)
      @marks.get_or_insert(i, []).push(Mark { x, ground: sign * ground, sown: sign * sown })
    }
  }
}

// The square meters that are missed, and that are sown twice. Everything is first turned so that
// the lines cross the passes at an odd angle. Between two waypoints, the bar sweeps a
// quadrilateral.
pub fn finely_surveyed(layout: Layout, paddock: Paddock, pitch: F64) -> (F64, F64) {
  angle = 1.0 - (layout.guide[layout.guide.size - 1] - layout.guide[0]).angle()
  var lines = Lines { pitch }
  lines.add_shape(paddock.fence.map(it => turned(it, angle)), 1, 0)
  for tree in paddock.trees {
    rim = List.filled_by(720, i => tree.at + Point.at_angle(F64(i) * tau / 720.0) * tree.radius)
    lines.add_shape(rim.map(it => turned(it, angle)), -1, 0)
  }

  half = layout.machine.width / 2.0
  for step in layout.route.steps {
    for i in 1..step.track.waypoints.size {
      (from, to) = (step.track.waypoints[i - 1].pose, step.track.waypoints[i].pose)
      swept = [from.beside(-half), to.beside(-half), to.beside(half), from.beside(half)]
      lines.add_shape(swept.map(it => turned(it, angle)), 0, 1)
    }
  }

  var missed = 0.0, doubled = 0.0
  for _, edit marks in lines.marks {
    marks.sort_with((a, b) => a.x < b.x)
    var ground = 0, sown = 0
    for i, mark in marks {
      if ground == 1 and sown == 0 { missed += (mark.x - marks[i - 1].x) * pitch }
      if ground == 1 and sown > 1 { doubled += (mark.x - marks[i - 1].x) * pitch }
      (ground, sown) = (ground + mark.ground, sown + mark.sown)
    }
  }

  (missed, doubled)
}
