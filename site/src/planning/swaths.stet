// The outlines of the ground that the seeder sweeps.
import ../geometry/point { Point, Pose }
import ../geometry/polygon { Edge }
import ../geometry/track { Track }

// No smooth bend swings this far between two waypoints.
const corner_swing = 0.1

// Corners are rounded to this many steps a meter, so that two swaths that touch have the same ones.
const steps_per_meter = 65_536.0

// The map is cut into cells of half a meter, numbered column by column. This many make a column of
// 16 km, so no two cells of one paddock have the same number.
const cells_per_column = 32_768.0

// Edges that haven't met their opposites are filed by the cells that their middles are in. One
// whose cell is taken is set aside.
type Borders { filed: Map<Int, Edge> = Map(), set_aside: List<Edge> = [] }

// The edges of every swath, each with its swath on its right. Where two swaths lie side by side,
// crossing the edge between them doesn't change how often the ground is sown, so it's left out.
// That's most of the edges, which is what makes thin rows affordable.
pub fn borders(tracks: [Track], width: F64) -> List<Edge> {
  var found = Borders {}
  for track in tracks { found.add_swath(track, width) }

  found.filed.values() + found.set_aside
}

// A corner splits a swath, which leaves a wedge open on the outside and an overlap on the inside.
fn Borders.add_swath(edit self, track: Track, width: F64) {
  var bar = bar_at(track.start(), width)
  @add(bar.reversed())
  for i in 1..track.waypoints.size {
    (from, to) = (track.waypoints[i - 1].pose, track.waypoints[i].pose)
    next = bar_at(to, width)
    if from.heading.distance_to(to.heading) > corner_swing {
      @add(bar)
      @add(next.reversed())
    } else {
      @add(Edge { from: bar.from, to: next.from })
      @add(Edge { from: next.to, to: bar.to })
    }

    bar = next
  }

  @add(bar)
}

fn Borders.add(edit self, edge: Edge) {
  cell = cell_of(edge)
  other = @filed.get(cell) else {
    @filed[cell] = edge
    return
  }

  if other == edge.reversed() { _ = @filed.swap_remove(cell) } else { @set_aside.push(edge) }
}

// The sum of the ends is the middle in half meters, and is exactly the same for an edge's opposite.
fn cell_of(edge: Edge) -> Int {
  (column, row) = ((edge.from.x + edge.to.x).floor(), (edge.from.y + edge.to.y).floor())
  (column * cells_per_column + row).to_int() else panic("every point is on the map")
}

// From the left wing's tip to the right's.
fn bar_at(pose: Pose, width: F64) -> Edge {
  Edge { from: rounded(pose.beside(-width / 2.0)), to: rounded(pose.beside(width / 2.0)) }
}

fn rounded(point: Point) -> Point {
  Point(
    (point.x * steps_per_meter).round() / steps_per_meter,
    (point.y * steps_per_meter).round() / steps_per_meter,
  )
}
