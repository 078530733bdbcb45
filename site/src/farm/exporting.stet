// Writes a layout as GeoJSON, for a tractor's guidance screen.
import json { Json }
import ../geometry/earth { Position }
import ../geometry/point { Point }
import ../geometry/polygon
import ../planning/guide
import ../planning/layout { Layout }
import ../planning/paddock { Paddock }
import ../planning/route { Route }
import ../refusal { Refusal }
import ../verdicts

// A line's points are at most 25 m apart, even after rounding.
const longest_step = 24.99

// A screen couldn't take a heading from two points that were closer than this.
const shortest_step = 0.02

// How much farther the master goes than on the map, where it may only just pass the fence.
const overrun = 25.0

// A row of the driving order. `pass` is an index of the route's passes.
data Row { pass: Int, number: Int, name: Text, is_lap: Bool, points: List<Point> }

pub type Export {
  place: Position,
  paddock: Paddock,
  master: List<Point>,
  width: F64,
  rows: List<Row>,
}

pub fn exported(paddock: Paddock, layout: Layout) -> Export {
  claim succeeds == (paddock.place is not none and layout.verdict() == :drivable)

  // Every pass is there exactly once, and nothing else is.
  claim if succeeds {
    result.rows.size == layout.route.passes.size and every pass in 0..layout.route.passes.size {
      result.rows.map(row => row.pass).count_of(pass) == 1
    }
  }

  // They're numbered from 1 in the driving order, and each is the track as it's driven.
  claim if succeeds {
    every i, step in layout.route.steps {
      row = result.rows[i]
      row.pass == step.pass
        and row.number == i + 1
        and identical(row.points, step.track.waypoints.map(it => it.pose.at))
    }
  }

  // The tractor is never given a bend that it can't steer, or a turn that has no room.
  claim if succeeds {
    every step in layout.route.steps {
      not step.is_blocked() and step.track.keeps_to(layout.machine.turning_radius)
    }
  }

  place = paddock.place
    else fail Refusal { reason: "This paddock has no place on Earth. Import its boundary first." }

  if verdicts.fault(layout.verdict()) is some(fault) {
    fail Refusal { reason: "The machine can't drive this layout. {fault.summary}." }
  }

  master = run_on(guide.master(layout.guide, paddock))
  Export { place, paddock, master, width: layout.machine.width, rows: rows(layout.route) }
}

fn rows(route: Route) -> List<Row> {
  List.filled_by(route.steps.size, i => {
    step = route.steps[i]
    Row {
      pass: step.pass,
      number: i + 1,
      name: route.pass_name(step.pass),
      is_lap: route.passes[step.pass].course is :lap(_),
      points: step.track.waypoints.map(it => it.pose.at),
    }
  })
}

fn run_on(master: guide.Master) -> List<Point> {
  (first, last) = (master.stations[0].pose, master.stations[master.stations.size - 1].pose)
  [first.at - first.heading * overrun]
    + master.stations.map(it => it.pose.at)
    + [last.at + last.heading * overrun]
}

pub fn Export.geojson(self) -> Text {
  corners = @paddock.fence + [@paddock.fence[0]]
  ring = if polygon.is_clockwise(@paddock.fence) { corners.reversed() } else { corners }
  var features: List<Text> = [feature(`{"kind":"fence"}`, "Polygon", [ring.map(it => @pair(it))])]
  for tree in @paddock.trees {
    about = json.fill(`{"kind": "tree", "radius": ?}`, tree.radius)
    features.push(feature(about, "Point", @pair(tree.at)))
  }

  features.push(@line(json.fill(`{"kind": "master", "width": ?}`, @width), @master))
  for row in @rows {
    kind = if row.is_lap { "lap" } else { "pass" }
    about = json.fill(`{"kind": ?, "number": ?, "name": ?}`, kind, row.number, row.name)
    features.push(@line(about, row.points))
  }

  "\{\"type\":\"FeatureCollection\",\"features\":[\n{features.join(",\n")}\n]}\n"
}

fn feature<T: Json>(properties: Str, shape: Str, coordinates: T) -> Text {
  geometry = json.fill(`{"type": ?, "coordinates": ?}`, shape, coordinates)
  "\{\"type\":\"Feature\",\"properties\":{properties},\"geometry\":{geometry}}"
}

fn Export.line(self, properties: Str, points: [Point]) -> Text {
  feature(properties, "LineString", evenly(points).map(it => @pair(it)))
}

// Nine places of a degree are a tenth of a millimeter.
fn Export.pair(self, point: Point) -> (F64, F64) {
  position = earth.position_of(point, @place)
  (position.longitude.round_to(9), position.latitude.round_to(9))
}

// The same line between the same ends, with no step that's too long or too short.
fn evenly(points: [Point]) -> List<Point> {
  end = points[points.size - 1]
  var found: List<Point> = [points[0]]
  for i in 1..points.size {
    (from, to) = (found[found.size - 1], points[i])
    is_crowded = min(to.distance_to(from), to.distance_to(end)) < shortest_step
    if is_crowded and i < points.size - 1 { continue }
    steps = (from.distance_to(to) / longest_step).ceil().to_int() else panic("it's on the map")
    for step in 1..=steps { found.push(from.toward(to, F64(step) / F64(steps))) }
  }

  found
}
