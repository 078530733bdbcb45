import random
import ../planning/layout { Job }
import ../planning/machine { Machine }
import ../testing/exports { Written, offset, read_back }
import ../testing/farm_maps { home, polygon_of, prairie }
import ../testing/geodesy { at, ground_distance }
import ../testing/imports { first_in, layout_of }
import ../testing/outlines
import ../testing/paddocks { machine_with_room, ragged_paddock, some_guide }

fn export_of(text: Str) -> Text {
  found = first_in(text)
  exported(found.paddock, layout_of(found)).geojson()
}

fn steps(line: Written) -> List<F64> {
  List.filled_by(
    line.positions.size - 1,
    i => ground_distance(line.positions[i], line.positions[i + 1]),
  )
}

fn named(features: [Written], name: Str) -> Written {
  features.first_where(it => it.name == name) else panic("there's no {name}")
}

test "Home's export is its fence, its master, and 25 passes and 2 laps at true spacing" {
  found = read_back(export_of(polygon_of([home()])))
  expect found.map(it => it.kind)
    == ["fence", "master"] + List.filled(25, Text("pass")) + List.filled(2, Text("lap"))
  expect found[0].positions == [0, 3, 2, 1, 0].map(i => home()[i])
  (master, passes) = (found[1], found[2..27])
  expect master.size == 15.0
    and master.positions.any(it => ground_distance(it, at(142.005, -36.502)) < 0.05)
  expect master.positions[0].longitude < 141.9998
  expect master.positions[master.positions.size - 1].longitude > 142.0102
  expect found[2..].map(it => it.number) == List.filled_by(27, i => some(i + 1))
  expect passes.all(it => steps(it).sum().is_near(835.89, 0.05))
  var offsets = passes.map(it => offset(it.positions[9], named(found, "Left 12")))
  offsets.sort_with((a, b) => a < b)
  for i, across in offsets { expect across.is_near(15.0 * F64(i), 0.01) }
}

test "the far passes of a paddock of nearly 4 km are where they were planned" {
  set_time_limit(120s)
  found = read_back(export_of(polygon_of([prairie()])))
  expect ["pass", "lap"].map(kind => found.count(it => it.kind == kind)) == [245, 2]
  for position in named(found, "Left 122").positions {
    expect offset(position, named(found, "Right 122")).is_near(3660.0, 0.01)
  }

  expect found[1..].all(line => steps(line).all(it => it <= 25.0))
}

test "the lap round a large hole keeps its wing within 5 cm of the hole's edge" {
  (radius, least) = each((150.0, 157.44), (190.0, 197.44))
  middle = at(142.006, -36.504)
  hole = outlines.ring(radius, 360).map(it => earth.position_of(it, middle))
  laps = read_back(export_of(polygon_of([farm_maps.tall(), hole]))).filter(it => it.kind == "lap")
  gaps = laps
    .flat_map(lap => polygon.edges(lap.positions.map(it => it.on_map(middle))))
    .map(side => Point(0, 0).distance_to_segment(side.from, side.to))
  expect least <= (gaps.min() else panic("there are laps")) <= radius + 7.51
}

test "importing an export gives the same fence and trees" {
  text = each(farm_maps.home_with_trees(), farm_maps.laid_out(outlines.creekside()))
  (before, again) = (first_in(text).paddock, first_in(export_of(text)))
  expect again.loss is none
    and again.paddock.trees.map(it => it.radius) == before.trees.map(it => it.radius)
  (was, is_now) = (landmarks(before), landmarks(again.paddock))
  expect was.size == is_now.size
  for i, position in was { expect ground_distance(position, is_now[i]) < 0.001 }
}

fn landmarks(paddock: Paddock) -> List<Position> {
  place = paddock.place else panic("it was imported")
  (paddock.fence + paddock.trees.map(it => it.at)).map(it => earth.position_of(it, place))
}

test "each line of a curved layout follows its row's track, from start to end" (seed: u32) {
  var dice = random.new(seed)
  place = at([180.0, 142.0, -3.0][dice.below(3)], 160.0 * dice.float() - 80.0)
  paddock = Paddock { ..ragged_paddock(seed), place }
  layout = Layout(Job(paddock, machine_with_room(seed)), some_guide(seed))
  if layout.verdict() != :drivable {
    expect exported(paddock, layout) fails Refusal { .. }
    return
  }

  found = read_back(exported(paddock, layout).geojson())
  lines = found[2 + paddock.trees.size..]
  expect lines.size == layout.route.passes.size
    and lines.count(it => it.kind == "lap") == layout.lap_count()
  for i, line in lines {
    (track, points) = (layout.route.steps[i].track, line.positions.map(it => it.on_map(place)))
    expect points[0].distance_to(track.start().at) < 0.001
    expect points[points.size - 1].distance_to(track.end().at) < 0.001
    expect points.all(it => track.nearest(it).away < 0.005)
    expect steps(line).all(it => 0.01 < it <= 25.0)
      and steps(line).sum().is_near(track.length(), 0.05)

    // A lap ends where it starts, so only this shows which way round it goes.
    expect (points[1] - points[0]).unit().dot(track.start().heading) > 0.99
  }

  master = found[1 + paddock.trees.size]
  points = master.positions.map(it => it.on_map(place))
  expect layout.guide.all(handle => points.any(it => it.distance_to(handle) < 0.001))
  expect [points[0], points[points.size - 1]].all(it => polygon.depth(paddock.fence, it) < -20.0)
  expect steps(master).all(it => it <= 25.0) and master.size == layout.machine.width
}

test "a paddock with no place is refused, and so is a layout that can't be driven" {
  found = first_in(polygon_of([home()]))
  expect exported(Paddock { ..found.paddock, place: none }, layout_of(found)) fails Refusal {
    reason: "This paddock has no place on Earth. Import its boundary first.",
  }

  clumsy = Layout(Job(found.paddock, Machine { turning_radius: 30.0 }), found.guide)
  expect exported(found.paddock, clumsy) fails Refusal {
    reason: "The machine can't drive this layout. There's no room to turn.",
  }
}
