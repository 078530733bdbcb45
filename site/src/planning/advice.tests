import math { pi, tau }
import ../geometry/point { Point, Pose }
import ../geometry/track { Track }
import ../testing/paddocks { ragged_paddock, rectangle, scribble, some_guide, some_machine }
import ../testing/surveys { surveyed_radius }
import ./guide { Guide }
import ./layout { Job }
import ./machine { Machine }
import ./paddock { Paddock, Tree }

const seeder = Machine { width: 10.0, turning_radius: 5.0 }
const free = Prices { per_kilometer: 0.0, per_turn: 0.0, per_missed_hectare: 0.0 }
const along: Guide = [Point(0, 25), Point(300, 25)]
const across: Guide = [Point(25, 0), Point(25, 100)]
const kinked: Guide = [Point(0, 45), Point(140, 27), Point(150, 25), Point(160, 27), Point(300, 45)]

fn layouts_for(guides: [Guide], machine: Machine = seeder) -> List<Frozen<Layout>> {
  job = Job(rectangle(300, 100), machine)
  guides.map(guide => Frozen.of(Layout(job, guide)))
}

test "passes that fit a rectangle exactly miss only what the laps leave in the corners" {
  areas = layouts_for([along])[0].areas
  expect areas.arable.is_near(30_000.0, 0.1) and areas.doubled < 0.5

  // The outer wing rounds each of eight corners at a radius of 10.05 m.
  expect areas.missed.is_near(2.0 * (4.0 - pi) * 10.05 * 10.05, 2.0)
}

test "a cost adds up driving, turns and missed ground" {
  // There are 1,560 m of passes, 1,423 m of laps and about 110 m of turns, and 174 m² is missed.
  layout = layouts_for([along])[0]
  expect cost(layout, Prices { ..free, per_kilometer: 10.0 }) == 31
  expect cost(layout, Prices { ..free, per_turn: 3.0, per_missed_hectare: 1000.0 }) == 21 + 17
}

test "ground that's sown three times wastes two lots of seed, and both are paid for" {
  // Both laps swing round this tree on the turning circle, over ground that the passes have sown.
  // A count of the times that the bar passes over each point of a 0.25 m grid finds 1,674 m² that's
  // sown three times, and 4,995 m² of sowing beyond the first.
  paddock = rectangle(300, 300, [Tree { at: Point(150, 50), radius: 2.0 }])
  layout = Layout(Job(paddock, Machine { width: 10.0, turning_radius: 40.0 }), along)
  prices = Prices { ..free, seed_rate: 100.0, per_seed_kilogram: 2.0 }
  second_lot = layout.areas.doubled / 100.0
  expect (layout.areas.extra - layout.areas.doubled).is_near(1674.0, 5.0)
  expect (wasted_seed(layout, prices) - second_lot).is_near(16.74, 0.1)
  expect cost(layout, prices) == 100
}

test "long passes beat short ones, and the first of equals wins" {
  expect recommend(layouts_for([across, along, along]), Prices {}) == 1
}

test "a layout that's too tight isn't recommended, though it's cheaper" {
  layouts = layouts_for([kinked, across])
  prices = Prices { per_turn: 10.0 }
  expect layouts[0].verdict() == :too_tight and cost(layouts[0], prices) < cost(layouts[1], prices)
  expect recommend(layouts, prices) == 1
}

test "a bend that's only too tight between two waypoints isn't recommended" {
  // The line is tightest away from its handles, at 621.91 m. So the 61st pass has 11.91 m.
  line: Guide = [Point(600, 1100), Point(1900, 550), Point(2250, 450), Point(3400, 1250)]
  (turning_radius, is_recommended) = each((12.0, false), (11.9, true))
  job = Job(rectangle(4000, 1090), Machine { width: 10.0, turning_radius, laps: 3 })
  expect (recommend([Frozen.of(Layout(job, line))], Prices {}) is not none) == is_recommended
}

test "if nothing can be driven, nothing is recommended" {
  expect recommend([], Prices {}) is none
  expect recommend(layouts_for([kinked]), Prices {}) is none

  cramped = layouts_for([along], Machine { ..seeder, turning_radius: 9.0, laps: 1 })
  expect cramped[0].verdict() == :no_room and recommend(cramped, Prices {}) is none

  all_strip = layouts_for([along], Machine { ..seeder, laps: 6 })
  expect all_strip[0].verdict() == :no_passes and recommend(all_strip, Prices {}) is none
}

test "a survey of a recommended layout finds no bend that's too tight" (
  ground: u32,
  rig: u32,
  line: u32,
) {
  machine = some_machine(rig)
  layout = Frozen.of(Layout(Job(ragged_paddock(ground), machine), some_guide(line)))
  expect 0.0 <= layout.areas.doubled <= layout.areas.covered <= layout.areas.arable
  if recommend([layout], Prices {}) is none { return }
  for step in layout.route.steps {
    expect surveyed_radius(step.track, max(machine.turning_radius / 2.0, 2.0))
      >= 0.98 * machine.turning_radius
  }
}

test "a layout with no other fault is recommended just if its first pass can be driven onto" (
  ground: u32,
  rig: u32,
  line: u32,
) {
  set_time_limit(120s)

  // These machines only just fit their strips, so a pass that ends in a corner is often stuck.
  drawn = some_machine(rig)
  fitting = drawn.strip_width() - drawn.half_width()
  machine = Machine { ..drawn, turning_radius: (each(0.6, 0.75) * fitting).clamp(2.0, 60.0) }
  paddock = ragged_paddock(ground)
  survey_start(Layout(Job(paddock, machine), some_guide(line)), paddock)
}

test "a start whose way in has under a meter to spare is still recommended" {
  (seed, share) = each<(u32, F64)>((1880, 0.79), (11357, 0.73))
  drawn = some_machine(seed + 50_000)
  turning_radius = min(share * (drawn.strip_width() - drawn.half_width()), 60.0)
  job = Job(ragged_paddock(seed), Machine { ..drawn, turning_radius })
  expect Layout(job, some_guide(seed + 90_000)).verdict() == :drivable
}

test "a lone pass can't be driven onto if there's no room for a lap, or for a circle" {
  paddock = rectangle(300, 40)
  machine = Machine { turning_radius: each(12.0, 12.45, 13.5, 30.0), laps: 1 }
  layout = Layout(Job(paddock, machine), [Point(50, 20), Point(250, 20)])
  survey_start(layout, paddock)
}

// The page allows the wings about 0.3 m, and the plain search is coarse, so what's in between
// could fairly go either way.
fn survey_start(layout: Layout, paddock: Paddock) {
  if layout.verdict() is :too_tight | :no_room | :no_passes { return }
  (start, machine) = (layout.route.steps[0].track.start(), layout.machine)
  if recommend([Frozen.of(layout)], Prices {}) is none {
    expect not has_way_in(start, paddock, machine.turning_radius, machine.half_width())
  } else {
    expect has_way_in(start, paddock, machine.turning_radius, machine.half_width() - 0.75)
  }
}

// A plain search that shares nothing with the navigator. It retraces every way onto a pose, in
// short moves, until one comes from somewhere with room to drive a full circle.
fn has_way_in(start: Pose, paddock: Paddock, radius: F64, wing: F64) -> Bool {
  var open: List<Pose> = [start.reversed()], seen = Set<(Int, Int, Int)>()
  while open.pop() is some(pose) {
    for steer in [1.0, -1.0] {
      if paddock.clearance(pose.beside(steer * radius)) >= radius + wing { return true }
    }

    for steer in [1.0, -1.0, 0.0] {
      heading = Point.at_angle(pose.heading.angle() + steer * tau / 48.0)
      at = pose.at + (pose.heading + heading).unit() * (2.0 * radius * (pi / 48.0).sin())
      cell = at * (24.0 / radius)
      key = (
        nearest_whole(cell.x),
        nearest_whole(cell.y),
        nearest_whole(heading.angle() * 48.0 / tau),
      )
      if paddock.clearance(at) < wing or seen.has(key) { continue }
      seen.add(key)
      open.push(Pose { at, heading })
    }
  }

  false
}

fn nearest_whole(number: F64) -> Int { number.round().to_int() else panic("it's finite") }

test "a scribbled line is either turned down, or leaves no ground without a pass" (
  ground: u32,
  rig: u32,
  line: u32,
) {
  (paddock, machine) = (ragged_paddock(ground), Machine { ..some_machine(rig), lift: :late })
  layout = Layout(Job(paddock, machine), scribble(line))
  if layout.verdict() == :too_tight { return }
  tracks = layout.route.steps.map(step => step.track)
  radius = machine.turning_radius
  expect tracks.all(track => surveyed_radius(track, max(radius / 2.0, 2.0)) >= 0.98 * radius)
  for i in 0..100 {
    point = Point(F64(i % 10), F64(i / 10)) * 47.0 - 210.0
    if paddock.clearance(point) < machine.strip_width() + 3.0 { continue }
    reach = if is_on_seam(point, layout, paddock) { machine.width } else { machine.half_width() }
    expect tracks.any(track => track.nearest(point).away <= reach + 0.1)
  }
}

// Where passes close in from two sides, the one that would sow a point may lie in a fold.
fn is_on_seam(point: Point, layout: Layout, paddock: Paddock) -> Bool {
  line = Track.through(guide.master(layout.guide, paddock).stations.map(it => it.pose))
  nearest = line.nearest(point)
  foot = line.pose_at(nearest.along).at
  distance = (nearest.away / layout.machine.width).round() * layout.machine.width
  line.nearest(foot + (point - foot).unit() * distance).away < distance - 0.1
}

test "the seam inside a line that loops round the paddock counts as missed" {
  paddock = ragged_paddock(0)
  layout = Layout(Job(paddock, Machine { ..some_machine(0), lift: :late }), scribble(8))
  expect is_on_seam(Point(25, -116), layout, paddock)
  slicing = layout.coverage.slicing
  seam = slicing.from_map(Point(25, -116))
  nearby = layout.coverage.stretches.filter(it => slicing.level(it.row).is_near(seam.y, 0.5))
  expect nearby.any(it => it.sown.gaps.any(gap => F64(gap.from) <= 100.0 * seam.x < F64(gap.to)))
}
