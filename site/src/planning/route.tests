import math { pi, tau }
import random
import ../geometry/point { points }
import ../testing/paddocks {
  machine_with_room, open_woodland, ragged_paddock, rectangle, scattered_trees, some_guide,
  some_machine,
}
import ../testing/surveys { goes_forward, least_clearance, surveyed_radius }
import ./guide { Guide }
import ./headland
import ./paddock { Tree }

fn route_for(handles: Guide, paddock: Paddock, machine: Machine) -> Route {
  across = passes.across(guide.master(handles, paddock), paddock, machine)
  Route(across, headland.laps(paddock, machine), paddock, machine)
}

const along: Guide = [Point(0, 25), Point(300, 25)]

test "a nimble machine works to and fro, and then does the laps from the inside out" {
  route = route_for(along, rectangle(300, 100), Machine { width: 10.0, turning_radius: 5.0 })
  expect route.steps.map(it => it.pass) == [0, 1, 2, 3, 4, 5, 7, 6]
  expect route.steps[..6].map(it => it.track.start().heading.x) == [1.0, -1.0, 1.0, -1.0, 1.0, -1.0]
  expect route.steps[1..6].all(it => it.turn_length().is_near(5.0 * pi, 0.02))
  expect route.turn_count() == 7
}

test "a machine that can't turn into the next pass skips over it" {
  route = route_for(along, rectangle(300, 120), Machine { width: 10.0, turning_radius: 9.0 })
  expect not route.steps.any(it => it.is_blocked())
  for place in 1..8 {
    expect (route.steps[place].pass - route.steps[place - 1].pass).abs() >= 2
  }
}

test "with too narrow a strip, every turn is blocked" {
  machine = Machine { width: 10.0, turning_radius: 9.0, laps: 1 }
  route = route_for(along, rectangle(300, 100), machine)
  expect route.steps[1..8].all(it => it.is_blocked())
}

test "a tree is lapped before the fence is" {
  paddock = rectangle(300, 200, [Tree { at: Point(150, 100), radius: 5.0 }])
  route = route_for(along, paddock, Machine { width: 10.0, turning_radius: 5.0 })
  last_four = route.steps[route.steps.size - 4..]
  expect last_four.map(it => it.track.length().round()) == [126.0, 63.0, 871.0, 951.0]
}

test "the fence's lap is joined nearby, even with a tree in the way" {
  // The last of the trees' laps ends 85 m from the first of the fence's.
  trees = [Point(350, 230), Point(350, 310)].map(at => Tree { at, radius: 10.0 })
  route = route_for([Point(100, 202.5), Point(500, 202.5)], rectangle(600, 405, trees), Machine {})
  onto_fence = route.steps[route.steps.size - 2]
  expect not onto_fence.is_blocked() and 85.0 < onto_fence.turn_length() < 120.0
}

test "a lap beyond a lane is joined by the lane, though another part of it is nearer" {
  fence = points([
    (0, 0), (180, 0), (180, 55), (240, 60), (240, 0), (340, 0), (340, 245), (240, 245), (240, 80),
    (180, 75), (180, 245), (0, 245),
  ])
  paddock = Paddock { fence }
  route = route_for([Point(50, 97.5), Point(150, 97.5)], paddock, Machine {})
  through_lane = route.steps[route.steps.size - 2]
  expect not through_lane.is_blocked()
  expect through_lane.track.start().at.distance_to(Point(240, 70)) < 15.0
}

test "a tree in open ground doesn't move a pass that ends in a corner from the head of the order" {
  trees = each<List<Tree>>([], [Tree { at: Point(190, 160), radius: 5.0 }])
  slanting: Guide = [Point(100, 214), Point(400, 370)]
  route = route_for(slanting, rectangle(600, 405, trees), Machine { turning_radius: 16.0 })
  expect route.steps.count(step => step.is_blocked()) == 0
}

test "a pass that points into a narrowing corner is a dead end, though there's room at first" {
  // The wedge is 63 m wide where the pass ends, and a turn needs 10 m and twice 30 m.
  paddock = Paddock { fence: [Point(0, 0), Point(900, -150), Point(900, 150)] }
  machine = Machine { width: 10.0, turning_radius: 30.0 }
  ends = [Point(700, 0), Point(190, 0)].map(at => Pose { at, heading: Point(-1, 0) })
  into_corner = Pass { course: :line(0), track: Track.through(ends) }
  route = Route([into_corner], headland.laps(paddock, machine), paddock, machine)
  expect route.steps.count(step => step.is_blocked()) == 0
}

test "a route is one unbroken drive along the whole of each pass" (
  ground: u32,
  rig: u32,
  line: u32,
) {
  (paddock, machine) = (ragged_paddock(ground), some_machine(rig))
  survey(route_for(some_guide(line), paddock, machine), paddock, machine)
}

test "trees in open ground never leave a turn without room" (ground: u32, rig: u32, line: u32) {
  set_time_limit(120s)
  machine = machine_with_room(rig)
  paddock = open_woodland(ground, machine)
  route = route_for(some_guide(line), paddock, machine)
  expect route.steps.count(step => step.is_blocked()) == 0
  survey(route, paddock, machine)
}

test "among trees, the starting machine never goes 200 m out of its way" (ground: u32, line: u32) {
  set_time_limit(120s)
  paddock = scattered_trees(ground)
  route = route_for(some_guide(line), paddock, Machine {})
  expect farthest_out_of_way(route, paddock, Machine {}) <= 200.0
  survey(route, paddock, Machine {})
}

test "other machines and larger trees do as well in proportion" (ground: u32, rig: u32, line: u32) {
  set_time_limit(120s)
  machine = machine_with_room(rig)
  paddock = open_woodland(ground, machine)
  route = route_for(some_guide(line), paddock, machine)
  for_machine = 200.0 * max(machine.width / 15.0, machine.turning_radius / 10.0)
  for_clump = paddock.trees.map(tree => pi * max(tree.radius - 10.0, 0.0)).max() else 0.0
  expect farthest_out_of_way(route, paddock, machine) <= for_machine + for_clump
}

test "a route begins at its only dead end, wherever that is" (
  ground: u32,
  pick: u8,
  is_east: Bool,
) {
  var dice = random.new(ground)
  trees = List.filled_by(dice.below(4), i => {
    Tree { at: Point(100.0 + 100.0 * F64(i), 60.0 + 80.0 * dice.float()), radius: 5.0 }
  })

  (paddock, machine) = (rectangle(400, 200, trees), Machine { width: 10.0, turning_radius: 5.0 })
  var across = passes.across(guide.master(along, paddock), paddock, machine)

  // One pass is run on until it's 6 m from the fence, where a turn needs 10 m.
  facing = across.map(pass => if is_east { pass.track } else { pass.track.reversed() })
  at_fence =
    List.filled_by(across.size, i => i).filter(i => (facing[i].end().at.x - 200.0).abs() > 179.0)
  chosen = at_fence[Int(pick) % at_fence.size]
  end = facing[chosen].end()
  dead_end = Pose { ..end, at: end.at + end.heading * 14.0 }
  longer = Track.through([facing[chosen].start(), dead_end])
  across[chosen].track = if is_east { longer } else { longer.reversed() }

  route = Route(across, headland.laps(paddock, machine), paddock, machine)
  expect route.steps.count(step => step.is_blocked()) == 0
  expect is_same(route.steps[0].track.start(), dead_end.reversed())
  survey(route, paddock, machine)
}

// Each pass is driven once and in full, with the laps last, and each turn can be driven unless
// it's marked. So can the way in, which comes off a lap or a full circle.
fn survey(route: Route, paddock: Paddock, machine: Machine) {
  expect route.steps.map(it => it.pass).sorted() == List.filled_by(route.passes.size, i => i)
  are_laps = route.steps.map(it => route.passes[it.pass].course is :lap(_))
  expect are_laps == are_laps.sorted()
  for place, step in route.steps {
    planned = route.passes[step.pass].track
    expect step.track.length().is_near(planned.length(), 0.001)
    expect step.track.tightest() == planned.tightest()
    expect step.track.nearest(planned.pose_at(planned.length() / 3.0).at).away < 0.001

    // Only a fold may step back, and that's recorded as a corner, which is too tight to recommend.
    expect goes_forward(step.track) or step.track.tightest() == 0.0
    if are_laps[place] {
      expect is_same(step.track.start(), step.track.end())
      expect planned.waypoints.all(it => step.track.nearest(it.pose.at).away < 0.001)
    }

    turn = (if place == 0 { route.way_in } else { step.turn }) else panic("every step has a way in")
    if place > 0 {
      expect is_same(turn.track.start(), route.steps[place - 1].track.end())
    } else {
      origin = turn.track.start()
      is_on_lap =
        route.passes.any(it => it.course is :lap(_) and it.track.nearest(origin.at).away < 0.01)
      round = turn.track.pose_at(0.9997 * tau * machine.turning_radius)
      expect is_on_lap or origin.at.distance_to(round.at) < 0.01 * machine.turning_radius
    }

    expect is_same(turn.track.end(), step.track.start())
    expect goes_forward(turn.track)
    radius = machine.turning_radius
    expect turn.track.tightest() >= 0.999 * radius
    expect surveyed_radius(turn.track, max(radius / 2.0, 2.0)) >= 0.98 * radius
    expect turn.is_blocked or least_clearance(turn.track, paddock) >= machine.half_width() - 0.35
  }
}

// The most by which a turn is longer than a straight line to its end, or to the nearest part of a
// lap, which could be begun anywhere. Lines that have the fence in their way are left out.
fn farthest_out_of_way(route: Route, paddock: Paddock, machine: Machine) -> F64 {
  var farthest = 0.0
  for step in route.steps {
    turn = step.turn else continue
    var goals: List<Pose> = [step.track.start()]
    if route.passes[step.pass].course is :lap(_) {
      goals.push(step.track.pose_at(step.track.nearest(turn.track.start().at).along))
    }

    for goal in goals {
      by_crow = Track.through([turn.track.start(), goal])
      fence_room = least_clearance(by_crow, Paddock { fence: paddock.fence })
      if fence_room < machine.half_width() - 0.35 { continue }
      farthest = max(farthest, turn.track.length() - by_crow.length())
    }
  }

  farthest
}

fn is_same(a: Pose, b: Pose) -> Bool {
  a.at.distance_to(b.at) < 0.01 and a.heading.distance_to(b.heading) < 0.01
}
