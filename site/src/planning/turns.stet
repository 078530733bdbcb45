// Gets the machine from the end of one pass to the start of another, with the seeder up.
import math { tau }
import ../geometry/chains
import ../geometry/dubins { Curve }
import ../geometry/point { Pose }
import ../geometry/track { Track }
import ./gates
import ./machine { Machine }
import ./paddock { Paddock }

// The first lap puts a wing tip right on the fence, so a turn onto it needs this much leeway.
pub const leeway = 0.25

// A way is roundabout if it's this many turning radii longer than the straight line between its
// ends. Turning into a neighboring pass takes under 8, so ordinary turns need no search.
const roundabout_radii = 10.0

// A turn's bends are worked out from its waypoints, so rounding can put them a hair under the
// turning radius. They may be no tighter than this share of it.
const least_radius_share = 0.999

// Room for a turning circle is looked for at this many places along each way out of a pose.
const circle_tries = 96

// A turn that's `is_blocked` would hit the fence or a tree, and no other way was found.
pub data Turn { track: Track, is_blocked: Bool }

// A way onto a road, which it joins `along` from the road's start.
type Ramp { road: Int, along: F64, curve: Curve }

// A turn that has been planned. It's only traced if it's used.
pub type Way =
  | direct(Curve)
  | by_road(on: Ramp, distance: F64, off: Ramp)
  | detour(List<Curve>)
  | blocked(Curve)

pub fn Way.length(self) -> F64 {
  match self {
    :direct(curve) | :blocked(curve) => curve.length()
    :by_road(on, distance, off) => on.curve.length() + distance + off.curve.length()
    :detour(chain) => chain.sum(curve => curve.length())
  }
}

pub type Navigator {
  paddock: Paddock,
  pub readonly machine: Machine,
  // Each lap is a road round the obstacles. Lap n is road 2n, and road 2n + 1 the other way.
  roads: List<Track>,
  longest_lap: Int,
  gates: List<Pose>,
  known_ramps: Map<PoseKey, List<Ramp>> = Map(),
  known_ways: Map<(PoseKey, PoseKey), Way> = Map(),
}

type PoseKey = (u64, u64, u64)

fn key_of(pose: Pose) -> PoseKey {
  (pose.at.x.bits(), pose.at.y.bits(), pose.heading.angle().bits())
}

pub fn Navigator.new(paddock: Paddock, machine: Machine, laps: [Track]) -> Navigator {
  var roads = List<Track>(), longest_lap = 0
  for i, lap in laps {
    roads.extend([lap, lap.reversed()])
    if lap.length() > laps[longest_lap].length() { longest_lap = i }
  }

  Navigator { paddock, machine, roads, longest_lap, gates: gates.round_obstacles(paddock, machine) }
}

// A single curve, or else a way along one lap.
pub fn Navigator.quick_way(edit self, from: Pose, to: Pose) -> Way {
  curves = dubins.curves(from, to, @machine.turning_radius)
  if curves.first_where(curve => @is_clear(curve)) is some(curve) { return :direct(curve) }
  @by_road(from, to) else :blocked(curves[0])
}

// Looks for a detour where the quick way is blocked or roundabout, and only gives up a clear way
// for a shorter one. That's slower, so it's for turns that will be driven.
pub fn Navigator.searched_way(edit self, from: Pose, to: Pose) -> Way {
  key = (key_of(from), key_of(to))
  if @known_ways.get(key) is some(known) { return known }
  var way = @quick_way(from, to)
  radius = @machine.turning_radius
  to_beat = if way is :blocked(_) { F64.infinity() } else { way.length() }
  if to_beat > from.at.distance_to(to.at) + roundabout_radii * radius {
    // In a tight corner, the only way out may be one that's already known to reach a lap.
    on_laps = @landings(from) + @landings(to.reversed()).map(pose => pose.reversed())
    found = chains.find(from, to, @gates + on_laps, radius, to_beat, curve => @is_clear(curve))
    if found is some(chain) { way = :detour(chain) }
  }

  @known_ways[key] = way
  way
}

// Whether no way can be found from here onto a lap.
pub fn Navigator.is_dead_end(edit self, from: Pose) -> Bool {
  not @roads.is_empty() and @way_onto_lap(from) is none
}

fn Navigator.way_onto_lap(edit self, from: Pose) -> Way? {
  if @ramps(from).first() is some(ramp) { return :direct(ramp.curve) }
  lap = try @roads.get(2 * @longest_lap)
  abreast = lap.pose_at(lap.nearest(from.at).along)
  for to in [abreast, abreast.reversed()] {
    way = @searched_way(from, to)
    if way is not :blocked(_) { return way }
  }

  none
}

// Holds the wheel still, a little longer each time, until there's room for a full circle.
fn Navigator.way_onto_circle(self, from: Pose) -> Way? {
  radius = @machine.turning_radius
  for steer in [0.0, 1.0, -1.0] {
    for i in 0..circle_tries {
      lead = dubins.steered(from, steer, tau * radius * F64(i) / F64(circle_tries), radius)
      if not @is_clear(lead) { break }
      circle =
        @circles_from(lead.pose_at(lead.length())).first_where(it => @is_clear(it)) else continue
      return :detour([lead, circle])
    }
  }

  none
}

fn Navigator.circles_from(self, from: Pose) -> [Curve; 2] {
  radius = @machine.turning_radius
  [
    dubins.steered(from, 1.0, tau * radius, radius),
    dubins.steered(from, -1.0, tau * radius, radius),
  ]
}

// A way onto the first pass, from somewhere that the machine could keep driving: a turning circle,
// or a lap. It's found as a way out, and then turned round. If there's none, it's a circle that
// doesn't fit.
pub fn Navigator.way_in(edit self, start: Pose) -> Turn {
  claim result.is_blocked or result.track.keeps_to(0.999 * old @machine.turning_radius)

  from = start.reversed()
  way = @way_onto_circle(from) else @way_onto_lap(from) else :blocked(@circles_from(from)[0])
  way_out = @trace(way)
  Turn { ..way_out, track: way_out.track.reversed() }
}

pub fn Navigator.trace(self, way: Way) -> Turn {
  claim result.is_blocked or result.track.keeps_to(0.999 * @machine.turning_radius)

  track = match way {
    :direct(curve) | :blocked(curve) => curve.track()
    :by_road(on, distance, off) => {
      along_road = @roads[on.road].around(on.along, distance)
      on.curve.track().then(along_road).then(off.curve.track().reversed())
    }
    :detour(chain) => {
      var joined = chain[0].track()
      for curve in chain[1..] { joined = joined.then(curve.track()) }
      joined
    }
  }

  // No way is planned too tight, but one that came out so mustn't be recommended.
  is_too_tight = not track.keeps_to(least_radius_share * @machine.turning_radius)
  Turn { track, is_blocked: way is :blocked(_) or is_too_tight }
}

// Whether both wings stay off the fence and the trees.
fn Navigator.is_clear(self, curve: Curve) -> Bool {
  var at = 0.0
  while at < curve.length() {
    room = @paddock.clearance(curve.pose_at(at).at) - @machine.half_width() + leeway
    if room < 0.0 { return false }
    at += max(room, 0.5)
  }

  true
}

// The way off a road is the way onto its opposite, driven backward.
fn Navigator.by_road(edit self, from: Pose, to: Pose) -> Way? {
  (ways_on, ways_off) = (@ramps(from), @ramps(to.reversed()))
  var best: Way? = none
  for on in ways_on {
    for off in ways_off {
      if off.road != (on.road ^ 1) { continue }
      distance = (-off.along - on.along).floor_mod(@roads[on.road].length())
      way = Way.by_road(on, distance, off)
      if way.length() < (best?.length() else F64.infinity()) { best = way }
    }
  }

  best
}

// The ways onto the nearest lap, and onto the longest, which is the likeliest to go everywhere.
fn Navigator.ramps(edit self, from: Pose) -> List<Ramp> {
  key = key_of(from)
  if @known_ramps.get(key) is some(known) { return known }
  gaps = List.filled_by(@roads.size / 2, lap => @roads[2 * lap].nearest(from.at).away)
  nearest_lap = gaps.find(gaps.min() else return [])
  var found = List<Ramp>()
  for road in 0..@roads.size {
    if road / 2 != nearest_lap and road / 2 != @longest_lap { continue }
    if @ramp(from, road) is some(ramp) { found.push(ramp) }
  }

  @known_ramps[key] = found
  found
}

fn Navigator.landings(edit self, from: Pose) -> List<Pose> {
  @ramps(from).map(ramp => @roads[ramp.road].pose_at(ramp.along))
}

// Tries merging at a few places ahead, and takes the one that wastes least.
fn Navigator.ramp(self, from: Pose, road: Int) -> Ramp? {
  abreast = @roads[road].nearest(from.at).along
  var best: Ramp? = none, least_waste = F64.infinity()
  for radii in [1.0, 2.0, 4.0, -1.0] {
    lead = radii * @machine.turning_radius
    along = (abreast + lead).floor_mod(@roads[road].length())
    curves = dubins.curves(from, @roads[road].pose_at(along), @machine.turning_radius)
    curve =
      curves.first_where(it => it.length() - lead < least_waste and @is_clear(it)) else continue
    best = Ramp { road, along, curve }
    least_waste = curve.length() - lead
  }

  best
}
