// The whole drive: every pass in its turn, and the way from each to the next.
import ../geometry/point { Point, Pose }
import ../geometry/polygon
import ../geometry/track { Track }
import ./machine { Machine }
import ./order { Order }
import ./paddock { Paddock }
import ./passes { Pass }
import ./sequencing
import ./turns { Navigator, Turn, Way }

// `pass` is an index of the route's passes, and `track` is that pass as it's driven. The first
// step has no turn before it.
pub data Step { pass: Int, turn: Turn?, track: Track }

// `way_in` shows whether the first step can be driven onto. It isn't a part of the drive, so it
// adds no turn and no distance.
pub type Route {
  pub readonly passes: List<Pass>,
  pub readonly steps: List<Step>,
  pub readonly way_in: Turn?,
}
  // Every pass appears exactly once in the driving order, and nothing else does.
  claim every pass in 0..@passes.size { @steps.map(step => step.pass).count_of(pass) == 1 }
  claim @steps.size == @passes.size

  // Each step drives the pass that it names, and adds no bend that's tighter.
  claim every step in @steps {
    0 <= step.pass < @passes.size and drives(step.track, @passes[step.pass])
  }

  // There's a turn between every two passes.
  claim every place, step in @steps { (step.turn is none) == (place == 0) }
  claim (@way_in is none) == @steps.is_empty()

// A pass is driven from one end to the other. Only a lap may be begun partway round.
spec fn drives(driven: Track, pass: Pass) -> Bool {
  opaque

  driven.is_as_gentle_as(pass.track)
    and (identical(driven, pass.track)
      or identical(driven, pass.track.reversed())
      or (pass.course is :lap(_) and goes_round(driven, pass.track)))
}

spec fn goes_round(driven: Track, lap: Track) -> Bool {
  is_once_round(driven, lap) or is_once_round(driven, lap.reversed())
}

spec fn is_once_round(driven: Track, lap: Track) -> Bool {
  any start: F64 { identical(once_round(lap, start), some(driven)) }
}

// This is optional so that a proof can rely on the call having returned.
fn once_round(lap: Track, start: F64) -> Track? { lap.around(start, lap.length()) }

// The laps come last, so that they sow over the marks of the turns.
pub fn Route.new(across: [Pass], laps: [Pass], paddock: Paddock, machine: Machine) -> Route {
  claim identical(result.passes, across + laps)
  claim every step in result.steps { is_fairly_marked(step.turn, machine) }
  claim is_fairly_marked(result.way_in, machine)

  passes = across + laps
  var navigator = Navigator(paddock, machine, laps.map(lap => lap.track))
  var order = Order(passes.size)
  sequencing.arrange(edit order, across, edit navigator)
  arrange_laps(edit order, passes, across.size)
  steps = steps_in(order, passes, machine, edit navigator)
  way_in = steps.first().map(first => navigator.way_in(first.track.start()))

  // An Order has each pass once, and the steps follow it.
  prove every pass in 0..passes.size { order.passes.count_of(pass) == 1 }
  Route { passes, steps, way_in }
}

fn steps_in(
  order: Order,
  passes: [Pass],
  machine: Machine,
  edit navigator: Navigator,
) -> List<Step> {
  claim result.map(step => step.pass) == order.passes
  claim every step in result {
    0 <= step.pass < passes.size and drives(step.track, passes[step.pass])
  }

  claim every step in result { is_fairly_marked(step.turn, old navigator.machine) }
  claim every place, step in result { (step.turn is none) == (place == 0) }

  var steps = List<Step>()
  for pass in order.passes {
    invariant every i, step in steps { (step.turn is none) == (i == 0) }

    here = steps.last()?.track.end()
    track = as_driven(passes[pass], order.is_backward[pass], here, machine, edit navigator)
    steps.push(Step { pass, turn: turn_onto(track, here, edit navigator), track })
  }

  steps
}

// Takes the nearest lap each time, but finishes those round trees before those along the fence.
fn arrange_laps(edit order: Order, passes: [Pass], first_lap: Int) {
  claim order.is_backward.size == old order.is_backward.size

  for place in max(first_lap, 1)..passes.size {
    previous = order.passes[place - 1]
    track = passes[previous].track
    here = if order.is_backward[previous] { track.start() } else { track.end() }
    ranks = order.passes[place..].map(lap => lap_rank(passes[lap].track, here.at))
    order.reverse(place, place + (ranks.find(ranks.min() else break) else break))
  }
}

fn lap_rank(lap: Track, here: Point) -> (Bool, Int) {
  follows_fence = polygon.is_clockwise(lap.waypoints.map(it => it.pose.at))
  (follows_fence, lap.nearest(here).away.to_int_clamped())
}

fn as_driven(
  pass: Pass,
  is_backward: Bool,
  here: Pose?,
  machine: Machine,
  edit navigator: Navigator,
) -> Track {
  claim drives(result, pass)

  if pass.course is :lap(_) and here is some(from) {
    return joined_lap(pass.track, from, machine, edit navigator)
  }

  if is_backward { pass.track.reversed() } else { pass.track }
}

// A lap can be begun anywhere and driven either way, so this picks a start that's easy to reach.
fn joined_lap(lap: Track, from: Pose, machine: Machine, edit navigator: Navigator) -> Track {
  claim result.is_as_gentle_as(lap) and (identical(result, lap) or goes_round(result, lap))

  quickest = easiest_start(lap, from, machine, F64.infinity(), to => navigator.quick_way(from, to))
  if quickest is some(track) { return track }

  // One search settles whether the others have any hope. The lap's own start may be anywhere, so
  // it's only used if they can't beat it.
  way = navigator.searched_way(from, lap.start())
  if way is :blocked(_) { return lap }
  easiest_start(lap, from, machine, way.length(), to => navigator.searched_way(from, to)) else lap
}

fn easiest_start(
  lap: Track,
  from: Pose,
  machine: Machine,
  to_beat: F64,
  way_to: fn(Pose) -> Way,
) -> Track? {
  claim if result is some(track) { track.is_as_gentle_as(lap) and goes_round(track, lap) }

  var best: Track? = none, least = to_beat
  for track in [lap, lap.reversed()] {
    abreast = track.nearest(from.at).along
    for radii in [1.0, 2.5, 5.0] {
      start = abreast + radii * machine.turning_radius
      way = way_to(track.pose_at(start.floor_mod(track.length())))
      if way is :blocked(_) or way.length() >= least { continue }
      (best, least) = (once_round(track, start), way.length())
    }
  }

  best
}

fn turn_onto(track: Track, here: Pose?, edit navigator: Navigator) -> Turn? {
  way = navigator.searched_way(try here, track.start())
  navigator.trace(way)
}

// Whether a turn keeps to the turning radius, or else is marked.
pub spec fn is_fairly_marked(planned: Turn?, machine: Machine) -> Bool {
  if planned is some(turn) {
    turn.is_blocked or turn.track.keeps_to(0.999 * machine.turning_radius)
  } else {
    true
  }
}

pub fn Step.is_blocked(self) -> Bool { @turn?.is_blocked else false }
pub fn Step.turn_length(self) -> F64 { @turn?.track.length() else 0.0 }
pub fn Step.length(self) -> F64 { @turn_length() + @track.length() }

pub fn Route.has_no_way_in(self) -> Bool { @way_in?.is_blocked else false }
pub fn Route.turn_count(self) -> Int { @steps.count(step => step.turn is not none) }
pub fn Route.lifted_length(self) -> F64 { @steps.sum(step => step.turn_length()) }
pub fn Route.length(self) -> F64 { @steps.sum(step => step.length()) }

// Where trees or bays cut a course into several passes, each gets a part number.
pub fn Route.pass_name(self, index: Int) -> Text {
  course = @passes[index].course
  if @passes.count(it => it.course == course) == 1 { return course.title() }
  "{course.title()}, part {@passes[..=index].count(it => it.course == course)}"
}

// The machine is at step `place`. `sown` is how much of that pass is done, or none in its turn.
pub data Progress { place: Int, pose: Pose, sown: F64? }

// How things stand after driving this far. It's none past the end.
pub fn Route.progress(self, distance: F64) -> Progress? {
  var left = distance
  for place, step in @steps {
    if step.turn is some(turn) and left < turn.track.length() {
      return Progress { place, pose: turn.track.pose_at(left), sown: none }
    }

    left -= step.turn_length()
    if left <= step.track.length() {
      return Progress { place, pose: step.track.pose_at(left), sown: left }
    }

    left -= step.track.length()
  }

  none
}
