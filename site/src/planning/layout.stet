// All that follows from one guidance line.
import ./coverage { Areas, Coverage }
import ./guide { Guide }
import ./headland
import ./machine { Machine }
import ./paddock { Paddock }
import ./passes { Pass }
import ./pockets { Pockets }
import ./route { Route, is_fairly_marked }

// A paddock and a machine, with the laps and the pockets that all their layouts share.
// `all_passes` and `all_laps` include any that lie in a pocket. Only those in reach are driven.
pub type Job {
  pub readonly paddock: Paddock,
  pub readonly machine: Machine,
  all_laps: List<Pass>,
  pockets: Pockets,
}
  claim identical(@all_laps, headland.laps(@paddock, @machine))
  claim identical(@pockets, Pockets(@paddock, @machine.width))

pub fn Job.new(paddock: Paddock, machine: Machine) -> Job {
  Job {
    paddock,
    machine,
    all_laps: headland.laps(paddock, machine),
    pockets: Pockets(paddock, machine.width),
  }
}

pub fn Job.passes_in_reach(self, handles: Guide) -> List<Pass> { @in_reach(@all_passes(handles)) }
fn Job.laps_in_reach(self) -> List<Pass> { @in_reach(@all_laps) }

fn Job.all_passes(self, handles: Guide) -> List<Pass> {
  passes.across(guide.master(handles, @paddock), @paddock, @machine)
}

// No pass or lap goes through a gap that's narrower than the machine, so its start speaks for it.
fn Job.is_in_pocket(self, pass: Pass) -> Bool { @pockets.holds(pass.track.start().at) }

fn Job.in_reach(self, all: [Pass]) -> List<Pass> { all.filter(it => not @is_in_pocket(it)) }

// A layout holds the machine that it was made for, so it can't be judged against another.
pub type Layout {
  pub readonly guide: Guide,
  pub readonly machine: Machine,
  pub readonly route: Route,
  pub readonly coverage: Coverage,
  pub readonly areas: Areas,
  // Whether a pass or a lap was left out, since it's in a pocket that can't be reached.
  pub readonly skips_pocket: Bool,
}
  claim identical(@areas, @coverage.areas()) and 0.0 <= @areas.doubled <= @areas.extra
  claim every step in @route.steps { is_fairly_marked(step.turn, @machine) }
  claim is_fairly_marked(@route.way_in, @machine)

pub fn Layout.new(job: Job, handles: Guide) -> Layout {
  claim identical(result.guide, handles) and identical(result.machine, job.machine)
  claim identical(result.route.passes, job.passes_in_reach(handles) + job.laps_in_reach())

  // The machine is never sent into a pocket, and nothing is left out without saying so.
  claim every pass in result.route.passes { not job.is_in_pocket(pass) }
  claim result.skips_pocket
    == any pass in job.all_passes(handles) + job.all_laps { job.is_in_pocket(pass) }
  claim result.skips_pocket
    or identical(result.route.passes, job.all_passes(handles) + job.all_laps)

  // What's measured is what's driven.
  claim identical(
    result.coverage,
    coverage.measure(result.route.steps.map(step => step.track), job.machine.width, job.paddock),
  )

  across = job.all_passes(handles)
  route = Route(job.in_reach(across), job.laps_in_reach(), job.paddock, job.machine)
  skips_pocket = route.passes.size < across.size + job.all_laps.size
  sown = coverage.measure(route.steps.map(step => step.track), job.machine.width, job.paddock)
  Layout {
    guide: handles,
    machine: job.machine,
    route,
    coverage: sown,
    areas: sown.areas(),
    skips_pocket,
  }
}

pub fn can_follow(pass: Pass, machine: Machine) -> Bool {
  claim result == every waypoint in pass.track.waypoints {
    waypoint.radius >= machine.turning_radius and waypoint.radius >= machine.width / 2.0
  }

  limit = machine.bend_limit()
  pass.track.waypoints.all(waypoint => waypoint.radius >= limit)
}

pub fn Layout.tight_pass_count(self) -> Int {
  @route.passes.count(pass => not can_follow(pass, @machine))
}

pub fn Layout.blocked_turn_count(self) -> Int { @route.steps.count(step => step.is_blocked()) }
pub fn Layout.lap_count(self) -> Int { @route.passes.count(pass => pass.course is :lap(_)) }

// The radius of the tightest bend that the line leads to. The laps don't depend on the line.
pub fn Layout.tightest_bend(self) -> F64? {
  @route.passes
    .filter_map(pass => if pass.course is :line(_) { pass.track.tightest() } else { none })
    .min()
}

pub type Verdict = drivable | too_tight | no_room | no_way_in | no_passes

pub fn Layout.verdict(self) -> Verdict {
  // A layout is only turned down for a fault that it has.
  spec is_gentle = every pass in @route.passes { can_follow(pass, @machine) }
  spec has_pass = any pass in @route.passes { pass.course is :line(_) }
  spec has_room = every step in @route.steps {
    if step.turn is some(turn) { not turn.is_blocked }
  }

  spec has_way_in = @route.way_in is some(way) and not way.is_blocked

  claim match result {
    :drivable => is_gentle and has_pass and has_room and has_way_in
    :too_tight => not is_gentle
    :no_passes => is_gentle and not has_pass
    :no_room => is_gentle and has_pass and not has_room
    :no_way_in => is_gentle and has_pass and has_room and not has_way_in
  }

  if not @route.passes.all(pass => can_follow(pass, @machine)) { return :too_tight }
  if @route.passes.all(pass => pass.course is :lap(_)) { return :no_passes }
  if @route.steps.any(step => step.is_blocked()) { return :no_room }
  if @route.has_no_way_in() { return :no_way_in }
  :drivable
}
