// Trims the copies of the master line at the turning strip, which runs inside the fence and round
// each tree.
import ../geometry/point { Pose }
import ../geometry/runs { Run }
import ../geometry/track { Track }
import ./guide { Master }
import ./machine { Machine }
import ./offsets
import ./paddock { Paddock }

// Nobody would turn round to sow less than this.
const shortest_pass = 3.0

// A pass that keeps within 1 mm of the strip's edge runs along it, and goes on doing so until it
// strays a little farther. With just one limit, rounding would cut up a pass that lay right on it.
const edge_reached = 0.001_000_1
const edge_left = 0.001_25

// A pass follows a numbered copy of the master line, or is a lap of the turning strip.
pub type Course = line(Int) | lap(Int)

pub fn Course.title(self) -> Text {
  match self {
    :line(0) => "Master line"
    :line(number) if number < 0 => "Left {-number}"
    :line(number) => "Right {number}"
    :lap(number) => "Lap {number}"
  }
}

// One unbroken run with the seeder in the ground.
pub data Pass { course: Course, track: Track }

pub fn across(master: Master, paddock: Paddock, machine: Machine) -> List<Pass> {
  var found = List<Pass>()
  for line in offsets.lines(master, machine.width, paddock.fence) {
    track = line.track
    for run in sown_runs(track, paddock, machine) {
      if run.length() < shortest_pass { continue }
      found.push(Pass { course: :line(line.number), track: track.slice(run.from, run.to) })
    }
  }

  found
}

// A pass along the strip's edge has new ground under all or half of the seeder, unless it's lifted
// late. Then it has none.
fn sown_runs(track: Track, paddock: Paddock, machine: Machine) -> List<Run> {
  // A tip can swing twice as fast as the machine drives.
  pace = if machine.lift == :halfway { 1.0 } else { 2.0 }
  scan = runs.scan(track.length(), edge_reached / pace, at => {
    margin(track.pose_at(at), paddock, machine) / pace
  })

  // Most passes only cross the edge, so they're spared the slower search for runs along it.
  clear = scan.runs
  if scan.length_near_edge < shortest_pass / 2.0 { return clear }
  on_edge = along_edge(track.length(), pace, at => margin(track.pose_at(at), paddock, machine))
  if machine.lift == :late { runs.without(clear, on_edge) } else { runs.merged(clear + on_edge) }
}

// A pass that only crosses the edge, or grazes a tree's, isn't near it for long enough to count.
fn along_edge(length: F64, pace: F64, margin_at: fn(F64) -> F64) -> List<Run> {
  runs.inside(length, at => (edge_left - margin_at(at).abs()) / pace).filter(near => {
    runs
      .inside(near.length(), at => (edge_reached - margin_at(near.from + at).abs()) / pace)
      .any(it => it.length() >= shortest_pass)
  })
}

// How far the part of the seeder that decides the lift is from the strip. It's negative inside it.
fn margin(pose: Pose, paddock: Paddock, machine: Machine) -> F64 {
  middle = paddock.clearance(pose.at)
  if machine.lift == :halfway { return middle - machine.strip_width() }
  left = paddock.clearance(pose.beside(-machine.half_width()))
  right = paddock.clearance(pose.beside(machine.half_width()))
  (least, most) = (min(middle, min(left, right)), max(middle, max(left, right)))
  deciding = if machine.lift == :early { least } else { most }
  deciding - machine.strip_width()
}
