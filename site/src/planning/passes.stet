// Trims the copies of the master line at the turning strip, which runs inside the fence and round
// each tree.
import ../geometry/point { Pose }
import ../geometry/runs
import ../geometry/track { Track }
import ./guide { Master }
import ./machine { Machine }
import ./offsets
import ./paddock { Paddock }

// Nobody would turn round to sow less than this.
const shortest_pass = 3.0

// A pass follows a numbered copy of the master line, or is a lap of the turning strip.
pub type Course = line(Int) | lap(Int)

pub fn Course.title(self) -> Text {
  match self {
    :line(0) => "Master line"
    :line(number) if number < 0 => "Left {-number}"
    :line(number) => "Right {number}"
    :lap(number) => "Lap {number}"
  }
}

// One unbroken run with the seeder in the ground.
pub data Pass { course: Course, track: Track }

pub fn across(master: Master, paddock: Paddock, machine: Machine) -> List<Pass> {
  var found = List<Pass>()
  for line in offsets.lines(master, machine.width, paddock.fence) {
    track = line.track
    for run in runs.inside(track.length(), at => margin(track.pose_at(at), paddock, machine)) {
      if run.length() < shortest_pass { continue }
      found.push(Pass { course: :line(line.number), track: track.slice(run.from, run.to) })
    }
  }

  found
}

// This is negative where the seeder should be up. A tip can swing twice as fast as the machine
// drives, so its margin is halved.
fn margin(pose: Pose, paddock: Paddock, machine: Machine) -> F64 {
  middle = paddock.clearance(pose.at)
  if machine.lift == :halfway { return middle - machine.strip_width() }
  left = paddock.clearance(pose.beside(-machine.half_width()))
  right = paddock.clearance(pose.beside(machine.half_width()))
  (least, most) = (min(middle, min(left, right)), max(middle, max(left, right)))
  deciding = if machine.lift == :early { least } else { most }
  (deciding - machine.strip_width()) / 2.0
}
