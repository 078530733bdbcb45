// The master guidance line, which every pass repeats.
import ../geometry/point { Point, Pose }
import ../geometry/polygon
import ../geometry/spline { Station }
import ./paddock { Fence, Paddock, is_on_map }

pub const max_handles = 12
pub const min_handle_gap = 5.0

// The points that the line is bent through.
pub type Guide = List<Point> where is_usable(it)

// A line can't double back at a handle by more than 120 degrees, or it might come to a point.
fn is_usable(handles: [Point]) -> Bool {
  if not (2 <= handles.size <= max_handles and handles.all(is_on_map)) { return false }
  for i in 1..handles.size {
    step = handles[i] - handles[i - 1]
    if step.length() < min_handle_gap { return false }
    if i >= 2 and step.unit().dot((handles[i - 1] - handles[i - 2]).unit()) < -0.5 { return false }
  }

  true
}

// The line as stations that are at most `spacing` apart.
pub data Master { stations: List<Station>, spacing: F64 }

// The line runs on straight from its end handles, until it has passed the whole paddock.
pub fn master(handles: Guide, paddock: Paddock) -> Master {
  spacing = spacing_for(paddock.fence, handles)
  bent = between_handles(handles, paddock)
  before = run_on(bent[0].pose.reversed(), paddock, spacing).reversed()
  after = run_on(bent[bent.size - 1].pose, paddock, spacing)
  stations = before.map(pose => Station { pose: pose.reversed() })
    + bent
    + after.map(pose => Station { pose })
  Master { stations, spacing: max(spacing, bend_spacing(handles, paddock)) }
}

pub fn between_handles(handles: Guide, paddock: Paddock) -> List<Station> {
  spline.stations(handles, bend_spacing(handles, paddock))
}

// A track is straight between stations, so other stations would move it by some tenths of a meter
// on a bend. They stay as they were when a newer boundary is brought in.
fn bend_spacing(handles: Guide, paddock: Paddock) -> F64 {
  spacing_for(paddock.sampling_fence(), handles)
}

fn spacing_for(fence: Fence, handles: Guide) -> F64 {
  polygon.bounds(fence + handles).size().length() / 200.0
}

fn run_on(end: Pose, paddock: Paddock, spacing: F64) -> List<Pose> {
  var reach = 0.0
  for corner in paddock.fence { reach = max(reach, (corner - end.at).dot(end.heading)) }

  count = (reach / spacing).ceil().to_int() else panic("the paddock has a size")
  List.filled_by(count, i => Pose { ..end, at: end.at + end.heading * (F64(i + 1) * spacing) })
}
