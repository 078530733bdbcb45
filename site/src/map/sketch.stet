// Drawing a new boundary, a corner at a time. The old paddock stays until the new one is closed.
import widgets/toasts
import ../editing
import ../editor
import ../geometry/point { Point }
import ../project { Project }
import ../units
import ./camera
import ./paths

// A click within this many pixels of a corner is meant for that corner.
const snap_pixels = 12.0

pub var is_drawing = false
var corners: List<Point> = []
var pointer: Point? = none

pub fn begin() { (@is_drawing, @corners, @pointer) = (true, [], none) }
pub fn cancel() { @is_drawing = false }
pub fn take_back() { _ = @corners.pop() }

pub fn aim(at: Point) {
  if @is_drawing { @pointer = at }
}

// Returns whether the tap asks to close the fence, as one on the first corner or the latest does.
pub fn tap(at: Point) -> Bool {
  ends = [@corners.first(), @corners.last()].filter_map(it => it)
  if ends.any(end => end.distance_to(at) < snap_pixels * camera.pixel) { return @corners.size >= 3 }
  @corners.push(at)
  false
}

pub fn put_up_fence() {
  editor.commit(refenced() else return)
  @is_drawing = false
  camera.fit()
}

// If the corners won't do, this says why.
pub fn refenced() -> Project? {
  editing.refenced(editor.project, @corners) catch refusal {
    toasts.show(refusal.reason, kind: :warning)
    return none
  }
}

pub view SketchButtons(on.finish) {
  <button class="primary" disabled={@corners.size < 3} on.click={on.finish()}>
    "Close the fence"
  </button>
  <button disabled={@corners.is_empty()} on.click={take_back()}>"Back a corner"</button>
  <button on.click={cancel()}>"Cancel"</button>
}

pub view Sketch() {
  live points = if @pointer is some(at) { @corners + [at] } else { @corners }

  <path class="sketch" d={paths.line(@points)}/>
  for i, corner in @corners key i {
    <circle cx={corner.x} cy={corner.y} r={camera.pixel * if i == 0 { 8.0 } else { 4.0 }}/>
    next = @points.get(i + 1) else continue
    if corner.distance_to(next) < 40.0 * camera.pixel { continue }
    middle = corner.toward(next, 0.5)
    <text transform="translate({middle.x} {middle.y}) scale({camera.pixel})">
      "{units.whole(corner.distance_to(next))} m"
    </text>
  }
}
