// Which part of the ground the map shows.
import extra/gestures { Motion, Placement }
import ../editor
import ../geometry/point { Point }
import ../geometry/polygon

pub const least_zoom = 0.2
pub const most_zoom = 30.0

// The pixels that are left round the paddock, for the controls that float over the map.
const margin = Point(50, 130)

pub var frame = Point(800, 700)

// The view is fitted to these bounds. They don't follow the fence, or it would slide away from a
// pointer that was dragging it.
var framed = polygon.bounds(editor.paddock.fence)
pub var zoom = Placement {}

live fitted_pixel = max(
  @framed.size().x / max(@frame.x - margin.x, 100.0),
  @framed.size().y / max(@frame.y - margin.y, 100.0),
)

// How many meters one pixel covers.
pub live pixel = @fitted_pixel / @zoom.scale

live corner = ground_at(0.0, 0.0)
pub live view_box = "{@corner.x} {@corner.y} {@frame.x * @pixel} {@frame.y * @pixel}"

pub fn ground_at(x: F64, y: F64) -> Point {
  (across, down) = @zoom.point_under(x, y)
  @framed.middle() + (Point(across, down) - @frame / 2.0) * @fitted_pixel
}

pub fn resize(width: F64, height: F64) {
  if width > 0.0 and height > 0.0 { @frame = Point(width, height) }
}

pub fn follow(motion: Motion) {
  @zoom.follow(motion, min_scale: least_zoom, max_scale: most_zoom)
}

pub fn zoom_by(scale: F64) {
  follow(Motion { x: @frame.x / 2.0, y: @frame.y / 2.0, scale })
}

// Looks a tenth of the frame farther in this direction.
pub fn pan(direction: Point) {
  (dx, dy) = (-direction.x * @frame.x / 10.0, -direction.y * @frame.y / 10.0)
  follow(Motion { x: @frame.x / 2.0, y: @frame.y / 2.0, dx, dy })
}

// After an Undo that brings back another paddock, the view has to go and find it.
pub fn keep_in_view(previous: [Point]) {
  shared = editor.paddock.fence.count(corner => previous.has(corner))
  if shared < previous.size - 1 { fit() }
}

pub fn fit() {
  @framed = polygon.bounds(editor.paddock.fence)
  @zoom = Placement {}
}
