// What the pointer and the keys do on the map.
import extra/gestures
import widgets/toasts
import ../editing { Part }
import ../editor
import ../geometry/point { Point }
import ../refusal { Refusal }
import ./camera
import ./drive
import ./sketch

pub table Tool | label: Str | hint: Str {
  line         | "Line"     | "Drag a handle to bend the line, or drag the line to shift it."
  fence        | "Fence"    | "Drag a corner to move it, or a + to add one."
  trees        | "Trees"    | "Click to plant. Drag a tree, or its dot to size it."
}

// A part that's being dragged. `offset` is from the pointer to the part.
type Grip { part: Part, offset: Point }

pub var tool = Tool.line
var chosen: Part? = none
var grip: Grip? = none
var pointers = gestures.Pointers.new()

// What a press landed on, and where to add it if it's new. The map hears the same press next.
var touched: (Part, Point?)? = none

// Why the part that's held has stopped following the pointer.
pub var objection: Text? = none

// An Undo may have taken away the part that was chosen, and a drive hides it.
pub live selected: Part? = if drive.current_place is none
    and @chosen is some(part)
    and editing.exists(editor.project, part) {
  part
} else {
  none
}

pub fn use_tool(next: Tool) {
  cancel()
  @tool = next
}

pub fn select(part: Part) { @chosen = part }
pub fn touch(part: Part, new_at: Point? = none) { @touched = (part, new_at) }

pub fn press(event: PointerEvent) {
  target = @touched.take()
  if event.button != 0 { return }
  @pointers.press(event)

  // A second finger turns a drag into a pinch.
  if @pointers.count() > 1 { return drop_grip() }
  (part, new_at) = target else return
  var origin = copy editor.project
  if new_at is some(at) {
    origin = editing.added(origin, part, at) catch refusal { return complain(refusal) }
  }

  offset = editing.position(origin, part) - camera.ground_at(event.x, event.y)
  @grip = Grip { part, offset }
  @chosen = part
  editor.preview(origin)
}

pub fn move(event: PointerEvent) {
  sketch.aim(camera.ground_at(event.x, event.y))
  motion = @pointers.move(event) else return
  held = @grip else return camera.follow(motion)

  // Something else has changed the project since the press, so this drag is over.
  draft = editor.draft else return
  to = camera.ground_at(event.x, event.y) + held.offset
  changed = editing.moved(draft, held.part, to) catch refusal {
    @objection = refusal.reason
    return
  }

  @objection = none
  editor.preview(changed)
}

// Ends a drag or a pan. If the press was just a tap on the ground, this returns where.
pub fn lift(event: PointerEvent) -> Point? {
  is_tap = @pointers.lift(event)
  if @grip is none {
    return if is_tap { camera.ground_at(event.x, event.y) } else { none }
  }

  if editor.draft is some(changed) { editor.commit(changed) }
  drop_grip()
  none
}

pub fn interrupt(event: PointerEvent) {
  @pointers.cancel(event)
  drop_grip()
}

// The grip stays until the pointer lifts, so that the rest of a canceled drag does nothing.
pub fn cancel() {
  sketch.cancel()
  drive.stop()
  editor.preview(none)
  @chosen = none
  @objection = none
}

fn drop_grip() {
  editor.preview(none)
  @grip = none
  @objection = none
}

pub fn tap_ground(at: Point) {
  @chosen = none
  if @tool == :trees and drive.progress is none { add(:tree(editor.paddock.trees.size), at) }
}

// This is for someone who has no pointer to plant with.
pub fn plant_in_view() {
  add(
    :tree(editor.paddock.trees.size),
    camera.ground_at(camera.frame.x / 2.0, camera.frame.y / 2.0),
  )
  Window.focus("map")
}

pub fn add(part: Part, at: Point) {
  editor.commit(editing.added(editor.project, part, at) catch refusal { return complain(refusal) })
  @chosen = part
}

pub fn remove_selected() {
  part = @selected else return
  editor.commit(editing.removed(editor.project, part) catch refusal { return complain(refusal) })
  @chosen = none
}

// An arrow key moves the selected part by a meter, or by ten with Shift. With nothing selected, it
// pans the map.
pub fn nudge(event: KeyEvent) {
  // With these held, an arrow is the browser's Back or Forward.
  if event.alt or event.meta { return }
  direction = match event.key {
    "ArrowLeft" => Point(-1, 0)
    "ArrowRight" => Point(1, 0)
    "ArrowUp" => Point(0, -1)
    "ArrowDown" => Point(0, 1)
    else => return
  }

  event.prevent_default()
  part = @selected else return camera.pan(direction)
  step = direction * if event.shift { 10.0 } else { 1.0 }
  changed = editing.nudged(editor.project, part, step) catch refusal { return complain(refusal) }
  editor.commit(changed)
}

fn complain(refusal: Refusal) { toasts.show(refusal.reason, kind: :warning) }
