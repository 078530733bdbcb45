// The map, and the controls that float over it.
import icons { Icon }
import page
import extra/gestures
import extra/zoomable/buttons
import ../editor
import ../replacing
import ../units
import ./camera
import ./drive { Drive, DriveBar }
import ./handles { Handles }
import ./picture { Picture }
import ./sketch { Sketch, SketchButtons }
import ./tools { Tool }

pub view PaddockMap() {
  task follow_size {
    await page.watch_rect("#map", found => if found is some(box) {
      camera.resize(box.width, box.height)
    })
  }

  <div class="map">
    if sketch.is_drawing {
      <div class="toolbar">
        <SketchButtons on.finish={replacing.propose_drawn_fence()}/>
        <p class="hint">"Click each corner in turn. Zoom out for more ground."</p>
      </div>
    } else {
      <Toolbar/>
    }
    <svg
      id="map"
      class.aiming={tools.tool == :trees or sketch.is_drawing}
      viewBox={camera.view_box}
      role="group"
      tabindex="0"
      aria-label="Map of the paddock"
      on.pointerdown={tools.press(event)}
      on.pointermove={tools.move(event)}
      on.pointerup={lift(event)}
      on.pointercancel={tools.interrupt(event)}
      on.wheel.prevent={camera.follow(gestures.wheel(event, always_zooms: true))}
      on.keydown={tools.nudge(event)}
    >
      if sketch.is_drawing {
        <Sketch/>
      } else if drive.progress is some(so_far) {
        <Drive so_far={so_far}/>
      } else {
        <Picture paddock={editor.paddock} layout={editor.layout} pixel={camera.pixel}/>
        <Handles/>
      }
    </svg>
    <Legend has_keys={not sketch.is_drawing and drive.current_place is none}/>
    <buttons.Buttons
      can_zoom_in={camera.zoom.scale < camera.most_zoom}
      can_zoom_out={true}
      on.zoom={if value == 0.0 { camera.fit() } else { camera.zoom_by(value) }}
    />
  </div>
  <div inert={sketch.is_drawing}><DriveBar/></div>
}

fn lift(event: PointerEvent) {
  at = tools.lift(event) else return
  if not sketch.is_drawing { return tools.tap_ground(at) }
  if sketch.tap(at) { replacing.propose_drawn_fence() }
}

view Toolbar() {
  <div class="toolbar">
    <div class="segmented" role="group" aria-label="What to edit">
      <ToolButton tool={:line}><Icon name={icons.spline}/></ToolButton>
      <ToolButton tool={:fence}><Icon name={icons.fence}/></ToolButton>
      <ToolButton tool={:trees}><Icon name={icons.tree_deciduous}/></ToolButton>
    </div>
    if tools.tool == :fence {
      <button on.click={replacing.propose(:drawing)}>"Draw a new fence"</button>
    }
    if tools.tool == :trees {
      <button on.click={tools.plant_in_view()}>"Add a tree"</button>
    }
    if tools.selected is some(part) and part != :line {
      <button on.click={tools.remove_selected()}><Icon name={icons.trash}/>"Remove"</button>
    }
    <p class="hint" class.objection={tools.objection is not none}>{hint()}</p>
  </div>
}

fn hint() -> Text {
  if drive.current_place is not none { return "Pick a tool to go back to editing." }
  tools.objection else tools.tool.hint
}

view ToolButton(tool: Tool, children: view()) {
  <button aria-pressed={tools.tool == tool} on.click={tools.use_tool(tool)}>
    children() {tool.label}
  </button>
}

view Legend(has_keys: Bool) {
  live meters = [1000.0, 500.0, 200.0, 100.0, 50.0, 20.0, 10.0, 5.0, 2.0].first_where(
    it => it <= 130.0 * camera.pixel
  ) else 1.0

  <div class="legend">
    <div class="scale" style.width="{@meters / camera.pixel}px">{units.entered(@meters)}</div>
    if has_keys {
      <ul>
        <li class="key-strip">"Turning strip"</li>
        <li class="key-doubled">"Sown twice"</li>
        <li class="key-missed">"Missed"</li>
        <li class="key-tight">"Too tight"</li>
        <li class="key-blocked">"No room"</li>
      </ul>
    }
  </div>
}
