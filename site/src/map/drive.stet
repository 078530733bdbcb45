// Plays the driving order on the map.
import icons { Icon }
import ../editor
import ../geometry/point { Pose }
import ../planning/route { Progress }
import ../units
import ./camera
import ./paths
import ./picture { Landmarks }

// A paddock of any size is sown in this long.
const playing_milliseconds = 75_000.0
const slider_steps = 1000

// How many meters have been driven, or none while the map shows the finished layout.
var driven: F64? = none
var is_playing = false

pub live progress: Progress? = if @driven is some(meters) {
  editor.layout.route.progress(meters)
} else {
  none
}

pub live current_place = @progress?.place
live total = editor.layout.route.length()

pub fn stop() { (@driven, @is_playing) = (none, false) }

// Shows the machine halfway along one pass.
pub fn go_to(place: Int) {
  steps = editor.layout.route.steps
  @driven = steps[..=place].sum(step => step.length()) - steps[place].track.length() / 2.0
  @is_playing = false
}

task stop_when_changed {
  restart on editor.guide, editor.paddock, editor.machine

  stop()
}

task play {
  run while @is_playing

  var last_frame = await Window.next_frame()
  loop {
    now = await Window.next_frame()

    // A hidden tab gets no frames, so the gap is limited.
    meters = (@driven else 0.0) + @total * min(now - last_frame, 250.0) / playing_milliseconds
    last_frame = now
    if meters >= @total { return stop() }
    @driven = meters
  }
}

pub view DriveBar() {
  live meters = @driven else @total
  live position = if @total > 0.0 {
    (@meters / @total * F64(slider_steps)).round().to_int_clamped()
  } else {
    0
  }

  <div class="drive-bar">
    <button disabled={@total == 0.0} on.click={@is_playing = not @is_playing}>
      if @is_playing {
        <Icon name={icons.pause}/>"Pause"
      } else {
        <Icon name={icons.play}/>"Drive it"
      }
    </button>
    <input
      type="range"
      aria-label="Distance driven"
      min="0"
      max={slider_steps}
      value={@position}
      on.input={
        stop()
        if value < slider_steps { @driven = @total * F64(value) / F64(slider_steps) }
      }
    />
    <span class="muted number">"{units.kilometers(@meters)} of {units.kilometers(@total)} km"</span>
    <button
      class="ghost icon"
      aria-label="Skip to the end"
      data-tip="Skip to the end"
      disabled={@driven is none}
      on.click={stop()}
    >
      <Icon name={icons.skip_forward}/>
    </button>
  </div>
}

// The paddock as far as it has been sown.
pub view Drive(so_far: Progress) {
  live place = so_far.place
  live finished = editor.layout.route.steps[..@place].map(it => paths.track(it.track)).join("")

  step = editor.layout.route.steps[@place]

  <path class="soil" d={paths.polygons([editor.paddock.fence])}/>

  // The swaths are drawn a little wide, or rounding would leave hairlines of soil between them.
  <g stroke-width={editor.machine.width + 0.4}>
    <path class="sown" d={@finished}/>
    if so_far.sown is some(meters) {
      <path class="sowing" d={paths.track(step.track.slice(0.0, meters))}/>
    }
  </g>
  <path class="wheelings" d={@finished}/>
  if step.turn is some(turn) { <path class="ahead" d={paths.track(turn.track)}/> }
  <path class="ahead" d={paths.track(step.track)}/>
  <Landmarks paddock={editor.paddock}/>
  <Seeder pose={so_far.pose} is_down={so_far.sown is not none}/>
}

// The bar is to scale. The tractor is enlarged if it would be too small to see.
view Seeder(pose: Pose, is_down: Bool) {
  <g
    class="seeder"
    transform="translate({pose.at.x.to_fixed(1)} {pose.at.y.to_fixed(1)}) rotate({pose.heading.angle().to_degrees().to_fixed(1)})"
  >
    <path
      class="bar"
      class.down={is_down}
      d="M0 {-editor.machine.half_width()}v{editor.machine.width}"
    />
    <g transform="scale({max(1.0, 2.2 * camera.pixel)})">
      <path class="tires" d="M1.6 -1.7h2m-2 3.4h2M5.2 -1.5h1.5m-1.5 3h1.5M0 0h2"/>
      <rect class="body" x="1.6" y="-1.1" width="5.6" height="2.2" rx="0.6"/>
      <rect class="cab" x="2.1" y="-0.85" width="1.9" height="1.7" rx="0.3"/>
    </g>
  </g>
}
