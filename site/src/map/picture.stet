// The paddock and its layout, drawn in meters. The colors are in picture.css.
import math { tau }
import ../geometry/point { Point, Pose }
import ../planning/layout { Layout }
import ../planning/paddock { Paddock, Tree }
import ../planning/passes { Course }
import ./patches
import ./paths

// `pixel` is how many meters one pixel of the screen covers.
pub view Picture(paddock: Paddock, layout: Frozen<Layout>, pixel: F64) {
  <path class="ground" d={paths.polygons([paddock.fence])}/>
  <Swaths layout={layout}/>
  <Waste layout={layout}/>
  <Wheelings layout={layout} pixel={pixel}/>
  <Landmarks paddock={paddock}/>
  <Trouble layout={layout}/>
}

pub view Landmarks(paddock: Paddock) {
  live fence = paths.polygons([paddock.fence])

  <path class="fence" d={@fence}/>
  <path class="fence-posts" d={@fence}/>
  for i, tree in paddock.trees key i { <Canopy tree={tree}/> }
}

view Waste(layout: Frozen<Layout>) {
  <path class="doubled" d={paths.polygons(patches.outlines(layout.coverage, row => row.overlaps))}/>
  <path class="missed" d={paths.polygons(patches.outlines(layout.coverage, row => row.gaps))}/>
}

// Neighboring swaths get different shades, as they have in a real crop.
view Swaths(layout: Frozen<Layout>) {
  <g class="swaths" stroke-width={layout.machine.width}>
    for shade in 0..4 {
      <path
        class="shade-{shade}"
        d={
          layout.route.passes
            .filter(pass => shade_of(pass.course) == shade)
            .map(pass => paths.track(pass.track))
            .join("")
        }
      />
    }
  </g>
}

fn shade_of(course: Course) -> Int {
  match course {
    :line(number) => number.floor_mod(2)
    :lap(number) => 2 + number.floor_mod(2)
  }
}

view Wheelings(layout: Frozen<Layout>, pixel: F64) {
  <path class="passes" d={layout.route.steps.map(step => paths.track(step.track)).join("")}/>
  <path class="turns" d={turn_paths(layout, false)}/>
  <path
    class="arrows"
    d={
      layout.route.steps
        .map(step => arrow(step.track.pose_at(step.track.length() / 3.0), pixel))
        .join("")
    }
  />
}

fn turn_paths(layout: Layout, is_blocked: Bool) -> Text {
  var data = ""
  for step in layout.route.steps {
    if step.turn is some(turn) and turn.is_blocked == is_blocked {
      data.add(paths.track(turn.track))
    }
  }

  data
}

fn arrow(pose: Pose, pixel: F64) -> Text {
  back = pose.heading * (-4.0 * pixel)
  paths.line([pose.beside(-2.5 * pixel) + back, pose.at, pose.beside(2.5 * pixel) + back])
}

view Trouble(layout: Frozen<Layout>) {
  live tight = layout.route.passes
    .map(pass => paths.tight_parts(pass.track, layout.machine.bend_limit()))
    .join("")

  live stuck_start = if layout.route.way_in is some(way) and way.is_blocked {
    paths.track(way.track)
  } else {
    ""
  }

  <path class="blocked" d={@stuck_start + turn_paths(layout, true)}/>
  <path class="tight-halo" d={@tight}/>
  <path class="tight" d={@tight}/>
}

view Canopy(tree: Tree) {
  <g class="tree" transform="translate({tree.at.x} {tree.at.y}) scale({tree.radius})">
    <circle class="shadow" cx="0.18" cy="0.22" r="1"/>
    <circle class="crown" r="1"/>
    for i in 0..7 {
      tuft = Point.at_angle(F64(i) * tau / 7.0) * 0.58
      <circle class="tuft" cx={tuft.x} cy={tuft.y} r="0.34"/>
    }
    <circle class="tuft" cx="-0.12" cy="-0.14" r="0.4"/>
  </g>
}
