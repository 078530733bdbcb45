// The guidance line, and the things on the map that can be picked up with each tool.
import ../editing { Part }
import ../editor
import ../geometry/point { Point }
import ../geometry/polygon
import ../geometry/spline
import ../geometry/track { Track }
import ../planning/guide
import ./camera
import ./paths
import ./tools

// A tree's ring stands off from it, so that even a small one can be picked up beside its dot.
const rim_pixels = 16.0

pub view Handles() {
  <GuideLine/>
  match tools.tool {
    :line => {
      for i, at in spline.middles(editor.guide) key i {
        <Adder part={:handle(i + 1)} at={at} label="Add a handle after handle {i + 1}"/>
      }
      for i, at in editor.guide key i { <Knob part={:handle(i)} at={at} label="Handle {i + 1}"/> }
    }
    :fence => {
      for i, edge in polygon.edges(editor.paddock.fence) key i {
        <Adder part={:corner(i + 1)} at={edge.middle()} label="Add a corner after corner {i + 1}"/>
      }
      for i, at in editor.paddock.fence key i {
        <Knob part={:corner(i)} at={at} label="Corner {i + 1}"/>
      }
    }
    :trees => for i, tree in editor.paddock.trees key i {
      <Grippable part={:tree(i)} label="Tree {i + 1}">
        <circle
          class="ring"
          cx={tree.at.x}
          cy={tree.at.y}
          r={tree.radius + rim_pixels * camera.pixel}
        />
      </Grippable>
      if tools.selected == :tree(i) or tools.selected == :rim(i) {
        at = tree.at + Point(tree.radius + rim_pixels * camera.pixel, 0)
        <Knob part={:rim(i)} at={at} label="Size of tree {i + 1}"/>
      }
    }
  }
}

view GuideLine() {
  live data = paths.track(
    Track.through(guide.master(editor.guide, editor.paddock).stations.map(it => it.pose))
  )

  <path class="guide-halo" d={@data}/>
  <path class="guide" d={@data}/>
  if tools.tool == :line {
    <Grippable part={:line} label="Guidance line"><path class="reach" d={@data}/></Grippable>
  }
}

view Grippable(part: Part, label: Str, children: view()) {
  <g
    class="grippable"
    class.selected={tools.selected == part}
    role="button"
    tabindex="0"
    aria-label={label}
    on.focus={tools.select(part)}
    on.pointerdown={tools.touch(part)}
  >
    children()
  </g>
}

// These two are drawn in pixels, so they keep their size at any zoom.
view Knob(part: Part, at: Point, label: Str) {
  <Grippable part={part} label={label}>
    <g transform="translate({at.x} {at.y}) scale({camera.pixel})">
      <circle class="pad" r="14"/>
      <circle class="knob" r="7.5"/>
    </g>
  </Grippable>
}

view Adder(part: Part, at: Point, label: Str) {
  <g
    class="adder"
    transform="translate({at.x} {at.y}) scale({camera.pixel})"
    role="button"
    tabindex="0"
    aria-label={label}
    on.pointerdown={tools.touch(part, new_at: at)}
    on.keydown.enter={tools.add(part, at)}
  >
    <circle class="pad" r="11"/>
    <circle class="disc" r="6"/>
    <path d="M-3 0H3M0 -3V3"/>
  </g>
}
