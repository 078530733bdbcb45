// The changes that can be made on the map. Each gives a new project, or fails with a sentence that
// says why it can't be done.
import ./geometry/point { Point }
import ./planning/guide { Guide, max_handles }
import ./planning/paddock {
  FenceFault, Paddock, Tree, fence_fault, is_on_map, max_trees, new_tree_radius, tree_at,
}
import ./planning/starting_line
import ./project { Project }
import ./refusal { Refusal }

// Something on the map that can be picked up. A tree's rim sets its size.
pub type Part = line | handle(Int) | corner(Int) | tree(Int) | rim(Int)

pub fn exists(project: Project, part: Part) -> Bool {
  match part {
    :line => true
    :handle(i) => i < project.guide.size
    :corner(i) => i < project.paddock.fence.size
    :tree(i) | :rim(i) => i < project.paddock.trees.size
  }
}

pub fn position(project: Project, part: Part) -> Point {
  trees = project.paddock.trees
  match part {
    :line => project.guide[0]
    :handle(i) => project.guide[i]
    :corner(i) => project.paddock.fence[i]
    :tree(i) => trees[i].at
    :rim(i) => trees[i].at + Point(trees[i].radius, 0)
  }
}

pub fn moved(project: Project, part: Part, to: Point) -> Project {
  shift = to - position(project, part)
  match part {
    :line => with_handles(project, handles => {
      for edit handle in handles { handle += shift }
    })
    :handle(i) => with_handles(project, handles => handles[i] = to)
    :corner(i) => with_corners(project, corners => corners[i] = to)
    :tree(i) => {
      tree = tree_at(to, project.paddock.trees[i].radius)
      with_trees(project, trees => trees[i] = tree)
    }
    :rim(i) => {
      center = project.paddock.trees[i].at
      tree = tree_at(center, center.distance_to(to))
      with_trees(project, trees => trees[i] = tree)
    }
  }
}

// A rim only goes in and out, and stops short of its tree's middle.
pub fn nudged(project: Project, part: Part, step: Point) -> Project {
  :rim(i) = part else return moved(project, part, position(project, part) + step)
  tree = project.paddock.trees[i]
  resized = tree_at(tree.at, tree.radius + step.x)
  with_trees(project, trees => trees[i] = resized)
}

// `part` names the new part, and so gives its place among the others.
pub fn added(project: Project, part: Part, at: Point) -> Project {
  match part {
    :line => panic("there's only ever one line")
    :handle(i) => with_handles(project, handles => handles.insert(i, at))
    :corner(i) => with_corners(project, corners => corners.insert(i, at))
    :tree(i) | :rim(i) => {
      tree = tree_at(at, new_tree_radius)
      with_trees(project, trees => trees.insert(i, tree))
    }
  }
}

pub fn removed(project: Project, part: Part) -> Project {
  match part {
    :line => fail Refusal { reason: "Pick one of the line's handles to remove." }
    :handle(i) => with_handles(project, handles => _ = handles.remove(i))
    :corner(i) => with_corners(project, corners => _ = corners.remove(i))
    :tree(i) | :rim(i) => with_trees(project, trees => _ = trees.remove(i))
  }
}

// A new paddock for the same machine. It starts with a straight line along its longest side.
pub fn refenced(project: Project, corners: [Point]) -> Project {
  if fence_fault(corners) is some(fault) { fail fault.refusal() }
  guide = starting_line.for_drawn(corners)
    else fail Refusal { reason: "There's no room for a guidance line there." }
  Project { ..project, paddock: Paddock { fence: corners }, guide, kept: [] }
}

fn with_handles(project: Project, change: fn(edit List<Point>)) -> Project {
  var handles: List<Point> = copy project.guide
  change(edit handles)
  if not (2 <= handles.size <= max_handles) {
    fail Refusal { reason: "A line has from 2 to {max_handles} handles." }
  }

  if not handles.all(is_on_map) { fail FenceFault.off_map.refusal() }
  guide = Guide.of(handles) else fail Refusal { reason: "Handles can't touch, or double back." }
  Project { ..copy project, guide }
}

fn with_corners(project: Project, change: fn(edit List<Point>)) -> Project {
  var fence: List<Point> = copy project.paddock.fence
  change(edit fence)
  if fence_fault(fence) is some(fault) { fail fault.refusal() }
  Project { ..copy project, paddock: Paddock { ..copy project.paddock, fence } }
}

fn with_trees(project: Project, change: fn(edit List<Tree>)) -> Project {
  var trees = copy project.paddock.trees
  change(edit trees)
  if trees.size > max_trees {
    fail Refusal { reason: "A paddock can have up to {max_trees} trees." }
  }

  Project { ..copy project, paddock: Paddock { ..copy project.paddock, trees } }
}
