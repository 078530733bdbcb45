import ./geometry/earth { Position }
import ./testing/projects { plain_project }

test "moving the line moves every handle alike" {
  expect moved(plain_project(), :line, Point(60, 40)).guide == [Point(60, 40), Point(260, 40)]
}

test "what's added can be removed again" {
  part = each(Part.handle(1), Part.corner(1), Part.tree(0))
  larger = added(plain_project(), part, Point(150, 20))
  expect position(larger, part) == Point(150, 20)
  expect removed(larger, part) == plain_project()
}

test "a tree's rim sets its radius, within limits" {
  planted = added(plain_project(), :tree(0), Point(150, 50))
  (to, radius) = each((Point(156, 58), 10.0), (Point(150, 50), 2.0), (Point(900, 50), 200.0))
  expect moved(planted, :rim(0), to).paddock.trees == [Tree { at: Point(150, 50), radius }]
}

test "a change that would spoil the fence or the line is refused" {
  project = plain_project()
  expect moved(project, :corner(0), Point(400, 50)) fails Refusal {
    reason: "A fence can't cross or touch itself.",
  }

  expect removed(removed(project, :corner(0)), :corner(0)) fails Refusal {
    reason: "A fence needs at least three corners.",
  }

  expect removed(project, :handle(0)) fails Refusal { reason: "A line has from 2 to 12 handles." }
  expect added(project, :handle(2), Point(100, 45)) fails Refusal {
    reason: "Handles can't touch, or double back.",
  }
}

test "a new fence keeps the machine, and gets a line along its longest side" {
  fresh = refenced(plain_project(), [Point(0, 0), Point(100, 200), Point(0, 400)])
  expect fresh.machine == plain_project().machine
  expect fresh.guide == [Point(50, 340), Point(50, 200), Point(50, 60)]
}

test "every edit keeps the paddock's place, but a new fence has none" {
  var project = added(plain_project(), :tree(0), Point(150, 50))
  project.paddock.place = Position { longitude: 142.0, latitude: -36.5 }
  part = each(Part.handle(1), Part.corner(1), Part.tree(0), Part.rim(0))
  larger = added(project, part, Point(150, 20))
  edits = [
    larger,
    moved(larger, part, Point(160, 20)),
    nudged(larger, part, Point(1, 0)),
    removed(larger, part),
  ]
  expect edits.all(it => it.paddock.place == project.paddock.place)
  expect refenced(project, project.paddock.fence).paddock.place is none
}
