import json
import ../testing/paddocks { rectangle }

test "clearance is to the fence or a tree, whichever is nearer" {
  paddock = rectangle(200, 100, [Tree { at: Point(50, 50), radius: 10.0 }])
  expect paddock.clearance(Point(190, 50)) == 10.0
  expect paddock.clearance(Point(75, 50)) == 15.0
  expect paddock.clearance(Point(50, 54)) == -6.0
  expect paddock.clearance(Point(203, 50)) == -3.0
}

test "each fault of a fence is named" {
  expect fence_fault([Point(0, 0), Point(90, 0), Point(0, 90)]) is none
  expect fence_fault([Point(0, 0), Point(90, 0)]) == :too_few
  expect fence_fault([Point(0, 0), Point(4001, 0), Point(0, 90)]) == :too_large
  expect fence_fault([Point(9990, 0), Point(10_090, 0), Point(9990, 90)]) == :off_map
  expect fence_fault([Point(0, 0), Point(90, 90), Point(90, 0), Point(0, 90)]) == :crossed
  expect fence_fault(List.filled_by(81, i => Point.at_angle(F64(i) / 13.0) * 500.0)) == :too_many
}

test "a faulty fence can't be read from a file" {
  expect json.try_decode<Paddock>(json.encode(rectangle(90, 50))) == rectangle(90, 50)
  expect json.try_decode<Paddock>(`{"fence":[{"x":0,"y":0},{"x":9,"y":0}]}`) is none
}

test "a place is saved with its paddock, and one that was saved without a place has none" {
  placed = Paddock { ..rectangle(90, 50), place: Position { longitude: 142.005, latitude: -36.5 } }
  expect json.try_decode<Paddock>(json.encode(placed)) == placed
  expect json.try_decode<Paddock>(json.encode(placed).replace("-36.5", "-96.5")) is none

  older = `{"fence":[{"x":0,"y":0},{"x":90,"y":0},{"x":90,"y":50},{"x":0,"y":50}],"trees":[]}`
  expect json.try_decode<Paddock>(older) == Paddock { ..placed, place: none }
}
