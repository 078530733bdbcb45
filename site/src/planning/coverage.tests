import math { pi }
import ./fixtures { ragged_paddock, rectangle }
import ./headland
import ./machine { Machine }
import ./paddock { Tree }

fn line(from: Point, to: Point) -> Track {
  heading = (to - from).unit()
  Track.through([Pose { at: from, heading }, Pose { at: to, heading }])
}

test "where two swaths cross, the ground is covered once and sown twice" {
  tracks = [line(Point(-50, 40), Point(150, 40)), line(Point(30, 0), Point(30, 80))]
  expect measure(tracks, 10.0, rectangle(100, 80)).areas()
    == Areas { arable: 8000.0, covered: 1700.0, missed: 6300.0, doubled: 100.0, extra: 100.0 }
}

test "driving one swath three times covers no more, and wastes two lots of seed" {
  track = line(Point(0, 40), Point(100, 40))
  expect measure([track, track.reversed(), track], 10.0, rectangle(100, 80)).areas()
    == Areas { arable: 8000.0, covered: 1000.0, missed: 7000.0, doubled: 1000.0, extra: 2000.0 }
}

test "ground under trees isn't arable, and is taken off once where they overlap" {
  tree = Tree { at: Point(50, 40), radius: 10.0 }
  paddock = rectangle(100, 80, [tree, tree, Tree { at: Point(0, 40), radius: 10.0 }])
  expect measure([], 10.0, paddock).areas().arable.is_near(8000.0 - 150.0 * pi, 1.0)
}

test "a square corner misses as much outside as it doubles inside" {
  bent = line(Point(0, 20), Point(50, 20)).then(line(Point(50, 20), Point(50, 80)))
  areas = measure([bent], 10.0, rectangle(100, 80)).areas()
  expect areas.doubled == 25.0 and areas.covered == 1100.0 - 25.0
}

test "the areas agree with a survey of points" {
  paddock = ragged_paddock(each(1, 2, 3, 4))
  tracks = headland.laps(paddock, Machine {}).map(it => it.track)
  var arable = 0.0, covered = 0.0
  for i in 0..75 * 75 {
    point = Point(F64(i % 75), F64(i / 75)) * 8.0 - 300.0
    if paddock.clearance(point) < 0.0 { continue }
    arable += 64.0
    if tracks.any(track => track.nearest(point).away <= 7.5) { covered += 64.0 }
  }

  areas = measure(tracks, 15.0, paddock).areas()
  expect areas.arable.is_near(arable, 0.01 * arable)
  expect areas.covered.is_near(covered, 0.01 * arable)
}
