import math { pi }
import ../geometry/point { Point, Pose, points }
import ../testing/fine_survey { finely_surveyed }
import ../testing/paddocks { Case, ragged_paddock, rectangle, some_case, some_guide }
import ../testing/surveys { is_within_allowance }
import ./guide { Guide }
import ./headland
import ./layout { Job, Layout }
import ./machine { Machine }
import ./paddock { Tree }

fn line(from: Point, to: Point) -> Track {
  heading = (to - from).unit()
  Track.through([Pose { at: from, heading }, Pose { at: to, heading }])
}

// The rows cross these shapes at a slant, so their corners and each crossing are rounded a little.
const rounding = 0.25

fn are_alike(found: Areas, expected: Areas) -> Bool {
  found.arable.is_near(expected.arable, rounding)
    and found.covered.is_near(expected.covered, rounding)
    and found.missed.is_near(expected.missed, rounding)
    and found.doubled.is_near(expected.doubled, rounding)
    and found.extra.is_near(expected.extra, rounding)
}

test "where two swaths cross, the ground is covered once and sown twice" {
  tracks = [line(Point(-50, 40), Point(150, 40)), line(Point(30, 0), Point(30, 80))]
  expect are_alike(measure(tracks, 10.0, rectangle(100, 80)).areas(), Areas {
    arable: 8000.0,
    covered: 1700.0,
    missed: 6300.0,
    doubled: 100.0,
    extra: 100.0,
  })
}

test "driving one swath three times covers no more, and wastes two lots of seed" {
  track = line(Point(0, 40), Point(100, 40))
  expect are_alike(
    measure([track, track.reversed(), track], 10.0, rectangle(100, 80)).areas(),
    Areas { arable: 8000.0, covered: 1000.0, missed: 7000.0, doubled: 1000.0, extra: 2000.0 },
  )
}

test "ground under trees isn't arable, and is taken off once where they overlap" {
  tree = Tree { at: Point(50, 40), radius: 10.0 }
  paddock = rectangle(100, 80, [tree, tree, Tree { at: Point(0, 40), radius: 10.0 }])
  expect measure([], 10.0, paddock).areas().arable.is_near(8000.0 - 150.0 * pi, 1.0)
}

test "a square corner misses as much outside as it doubles inside" {
  bent = line(Point(0, 20), Point(50, 20)).then(line(Point(50, 20), Point(50, 80)))
  areas = measure([bent], 10.0, rectangle(100, 80)).areas()
  expect areas.doubled.is_near(25.0, rounding) and areas.covered.is_near(1100.0 - 25.0, rounding)
}

test "a corner of just 10 degrees leaves its wedges too" {
  // Each wedge is 20 m squared by the tangent of 5 degrees.
  corner = Point(100, 50)
  bent = line(Point(20, 50), corner).then(line(corner, corner + Point.at_angle(pi / 18.0) * 80.0))
  areas = measure([bent], 40.0, rectangle(200, 100)).areas()
  expect areas.doubled.is_near(35.0, 0.5) and areas.covered.is_near(6400.0 - 35.0, 0.5)
}

test "the areas agree with a survey of points" {
  paddock = ragged_paddock(each(1, 2, 3, 4))
  tracks = headland.laps(paddock, Machine {}).map(it => it.track)
  var arable = 0.0, covered = 0.0
  for i in 0..75 * 75 {
    point = Point(F64(i % 75), F64(i / 75)) * 8.0 - 300.0
    if paddock.clearance(point) < 0.0 { continue }
    arable += 64.0
    if tracks.any(track => track.nearest(point).away <= 7.5) { covered += 64.0 }
  }

  areas = measure(tracks, 15.0, paddock).areas()
  expect areas.arable.is_near(arable, 0.01 * arable)
  expect areas.covered.is_near(covered, 0.01 * arable)
}

test "a bay in the fence isn't arable, and a swath across it sows only the two arms" {
  corners = points([(0, 0), (30, 0), (30, 60), (70, 60), (70, 0), (100, 0), (100, 80), (0, 80)])
  paddock = Paddock { fence: each(corners, corners.reversed()) }
  track = line(Point(-20, 30), Point(120, 30))
  expect are_alike(measure([track, track], 10.0, paddock).areas(), Areas {
    arable: 5600.0,
    covered: 600.0,
    missed: 5000.0,
    doubled: 600.0,
    extra: 600.0,
  })
}

test "a sliver that's an 800th of the paddock's height is found, wherever it lies" {
  // Two swaths miss a strip of 1 m by 100 m between them, or both sow it.
  (apart, covered, doubled) = each((11.0, 2000.0, 0.0), (9.0, 1900.0, 100.0))
  north = each(0..8) + 400
  tracks = [F64(north), F64(north) + apart].map(y => line(Point(0, y), Point(100, y)))
  areas = measure(tracks, 10.0, rectangle(100, 800)).areas()
  expect areas.covered.is_near(covered, rounding) and areas.doubled.is_near(doubled, rounding)
}

test "east-west swaths that just touch leave no gap and no overlap" {
  // Rounding puts each shared edge a hair to one side or the other.
  width = each(3.1, 7.3, 12.7)
  tracks = List.filled_by(5, i => {
    y = 10.05 + width * (F64(i) + 0.5)
    line(Point(0, y), Point(100, y))
  })

  areas = measure(tracks, width, rectangle(100, 80)).areas()
  expect areas.doubled == 0.0 and areas.covered.is_near(500.0 * width, rounding)
}

// Counts the times that the seeder's bar passes over a point, which goes from ahead of it to
// behind.
fn times_swept(track: Track, width: F64, point: Point) -> Int {
  var times = 0
  for i in 1..track.waypoints.size {
    (from, to) = (track.waypoints[i - 1].pose, track.waypoints[i].pose)
    (ahead, behind) = (from.heading.dot(point - from.at), to.heading.dot(to.at - point))
    if ahead < 0.0 or behind <= 0.0 { continue }
    level = from.at.toward(to.at, ahead / (ahead + behind))
    if level.distance_to(point) <= width / 2.0 { times += 1 }
  }

  times
}

test "a layout's gaps and overlaps are where its bar never passes, and passes again" (
  ground: u32,
  line: u32,
) {
  set_time_limit(120s)
  survey_rows(ragged_paddock(ground), some_guide(line))
}

test "a row that runs along the hairline between two swaths is no fault" {
  survey_rows(ragged_paddock(8301313), some_guide(0))
}

fn survey_rows(paddock: Paddock, line: Guide) {
  machine = Machine { width: 30.0, lift: :late }
  layout = Layout(Job(paddock, machine), line)
  if layout.verdict() == :too_tight { return }
  (stretches, slicing) = (layout.coverage.stretches, layout.coverage.slicing)
  for i in 0..stretches.size by 29 {
    sown = stretches[i].sown
    for span in sown.gaps + sown.overlaps + [stretches[i].ground] {
      x = (span.from + span.to) / 2
      point = slicing.to_map(x, slicing.level(stretches[i].row))
      expect paddock.clearance(point) > -0.01

      // A point that's within 0.2 m of a swath's edge could fairly be counted either way.
      counts = [Point(0, 0), Point(0.2, 0), Point(-0.2, 0), Point(0, 0.2), Point(0, -0.2)].map(
        nudge => {
          layout.route.steps.map(step => times_swept(step.track, machine.width, point + nudge))
        }
      )

      if counts.any(it => it != counts[0]) or span.to - span.from < 40 { continue }
      expect sown.gaps.any(it => it.from <= x < it.to) == (counts[0].sum() == 0)
      expect sown.overlaps.any(it => it.from <= x < it.to) == (counts[0].sum() > 1)
    }
  }
}

fn survey_areas(case: Case, pitch: F64) {
  layout = Layout(Job(case.paddock, case.machine), case.line)

  // A corner's wedges are tested by hand, above.
  if layout.verdict() == :too_tight { return }
  (missed, doubled) = finely_surveyed(layout, case.paddock, pitch)
  expect is_within_allowance(layout.areas.missed, missed)
  expect is_within_allowance(layout.areas.doubled, doubled)
}

test "the areas are within 0.05 ha or 5% of a fine survey's" (seed: u32) {
  set_time_limit(180s)
  survey_areas(some_case(seed, 1000.0, 3.0), 0.3)
}

test "so are those of the largest paddocks" (seed: u32) {
  set_time_limit(180s)
  survey_areas(some_case(seed, 4000.0, 12.0), 0.6)
}
