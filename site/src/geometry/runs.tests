fn spanning(ends: [(F64, F64)]) -> List<Run> { ends.map(((from, to)) => Run { from, to }) }

test "every run is found, including those at the ends" {
  found = inside(100.0, at => min((at - 30.0).abs() - 10.0, (at - 80.0).abs() - 0.5))
  rounded = found.map(run => (run.from.round_to(2), run.to.round_to(2)))
  expect rounded == [(0.0, 20.0), (40.0, 79.5), (80.5, 100.0)]
  expect inside(100.0, _ => -1.0).is_empty()
}

test "a scan measures how far a path keeps to the edge, and barely counts a crossing" {
  // The margin is 0 from 40 to 47, and passes through 0 at 80.
  found = scan(100.0, 0.001, at => min(max(40.0 - at, 0.0) + max(at - 47.0, 0.0), 80.0 - at))
  expect found.length_near_edge.is_near(7.0, 0.5)
  expect scan(100.0, 0.001, at => 80.0 - at).length_near_edge <= 0.25
}

test "runs are merged where they overlap or touch, and cut anywhere" {
  some_runs = spanning([(8, 9), (0, 4), (1, 2), (4, 6)])
  expect merged(some_runs) == spanning([(0, 6), (8, 9)])
  expect without(merged(some_runs), spanning([(0, 1), (2, 3), (5, 10)]))
    == spanning([(1, 2), (3, 5)])
}
