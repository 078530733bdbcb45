fn spanning(ends: [(F64, F64)]) -> List<Run> { ends.map(((from, to)) => Run { from, to }) }

test "runs are merged where they overlap or touch, and cut anywhere" {
  some_runs = spanning([(8, 9), (0, 4), (1, 2), (4, 6)])
  expect merged(some_runs) == spanning([(0, 6), (8, 9)])
  expect without(merged(some_runs), spanning([(0, 1), (2, 3), (5, 10)]))
    == spanning([(1, 2), (3, 5)])
}
