fn span(from: Int, to: Int) -> Span { Span { from, to } }

test "ground that's sown three times is covered once" {
  expect measure(span(0, 100), [span(40, 70), span(-20, 50), span(45, 60), span(90, 95)]) == Row {
    covered: 75,
    doubled: 20,
    sowing: 100,
    gaps: [span(70, 90), span(95, 100)],
    overlaps: [span(40, 60)],
  }
}

test "a row matches a tally of each centimeter" (ends: List<(i8, i8)>) {
  swaths = ends.map(((from, to)) => span(from, to))
  row = measure(span(-50, 50), swaths)
  var sowing = 0
  for x in -50..50 {
    times = swaths.count(it => it.from <= x < it.to)
    sowing += times
    expect row.gaps.count(it => it.from <= x < it.to) == Int(times == 0)
    expect row.overlaps.count(it => it.from <= x < it.to) == Int(times > 1)
  }

  expect row.sowing == sowing
}
