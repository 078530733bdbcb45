fn span(from: Int, to: Int) -> Span { Span { from, to } }

test "ground is counted once, though the fence's spans and the trees overlap" {
  section = Section {
    across: span(0, 100),
    fenced: [span(70, 100), span(0, 40), span(30, 50)],
    trees: [span(10, 20), span(15, 25), span(45, 75)],
    swaths: [span(5, 80), span(40, 90)],
  }

  found = stretches([section])
  expect found.map(it => it.ground) == [span(0, 10), span(25, 45), span(75, 100)]
  expect found.map(it => (it.sown.covered, it.sown.doubled)) == [(5, 0), (20, 5), (15, 5)]
}

test "a row with no arable ground has no stretch, and the others keep their numbers" {
  open = Section { across: span(0, 9), fenced: [span(0, 9)], trees: [], swaths: [] }
  found = stretches([open, Section { ..open, trees: [span(-5, 20)] }, open])
  expect found.map(it => it.row) == [0, 2]
}
