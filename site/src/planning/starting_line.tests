import ../geometry/point { points }

fn rounded(line: [Point]) -> List<Point> { line.map(it => Point(it.x.round(), it.y.round())) }

test "a drawn triangle's line lies on its longest side, and an imported one's is halfway across" {
  fence = points([(0, 0), (400, 0), (0, 300)])
  expect for_drawn(fence) == some(points([(340, 45), (200, 150), (60, 255)]))
  expect rounded(for_imported(fence)) == points([(268, -51), (128, 54), (-12, 159)])
}

test "a tiny fence has a line if it's imported, but not if it's drawn" {
  fence = points([(0, 0), (10, 0), (10, 8), (0, 8)])
  expect for_drawn(fence) is none and for_imported(fence).size == 3
}
