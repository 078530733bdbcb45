import ./importing { first_in }
import ./maps { box, home, laid_out, polygon_of }

fn boundary(rings: [List<Position>]) -> Imported { first_in(polygon_of(rings)) }

test "it's offered for a fence that overlaps or is near, and no other" {
  (ring, is_near) = each(
    (home(), true),
    (maps.wider(), true),
    (maps.near(), true),
    (maps.far(), false),
    (maps.prairie(), false),
    // These are well inside Home, right round it, across it, and on the far side of the Earth.
    (box(142.004, -36.5015, 142.006, -36.5025), true),
    (box(141.99, -36.49, 142.02, -36.51), true),
    (box(142.004, -36.49, 142.006, -36.51), true),
    (box(-38.005, 36.512, -37.985, 36.492), false),
    (box(-38.005, 36.88, -37.985, 36.86), false),
  )

  expect is_offered(boundary([home()]).paddock, boundary([ring])) == is_near
  expect is_offered(boundary([ring]).paddock, boundary([home()])) == is_near
}

test "near means within 100 m, even from corner to corner" {
  (gap, is_near) = each((99.95, true), (100.05, false))
  tip = Point(-0.6, -0.8) * gap
  newer = first_in(laid_out([tip, tip - Point(300, 0), tip - Point(0, 300)]))
  expect is_offered(boundary([home()]).paddock, newer) == is_near
}

test "it's offered across the 180th meridian, but not for a paddock with no place" {
  paddock = boundary([box(179.99, -16.8, 179.9998, -16.81)]).paddock
  newer = boundary([box(-179.9998, -16.8, -179.99, -16.81)])
  expect is_offered(paddock, newer)
  expect not is_offered(Paddock { ..newer.paddock, place: none }, newer)
}
