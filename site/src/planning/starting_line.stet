// The line that a new paddock starts with. It's straight, and parallel to the fence's longest side.
// A fence that's drawn and one that's imported differ in where that line lies and how long it is.
import ../geometry/point { Point }
import ../geometry/polygon
import ./guide { Guide, min_handle_gap }

// The share of a length that lies between the middle handle and each of the others.
const handle_spread = 0.35

// This goes through the middle of a box round the fence that has north up, and its handles are
// spread by the longest side. It's none if they would be too close together, or off the map.
pub fn for_drawn(fence: [Point]) -> Guide? {
  longest = polygon.longest_edges(fence)[0]
  through(polygon.bounds(fence).middle(), (longest.to - longest.from) * handle_spread)
}

// This box is turned to lie along the longest side, so the line is halfway across the paddock. The
// handles are spread by the box, since even the longest side of a thinned boundary may be short.
pub fn for_imported(fence: [Point]) -> Guide {
  along = polygon.longest_edges(fence)[0].heading()
  box = polygon.bounds(fence.map(corner => Point(along.dot(corner), along.cross(corner))))
  middle = along * box.middle().x + along.right() * box.middle().y

  // The spare hundredth keeps rounding from putting a tiny paddock's handles too close.
  reach = along * max(handle_spread * box.size().x, 1.01 * min_handle_gap)
  through(middle, reach) else panic("an imported fence is round the origin")
}

fn through(middle: Point, reach: Point) -> Guide? {
  Guide.of([middle - reach, middle, middle + reach])
}
