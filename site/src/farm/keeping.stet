// "Keep my work": a newer boundary is laid on the map that's open, so nothing on that map moves.
import ../geometry/earth { Position }
import ../geometry/point { Point }
import ../geometry/polygon
import ../planning/paddock { Paddock }
import ./importing { Imported }

const max_gap = 100.0

// Nothing this far from the origin is near anything on the map.
const horizon = 100_000.0

pub fn is_offered(paddock: Paddock, newer: Imported) -> Bool {
  claim if result { paddock.place is not none }

  fence = fence_on_map(newer, paddock.place else return false)

  // A fence on the far side of the Earth comes out as a ring round the whole map.
  fence[0].length() < horizon and polygon.gap_between(paddock.fence, fence) <= max_gap
}

fn fence_on_map(newer: Imported, origin: Position) -> List<Point> {
  own_origin = newer.paddock.place else panic("an imported paddock has a place")
  newer.paddock.fence.map(corner => earth.position_of(corner, own_origin).on_map(origin))
}
