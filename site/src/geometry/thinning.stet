// Takes corners from a polygon by cutting triangles off it, the cheapest first. So what's left is
// always inside what there was. Polygons here go clockwise, and don't meet themselves.
import ./point { Point }
import ./polygon { Edge }

// A cut of less than this share of the whole is made even if there are few enough corners, so that
// a straight fence comes out as one side.
const negligible_share = 2e-5

// An `ear` joins a corner's two neighbors. A `side` does away with the side that follows a corner,
// by running those before and after it on until they meet at the `tip`. Only that can shorten a
// stretch that bulges into the polygon.
type Cut = ear | side(tip: Point)

// The price is the area that's lost. A tip pays for its height too, since a needle that's stuck
// into a paddock takes little ground, but is very much in the way.
type Offer { cut: Cut, price: F64 }

// This may have more than `most` corners, if no more cuts could be made.
pub fn thinned(corners: [Point], most: Int) -> List<Point> {
  negligible = negligible_share * polygon.area(corners)
  var left: List<Point> = corners
  loop {
    before = left.size
    cut_a_quarter(edit left, most, negligible)
    if left.size == before { return left }
  }
}

// A cut that something is in the way of is forgotten, until the next call.
fn cut_a_quarter(edit corners: List<Point>, most: Int, negligible: F64) {
  var offers = List.filled_by(corners.size, i => best_offer(corners, i))
  goal = max(corners.size * 3 / 4, 3)
  while corners.size > goal {
    (at, offer) = cheapest(offers) else return
    if corners.size <= most and offer.price > negligible { return }
    if not is_clear(corners, at, offer.cut) {
      offers[at] = none
      continue
    }

    if offer.cut is :side(tip) { corners[(at + 1) % corners.size] = tip }
    _ = corners.remove(at)
    _ = offers.remove(at)
    for near in at - 2..=at + 1 {
      i = near.floor_mod(corners.size)
      offers[i] = best_offer(corners, i)
    }
  }
}

fn cheapest(offers: [Offer?]) -> (Int, Offer)? {
  var best = 0, least = F64.infinity()
  for i, offer in offers {
    if offer is some(it) and it.price < least { (best, least) = (i, it.price) }
  }

  (best, try offers[best])
}

// The corner before this one, this one, and the two after it.
fn stretch(corners: [Point], at: Int) -> (Point, Point, Point, Point) {
  size = corners.size
  (corners[(at + size - 1) % size], corners[at], corners[(at + 1) % size], corners[(at + 2) % size])
}

fn best_offer(corners: [Point], at: Int) -> Offer? {
  (a, b, c, d) = stretch(corners, at)
  ear = (b - a).cross(c - b) / 2.0
  var best: Offer? = if ear >= 0.0 { Offer { cut: :ear, price: ear } } else { none }
  share = (d - a).cross(d - c) / (b - a).cross(d - c)
  if not (share > 0.0 and share.is_finite()) { return best }
  tip = a.toward(b, share)
  area = (c - b).cross(tip - b) / 2.0
  price = area + (2.0 * area / b.distance_to(c)).powi(2)
  if (tip - d).dot(c - d) > 0.0 and area >= 0.0 and price < (best?.price else F64.infinity()) {
    best = Offer { cut: :side(tip), price }
  }

  best
}

// Whether the rest of the polygon keeps out of the triangle that this cuts off. An ear has only one
// new side, so nothing can get in without leaving a corner there.
fn is_clear(corners: [Point], at: Int, cut: Cut) -> Bool {
  (a, b, c, _) = stretch(corners, at)
  third = if cut is :side(tip) { tip } else { a }
  (box, sides) = (polygon.bounds([b, c, third]), polygon.edges([b, c, third]))
  var from = corners[corners.size - 1]
  for i, to in corners {
    edge = Edge { from, to }
    from = to
    if not box.overlaps(edge) { continue }

    // The corners a, b, c and d are 0 to 3.
    place = (i - at + 1).floor_mod(corners.size)
    if place > 2 and box.holds(to) and sides.all(side => side.offset_of(to) >= 0.0) { return false }
    if cut is :side(_) and not (1 <= place <= 3) and sides.any(side => side.meets(edge)) {
      return false
    }
  }

  true
}
