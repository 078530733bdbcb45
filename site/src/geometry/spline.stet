// A natural cubic spline: the shape that a springy batten takes through a row of pegs. Its
// curvature never jumps, and fades to nothing at the ends, so it can run on straight from there.
import ./point { Point, Pose }

// Samples differ by at most 2 degrees, so that copies far outside a bend are still smooth.
const max_swing = 0.035
const max_halvings = 12

// A share of a span that's too small to matter, but isn't lost in rounding.
const hair = 1e-7

// `curvature` is one over the radius, and is positive in a bend to the right. If a bend is at its
// tightest on the way from the station before, this station has that curvature in place of its own.
pub data Station { pose: Pose, curvature: F64 = 0.0 }

// One span between two pegs. The `pull`s are the second derivatives at its ends.
type Cubic { from: Point, to: Point, from_pull: Point, to_pull: Point }

// Samples the spline through `pegs`, at each peg and about every `spacing` between them.
pub fn stations(pegs: [Point], spacing: F64) -> List<Station> {
  require pegs.size >= 2

  spans = cubics(pegs)
  var found: List<Station> = [spans[0].station(0.0)]
  for cubic in spans { cubic.sample(edit found, 0.0, 1.0, spacing, 0) }

  found
}

// The points of the spline that are halfway from each peg to the next.
pub fn middles(pegs: [Point]) -> List<Point> { cubics(pegs).map(it => it.station(0.5).pose.at) }

fn cubics(pegs: [Point]) -> List<Cubic> {
  pulls = pulls_at(pegs)
  List.filled_by(pegs.size - 1, i => {
    Cubic { from: pegs[i], to: pegs[i + 1], from_pull: pulls[i], to_pull: pulls[i + 1] }
  })
}

// Solves the spline's tridiagonal equations, by a sweep forward and one back.
fn pulls_at(pegs: [Point]) -> List<Point> {
  var pulls = List.filled(pegs.size, Point(0, 0)), ratios = List.filled(pegs.size, 0.0)
  for i in 1..pegs.size - 1 {
    (behind, ahead) = (pegs[i] - pegs[i - 1], pegs[i + 1] - pegs[i])
    pivot = 2.0 * (behind.length() + ahead.length()) - behind.length() * ratios[i - 1]
    ratios[i] = ahead.length() / pivot
    pulls[i] = ((ahead.unit() - behind.unit()) * 6.0 - pulls[i - 1] * behind.length()) / pivot
  }

  for i in reverse 1..pegs.size - 1 { pulls[i] = pulls[i] - pulls[i + 1] * ratios[i] }

  pulls
}

fn Cubic.station(self, share: F64) -> Station {
  (chord, rest) = (@from.distance_to(@to), 1.0 - share)
  sag = @from_pull * (rest.powi(3) - rest) + @to_pull * (share.powi(3) - share)
  slope = @to_pull * (3.0 * share * share - 1.0) - @from_pull * (3.0 * rest * rest - 1.0)
  velocity = (@to - @from) / chord + slope * (chord / 6.0)
  at = @from.toward(@to, share) + sag * (chord * chord / 6.0)
  turning = velocity.cross(@from_pull.toward(@to_pull, share))
  Station {
    pose: Pose { at, heading: velocity.unit() },
    curvature: turning / max(velocity.length().powi(3), 1e-12),
  }
}

// Adds the stations after `from` and up to `to`.
fn Cubic.sample(self, edit found: List<Station>, from: F64, to: F64, spacing: F64, halvings: Int) {
  (start, end) = (@station(from), @station(to))
  is_close = start.pose.at.distance_to(end.pose.at) <= spacing
    and start.pose.heading.distance_to(end.pose.heading) <= max_swing

  // The ends of an S face the same way, so a whole span is never taken for straight.
  if halvings == max_halvings or (is_close and halvings >= 2) {
    found.push(Station { ..end, curvature: @station(@apex(from, to) else to).curvature })
    return
  }

  middle = (from + to) / 2.0
  @sample(edit found, from, middle, spacing, halvings + 1)
  @sample(edit found, middle, to, spacing, halvings + 1)
}

// The place between `from` and `to` where a bend stops tightening, if there is one.
fn Cubic.apex(self, from: F64, to: F64) -> F64? {
  if not @is_tightening(from) or @is_tightening(to) { return none }
  var before = from, after = to
  while after - before > hair {
    middle = (before + after) / 2.0
    if @is_tightening(middle) { before = middle } else { after = middle }
  }

  after
}

fn Cubic.is_tightening(self, share: F64) -> Bool {
  @station(share + hair).curvature.abs() > @station(share).curvature.abs()
}

test "an arch passes through its pegs, with the curvature that its equations give" {
  arch = stations([Point(-400, 300), Point(0, 0), Point(400, 300)], 10.0)
  top = arch[arch.size / 2]
  expect top.pose.at.length() < 1e-9
  expect arch[0].curvature == 0.0 and arch[arch.size - 1].pose.at == Point(400, 300)

  // The pull there is 6 * 1.2 / 2000, and the speed is 0.8.
  expect top.curvature.is_near(0.0036 / 0.64, 1e-9)
}
