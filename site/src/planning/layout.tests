import ../geometry/point { Point }
import ./fixtures { rectangle }

// The top of this arch has a radius of 177.8 m, at y = 100.
const arch: Guide = [Point(100, 400), Point(500, 100), Point(900, 400)]

test "a bend of under half the width is too tight, however sharply the machine can turn" {
  // The fourth pass inside the arch has a radius of 20.2 m for one width, and 19.4 m for the other.
  (width, verdict, tight) = each((39.4, Verdict.drivable, 0), (39.6, Verdict.too_tight, 1))
  layout = Layout(Job(rectangle(1000, 305), Machine { width, turning_radius: 5.0, laps: 1 }), arch)
  expect layout.verdict() == verdict and layout.tight_pass_count() == tight
  expect (layout.tightest_bend() else 0.0).is_near(177.78 - 4.0 * width, 0.01)
}

test "a bend of under the turning radius is too tight, however narrow the machine" {
  // The 16th pass inside the arch is the last, and has a radius of 17.78 m.
  (turning_radius, tight) = each((17.7, 0), (17.8, 1))
  layout = Layout(Job(rectangle(1000, 285), Machine { width: 10.0, turning_radius }), arch)
  expect layout.tight_pass_count() == tight and (layout.verdict() == :too_tight) == (tight > 0)
}
