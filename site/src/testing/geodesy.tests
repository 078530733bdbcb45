// A surveyor's measure of the ground, for tests. It shares nothing with earth.stet.
import ../geometry/earth { Position }

pub fn at(longitude: F64, latitude: F64) -> Position { Position { longitude, latitude } }

// The length of the shortest way over the WGS 84 ellipsoid, by Vincenty's formula.
pub fn ground_distance(from: Position, to: Position) -> F64 {
  (major, minor) = (6_378_137.0, 6_356_752.314245)
  f = (major - minor) / major
  u1 = ((1.0 - f) * from.latitude.to_radians().tan()).atan()
  u2 = ((1.0 - f) * to.latitude.to_radians().tan()).atan()
  apart = (to.longitude - from.longitude).to_radians()
  var lambda = apart, length = 0.0
  for _ in 0..6 {
    sine = (u2.cos() * lambda.sin()).hypot(u1.cos() * u2.sin() - u1.sin() * u2.cos() * lambda.cos())
    if sine == 0.0 { return 0.0 }
    cosine = u1.sin() * u2.sin() + u1.cos() * u2.cos() * lambda.cos()
    arc = sine.atan2(cosine)
    azimuth_sine = u1.cos() * u2.cos() * lambda.sin() / sine
    tilt = 1.0 - azimuth_sine * azimuth_sine
    mid = if tilt < 1e-12 { 0.0 } else { cosine - 2.0 * u1.sin() * u2.sin() / tilt }
    c = f / 16.0 * tilt * (4.0 + f * (4.0 - 3.0 * tilt))
    swing = cosine * (2.0 * mid * mid - 1.0)
    lambda = apart + (1.0 - c) * f * azimuth_sine * (arc + c * sine * (mid + c * swing))
    k = tilt * (major * major - minor * minor) / (minor * minor)
    a = 1.0 + k / 16384.0 * (4096.0 + k * (k * (320.0 - 175.0 * k) - 768.0))
    b = k / 1024.0 * (256.0 + k * (k * (74.0 - 47.0 * k) - 128.0))
    last = b / 6.0 * mid * (4.0 * sine * sine - 3.0) * (4.0 * mid * mid - 3.0)
    length = minor * a * (arc - b * sine * (mid + b / 4.0 * (swing - last)))
  }

  length
}

test "Flinders Peak is as far from Buninyong as Geoscience Australia says" {
  peak = at(144.0 + 25.0 / 60.0 + 29.5244 / 3600.0, -37.0 - 57.0 / 60.0 - 3.7203 / 3600.0)
  town = at(143.0 + 55.0 / 60.0 + 35.3839 / 3600.0, -37.0 - 39.0 / 60.0 - 10.1561 / 3600.0)
  expect ground_distance(peak, town).is_near(54_972.271, 0.002)
}
