// Boundaries that were recorded by driving round, and so have to be thinned.
import math { tau }
import random
import ../editing { Refusal }
import ../geometry/earth
import ../geometry/point { Point }
import ../geometry/polygon
import ../testing/farm_maps { home, laid_out }
import ../testing/imports { first_in }
import ../testing/outlines { creekside, driven_round, ring, tangle, wandering }
import ../testing/surveys { trespass }
import ./importing { Imported }

// Imports the boundary, and surveys the fence and the stated loss against it.
fn surveyed(boundary: [Point], spacing: F64 = 1.0) -> Imported {
  found = first_in(laid_out(boundary))
  place = found.paddock.place else panic("it was imported")
  fence = found.paddock.fence.map(it => earth.position_of(it, place).on_map(home()[0]))
  expect fence.size <= 80 and trespass(fence, boundary, spacing) < 0.005
  lost = polygon.area(boundary) - polygon.area(fence)
  expect (found.loss else 0.0).is_near(lost, 1.0) and lost < 0.02 * polygon.area(boundary)
  found
}

test "two circles and a creek keep nearly all their ground" {
  set_time_limit(120s)
  (boundary, whole, least) =
    each((ring(400, 720), 50.26, 50.0), (ring(100, 720), 3.14, 3.1), (creekside(), 24.0, 23.9))
  found = surveyed(boundary)
  expect found.loss is not none and (polygon.area(boundary) / 10_000.0).round_to(2) == whole
  expect polygon.area(found.paddock.fence) / 10_000.0 >= least
  expect found.guide[0].distance_to(found.guide[2]) >= 100.0
}

test "80 corners come in as they are, and 81 or two that are too close are thinned" {
  expect surveyed(ring(300, 80)).loss is none and surveyed(ring(300, 81)).loss is not none
  doubled = [Point(0, 0), Point(600, 0), Point(600.2, 0.2), Point(600, 400), Point(0, 400)]
  expect (surveyed(doubled).loss else 1e9) < 100.0
}

test "a square that was driven round, either way, has its four corners again" {
  driven = driven_round([Point(0, 0), Point(500, 0), Point(500, 400), Point(0, 400)], 2.0)
  expect surveyed(each(driven, driven.reversed())).paddock.fence.size == 4
}

test "10,000 points are taken, and no more" {
  set_time_limit(120s)
  _ = surveyed(wandering(7, 10_000, 0.3), spacing: 20.0)
  expect first_in(laid_out(ring(400, 10_001))) fails Refusal {
    reason: "A boundary can have up to 10,000 points.",
  }
}

test "a boundary that would lose 2% is refused" {
  // Each of the 60 teeth is over 0.1% of the ground.
  teeth = List.filled_by(120, i => ring(if i % 2 == 0 { 400.0 } else { 340.0 }, 120)[i])
  sliver: List<Point> = [Point(0, 0), Point(90, 0), Point(90, 0.5), Point(0, 0.5)]
  expect first_in(laid_out(each(teeth, sliver))) fails Refusal {
    reason: "That boundary can't be thinned to a fence without giving up 2% of its ground or more.",
  }
}

test "a wandering, wobbling boundary is taken, and its fence stays inside" (seed: u32) {
  boundary = wandering(seed, 100 + Int(seed % 700), F64(seed % 3) * 0.3)
  _ = surveyed(if seed % 2 == 0 { boundary } else { boundary.reversed() }, spacing: 10.0)
}

test "a tangle's fence stays inside, unless it's refused for the ground that would go" (seed: u32) {
  _ = surveyed(tangle(seed, 60 + Int(seed % 40), 600.0), spacing: 10.0) catch refused {
    expect refused.reason.contains("2%")
    return
  }
}

test "a winding ditch that was driven up and back is kept out of" (seed: u32) {
  var dice = random.new(seed)
  (width, sway) = (0.02 + 2.0 * dice.float(), 10.0 * dice.float())
  bank = List.filled_by(150, i => Point(300.0 + sway * (tau * F64(i) / 90.0).sin(), F64(i)))
  rest: List<Point> = [Point(600, 0), Point(600, 400), Point(0, 400), Point(0, 0)]
  _ = surveyed(bank + bank.reversed().map(it => it + Point(width, 0)) + rest, spacing: 5.0)
}
