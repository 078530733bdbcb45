// Puts a price on each layout, and recommends one.
import json { Json }
import ./layout { Layout }

pub const square_meters_per_hectare = 10_000.0

pub type Rate = F64 where 0.0 <= it <= 100_000.0
pub const rate_range = "Enter a number from 0 to 100,000."

// `seed_rate` is in kilograms a hectare, and the rest are in dollars.
pub data Prices {
  seed_rate: Rate = 80.0,
  per_seed_kilogram: Rate = 0.75,
  per_kilometer: Rate = 18.0,
  per_turn: Rate = 1.5,
  per_missed_hectare: Rate = 300.0,
}

pub Prices is Json

// In kilograms.
pub fn wasted_seed(layout: Layout, prices: Prices) -> F64 {
  // Every sowing after the first is wasted, so ground that's sown three times wastes two lots.
  claim identical(result, layout.areas.extra / 10_000.0 * prices.seed_rate)

  // Overlap never seems to save seed.
  claim not (result < 0.0)

  layout.areas.extra / square_meters_per_hectare * prices.seed_rate
}

// In whole dollars. Missed ground has a price, or the cheapest layout would be one that sows least.
pub fn cost(layout: Layout, prices: Prices) -> Int {
  driving = layout.route.length() / 1000.0 * prices.per_kilometer
  turning = F64(layout.route.turn_count()) * prices.per_turn
  seed = wasted_seed(layout, prices) * prices.per_seed_kilogram
  lost_crop = layout.areas.missed / square_meters_per_hectare * prices.per_missed_hectare
  (driving + turning + seed + lost_crop).round().to_int() else panic("every price is bounded")
}

// The position of the cheapest layout that can be driven, or of the first such if they tie.
pub fn recommend(layouts: [Frozen<Layout>], prices: Prices) -> Size? {
  claim (result is none) == every layout in layouts { layout.verdict() != :drivable }
  claim if result is some(best) {
    best < layouts.size and layouts[best].verdict() == :drivable and every other in layouts {
      other.verdict() != :drivable or cost(layouts[best], prices) <= cost(other, prices)
    }
  }

  // A tie goes to the first.
  claim if result is some(best) {
    every earlier in layouts[..best] {
      earlier.verdict() != :drivable or cost(earlier, prices) > cost(layouts[best], prices)
    }
  }

  // Whatever it would save, nobody is sent round a bend that their machine can't steer, or that
  // would drag its inner wing backward.
  claim if result is some(best) {
    every pass in layouts[best].route.passes {
      every waypoint in pass.track.waypoints {
        waypoint.radius >= layouts[best].machine.turning_radius
          and waypoint.radius >= layouts[best].machine.width / 2.0
      }
    }
  }

  // That goes for the passes as they're driven, as well as how they were planned.
  claim if result is some(best) {
    every step in layouts[best].route.steps {
      every waypoint in step.track.waypoints {
        waypoint.radius >= layouts[best].machine.turning_radius
          and waypoint.radius >= layouts[best].machine.width / 2.0
      }
    }
  }

  // Nor into a turn that's known to hit something, or is over 0.1% too tight.
  claim if result is some(best) {
    every step in layouts[best].route.steps {
      if step.turn is some(turn) {
        not turn.is_blocked and every waypoint in turn.track.waypoints {
          waypoint.radius >= 0.999 * layouts[best].machine.turning_radius
        }
      }
    }
  }

  // Nor to a start that they'd have to back into.
  claim if result is some(best) {
    layouts[best].route.way_in is some(way)
      and not way.is_blocked
      and every waypoint in way.track.waypoints {
        waypoint.radius >= 0.999 * layouts[best].machine.turning_radius
      }
  }

  cheapest(layouts.map(it => if it.verdict() == :drivable { cost(it, prices) } else { none }))
}

fn cheapest(costs: [Int?]) -> Size? {
  claim (result is none) == every cost in costs { cost is none }
  claim if result is some(best) {
    best < costs.size
      and costs[best] is some(least)
      and every cost in costs { least <= (cost else least) }
      and every cost in costs[..best] { cost != least }
  }

  least = try costs.filter_map(it => it).min()
  costs.find(least)
}
