// The seeder, and the way that it's worked.
import json { Json }

// Each `_range` is what the page says when it refuses an entry. It can't be the `where`'s own
// message, which the page's fields don't show.
pub type Width = F64 where 3.0 <= it <= 40.0
pub const width_range = "Enter a width from 3 to 40 m."

pub type TurningRadius = F64 where 2.0 <= it <= 60.0
pub const turning_radius_range = "Enter a radius from 2 to 60 m."

pub type Laps = Int where 1 <= it <= 6
pub const laps_range = "Enter a whole number from 1 to 6."

// A pass that meets the turning strip at a slant can't end neatly. The seeder is lifted when its
// first tip, its middle or its last tip gets there.
pub type Lift = early | halfway | late
pub Lift is Json

pub data Machine {
  width: Width = 15.0,
  turning_radius: TurningRadius = 10.0,
  laps: Laps = 2,
  lift: Lift = :halfway,
}

pub Machine is Json

pub fn Machine.half_width(self) -> F64 { @width / 2.0 }
pub fn Machine.strip_width(self) -> F64 { F64(@laps) * @width }

// The radius of the tightest bend that it can sow. On one of under half its width, the inner wing
// would be dragged backward through the soil.
pub fn Machine.bend_limit(self) -> F64 {
  claim result >= @turning_radius and result >= @width / 2.0
  claim result == @turning_radius or result == @width / 2.0

  max(@turning_radius, @half_width())
}
