// Writes quantities for people to read.
import ./planning/advice { square_meters_per_hectare }

// A bend that's wider than this can't be told from a straight line.
pub const widest_bend = 50_000.0

pub fn whole(amount: F64) -> Text { amount.round().to_int_clamped().with_commas() }
pub fn kilometers(meters: F64) -> Text { (meters / 1000.0).to_fixed(1) }

pub fn hectares(square_meters: F64) -> Text {
  (square_meters / square_meters_per_hectare).to_fixed(2)
}

pub fn percent(part: F64, total: F64) -> Text {
  "{(if total > 0.0 { 100.0 * part / total } else { 0.0 }).to_fixed(1)}%"
}

// A radius is rounded down, so a bend that's just too tight never reads as equal to the limit.
pub fn bend(radius: F64) -> Text {
  if radius < 0.1 { return "a corner" }
  if radius > widest_bend { return "straight" }
  if radius >= 100.0 { return "{whole(radius.floor())} m" }
  "{((radius * 10.0).floor() / 10.0).to_fixed(1)} m"
}

// A length that the farmer typed, without a needless ".0".
pub fn entered(meters: F64) -> Text {
  if meters == meters.round() { "{whole(meters)} m" } else { "{meters} m" }
}

expect [0.0, 9.99, 1234.9, 1e9].map(bend) == ["a corner", "9.9 m", "1,234 m", "straight"]
expect entered(12.0) == "12 m" and entered(12.25) == "12.25 m"
expect percent(1.0, 8.0) == "12.5%" and percent(0.0, 0.0) == "0.0%"
