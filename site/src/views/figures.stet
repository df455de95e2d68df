// How rates are written.

pub fn percent(rate: F64, places: Int = 2) -> Text { "{(rate * 100.0).to_fixed(places)}%" }

pub fn percent_or_dash(rate: F64?) -> Text { rate.map(known => percent(known)) else "–" }

pub fn plus_or_minus(margin: F64) -> Text { "± {(margin * 100.0).to_fixed(2)}" }

// A gap between two rates, in percentage points.
pub fn points(gap: F64) -> Text {
  digits = (gap.abs() * 100.0).to_fixed(2)
  if digits == "0.00" { digits } else if gap > 0.0 { "+{digits}" } else { "−{digits}" }
}

expect percent(0.0234) == "2.34%" and percent(0.3, places: 0) == "30%"
expect [0.0125, -0.003, -0.00001].map(points) == ["+1.25", "−0.30", "0.00"]
