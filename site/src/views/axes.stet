const round_rates: List<F64> = [0.005, 0.01, 0.02, 0.03, 0.05, 0.1, 0.15, 0.2, 0.3, 0.5]

// The smallest round rate that an axis can end at and still show all of these.
pub fn axis_end(rates: [F64]) -> F64 {
  round_rates.first_where(end => rates.all(rate => rate.abs() <= end)) else 1.0
}

expect axis_end([0.004, -0.021]) == 0.03 and axis_end([0.51]) == 1.0 and axis_end([]) == 0.005
