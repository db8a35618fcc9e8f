// Returns the log likelihood of two outcomes' counts, under the one chance that suits them best.
pub fn of_counts(one: Int, other: Int) -> F64 {
  n_log_n(one) + n_log_n(other) - n_log_n(one + other)
}

fn n_log_n(n: Int) -> F64 {
  if n == 0 { 0.0 } else { F64(n) * F64(n).ln() }
}
