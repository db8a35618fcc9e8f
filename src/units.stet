// The fit counts time in microseconds, with fractions.
import ./link { microbits_per_byte }
import ./profile { Rate }

// With no rate, sending takes no time.
pub fn micros_per_byte(rate: Rate?) -> F64 { F64(microbits_per_byte) / F64(rate else return 0.0) }

pub fn rounded(micros: F64) -> Int {
  micros.round().to_int() else panic("a fitted delay is on the scale of the trace's own times")
}
