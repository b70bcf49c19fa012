// Keeps track of the slip along an alignment, and says how well each next step agrees with it.

// A scale that's been measured over this many steps is as sure as it gets.
const memory = 3

// The newer odometer's metres for each of the older one's. Slip comes and goes, so the ratio that
// was last seen apart from the current one is kept as well. `steps` is how many the current one
// was measured over, up to `memory`.
pub data Scale { current: F64 = 1.0, other: F64 = 1.0, steps: Int = 0 }

pub type Agreement =
  | close        // within the jitter of the current ratio
  | unknown      // not that close, but nothing has been measured yet
  | near_miss    // within twice the jitter
  | other_ratio  // within the jitter of the other ratio
  | sudden_slip  // none of those

// A scale from a step or two has their jitter in it, so this many times as much will fit.
pub fn Scale.doubt(self) -> F64 {
  if 0 < @steps < memory { (1.0 + 2.0 / F64(@steps * @steps)).sqrt() } else { 1.0 }
}

// Compares a step's length in each run with the scale, and returns the scale after it.
pub fn Scale.compare(
  self,
  older: F64,
  newer: F64,
  jitter: F64,
  typical_section: F64,
) -> (Agreement, Scale) {
  error = newer - @current * older
  allowance = jitter * @doubt()
  if @steps == 0 {
    measured = Scale { current: newer / older, other: @current, steps: 1 }
    (if error.abs() <= allowance { :close } else { :unknown }, measured)
  } else if error.abs() <= 2.0 * allowance {
    adjusted = Scale {
      ..self,
      current: @current + error / (older + F64(@steps) * typical_section),
      steps: min(@steps + 1, memory),
    }

    (if error.abs() <= allowance { :close } else { :near_miss }, adjusted)
  } else if (newer - @other * older).abs() <= allowance {
    (:other_ratio, Scale { ..self, current: @other, other: @current })
  } else {
    (:sudden_slip, Scale { ..self, other: newer / older })
  }
}
