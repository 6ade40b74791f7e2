// The trust region, which limits how long a step may be. Lengths are counted in typical sizes.

pub type Region { pub readonly radius: F64 }

// A step is poor if it gains less than this share of what the slopes predicted.
pub const poor_gain = 0.1
const good_gain = 0.5

pub fn Region.new(radius: F64) -> Region { Region { radius: min(radius, F64.max_value()) } }

// Halving the radius alone wouldn't do, since a short Newton step would just be tried again.
pub fn Region.shrink_below(edit self, step_length: F64) { @radius = step_length / 2.0 }

// `gain` is the share of the predicted improvement that the step delivered.
pub fn Region.adapt(edit self, step_length: F64, gain: F64) {
  if gain >= good_gain {
    self = Region.new(max(@radius, 2.0 * step_length))
  } else if not (gain >= poor_gain) {
    @shrink_below(step_length)
  }
}
