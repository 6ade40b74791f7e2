// After the user's function rejects a step, the next one has to be shorter. Whatever takes steps
// keeps a `rejected_distance` for that, which is none unless the latest step was rejected.

must not panic

import ./vector

// Whether a step between these points heeds the latest rejection. A point that overflows is never
// tried, and only shrinks the next step further.
pub fn is_short_enough(
  from: [F64],
  to: [F64],
  typical_sizes: [F64],
  rejected_distance: F64?,
) -> Bool {
  require from.size == typical_sizes.size, to.size == typical_sizes.size

  limit = rejected_distance else return true
  vector.distance(from, to, typical_sizes) < limit or not vector.is_finite(to)
}

// The limit once a step of this distance is rejected too. One that overflowed can't lift it.
pub fn tightened(rejected_distance: F64?, distance: F64) -> F64 {
  min(distance, rejected_distance else F64.infinity())
}

// Whether the next step has to be shorter than this. No step is shorter than a NaN.
pub spec fn must_stay_within(rejected_distance: F64?, distance: F64) -> Bool {
  rejected_distance is some(limit) and (limit <= distance or limit.is_nan())
}
