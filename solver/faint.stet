// Tells a faint slope from a repeat.
//
// Equations that share one very steep term, as those of a fast reaction do, have slopes that agree
// to within their blur. So steps treat them as repeats, and ignore the direction in which they
// differ. Unlike repeats, they're then left with a miss, which is the part of their imbalances that
// the slopes can't reach. Unlike that of a plain conflict, it's tiny beside their terms.
//
// Steps and `sizes`, which are the unknowns', are counted in typical sizes.

must not panic

import ./prediction { predicted }
import ./qr { Blur, Qr }
import ./vector

// What a miss comes of, if there is one. The blur may have made it up, or may hide a slope that
// would remove it, or is too small to have done either.
pub type Cause = no_miss | blur | faint_slope(List<F64>) | conflict

// A miss is only rounding unless it's this many times that of its equations.
const least_miss = 100.0

// A faint slope is only of use if it removes the miss within this many of the unknowns' sizes.
const farthest = 100.0

// The blur is an estimate, so a slope is still faint if it's this many times as large.
const blur_margin = 10.0

// `before` and `after` are the imbalances at the two ends of a step.
pub fn likely_cause(slopes: Qr, before: [F64], after: [F64], sizes: [F64]) -> Cause {
  require before.size == slopes.size(), after.size == slopes.size(), sizes.size == slopes.size()
  claim if result is :faint_slope(miss) { miss.size == slopes.size() }

  // Only slopes that were singular when they were measured have a blur for a slope to hide in.
  :singular(blur) = slopes.when_measured else return :no_miss

  // More of the change that the step made is surely within reach, however blurred the slopes are.
  change = vector.difference(after, before)
  var rest = copy after
  vector.remove_along(edit rest, vector.over(change, vector.length(change)))

  newton = slopes.solve(vector.times(rest, -1.0)) else return :blur
  miss = predicted(slopes, rest, newton)
  roundings = in_roundings(miss, blur)
  if not (roundings > least_miss + in_probes(newton, blur)) { return :blur }
  if roundings <= farthest * in_probes(sizes, blur) { :faint_slope(miss) } else { :conflict }
}

// Whether sharper slopes remove the miss nearby, and so gently that the blur could have hidden it.
// Noise would put it further off, and curvature would make it steeper.
pub fn is_confirmed(miss: [F64], blurred: Qr, sharper: Qr, sizes: [F64]) -> Bool {
  require miss.size == blurred.size(), sharper.size() == blurred.size()

  :singular(blur) = blurred.when_measured else return false
  step = sharper.solve(miss) else return false
  vector.length(step) <= farthest * vector.length(sizes)
    and in_roundings(miss, blur) <= blur_margin * in_probes(step, blur)
}

// The length of a miss, counted in the rounding of the equations that have a share in it.
fn in_roundings(miss: [F64], blur: Blur) -> F64 {
  require miss.size == blur.rows.size

  length = vector.length(miss)
  length / vector.gross_dot(vector.over(miss, length), blur.rows)
}

// The length of a step, counted in probes. Over each of those, the slopes may be one rounding off.
fn in_probes(step: [F64], blur: Blur) -> F64 {
  require step.size == blur.columns.size

  vector.gross_dot(step, blur.columns)
}
