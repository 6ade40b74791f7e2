// What the slopes say that a step will do, and how much better that leaves the balance.

must not panic

import ./qr { Qr }
import ./vector

// The imbalances that the slopes predict after a step.
pub fn predicted(slopes: Qr, imbalances: [F64], step: [F64]) -> List<F64> {
  require imbalances.size == slopes.size(), step.size == slopes.size()
  claim result.size == step.size

  var prediction = slopes.times(step)
  vector.add_multiple(edit prediction, 1.0, imbalances)
  prediction
}

// The share of the squared height that is lost.
pub fn improvement(before: [F64], after: [F64]) -> F64 {
  1.0 - (vector.length(after) / vector.length(before)).powi(2)
}
