// The user's function can't tell a probe from a step, and doesn't know where either comes from.
// `solve` follows each call after the first with one of these, so that proved.stet can say so.
import ./point { Point }

pub fn probed(_from: Point, _to: [F64]) {}

pub fn stepped(_from: Point, _to: [F64], _length: ProofOnly<F64>, _is_rejected: Bool) {}

// The call that checks a rounded solution isn't a probe or a step, since the search is over by
// then.
pub fn rounded(_from: Point, _to: [F64]) {}

// Each call that doesn't reject its point is followed by this too, even the first.
pub fn accepted(_x: [F64], _imbalances: [F64]) {}

pub spec fn is_marked_accepted(point: Point) -> Bool {
  any accepted(x, imbalances) returned _ {
    identical(x, point.x) and identical(imbalances, point.imbalances)
  }
}
