// Rounds floats to decimal places, going by their exact values.

must not panic

import ./interval { Interval, allow }
import ./vector

pub type Places = Int where 0 <= it <= 15

// 2^53, up to which a float holds every whole number.
const exact_limit = 9007199254740992.0

// Rounds each unknown to its own places, except one that this would take beyond a bound.
pub fn within_bounds(x: [F64], places: [Places], bounds: [Interval]) -> List<F64> {
  require places.size == x.size, bounds.size == x.size
  claim if allow(bounds, x) { allow(bounds, result) }
  claim if vector.is_finite(x) { vector.is_finite(result) }

  List.filled_by(x.size, j => {
    rounded = to_places(x[j], places[j])
    if bounds[j].excludes(rounded) { x[j] } else { rounded }
  })
}

// The float for the nearest decimal with that many places. An exact half goes away from zero, and
// the result is never -0. `F64.round_to` won't do, since it takes 2.675 for an exact half.
pub fn to_places(value: F64, places: Places) -> F64 {
  claim if value.is_finite() { result.is_finite() }

  scale = F64(Int(10).pow(places))
  scaled = value.abs() * scale

  // Floats this large are further apart than the decimals, so each is the float for its nearest.
  if scaled >= exact_limit { return value }

  // The exact product is `scaled + lost`.
  lost = value.abs().mul_add(scale, -scaled)
  whole = scaled.floor()
  digits = if lost >= 0.5 - (scaled - whole) { whole + 1.0 } else { whole }

  // Both sides of the division are exact, so it rounds just as reading the decimal would.
  if digits == 0.0 { 0.0 } else { (digits / scale).copysign(value) }
}
