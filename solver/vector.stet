// Arithmetic on lists of floats.
import math

pub fn is_finite(values: [F64]) -> Bool { values.all(value => value.is_finite()) }

// Unlike `==`, this tells -0 from 0, as a user's function can.
pub fn is_same(a: [F64], b: [F64]) -> Bool {
  require a.size == b.size

  for i, value in a {
    if value.bits() != b[i].bits() { return false }
  }

  true
}

// The Euclidean length. It doesn't overflow or underflow unless the answer itself does.
pub fn length(values: [F64]) -> F64 {
  // The prover can't follow `hypot`.
  tested claim if every value in values { not value.is_nan() } { result >= 0.0 }

  squares = math.dot(values, values)
  if 1e-200 < squares < 1e200 { return squares.sqrt() }

  var total = 0.0
  for value in values { total = total.hypot(value) }
  total
}

// A slower length, whose sum is rounded only once, so the longer of two never comes out shorter.
pub fn exact_length(values: [F64]) -> F64 {
  // The prover can't follow `exact_dot`.
  tested claim result >= 0.0

  squares = math.exact_dot(values, values)
  if squares.is_finite() { return squares.sqrt() }
  if not is_finite(values) { return F64.infinity() }

  // Dividing by a power of two adds no rounding.
  unit = F64(2.0).powi(600)
  shrunk = over(values, unit)
  math.exact_dot(shrunk, shrunk).sqrt() * unit
}

// The length of the move between two points, with each part counted in its own unit.
pub fn distance(from: [F64], to: [F64], units: [F64]) -> F64 {
  require from.size == units.size and to.size == units.size
  claim never panics
  claim terminates

  length(List.filled_by(units.size, i => (to[i] - from[i]) / units[i]))
}

pub fn times(values: [F64], factor: F64) -> List<F64> { values.map(value => value * factor) }

pub fn over(values: [F64], divisor: F64) -> List<F64> { values.map(value => value / divisor) }

pub fn difference(a: [F64], b: [F64]) -> List<F64> {
  require a.size == b.size

  List.filled_by(a.size, i => a[i] - b[i])
}

pub simd fn add_multiple(edit total: [F64], factor: F64, values: [F64]) {
  require total.size == values.size

  for i in 0..total.size { total[i] += factor * values[i] }
}

// Takes away the part that lies along a direction, whose length has to be 1.
pub fn remove_along(edit values: [F64], direction: [F64]) {
  require values.size == direction.size

  add_multiple(edit values, -math.dot(values, direction), direction)
}

// The dot product as it would be if none of its terms canceled.
pub fn gross_dot(a: [F64], b: [F64]) -> F64 {
  require a.size == b.size

  var total = 0.0
  for i, value in a { total += (value * b[i]).abs() }
  total
}
