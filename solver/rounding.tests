import random

// The slow way, which writes the decimal out and reads it back.
fn as_typed(value: F64, places: Places) -> F64 {
  typed = value.to_fixed(places).to_float() else panic("it isn't a number")
  if typed == 0.0 { 0.0 } else { typed }
}

// Checks a value and the floats on either side of it, with both signs.
fn check_around(value: F64, places: Places) {
  for near in [value.nextafter(0.0), value, value.nextafter(F64.max_value())] {
    expect to_places(near, places).bits() == as_typed(near, places).bits()
    expect to_places(-near, places).bits() == as_typed(-near, places).bits()
  }
}

test "only an exact half goes away from zero" {
  expect to_places(0.125, 2) == 0.13 and to_places(-2.5, 0) == -3.0
  expect to_places(2.675, 2) == 2.67 and to_places(0.49999999999999994, 0) == 0.0
  expect to_places(450359962737049.75, 1) == 450359962737049.8
}

expect to_places(0.30000000000000004, 1) == 0.3

test "what rounds to zero has no minus sign" {
  expect to_places(each(-0.0, -5e-324, -1e-12, -0.0004), 3).bits() == 0
}

test "a number with no digits beyond its places stays as it is" {
  value = each(-7.0, 4503599627370497.0, 1e22, 1e300, F64.max_value())
  expect to_places(value, each(0..=15)) == value
}

test "it's as if typed for any finite float" (value: F64, places: Places) {
  if value.is_finite() { check_around(value, places) }
}

test "it's as if typed beside each power of two" {
  places = each(0..=15)
  for power in -60..60 { check_around(F64(1.0).ldexp(power), places) }
}

test "it's as if typed at and beside halves of every size" (seed: u32, places: Places) {
  var rng = random.new(seed)
  for bits in 0..58 {
    whole = rng.between(0, 1 << bits)
    check_around(F64.from_decimal(10 * whole + 5, -places - 1), places)
    check_around(F64.from_decimal(whole, -places), places)

    // An odd multiple of this power of two is an exact half.
    check_around(F64(2 * whole + 1).ldexp(-places - 1), places)
  }
}
