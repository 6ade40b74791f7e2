// The values that an unknown may take.

must not panic

import ./pass { fine_nudge }
import ./sizing { size_of }

// Both ends are allowed, and an infinite one is no bound.
pub data Interval { lower: F64 = -F64.infinity(), upper: F64 = F64.infinity() } where lower <= upper

pub type Side = lower | upper | fixed

// An unknown that equals one of its bounds, or both if it's fixed.
pub data OnBound {
  // Its position among the unknowns, from 0.
  unknown: Size,
  side: Side,
}

// The moves from `down` to `up`, which always include staying still.
pub fn Interval.around_zero(down: F64, up: F64) -> Interval {
  Interval { lower: if down < 0.0 { down } else { 0.0 }, upper: if up > 0.0 { up } else { 0.0 } }
}

pub fn Interval.excludes(self, value: F64) -> Bool { value < @lower or value > @upper }

pub fn Interval.is_fixed(self) -> Bool { @lower == @upper }

// The value itself, or the bound that it's beyond.
pub fn Interval.nearest(self, value: F64) -> F64 {
  if value < @lower { @lower } else if value > @upper { @upper } else { value }
}

// The bound that lies in this direction.
pub fn Interval.end(self, direction: F64) -> F64 {
  if direction < 0.0 { @lower } else { @upper }
}

// The move from a value to that bound.
pub fn Interval.room(self, value: F64, direction: F64) -> F64 { @end(direction) - value }

// The move from a value to its farther bound.
pub fn Interval.most_room(self, value: F64) -> F64 {
  if value - @lower > @upper - value { @lower - value } else { @upper - value }
}

pub fn Interval.has_end(self, value: F64) -> Bool { value == @lower or value == @upper }

// None unless the value is on a bound.
pub fn Interval.side(self, value: F64) -> Side? {
  match (value == @lower, value == @upper) {
    (true, true) => :fixed
    (true, false) => :lower
    (false, true) => :upper
    (false, false) => none
  }
}

// Whether no value is beyond its bounds. That's true of a NaN, which no call is ever given.
pub spec fn allow(bounds: [Interval], x: [F64]) -> Bool {
  opaque

  x.size == bounds.size and every j in 0..x.size { not bounds[j].excludes(x[j]) }
}

pub fn list_on_bounds(x: [F64], bounds: [Interval]) -> List<OnBound> {
  require x.size == bounds.size
  claim every item in result {
    item.unknown < x.size and bounds[item.unknown].side(x[item.unknown]) == item.side
  }

  claim every at in 1..result.size { result[at - 1].unknown < result[at].unknown }
  claim every j in 0..x.size {
    if bounds[j].has_end(x[j]) {
      any item in result { item.unknown == j }
    }
  }

  var found = List<OnBound>()
  for unknown, value in x {
    if bounds[unknown].side(value) is some(side) { found.push(OnBound { unknown, side }) }
  }

  found
}

// Whether two points are within a fine nudge of each other, and the second is on more bounds.
pub fn lands_on_bound(from: [F64], to: [F64], typical_sizes: [F64], bounds: [Interval]) -> Bool {
  require from.size == bounds.size, to.size == bounds.size, typical_sizes.size == bounds.size
  claim never panics
  claim terminates

  var gained = 0
  for j, ends in bounds {
    if not to[j].is_near(from[j], fine_nudge * size_of(from[j], typical_sizes[j])) { return false }

    if ends.has_end(to[j]) { gained += 1 }
    if ends.has_end(from[j]) { gained -= 1 }
  }

  gained > 0
}
