// Chooses a step by Powell's dogleg method.
//
// The slopes predict that a step s changes the imbalances to `imbalances + slopes * s`. The dogleg
// is a path that runs straight downhill until that prediction stops improving, and then straight to
// the Newton point, where it's zero. The step follows the path for as far as the radius allows.
import math
import ./qr { Qr }
import ./vector

// Returns a step no longer than the radius, which is all zeros if the slopes suggest nothing.
pub fn step(slopes: Qr, imbalances: [F64], radius: F64) -> List<F64> {
  newton = slopes.solve(vector.times(imbalances, -1.0))
  if newton is some(whole) and vector.length(whole) <= radius { return whole }

  (direction, distance) = downhill(slopes, imbalances)
  if distance >= radius { return vector.times(direction, radius) }

  corner = vector.times(direction, distance)
  if newton is some(goal) { crossing(corner, goal, radius) } else { corner }
}

// Returns the steepest way down as a unit vector, and the distance to the lowest point along it.
// On level ground, both are zero. No length is squared, since that could overflow.
fn downhill(slopes: Qr, imbalances: [F64]) -> (List<F64>, F64) {
  height = vector.length(imbalances)
  gradient = slopes.transpose_times(vector.over(imbalances, height))
  steepness = vector.length(gradient)
  if not (0.0 < steepness < F64.infinity()) { return (List.filled(imbalances.size, 0.0), 0.0) }

  direction = vector.over(gradient, -steepness)
  response = vector.length(slopes.times(direction))
  (direction, height / response * (steepness / response))
}

// Returns the point at which the line from `inside` to `outside` is `radius` from the origin.
fn crossing(inside: [F64], outside: [F64], radius: F64) -> List<F64> {
  leg = vector.difference(outside, inside)
  direction = vector.over(leg, vector.length(leg))
  start = vector.over(inside, radius)
  along = math.dot(start, direction)

  // Rounding can put a point that's just inside a hair outside.
  room = max(1.0 - math.dot(start, start), 0.0)
  var point = copy inside
  vector.add_multiple(edit point, radius * ((along * along + room).sqrt() - along), direction)
  point
}
