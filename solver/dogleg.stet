// Chooses a step by Powell's dogleg method.
//
// The slopes predict that a step s changes the imbalances to `imbalances + slopes * s`. The dogleg
// is a path that runs straight downhill until that prediction stops improving, and then straight to
// the Newton point, which is the nearest where it's least. The step follows the path for as far as
// the radius allows.
import math
import ./qr { Qr }
import ./vector

// Returns a step no longer than the radius, which is all zeros if the slopes suggest nothing.
//
// Near a dead end the Newton point is far off and useless, and steps that go straight downhill only
// zigzag. With more than one downhill leg, the later ones follow conjugate gradients, which settle
// the equations that can be settled before the path turns toward the Newton point. With none,
// the path goes straight to the Newton point, if there is one.
pub fn step(slopes: Qr, imbalances: [F64], radius: F64, downhill_legs: Int = 1) -> List<F64> {
  require imbalances.size == slopes.size()
  claim result.size == imbalances.size

  newton = slopes.solve(vector.times(imbalances, -1.0))
  if newton is some(whole) and vector.length(whole) <= radius { return whole }

  // The prediction is kept as a share of the height and no length is squared, to avoid overflow.
  height = vector.length(imbalances)
  var prediction = vector.over(imbalances, height), last_steepness = F64.infinity()
  var point = List.filled(imbalances.size, 0.0), heading = List.filled(imbalances.size, 0.0)
  legs = if newton is none { max(downhill_legs, 1) } else { downhill_legs }
  for _ in 0..min(legs, imbalances.size) {
    gradient = slopes.transpose_times(prediction)
    steepness = vector.length(gradient)
    if not (0.0 < steepness < F64.infinity()) { break }

    heading = vector.difference(
      vector.times(heading, steepness / last_steepness),
      vector.over(gradient, steepness),
    )

    response = slopes.times(heading)
    stride = steepness / vector.length(response) / vector.length(response)
    if not advance(edit point, heading, height * stride, radius) { return point }
    vector.add_multiple(edit prediction, stride, response)
    last_steepness = steepness
  }

  if newton is some(goal) {
    _ = advance(edit point, vector.difference(goal, point), 1.0, radius)
  }

  point
}

// Adds a multiple of `heading` to the point. If the radius cuts that short, it returns false.
fn advance(edit point: [F64], heading: [F64], multiple: F64, radius: F64) -> Bool {
  require heading.size == point.size

  direction = vector.over(heading, vector.length(heading))
  start = vector.over(point, radius)
  along = math.dot(start, direction)

  // Rounding can put a point that's just inside a hair outside.
  slack = max(1.0 - math.dot(start, start), 0.0)
  room = radius * ((along * along + slack).sqrt() - along)
  distance = multiple * vector.length(heading)
  vector.add_multiple(edit point, min(distance, room), direction)
  distance < room
}
