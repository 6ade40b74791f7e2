// Chooses a step that slides along the bounds.
//
// It's a chain of doglegs. Each goes until bounds stop some unknowns, and the next moves only the
// rest. Every link improves what the slopes predict.

must not panic

import ./dogleg
import ./interval { Interval }
import ./prediction { predicted }
import ./qr { Qr }
import ./vector

// How often a dogleg is halved in the hope of stopping many unknowns at once.
const max_halvings = 10

// `rooms` has the moves that each unknown may make. The step keeps to those and to the radius.
pub fn step(
  slopes: Qr,
  imbalances: [F64],
  rooms: [Interval],
  radius: F64,
  downhill_legs: Int = 1,
) -> List<F64> {
  require imbalances.size == slopes.size(), rooms.size == slopes.size()
  claim result.size == imbalances.size

  gradient = slopes.transpose_times(vector.over(imbalances, vector.length(imbalances)))
  var is_stopped = List.filled_by(rooms.size, j => rooms[j].room(0.0, -gradient[j]) == 0.0)
  var free = copy slopes, point = List.filled(rooms.size, 0.0)
  for _ in 0..rooms.size {
    left = radius - vector.length(point)
    if not (left > 0.0) { break }

    free.drop_columns(is_stopped)
    leg = dogleg.step(free, predicted(slopes, imbalances, point), left, downhill_legs)
    if not vector.is_finite(leg) { break }

    point = follow(leg, point, rooms, end => vector.length(predicted(slopes, imbalances, end)))
    var has_met_bound = false
    for j, move in leg {
      if move != 0.0 and rooms[j].room(point[j], move) == 0.0 {
        (is_stopped[j], has_met_bound) = (true, true)
      }
    }

    if not has_met_bound { break }
  }

  point
}

// Follows a leg to the first bound that it meets. It goes further, with each unknown stopping at
// its own bound, if that leads lower.
fn follow(leg: [F64], from: [F64], rooms: [Interval], height: fn([F64]) -> F64) -> List<F64> {
  require leg.size == rooms.size, from.size == rooms.size
  claim result.size == rooms.size

  var clear = 1.0
  for j, move in leg {
    if move != 0.0 { clear = min(clear, rooms[j].room(from[j], move) / move) }
  }

  first = moved(from, leg, clear, rooms)
  first_height = height(first)
  var share = 1.0
  for _ in 0..max_halvings {
    if share <= clear { break }
    further = moved(from, leg, share, rooms)
    if height(further) < first_height { return further }
    share /= 2.0
  }

  first
}

// An unknown that reaches its bound is put exactly on it.
fn moved(from: [F64], leg: [F64], share: F64, rooms: [Interval]) -> List<F64> {
  require leg.size == rooms.size, from.size == rooms.size

  List.filled_by(rooms.size, j => {
    has_arrived = leg[j] != 0.0 and share >= rooms[j].room(from[j], leg[j]) / leg[j]
    if has_arrived { rooms[j].end(leg[j]) } else { rooms[j].nearest(from[j] + share * leg[j]) }
  })
}
