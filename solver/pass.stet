// A search makes up to three descents, each from the best point so far. A place that stops one of
// them often doesn't stop the next, so only the last one can declare a dead end.
import ./vector

// The square root of a float's precision, which balances rounding against curvature.
pub const fine_nudge = F64.epsilon().sqrt()

pub type Weighing = by_slope | by_tolerance

// - `quick` solves most problems. It weighs each equation by its slopes, since weighing by very
//   different tolerances would turn an easy problem into a narrow valley.
// - `wide` measures slopes over a long way, so that it sees past noise and flat spots.
// - `patient` minimizes the very measure by which the best point is chosen.
//
// A pass has stalled if `patience` rebuilds go by before it loses `drop` of its height.
pub table Pass | weighing: Weighing | nudge: F64 | downhill_legs: Int | drop: F64 | patience: Int {
  quick        | :by_slope          | fine_nudge | 1                  | 0.1       | 5
  wide         | :by_slope          | 0.01       | 1                  | 0.1       | 5
  patient      | :by_tolerance      | fine_nudge | 20                 | 0.01      | 30
}

pub fn Pass.next(self) -> Pass? { Pass.all.get(Int(self) + 1) }

// No weight is above 1, so weighing an imbalance can't overflow. None is 0, which would hide it.
// allow(slow-guard): it runs once for each pass.
pub fn Pass.weights(self, columns: [List<F64>], imbalances: [F64], tolerances: [F64]) -> List<F64> {
  require tolerances.size > 0, imbalances.size == tolerances.size
  require every column in columns { column.size == tolerances.size }
  claim result.size == tolerances.size

  scales = List.filled_by(tolerances.size, i => match @weighing {
    :by_slope => {
      // An equation with no slope yet would outweigh the rest, and hide all their progress.
      steepness = vector.length(columns.map(column => column[i]))
      max(if steepness == 0.0 { imbalances[i].abs() } else { steepness }, tolerances[i])
    }
    :by_tolerance => tolerances[i]
  })

  least = scales.min() else panic("an empty system is already solved")
  scales.map(scale => max(least / scale, F64.smallest_normal()))
}
