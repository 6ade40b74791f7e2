// Tells an equation that a bound holds back from one that's at a dead end of its own.

must not panic

import ./interval { Interval }
import ./square { amounts_of, rows_of, sum_of }
import ./vector

// A pull that's less than this is put down to rounding.
const least_pull = 1e-7

// Whether an equation would change if the unknowns that are on bounds could move, while the others
// made up for that as best they could. So the bounds of unrelated unknowns don't count, and nor do
// those of unknowns that others can stand in for, as in parallel lines.
//
// `columns` are the slopes at x. Only the equations in `rivals` take part.
// allow(slow-guard): it goes through the columns anyway.
pub fn is_held_back(
  equation: Size,
  rivals: [Size],
  x: [F64],
  columns: [List<F64>],
  bounds: [Interval],
) -> Bool {
  require x.size == columns.size, bounds.size == columns.size
  require every column in columns { column.size == columns.size }

  size = columns.size
  is_on_bound = List.filled_by(size, j => bounds[j].has_end(x[j]))
  if not is_on_bound.has(true) { return false }

  var rows = rows_of(columns, List.filled(size, 1.0))
  var free = List.filled(size, List.filled(size, 0.0))
  for i, edit row in rows {
    // No two rows weigh the same, or a bound that pulls them opposite ways would seem not to pull.
    weight = if rivals.has(i) { (F64(i) / F64(size)).exp() } else { 0.0 }
    steepness = max(vector.length(row), F64.smallest_normal())
    for j, edit slope in row {
      slope = slope / steepness * weight
      if not is_on_bound[j] { free[i][j] = slope }
    }
  }

  // The mix of equations around this one that the free unknowns are least able to change.
  change = List.filled_by(size, i => if i == equation { 1.0 } else { 0.0 })
  mix = amounts_of(free, change) else return false
  for j, pull in sum_of(rows, vector.over(mix, vector.length(mix))) {
    if is_on_bound[j] and pull.abs() > least_pull { return true }
  }

  false
}
