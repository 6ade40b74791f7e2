// Arithmetic on a square of slopes, with a row for each equation.

must not panic

import math
import ./qr { Qr }
import ./vector

// Keeps singular slopes from giving a step in a direction that they ignore.
const damping = 1e-9

// Turns columns into rows, with each column times its own factor.
pub fn rows_of(columns: [List<F64>], factors: [F64]) -> List<List<F64>> {
  proved require factors.size == columns.size and is_square(columns)
  claim result.size == columns.size and is_square(result)

  var rows = List.filled(columns.size, List.filled(columns.size, 0.0))
  for j, column in columns {
    for i, slope in column { rows[i][j] = slope * factors[j] }
  }

  rows
}

pub spec fn is_square(rows: [List<F64>]) -> Bool {
  every row in rows { row.size == rows.size }
}

// How much of each row goes into the shortest step that comes as near as any to these changes.
pub fn amounts_of(rows: [List<F64>], changes: [F64]) -> List<F64>? {
  proved require changes.size == rows.size and is_square(rows)
  claim if result is some(amounts) { amounts.size == rows.size }

  var overlaps = List.filled(rows.size, List.filled(rows.size, 0.0))
  for i, row in rows {
    for k, other in rows { overlaps[i][k] = math.dot(row, other) }
    overlaps[i][i] += damping
  }

  Qr.from_columns(overlaps).solve(changes)
}

pub fn sum_of(rows: [List<F64>], amounts: [F64]) -> List<F64> {
  proved require amounts.size == rows.size and is_square(rows)
  claim result.size == rows.size

  var total = List.filled(rows.size, 0.0)
  for i, row in rows { vector.add_multiple(edit total, amounts[i], row) }
  total
}
