// A square matrix that is kept as the product of an orthogonal Q and an upper triangular R.
//
// Factoring takes time in proportion to the size cubed, and everything else to the size squared.
// It's all done by Givens rotations, which stay accurate when rows differ greatly in scale, and
// which skip the zeros of a banded matrix.
import math
import ./vector

// Each row holds a row of R and then a row of Q's transpose, so that one rotation turns both.
pub type Qr { rows: List<List<F64>> }
  claim every row in @rows { row.size == 2 * @rows.size }

type Rotation { cosine: F64, sine: F64 }

// How many rows are eliminated together, so that each pivot row is fetched once for all of them.
const rows_per_block = 16

// allow(slow-guard): it goes through the columns anyway.
pub fn Qr.from_columns(columns: [List<F64>]) -> Qr {
  require every column in columns { column.size == columns.size }
  claim result.size() == columns.size

  size = columns.size
  var qr = Qr { rows: List.filled(size, List.filled(2 * size, 0.0)) }
  for i in 0..size {
    for j, column in columns { qr.rows[i][j] = column[i] }
    qr.rows[i][size + i] = 1.0
  }

  for first in 0..size by rows_per_block {
    end = min(first + rows_per_block, size)
    for pivot in 0..end {
      // So far, neither row has anything in Q's transpose beyond column `row`.
      for row in max(first, pivot + 1)..end { qr.eliminate(pivot, row, end: size + row + 1) }
    }
  }

  qr
}

pub fn Qr.size(self) -> Size { @rows.size }

pub simd fn Qr.times(self, values: [F64]) -> List<F64> {
  require values.size == @size()
  claim result.size == @size()

  size = @size()
  var product = List.filled(size, 0.0)
  for i, row in @rows {
    vector.add_multiple(edit product, math.dot(row[i..size], values[i..]), row[size..])
  }

  product
}

pub simd fn Qr.transpose_times(self, values: [F64]) -> List<F64> {
  require values.size == @size()
  claim result.size == @size()

  size = @size()
  var product = List.filled(size, 0.0)
  for i, row in @rows {
    vector.add_multiple(edit product[i..], math.dot(row[size..], values), row[i..size])
  }

  product
}

// Returns the vector that the matrix takes to `target`, or none if that overflows.
//
// A zero pivot is treated as a very small one. So where a singular matrix can't reach the target,
// the answer is a very long vector in a direction that the matrix ignores.
pub simd fn Qr.solve(self, target: [F64]) -> List<F64>? {
  require target.size == @size()
  claim if result is some(answer) { answer.size == @size() }

  size = @size()
  var largest = 0.0
  for i, row in @rows { largest = max(largest, row[i].abs()) }

  var answer = List.filled(size, 0.0)
  for i, row in reverse @rows {
    rest = math.dot(row[size..], target) - math.dot(row[i + 1..size], answer[i + 1..])
    answer[i] = rest / if row[i] == 0.0 { largest * F64.epsilon() } else { row[i] }
  }

  if vector.length(answer).is_finite() { answer } else { none }
}

// Adds `left[i] * right[j]` to the entry in each row i and column j.
pub fn Qr.add_outer_product(edit self, left: [F64], right: [F64]) {
  require @size() > 0, left.size == @size(), right.size == @size()
  claim @size() == (old self).size()

  size = @size()

  // Turn `left` until only its first item remains, which leaves one diagonal below R's.
  var turned = @rows.map(row => math.dot(row[size..], left))
  for row in reverse 1..size {
    if turned[row] == 0.0 { continue }
    @rotate(row - 1, row, Rotation.clearing(turned[row - 1], turned[row]), end: 2 * size)
    turned[row - 1] = turned[row - 1].hypot(turned[row])
  }

  vector.add_multiple(edit @rows[0][..size], turned[0], right)
  for row in 1..size { @eliminate(row - 1, row, end: 2 * size) }
}

// Makes these columns zero, so that `solve` comes as near to its target as the others can. Q loses
// the directions that are then out of reach, so nothing can be added to the matrix afterward.
pub fn Qr.drop_columns(edit self, is_dropped: [Bool]) {
  require is_dropped.size == @size()
  claim @size() == (old self).size()

  size = @size()
  for i in 0..size {
    for j in i..size {
      if is_dropped[j] { @rows[i][j] = 0.0 }
    }
  }

  // A dropped column's row has lost its pivot, so what's left of it goes into the later rows.
  for pivot in 0..size {
    if is_dropped[pivot] { continue }
    for row in 0..pivot {
      if not is_dropped[row] or @rows[row][pivot] == 0.0 { continue }
      rotation = Rotation.clearing(@rows[pivot][pivot], @rows[row][pivot])
      @rows.edit_two(pivot, row, (a, b) => rotation.apply(edit a[pivot..], edit b[pivot..]))
    }
  }

  for row in 0..size {
    if is_dropped[row] { @rows[row] = List.filled(2 * size, 0.0) }
  }
}

// Makes `row` zero in the pivot's column.
fn Qr.eliminate(edit self, pivot: Int, row: Int, end: Int) {
  require 0 <= pivot < row < @size() <= end <= 2 * @size()
  claim @size() == (old self).size()

  if @rows[row][pivot] == 0.0 { return }
  @rotate(pivot, row, Rotation.clearing(@rows[pivot][pivot], @rows[row][pivot]), end)
  @rows[row][pivot] = 0.0
}

// Both rows have to be zero before column `upper`, and from column `end` on.
fn Qr.rotate(edit self, upper: Int, lower: Int, rotation: Rotation, end: Int) {
  require 0 <= upper < lower < @size() <= end <= 2 * @size()
  claim @size() == (old self).size()

  @rows.edit_two(upper, lower, (a, b) => rotation.apply(edit a[upper..end], edit b[upper..end]))
}

// The rotation that moves all of `cleared` into `kept`.
fn Rotation.clearing(kept: F64, cleared: F64) -> Rotation {
  length = kept.hypot(cleared)
  Rotation { cosine: kept / length, sine: cleared / length }
}

simd fn Rotation.apply(self, edit upper: [F64], edit lower: [F64]) {
  require upper.size == lower.size

  for i in 0..upper.size {
    (a, b) = (upper[i], lower[i])
    upper[i] = @cosine * a + @sine * b
    lower[i] = @cosine * b - @sine * a
  }
}
