// A square matrix that is kept as the product of an orthogonal Q and an upper triangular R.
//
// Factoring takes time in proportion to the size cubed, and everything else to the size squared,
// or that much for each redundant column. It's all done by Givens rotations, which stay accurate
// when rows differ greatly in scale, and which skip the zeros of a banded matrix.

must not panic

import math
import ./lists { positions }
import ./vector

// Each row holds a row of R and then a row of Q's transpose, so that one rotation turns both.
pub type Qr { rows: List<List<F64>>, pub readonly when_measured: Measured }
  claim every row in @rows { row.size == 2 * @rows.size }
  claim if @when_measured is :singular(blur) { blur.has_size(@rows.size) }

// What the matrix was found to be when it was factored. Updates don't change this.
pub type Measured =
  // Its entries are taken to be exact, since it came with no blur, or wasn't singular even with it.
  | exact
  // Some column was redundant, as far as this blur lets anyone tell.
  | singular(Blur)

// How far off the entries may be. For each, that's its row's number times its column's.
pub data Blur { rows: List<F64>, columns: List<F64> }

pub fn Blur.has_size(self, size: Int) -> Bool { @rows.size == size and @columns.size == size }

type Rotation { cosine: F64, sine: F64 }

// How many rows are eliminated together, so that each pivot row is fetched once for all of them.
const rows_per_block = 16

// A column is only redundant if the earlier ones leave less than this share of it. One that's
// merely faint is still the best sign of which way to go.
const most_left_over = 1e-3

// Without `blur`, the entries are taken to be exact.
// allow(slow-guard): it goes through the columns anyway.
pub fn Qr.from_columns(columns: [List<F64>], take blur: Blur? = none) -> Qr {
  require every column in columns { column.size == columns.size }
  require if blur is some(given) { given.has_size(columns.size) }
  claim result.size() == columns.size

  size = columns.size
  var qr = Qr { rows: List.filled(size, List.filled(2 * size, 0.0)), when_measured: :exact }
  for i in 0..size {
    for j, column in columns { qr.rows[i][j] = column[i] }
    qr.rows[i][size + i] = 1.0
  }

  for first in 0..size by rows_per_block {
    end = min(first + rows_per_block, size)
    for pivot in 0..end {
      // So far, neither row has anything in Q's transpose beyond column `row`.
      for row in max(first, pivot + 1)..end { qr.eliminate(pivot, row, end: size + row + 1) }
    }
  }

  // The blur is only kept if the matrix is singular with it, since updates can shrink the entries
  // far below their first blur, as they near a repeated root.
  if take blur is some(given) { qr.when_measured = :singular(given) }
  if not qr.is_singular() { qr.when_measured = :exact }
  qr
}

pub fn Qr.size(self) -> Size { @rows.size }

pub simd fn Qr.times(self, values: [F64]) -> List<F64> {
  require values.size == @size()
  claim result.size == @size()

  size = @size()
  var product = List.filled(size, 0.0)
  for i, row in @rows {
    vector.add_multiple(edit product, math.dot(row[i..size], values[i..]), row[size..])
  }

  product
}

pub simd fn Qr.transpose_times(self, values: [F64]) -> List<F64> {
  require values.size == @size()
  claim result.size == @size()

  size = @size()
  var product = List.filled(size, 0.0)
  for i, row in @rows {
    vector.add_multiple(edit product[i..], math.dot(row[size..], values), row[i..size])
  }

  product
}

// Whether some column is redundant, so that the matrix ignores a direction.
pub fn Qr.is_singular(self) -> Bool { positions(@size()).any(j => @is_redundant(j)) }

// Returns the shortest vector that the matrix takes as near to `target` as it can, or none if that
// overflows. So no part of it is in a direction that the matrix ignores.
pub fn Qr.solve(self, target: [F64]) -> List<F64>? {
  require target.size == @size()
  claim if result is some(answer) { answer.size == @size() }

  if positions(@size()).all(j => not @is_redundant(j) or @is_cleared(j)) {
    return @solve_cleared(target)
  }

  var cleared = copy self
  cleared.clear_redundant()
  cleared.solve_cleared(target)
}

// Each redundant column's row of R has to be all zeros.
fn Qr.solve_cleared(self, target: [F64]) -> List<F64>? {
  require target.size == @size()
  claim if result is some(answer) { answer.size == @size() }

  ignored = @ignored_directions()
  var answer = @solve_across(ignored, target)

  // Taking those directions away can cancel most of the digits, so what's missed is solved for too.
  if not ignored.is_empty() {
    missed = vector.difference(target, @times(answer))
    vector.add_multiple(edit answer, 1.0, @solve_across(ignored, missed))
  }

  if vector.length(answer).is_finite() { answer } else { none }
}

// An answer with no part along these directions.
fn Qr.solve_across(self, ignored: [List<F64>], target: [F64]) -> List<F64> {
  require target.size == @size()
  proved require every direction in ignored { direction.size == @size() }
  claim result.size == @size()

  var answer = @substitute(@rows.map(row => math.dot(row[@size()..], target)))
  for direction in ignored { vector.remove_along(edit answer, direction) }
  answer
}

// They have length 1, and are at right angles. A column of zeros needs none, since `substitute`
// leaves it alone.
fn Qr.ignored_directions(self) -> List<List<F64>> {
  claim every direction in result { direction.size == @size() }

  var found = List<List<F64>>()
  for j in 0..@size() {
    if @rows[j][j] != 0.0 or @rows[..j].all(row => row[j] == 0.0) { continue }

    var direction = @offset_move(j)
    direction.grow_to(@size(), 0.0)
    for earlier in found { vector.remove_along(edit direction, earlier) }
    found.push(vector.over(direction, vector.length(direction)))
  }

  found
}

// Solves as many of R's first rows as there are values, with 0 wherever there's no pivot.
simd fn Qr.substitute(self, values: [F64]) -> List<F64> {
  require values.size <= @size()
  claim result.size == values.size

  size = values.size
  var answer = List.filled(size, 0.0)
  for i in reverse 0..size {
    row = @rows[i]
    if row[i] == 0.0 { continue }
    answer[i] = (values[i] - math.dot(row[i + 1..size], answer[i + 1..])) / row[i]
  }

  answer
}

// A move by 1 in column j, after the moves in the earlier columns that best make up for it.
fn Qr.offset_move(self, j: Int) -> List<F64> {
  require 0 <= j < @size()
  claim result.size == j + 1

  var move = @substitute(@rows[..j].map(row => -row[j]))
  move.push(1.0)
  move
}

// Whether the earlier columns can do all that this one does, as far as the blur lets anyone tell.
fn Qr.is_redundant(self, j: Int) -> Bool {
  require 0 <= j < @size()

  pivot = @rows[j][j].abs()
  if pivot == 0.0 { return true }
  :singular(blur) = @when_measured else return false
  if pivot > most_left_over * vector.length(@rows[..=j].map(row => row[j])) { return false }

  // The pivot is what the offset move does to this row's mix of the matrix's rows.
  mix = @rows[j][@size()..]
  pivot <= vector.gross_dot(mix, blur.rows) * vector.gross_dot(@offset_move(j), blur.columns[..=j])
}

fn Qr.is_cleared(self, row: Int) -> Bool {
  require 0 <= row < @size()

  @rows[row][row..@size()].all(value => value == 0.0)
}

// A redundant column's row has no pivot, so what's left of it goes into the later rows.
fn Qr.clear_redundant(edit self) {
  claim @size() == (old self).size()

  var is_spare = List.filled(@size(), false)
  for pivot in 0..@size() {
    for row in 0..pivot {
      if not is_spare[row] or @rows[row][pivot] == 0.0 { continue }
      rotation = Rotation.clearing(@rows[pivot][pivot], @rows[row][pivot])
      @rows.edit_two(pivot, row, (a, b) => rotation.apply(edit a[pivot..], edit b[pivot..]))
      @rows[row][pivot] = 0.0
    }

    if @is_redundant(pivot) { (@rows[pivot][pivot], is_spare[pivot]) = (0.0, true) }
  }
}

// Adds `left[i] * right[j]` to the entry in each row i and column j.
pub fn Qr.add_outer_product(edit self, left: [F64], right: [F64]) {
  require @size() > 0, left.size == @size(), right.size == @size()
  claim @size() == (old self).size()

  size = @size()

  // Turn `left` until only its first item remains, which leaves one diagonal below R's.
  var turned = @rows.map(row => math.dot(row[size..], left))
  for row in reverse 1..size {
    if turned[row] == 0.0 { continue }
    @rotate(row - 1, row, Rotation.clearing(turned[row - 1], turned[row]), end: 2 * size)
    turned[row - 1] = turned[row - 1].hypot(turned[row])
  }

  vector.add_multiple(edit @rows[0][..size], turned[0], right)
  for row in 1..size { @eliminate(row - 1, row, end: 2 * size) }
}

// Makes these columns zero, so that `solve` comes as near to its target as the others can.
pub fn Qr.drop_columns(edit self, is_dropped: [Bool]) {
  require is_dropped.size == @size()
  claim @size() == (old self).size()

  size = @size()
  for i in 0..size {
    for j in i..size {
      if is_dropped[j] { @rows[i][j] = 0.0 }
    }
  }

  @clear_redundant()
}

// Makes `row` zero in the pivot's column.
fn Qr.eliminate(edit self, pivot: Int, row: Int, end: Int) {
  require 0 <= pivot < row < @size() <= end <= 2 * @size()
  claim @size() == (old self).size()

  if @rows[row][pivot] == 0.0 { return }
  @rotate(pivot, row, Rotation.clearing(@rows[pivot][pivot], @rows[row][pivot]), end)
  @rows[row][pivot] = 0.0
}

// Both rows have to be zero before column `upper`, and from column `end` on.
fn Qr.rotate(edit self, upper: Int, lower: Int, rotation: Rotation, end: Int) {
  require 0 <= upper < lower < @size() <= end <= 2 * @size()
  claim @size() == (old self).size()

  @rows.edit_two(upper, lower, (a, b) => rotation.apply(edit a[upper..end], edit b[upper..end]))
}

// The rotation that moves all of `cleared` into `kept`.
fn Rotation.clearing(kept: F64, cleared: F64) -> Rotation {
  length = kept.hypot(cleared)
  Rotation { cosine: kept / length, sine: cleared / length }
}

simd fn Rotation.apply(self, edit upper: [F64], edit lower: [F64]) {
  require upper.size == lower.size

  for i in 0..upper.size {
    (a, b) = (upper[i], lower[i])
    upper[i] = @cosine * a + @sine * b
    lower[i] = @cosine * b - @sine * a
  }
}
