// Measures the slopes at a point, by nudging one unknown at a time.
import ./balance
import ./interval { Interval }
import ./point { Point }
import ./qr { Blur }
import ./sizing { away_from_zero, relative_size }
import ./vector

pub type Survey {
  pub readonly origin: Point,
  typical_sizes: List<F64>,
  pub readonly bounds: List<Interval>,
  // A first nudge, as a fraction of its unknown's size.
  width: F64,
  // The next nudge, in the same terms. It differs from the width after a rejected or level probe.
  nudge: F64,
  // For each unknown that's done, how much the imbalances change over its typical size.
  pub readonly columns: List<List<F64>> = [],
  // Whether every nudge of some unknown was rejected, so that its slopes were left at zero.
  pub readonly has_gap: Bool = false,
}
  claim @origin.has_size(@typical_sizes.size) and @columns.size <= @typical_sizes.size
  claim every column in @columns { column.size == @typical_sizes.size }
  claim @bounds.size == @typical_sizes.size

// A move by less than this share of a value is too near its rounding to show a slope.
const least_move = 1e-12

// At the very bottom of a hollow, a slope shrinks exactly in step with its probe, so rounding or a
// slight offset could tip that comparison. This much more still counts as curvature. With probes of
// 0.1% and 1%, it covers a bottom that's up to about 1e-5 of the unknown's size away.
const curvature_margin = 1.02

// If every unknown is fixed, the survey is done at once.
pub fn Survey.new(origin: Point, typical_sizes: [F64], bounds: [Interval], width: F64) -> Survey {
  require origin.has_size(typical_sizes.size), bounds.size == typical_sizes.size

  var survey = Survey { origin, typical_sizes, bounds, width, nudge: width }
  survey.skip_fixed()
  survey
}

pub fn Survey.size(self) -> Size { @typical_sizes.size }

pub fn Survey.is_done(self) -> Bool { @columns.size == @size() }

// The point whose imbalances the survey needs next.
pub fn Survey.probe(self) -> List<F64> {
  require not @is_done()
  claim moves_only(@columns.size, @origin.x, result)
  claim not @bounds[@columns.size].excludes(result[@columns.size])

  var x = copy @origin.x
  x[@columns.size] = @nudged()
  x
}

pub spec fn moves_only(unknown: Int, from: [F64], to: [F64]) -> Bool {
  from.size == to.size and every j in 0..to.size { j == unknown or identical(from[j], to[j]) }
}

// Takes the imbalances at the probe, or none if it was rejected.
pub fn Survey.learn(edit self, answer: List<F64>?) {
  require not @is_done(), if answer is some(imbalances) { imbalances.size == @size() }

  if answer is some(imbalances) and @slopes(imbalances) is some(column) {
    // The origin may be at a cap, where the function is level on one side only.
    is_level = column.all(slope => slope == 0.0)
    has_other_side = @nudge == @width and @has_room(-@width * @unit(@columns.size))
    if is_level and has_other_side { @nudge = -@width } else { @finish_column(column) }
    return
  }

  // One side was level and the other is rejected, so the slopes really are zero.
  if @nudge == -@width {
    @finish_column(List.filled(@origin.x.size, 0.0))
    return
  }

  // The origin may be at the edge of what's allowed, so try the other side, and closer in.
  @nudge /= -4.0
  if @nudge.abs() < F64.epsilon() {
    @has_gap = true
    @finish_column(List.filled(@origin.x.size, 0.0))
  }
}

fn Survey.nudged(self) -> F64 {
  require not @is_done()

  unit = @unit(@columns.size)
  nudge = if @has_room(@nudge * unit) { @nudge } else { @nudge.abs() }
  @bounds[@columns.size].nearest(@origin.x[@columns.size] + nudge * unit)
}

fn Survey.has_room(self, move: F64) -> Bool {
  require not @is_done()

  not @bounds[@columns.size].excludes(@origin.x[@columns.size] + move)
}

// The move that an unknown's nudges are fractions of. There's room for the first of them.
fn Survey.unit(self, unknown: Size) -> F64 {
  require unknown < @size()

  (value, bounds) = (@origin.x[unknown], @bounds[unknown])
  size = away_from_zero(value, @typical_sizes[unknown])
  if not bounds.excludes(value + @width * size) { return size }
  if not bounds.excludes(value - @width * size) { return -size }

  // The function may bend within so narrow a range, or hardly change. A nudge by the root of the
  // width, as a share of the room, allows for both.
  room = bounds.most_room(value)
  share = min(max(@width.sqrt(), least_move * (value / room).abs()), 1.0)
  share * room / @width
}

// Returns none if the slopes are too steep for a float.
fn Survey.slopes(self, imbalances: [F64]) -> List<F64>? {
  require not @is_done(), imbalances.size == @size()

  // This is the distance after rounding, which isn't quite the one that was asked for.
  distance = (@nudged() - @origin.x[@columns.size]) / @typical_sizes[@columns.size]
  column = vector.over(vector.difference(imbalances, @origin.imbalances), distance)
  if vector.is_finite(column) { column } else { none }
}

// How far rounding may have put the slopes off. Each row's number is the rounding in that equation,
// going by the size of its terms, and each column's is 1 over the length of that unknown's probe.
pub fn Survey.blur(self) -> Blur {
  require @is_done()
  claim result.has_size(@size())

  var terms = @origin.imbalances.map(imbalance => imbalance.abs())
  for j, column in @columns {
    size = relative_size(@origin.x[j], @typical_sizes[j])
    for i, slope in column { terms[i] += (slope * size).abs() }
  }

  columns = List.filled_by(@size(), j => {
    if @bounds[j].is_fixed() { 0.0 } else { @typical_sizes[j] / (@width * @unit(Size(j))).abs() }
  })

  Blur { rows: vector.times(terms, F64.epsilon()), columns }
}

// The slopes, less those that only come of curvature, as at the bottom of a hollow. Such a slope
// shrinks in step with its probe, or faster, which a wider survey from about the same place shows.
pub fn Survey.true_slopes(self, wider: Survey) -> List<List<F64>> {
  require @is_done(), wider.is_done(), wider.size() == @size()
  claim result.size == @size() and every column in result { column.size == @size() }

  var columns = copy @columns
  for j, edit column in columns {
    ratio = ((@width * @unit(j)) / (wider.width * wider.unit(j))).abs()
    if ratio > 0.5 { continue }
    for i, imbalance in @origin.imbalances {
      if not balance.is_about_the_same(imbalance, wider.origin.imbalances[i]) { continue }
      if column[i].abs() <= curvature_margin * ratio * wider.columns[j][i].abs() { column[i] = 0.0 }
    }
  }

  columns
}

fn Survey.finish_column(edit self, take column: List<F64>) {
  require not @is_done(), column.size == @size()

  @columns.push(column)
  @nudge = @width
  @skip_fixed()
}

// A fixed unknown can't be probed, so its slopes are left at zero.
fn Survey.skip_fixed(edit self) {
  while not @is_done() and @bounds[@columns.size].is_fixed() {
    @columns.push(List.filled(@size(), 0.0))
  }
}
