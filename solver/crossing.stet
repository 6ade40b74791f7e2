// Tells noise from a dead end, by one step that aims through the solution and far beyond the noise.
// A hollow has no other side, and equations that conflict can't all go where they're aimed.

must not panic

import ./balance
import ./interval { Interval }
import ./point { Point }
import ./sizing { away_from_zero }
import ./square { amounts_of, rows_of, sum_of }
import ./trial { most_of_room }
import ./vector

// The length of the step, and of the probes for its slopes, as a share of the unknowns' sizes. This
// balances noise of about 1e-6 against curvature.
pub const reach = 1e-3

// These two are shares of the largest change. Even an equation that's all but met is aimed far
// enough across zero to be sure of crossing it.
const least_aim = 0.5
const most_error = 0.2

// An unknown is left alone if it has room for less than this share of its move.
const least_fit = 1e-3

pub type Crossing {
  // How far to move each unknown.
  pub readonly direction: List<F64>,
  before: List<F64>,
  // How much each imbalance can change over the unknowns' sizes. Its changes are counted in this.
  steepness: List<F64>,
  // The change that's wanted in each imbalance, as a share of the largest. It's 0 if that's met.
  aims: List<F64>,
}
  claim @before.size == @size() and @steepness.size == @size() and @aims.size == @size()

// `columns` are the slopes, as a survey gives them. Returns none if they put a zero out of reach.
// allow(slow-guard): it goes through the columns anyway.
pub fn Crossing.plan(
  here: Point,
  columns: [List<F64>],
  typical_sizes: [F64],
  tolerances: [F64],
  bounds: [Interval],
) -> Crossing? {
  require here.has_size(columns.size), typical_sizes.size == columns.size
  require tolerances.size == columns.size, every column in columns { column.size == columns.size }
  require bounds.size == columns.size
  claim if result is some(crossing) { crossing.size() == columns.size }

  size = columns.size
  var crossing = try Crossing.aim(here, columns, typical_sizes, tolerances)
  fits = crossing.fits(here.x, bounds)
  if fits.any(fit => fit < least_fit) {
    usable = List.filled_by(size, j => if fits[j] < least_fit {
      List.filled(size, 0.0)
    } else {
      columns[j]
    })

    crossing = try Crossing.aim(here, usable, typical_sizes, tolerances)
  }

  // Cutting just one unknown's move would spoil the aim.
  share = try crossing.fits(here.x, bounds).min()
  if share < least_fit { return none }
  Crossing { ..crossing, direction: vector.times(crossing.direction, share) }
}

// For each unknown, the share of its move that it has room for.
fn Crossing.fits(self, x: [F64], bounds: [Interval]) -> List<F64> {
  require x.size == @size(), bounds.size == @size()

  List.filled_by(@size(), j => {
    move = @direction[j]
    if not bounds[j].excludes(x[j] + move) { return 1.0 }
    most_of_room * bounds[j].room(x[j], move) / move
  })
}

// Plans the step as if there were no bounds.
// allow(slow-guard): it goes through the columns anyway.
fn Crossing.aim(
  here: Point,
  columns: [List<F64>],
  typical_sizes: [F64],
  tolerances: [F64],
) -> Crossing? {
  require here.has_size(columns.size), typical_sizes.size == columns.size
  require tolerances.size == columns.size, every column in columns { column.size == columns.size }
  claim if result is some(crossing) { crossing.size() == columns.size }

  size = columns.size
  before = here.imbalances
  sizes = List.filled_by(size, j => away_from_zero(here.x[j], typical_sizes[j]))
  var rows = rows_of(columns, List.filled_by(size, j => sizes[j] / typical_sizes[j]))

  steepness = rows.map(row => max(vector.length(row), F64.smallest_normal()))
  gaps = List.filled_by(size, i => {
    if balance.is_met(before[i], tolerances[i]) { 0.0 } else { -before[i] / steepness[i] }
  })

  if gaps.any(gap => gap.abs() > reach) { return none }
  aims = as_shares(gaps).map(aim => {
    if 0.0 < aim.abs() < least_aim { aim / aim.abs() * least_aim } else { aim }
  })

  for i, edit row in rows { row = vector.over(row, steepness[i]) }
  step = sum_of(rows, try amounts_of(rows, aims))
  length = vector.length(step)
  direction = List.filled_by(size, j => step[j] / length * reach * sizes[j])
  if vector.is_finite(direction) { Crossing { direction, before, steepness, aims } } else { none }
}

pub fn Crossing.size(self) -> Size { @direction.size }

// Whether the imbalances changed as they were aimed to, and the unmet ones all crossed zero.
pub fn Crossing.has_succeeded(self, after: [F64], tolerances: [F64]) -> Bool {
  require after.size == @size(), tolerances.size == @size()

  changes = as_shares(List.filled_by(@size(), i => {
    has_stayed_met = @aims[i] == 0.0 and balance.is_met(after[i], tolerances[i])
    if has_stayed_met { 0.0 } else { (after[i] - @before[i]) / @steepness[i] }
  }))

  for i, aim in @aims {
    has_crossed = aim == 0.0 or aim * after[i] > 0.0
    if not (has_crossed and changes[i].is_near(aim, most_error)) { return false }
  }

  true
}

fn as_shares(values: [F64]) -> List<F64> {
  claim result.size == values.size

  var largest = 0.0
  for value in values { largest = max(largest, value.abs()) }
  vector.over(values, largest)
}
