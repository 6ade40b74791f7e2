// Moves unknowns together when they seem to have no effect one at a time, as in a product of zeros.
import ./interval { Interval }
import ./lists { positions }
import ./sizing { away_from_zero }
import ./square { is_square }
import ./trial { most_of_room }

// For each unknown, whether it's free and its probes changed no unmet equation. Returns none if
// those aren't worth a leap.
pub fn idle_unknowns(
  columns: [List<F64>],
  unmet: [Size],
  is_free: [Bool],
  bounds: [Interval],
) -> List<Bool>? {
  require is_free.size == columns.size, bounds.size == columns.size
  proved require is_square(columns) and every i in unmet { i < columns.size }
  claim if result is some(is_idle) { is_idle.size == columns.size }

  is_idle = List.filled_by(columns.size, j => is_free[j] and unmet.all(i => columns[j][i] == 0.0))

  // One idle unknown isn't enough, unless no equation at all has shown what it does.
  is_unseen = positions(columns.size).any(j => {
    is_idle[j] and not bounds[j].is_fixed() and columns[j].all(slope => slope == 0.0)
  })

  if is_idle.count(is_it => is_it) >= 2 or is_unseen { is_idle } else { none }
}

// Returns how far to move each unknown.
pub fn direction(x: [F64], typical_sizes: [F64], bounds: [Interval], is_idle: [Bool]) -> List<F64> {
  require x.size == is_idle.size, typical_sizes.size == is_idle.size, bounds.size == is_idle.size
  claim result.size == x.size

  List.filled_by(x.size, j => {
    // The shares are unequal, so that a difference of two unknowns changes too.
    share = if is_idle[j] { 1.0 - F64(j) / F64(2 * x.size) } else { 0.0 }
    fitted(share, away_from_zero(x[j], typical_sizes[j]), x[j], bounds[j])
  })
}

// A share of the whole move. If less than half of that fits, it goes to the side with more room.
fn fitted(share: F64, whole: F64, value: F64, bounds: Interval) -> F64 {
  var room = bounds.room(value, whole)
  if room.abs() < share * whole.abs() / 2.0 { room = bounds.most_room(value) }
  move = (share * whole).copysign(room)
  if bounds.excludes(value + move) { share * most_of_room * room } else { move }
}
