// Moves unknowns together when they seem to have no effect one at a time, as in a product of zeros.
import ./survey

// Returns how far to move each unknown, or none if fewer than two are idle.
pub fn direction(x: [F64], typical_sizes: [F64], is_idle: [Bool]) -> List<F64>? {
  require x.size == is_idle.size, typical_sizes.size == is_idle.size
  claim if result is some(moves) { moves.size == x.size }

  if is_idle.count(is_it => is_it) < 2 { return none }
  List.filled_by(x.size, j => {
    // The shares are unequal, so that a difference of two unknowns changes too.
    share = if is_idle[j] { 1.0 - F64(j) / F64(2 * x.size) } else { 0.0 }
    share * survey.away_from_zero(x[j], typical_sizes[j])
  })
}
