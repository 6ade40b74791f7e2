// What a caller asks for, and the ways in which that can be wrong.

must not panic

import ./interval { Interval, allow }
import ./rounding { Places }

pub data Problem {
  // Where the search starts, with a value for each unknown.
  guess: List<F64>,
  // For each unknown, the rough size of its value, such as 1e5 for a pressure in pascals.
  typical_sizes: List<F64>,
  // For each equation, the largest imbalance that counts as met, in either direction.
  tolerances: List<F64>,
  // The most calls of the function. The default is 200 for each unknown, and 1,000 more.
  max_evaluations: Int? = none,
  // For each unknown, the least and the most that it may be. An infinity leaves that side open, and
  // equal bounds fix the unknown.
  lower_bounds: List<F64>? = none,
  upper_bounds: List<F64>? = none,
  // For each unknown, the decimal places that a solution is rounded to, from 0 to 15.
  decimal_places: List<Int>? = none,
}

// Each number in a case is a position in the list that it names, or else the size that was found.
pub type InvalidProblem =
  | wrong_typical_size_count(Int)
  | wrong_tolerance_count(Int)
  | wrong_imbalance_count(Int)
  | bad_guess(Int)
  | bad_typical_size(Int)
  | bad_tolerance(Int)
  | no_evaluations_allowed
  | guess_rejected
  | wrong_lower_bound_count(Int)
  | wrong_upper_bound_count(Int)
  | bad_lower_bound(Int)
  | bad_upper_bound(Int)
  | crossed_bounds(Int)
  | guess_out_of_bounds(Int)
  | wrong_decimal_places_count(Int)
  | bad_decimal_places(Int)

InvalidProblem is Shown {
  fn text(self) -> Text {
    match self {
      :wrong_typical_size_count(n) => "each unknown needs one typical size, but there are {n}"
      :wrong_tolerance_count(n) => "there must be as many tolerances as unknowns, and not {n}"
      :wrong_imbalance_count(n) =>
        "the function must return as many imbalances as unknowns, and not {n}"
      :bad_guess(at) => "guess[{at}] isn't finite"
      :bad_typical_size(at) => "typical_sizes[{at}] isn't positive and finite"
      :bad_tolerance(at) => "tolerances[{at}] isn't positive and finite"
      :no_evaluations_allowed => "max_evaluations must be at least 1"
      :guess_rejected => "the function rejects the guess, or isn't finite there"
      :wrong_lower_bound_count(n) => "there must be as many lower bounds as unknowns, and not {n}"
      :wrong_upper_bound_count(n) => "there must be as many upper bounds as unknowns, and not {n}"
      :bad_lower_bound(at) => "lower_bounds[{at}] is NaN"
      :bad_upper_bound(at) => "upper_bounds[{at}] is NaN"
      :crossed_bounds(at) => "lower_bounds[{at}] is above upper_bounds[{at}]"
      :guess_out_of_bounds(at) => "guess[{at}] is outside its bounds"
      :wrong_decimal_places_count(n) =>
        "decimal_places must have as many numbers as there are unknowns, and not {n}"
      :bad_decimal_places(at) => "decimal_places[{at}] isn't from 0 to 15"
    }
  }
}

pub fn evaluation_limit(problem: Problem) -> Int {
  problem.max_evaluations else (200 * problem.guess.size + 1000)
}

pub fn validate(problem: Problem) fails InvalidProblem {
  Problem { guess, typical_sizes, tolerances, .. } = problem
  if typical_sizes.size != guess.size { fail :wrong_typical_size_count(typical_sizes.size) }
  if tolerances.size != guess.size { fail :wrong_tolerance_count(tolerances.size) }
  if guess.find_where(value => not value.is_finite()) is some(at) { fail :bad_guess(at) }
  if typical_sizes.find_where(is_bad_scale) is some(at) { fail :bad_typical_size(at) }
  if tolerances.find_where(is_bad_scale) is some(at) { fail :bad_tolerance(at) }
  if evaluation_limit(problem) < 1 { fail :no_evaluations_allowed }
}

// Returns each unknown's bounds, once they're known to make sense and to allow the guess.
pub fn checked_bounds(problem: Problem) -> List<Interval> fails InvalidProblem {
  claim if succeeds {
    result.size == problem.guess.size and allow(result, problem.guess)
  }

  size = problem.guess.size
  lower = problem.lower_bounds else List.filled(size, -F64.infinity())
  upper = problem.upper_bounds else List.filled(size, F64.infinity())
  if lower.size != size { fail :wrong_lower_bound_count(lower.size) }
  if upper.size != size { fail :wrong_upper_bound_count(upper.size) }
  if lower.find_where(bound => bound.is_nan()) is some(at) { fail :bad_lower_bound(at) }
  if upper.find_where(bound => bound.is_nan()) is some(at) { fail :bad_upper_bound(at) }
  for at in 0..size {
    if lower[at] > upper[at] { fail :crossed_bounds(at) }
  }

  bounds = List.filled_by(size, j => Interval { lower: lower[j], upper: upper[j] })
  for at, value in problem.guess {
    if bounds[at].excludes(value) { fail :guess_out_of_bounds(at) }
  }

  bounds
}

// Returns each unknown's decimal places, or none if no rounding is asked for.
pub fn checked_places(problem: Problem) -> List<Places>? fails InvalidProblem {
  claim if succeeds and result is some(places) { places.size == problem.guess.size }

  asked = try problem.decimal_places
  if asked.size != problem.guess.size { fail :wrong_decimal_places_count(asked.size) }

  var places = List<Places>()
  for at, number in asked {
    places.push(Places.of(number) else fail :bad_decimal_places(at))
  }

  places
}

fn is_bad_scale(value: F64) -> Bool { not (value > 0.0 and value.is_finite()) }
