// Examples of problems with decimal places, seeing only what a user can see.
import nonlinear { InvalidProblem, Problem }

fn with_places(guess: List<F64>, places: List<Int>?, tolerance: F64 = 1e-9) -> Problem {
  Problem {
    guess,
    typical_sizes: List.filled(guess.size, 1.0),
    tolerances: List.filled(guess.size, tolerance),
    decimal_places: places,
  }
}

fn refusal(given: Problem) -> InvalidProblem? {
  _ = nonlinear.solve(given, _ => panic("it was called")) catch e { return e }
  none
}

test "places that make no sense are refused before any call" {
  guess: List<F64> = [0.5, 0.5]
  expect refusal(with_places(guess, [16])) == :wrong_decimal_places_count(1)
  expect refusal(with_places(guess, [])) == :wrong_decimal_places_count(0)
  expect refusal(with_places(guess, [2, 2, 2])) == :wrong_decimal_places_count(3)
  expect refusal(with_places(guess, [2, -1])) == :bad_decimal_places(1)
  expect refusal(with_places(guess, [16, 2])) == :bad_decimal_places(0)
  expect refusal(with_places(guess, [Int.min_value(), 16])) == :bad_decimal_places(0)
}

test "the other refusals come before those of places" {
  given = with_places([0.5, 0.5], [16, 2])
  expect refusal(Problem { ..given, lower_bounds: [0.6, 0.0] }) == :guess_out_of_bounds(0)
  expect refusal(Problem { ..given, max_evaluations: 0 }) == :no_evaluations_allowed
}

test "a refusal of places says what's wrong and where" {
  expect "{InvalidProblem.bad_decimal_places(1)}" == "decimal_places[1] isn't from 0 to 15"
  expect "{InvalidProblem.wrong_decimal_places_count(1)}"
    == "decimal_places must have as many numbers as there are unknowns, and not 1"
}
