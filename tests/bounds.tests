// Examples of problems with bounds, seeing only what a user can see.
import nonlinear { InvalidProblem, OnBound, Outcome, Problem }

const infinity = F64.infinity()

fn bounded(guess: List<F64>, lower: List<F64>? = none, upper: List<F64>? = none) -> Problem {
  Problem {
    guess,
    typical_sizes: List.filled(guess.size, 1.0),
    tolerances: List.filled(guess.size, 1e-9),
    lower_bounds: lower,
    upper_bounds: upper,
  }
}

fn refusal(given: Problem) -> InvalidProblem? {
  _ = nonlinear.solve(given, _ => panic("it was called")) catch e { return e }
  none
}

test "bounds that make no sense are refused before any call" {
  guess: List<F64> = [0.5, 0.5]
  expect refusal(bounded(guess, [0.0])) == :wrong_lower_bound_count(1)
  expect refusal(bounded(guess, upper: [])) == :wrong_upper_bound_count(0)
  expect refusal(bounded(guess, [F64.nan(), 0.0])) == :bad_lower_bound(0)
  expect refusal(bounded(guess, upper: [1.0, F64.nan()])) == :bad_upper_bound(1)
  expect refusal(bounded(guess, [0.0, 2.0], [1.0, 1.0])) == :crossed_bounds(1)
  expect refusal(bounded(guess, [0.6, 0.0])) == :guess_out_of_bounds(0)
  expect refusal(bounded(guess, [0.0, infinity])) == :guess_out_of_bounds(1)
  expect refusal(bounded(guess, upper: [1.0, 0.4])) == :guess_out_of_bounds(1)
}

test "the other refusals come before those of bounds" {
  expect refusal(bounded([infinity], [], [1.0])) == :bad_guess(0)
  expect refusal(Problem { ..bounded([0.5], []), max_evaluations: 0 }) == :no_evaluations_allowed
}

test "a refusal of bounds says what's wrong and where" {
  expect "{InvalidProblem.bad_upper_bound(1)}" == "upper_bounds[1] is NaN"
  expect "{InvalidProblem.crossed_bounds(1)}" == "lower_bounds[1] is above upper_bounds[1]"
  expect "{InvalidProblem.guess_out_of_bounds(0)}" == "guess[0] is outside its bounds"
}

fn on_bounds(outcome: Outcome) -> List<OnBound> {
  match outcome {
    :solved(found) => found.on_bounds
    :unsolved(best) => best.on_bounds
  }
}

test "either outcome lists exactly the unknowns that equal a bound" {
  given = bounded([1.0, 5e-324, 2.0, -0.0], [0.0, 0.0, 2.0, 0.0], [1.0, 1.0, 2.0, infinity])
  imbalances = List.filled(4, each(0.0, 1.0))
  expect on_bounds(nonlinear.solve(Problem { ..given, max_evaluations: 1 }, _ => imbalances)) == [
    OnBound { unknown: 0, side: :upper },
    OnBound { unknown: 2, side: :fixed },
    OnBound { unknown: 3, side: :lower },
  ]
}
