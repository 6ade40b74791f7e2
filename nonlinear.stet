// Solves several nonlinear equations at once, and tells true solutions apart from dead ends.

pub module

must only panic explicitly

import ./solver/balance
import ./solver/interval { Interval, allow, lands_on_bound, list_on_bounds }
import ./solver/marks
import ./solver/point { Point }
import ./solver/problem { checked_bounds, checked_places, evaluation_limit, validate }
import ./solver/reason
import ./solver/rejection
import ./solver/rounding { Places }
import ./solver/search { Search }
import ./solver/vector

pub type Problem = problem.Problem
pub type InvalidProblem = problem.InvalidProblem
pub type Reason = reason.Reason
pub type Unmet = balance.Unmet
pub type OnBound = interval.OnBound
pub type Side = interval.Side

pub type Outcome = solved(Solution) | unsolved(BestPoint)

// A point at which every equation meets its tolerance. It's rounded to any `decimal_places`, except
// where that would cross a bound, or give a point that can't be shown to be a solution too.
pub data Solution {
  x: List<F64>,
  imbalances: List<F64>,
  evaluations: Int,
  // Exactly the unknowns that equal a bound here, in their own order.
  on_bounds: List<OnBound> = [],
}

// Of all the points that were tried, the one with the least sum of squared imbalances, with each
// counted in its own tolerances.
pub data BestPoint {
  x: List<F64>,
  imbalances: List<F64>,
  // Exactly the equations that miss their tolerances here, worst first.
  unmet: List<Unmet>,
  reason: Reason,
  evaluations: Int,
  // Exactly the unknowns that equal a bound here, in their own order.
  on_bounds: List<OnBound> = [],
}

// Looks for values of the unknowns that bring every imbalance within its tolerance.
//
// `equations` returns one imbalance for each unknown. It rejects a point by returning none, or any
// imbalance that isn't finite. If it fails, the search ends with that failure.
pub fn solve<E>(given: Problem, equations: fn([F64]) -> List<F64>? fails E) -> Outcome
    fails InvalidProblem | E {
  validate(given)
  bounds = checked_bounds(given)
  asked_places = checked_places(given)
  outcome = run_search(given, bounds, equations)
  if outcome is :solved(found) and asked_places is some(places) {
    return :solved(rounded_solution(found, places, given, bounds, equations))
  }

  outcome
}

// Searches from the guess of a valid problem. It takes no notice of the decimal places.
fn run_search<E>(
  given: Problem,
  bounds: [Interval],
  equations: fn([F64]) -> List<F64>? fails E,
) -> Outcome fails InvalidProblem | E {
  proved require given.typical_sizes.size == given.guess.size
  proved require given.tolerances.size == given.guess.size
  proved require every tolerance in given.tolerances { tolerance > 0.0 and tolerance.is_finite() }
  proved require bounds.size == given.guess.size and allow(bounds, given.guess)
  claim if succeeds and result is :solved(found) { found.x.size == given.guess.size }

  first = evaluate(given.guess, equations) else fail InvalidProblem.guess_rejected
  var best = Point { x: given.guess, imbalances: first }, evaluations = 1
  if balance.all_met(first, given.tolerances) {
    on_bounds = list_on_bounds(given.guess, bounds)
    return :solved(Solution { x: given.guess, imbalances: first, evaluations, on_bounds })
  }

  var search = Search.new(best, given.typical_sizes, given.tolerances, bounds)
  var ending = Reason.out_of_evaluations
  for _ in 1..evaluation_limit(given) {
    // Without this, the proof that counts the calls takes twice as long.
    invariant evaluations == marks.stepped.calls.size + marks.probed.calls.size + 1
    invariant search.size() == given.guess.size
    invariant best.has_size(given.guess.size)
    invariant identical(search.typical_sizes(), given.typical_sizes) and search.is_on_course()
    invariant marks.is_marked_accepted(search.here()) and marks.is_marked_accepted(best)
    invariant identical(search.bounds(), bounds)
    invariant allow(bounds, search.here().x) and allow(bounds, best.x)
    invariant if last marks.stepped(_, _, length, is_rejected) returned _ and is_rejected {
      rejection.must_stay_within(search.rejected_distance(), length)
    }

    search.prepare(best)
    x = match search.proposal() {
      :visit(point) => point
      :stop(why) => {
        ending = why
        break
      }
    }

    if not vector.is_finite(x) {
      search.learn(none)
      continue
    }

    answer = evaluate(x, equations)
    evaluations += 1
    if search.probed_unknown() is none {
      spec length = vector.distance(search.here().x, x, given.typical_sizes)
      marks.stepped(search.here(), x, proof_only(length), answer is none)
    } else {
      marks.probed(search.here(), x)
    }

    if answer is some(imbalances) {
      if balance.all_met(imbalances, given.tolerances) {
        on_bounds = list_on_bounds(x, bounds)
        return :solved(Solution { x, imbalances, evaluations, on_bounds })
      }

      // Rounding can leave an unknown a hair from its bound, where the function can't tell the two
      // apart.
      wins_tie = lands_on_bound(best.x, x, given.typical_sizes, bounds)
      if balance.is_better(imbalances, best.imbalances, given.tolerances, wins_tie) {
        best = Point { x, imbalances }
      }
    }

    search.learn(answer)
  }

  unmet = balance.list_unmet(best.imbalances, given.tolerances)
  on_bounds = list_on_bounds(best.x, bounds)
  :unsolved(BestPoint {
    x: best.x,
    imbalances: best.imbalances,
    unmet,
    reason: final_reason(ending, on_bounds),
    evaluations,
    on_bounds,
  })
}

// The rounded point is a new one, so it takes a call to show that it's a solution too. If that
// can't be shown, the solution stays as it was found.
fn rounded_solution<E>(
  found: Solution,
  places: [Places],
  given: Problem,
  bounds: [Interval],
  equations: fn([F64]) -> List<F64>? fails E,
) -> Solution fails InvalidProblem | E {
  proved require given.tolerances.size == found.x.size

  x = rounding.within_bounds(found.x, places, bounds)
  if vector.is_same(x, found.x) or found.evaluations >= evaluation_limit(given) { return found }

  answer = evaluate(x, equations)
  evaluations = found.evaluations + 1
  marks.rounded(Point { x: found.x, imbalances: found.imbalances }, x)
  if answer is some(imbalances) and balance.all_met(imbalances, given.tolerances) {
    return Solution { x, imbalances, evaluations, on_bounds: list_on_bounds(x, bounds) }
  }

  Solution { ..found, evaluations }
}

// A fixed unknown is never probed, so nothing can clear it of the blame for a dead end.
fn final_reason(ending: Reason, on_bounds: [OnBound]) -> Reason {
  if ending is not (:dead_end | :at_bound) { return ending }
  is_to_blame = on_bounds.any(item => ending == :at_bound or item.side == :fixed)
  if is_to_blame { :at_bound } else { :dead_end }
}

// Returns none if the point is rejected.
fn evaluate<E>(x: [F64], equations: fn([F64]) -> List<F64>? fails E) -> List<F64>?
    fails InvalidProblem | E {
  imbalances = try equations(x)
  if imbalances.size != x.size { fail InvalidProblem.wrong_imbalance_count(imbalances.size) }
  if not vector.is_finite(imbalances) { return none }
  marks.accepted(x, imbalances)
  imbalances
}
