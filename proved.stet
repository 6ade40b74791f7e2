// The package's rules, as claims about a call of `solve`. This file is only here for its proofs.
import ./nonlinear { OnBound, Outcome, Problem }
import ./solver/balance { is_worst_first, lists_exactly_the_unmet, misfit }
import ./solver/marks { accepted, is_marked_accepted, probed, rounded, stepped }
import ./solver/vector { distance }

// Stands for any function that returns, even one that gives two answers for the same point.
pub port Equations {
  at(x: [F64]) -> List<F64>?
}

pub fn solve_any(given: Problem) -> Outcome {
  // A solution meets every tolerance, going by what the function returned for it.
  claim if succeeds and result is :solved(found) {
    was_accepted(found.x, found.imbalances) and is_balanced(found.imbalances, given.tolerances)
  }

  // The best point wasn't rejected, and its list is right.
  claim if succeeds and result is :unsolved(best) {
    was_accepted(best.x, best.imbalances)
      and lists_exactly_the_unmet(best.unmet, best.imbalances, given.tolerances)
      and is_worst_first(best.unmet)
  }

  // No point that the function accepted is better than the best, and that includes the guess.
  claim if succeeds and result is :unsolved(best) {
    every Equations.at(_) returned answer {
      if answer is some(imbalances) and is_finite(imbalances) {
        imbalances.size == given.tolerances.size
          and not (misfit(imbalances, given.tolerances) < misfit(best.imbalances, given.tolerances))
      }
    }
  }

  // No solution is passed over.
  claim if succeeds and result is :unsolved(_) {
    every Equations.at(_) returned answer {
      not (answer is some(imbalances) and is_balanced(imbalances, given.tolerances))
    }
  }

  // The search only ever stands on a point that the function accepted.
  claim before accepted(x, imbalances) { was_accepted(x, imbalances) }
  claim before stepped(from, _, _, _) { is_marked_accepted(from) }
  claim before probed(from, _) { is_marked_accepted(from) }

  // After a rejected step the next is shorter, whatever probes or new passes come in between.
  claim before stepped(_, _, length, _) {
    if last stepped(_, _, earlier, was_rejected) returned _ and was_rejected { length < earlier }
  }

  // A step's length is measured to the very point that the function is given.
  claim before stepped(from, to, length, _) {
    identical(length, distance(from.x, to, given.typical_sizes))
  }

  claim before Equations.at(x) { is_finite(x) and x.size == given.guess.size }
  claim terminates
  claim never panics

  nonlinear.solve(given, x => Equations.at(x))
}

// How the calls are counted, for the same call. These rules stand apart to keep each proof small.
pub fn solve_any_within_limit(given: Problem) -> Outcome {
  // Each call after the first is marked, and truly: as a step, as a probe of one unknown, or as the
  // check of a rounded solution.
  claim before Equations.at(_) {
    stepped.calls.size + probed.calls.size + rounded.calls.size
      == max(Equations.at.calls.size - 1, 0)
  }

  claim if succeeds {
    stepped.calls.size + probed.calls.size + rounded.calls.size == Equations.at.calls.size - 1
  }

  claim before stepped(_, to, _, is_rejected) {
    last Equations.at(x) returned answer
      and identical(x, to)
      and is_rejected == is_rejection(answer)
  }

  claim before probed(from, to) {
    last Equations.at(x) returned _ and identical(x, to) and moves_one_unknown(from.x, to)
  }

  // It fails exactly when the problem or one of the function's answers is at fault.
  claim fails == (not is_valid(given) or has_rejected_guess() or has_miscounted(given.guess.size))

  // A valid problem's first call is at the guess, and an invalid one has no calls.
  claim (Equations.at.calls.size > 0) == is_valid(given)
  claim before Equations.at(x) { Equations.at.calls.size > 0 or identical(x, given.guess) }

  // The calls are counted truly, and stay within the limit.
  claim if succeeds {
    Equations.at.calls.size == match result {
      :solved(found) => found.evaluations
      :unsolved(best) => best.evaluations
    }
  }

  claim Equations.at.calls.size
    <= max(given.max_evaluations else (200 * given.guess.size + 1000), 0)

  nonlinear.solve(given, x => Equations.at(x))
}

// The rules of bounds, for the same call.
pub fn solve_any_within_bounds(given: Problem) -> Outcome {
  // Every call is within the bounds. So is the point that's returned, and its list is right.
  claim before Equations.at(x) { is_within_bounds(x, given) }
  claim if succeeds and result is :solved(found) {
    is_within_bounds(found.x, given) and lists_those_on_bounds(found.on_bounds, found.x, given)
  }

  claim if succeeds and result is :unsolved(best) {
    is_within_bounds(best.x, given) and lists_those_on_bounds(best.on_bounds, best.x, given)
  }

  // A bound is only blamed if an unknown is on one, and with a fixed unknown there's no dead end.
  claim if succeeds and result is :unsolved(best) {
    (best.reason != :at_bound or best.on_bounds.size > 0)
      and (best.reason != :dead_end or every item in best.on_bounds { item.side != :fixed })
  }

  nonlinear.solve(given, x => Equations.at(x))
}

// The rules of rounding, for the same call.
pub fn solve_any_with_rounding(given: Problem) -> Outcome {
  // The call that checks a rounded point comes only with places, and once a solution is found.
  claim before rounded(from, to) {
    given.decimal_places is not none
      and was_accepted(from.x, from.imbalances)
      and is_balanced(from.imbalances, given.tolerances)
      and last Equations.at(x) returned _
      and identical(x, to)
  }

  // It's the last call, and whatever it returns, the problem is still solved.
  claim before Equations.at(_) { rounded never called }
  claim if succeeds and result is :unsolved(_) { rounded never called }

  // If it meets every tolerance, the rounded point is the one that's returned.
  claim if succeeds and result is :solved(found) and rounded called {
    if last Equations.at(x) returned answer
        and answer is some(imbalances)
        and is_balanced(imbalances, given.tolerances) {
      identical(found.x, x)
    }
  }

  nonlinear.solve(given, x => Equations.at(x))
}

spec fn is_valid(given: Problem) -> Bool {
  given.typical_sizes.size == given.guess.size
    and given.tolerances.size == given.guess.size
    and is_finite(given.guess)
    and (every size in given.typical_sizes { 0.0 < size < F64.infinity() })
    and (every tolerance in given.tolerances { 0.0 < tolerance < F64.infinity() })
    and (given.max_evaluations else 1) > 0
    and (given.lower_bounds?.size else given.guess.size) == given.guess.size
    and (given.upper_bounds?.size else given.guess.size) == given.guess.size
    and is_within_bounds(given.guess, given)
    and if given.decimal_places is some(places) {
      places.size == given.guess.size and every number in places { 0 <= number <= 15 }
    }
}

// No value is within bounds that cross, or that have a NaN.
spec fn is_within_bounds(x: [F64], given: Problem) -> Bool {
  every j in 0..x.size { lower_bound(given, j) <= x[j] <= upper_bound(given, j) }
}

spec fn lower_bound(given: Problem, unknown: Int) -> F64 {
  given.lower_bounds?.get(unknown) else -F64.infinity()
}

spec fn upper_bound(given: Problem, unknown: Int) -> F64 {
  given.upper_bounds?.get(unknown) else F64.infinity()
}

// Each item is true, they're in the unknowns' order, and none is missing.
spec fn lists_those_on_bounds(list: [OnBound], x: [F64], given: Problem) -> Bool {
  (every item in list {
    item.unknown < x.size
      and (x[item.unknown] == lower_bound(given, item.unknown)) == (item.side != :upper)
      and (x[item.unknown] == upper_bound(given, item.unknown)) == (item.side != :lower)
  })
    and (every at in 1..list.size { list[at - 1].unknown < list[at].unknown })
    and every j in 0..x.size {
      if x[j] == lower_bound(given, j) or x[j] == upper_bound(given, j) {
        any item in list { item.unknown == j }
      }
    }
}

// Whether the function rejected the only point that it was given.
spec fn has_rejected_guess() -> Bool {
  Equations.at.calls.size == 1 and last Equations.at(_) returned answer and is_rejection(answer)
}

spec fn has_miscounted(size: Int) -> Bool {
  any Equations.at(_) returned answer { answer is some(imbalances) and imbalances.size != size }
}

spec fn moves_one_unknown(from: [F64], to: [F64]) -> Bool {
  from.size == to.size and every j in 0..to.size {
    every i in 0..j { identical(from[i], to[i]) or identical(from[j], to[j]) }
  }
}

spec fn is_rejection(answer: List<F64>?) -> Bool {
  not (answer is some(imbalances) and is_finite(imbalances))
}

spec fn is_balanced(imbalances: [F64], tolerances: [F64]) -> Bool {
  imbalances.size == tolerances.size
    and every i in 0..tolerances.size { imbalances[i].abs() <= tolerances[i] }
}

// Whether the function returned these imbalances for this point, and so didn't reject it.
spec fn was_accepted(x: [F64], imbalances: [F64]) -> Bool {
  is_finite(imbalances)
    and any Equations.at(asked) returned answer {
      identical(asked, x)
        and answer is some(returned_imbalances)
        and identical(returned_imbalances, imbalances)
    }
}

spec fn is_finite(values: [F64]) -> Bool {
  every value in values { value.is_finite() }
}
