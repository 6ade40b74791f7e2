// The package's rules, as claims about a call of `solve`. This file is only here for its proofs.
import ./nonlinear { Outcome, Problem }
import ./solver/balance { is_worst_first, lists_exactly_the_unmet }

// Stands for any function that returns, even one that gives two answers for the same point.
pub port Equations {
  at(x: [F64]) -> List<F64>?
}

pub fn solve_any(given: Problem) -> Outcome {
  // A solution meets every tolerance, going by what the function returned for it.
  claim if succeeds and result is :solved(found) {
    was_accepted(found.x, found.imbalances) and is_balanced(found.imbalances, given.tolerances)
  }

  // The best point wasn't rejected, and its list is right.
  claim if succeeds and result is :unsolved(best) {
    was_accepted(best.x, best.imbalances)
      and lists_exactly_the_unmet(best.unmet, best.imbalances, given.tolerances)
      and is_worst_first(best.unmet)
  }

  // No solution is passed over.
  claim if succeeds and result is :unsolved(_) {
    every Equations.at(_) returned answer {
      not (answer is some(imbalances) and is_balanced(imbalances, given.tolerances))
    }
  }

  claim before Equations.at(x) { is_finite(x) }
  claim Equations.at.calls.size
    <= max(given.max_evaluations else (200 * given.guess.size + 1000), 0)
  claim terminates
  claim never panics

  nonlinear.solve(given, x => Equations.at(x))
}

spec fn is_balanced(imbalances: [F64], tolerances: [F64]) -> Bool {
  imbalances.size == tolerances.size
    and every i in 0..tolerances.size { imbalances[i].abs() <= tolerances[i] }
}

// Whether the function returned these imbalances for this point, and so didn't reject it.
spec fn was_accepted(x: [F64], imbalances: [F64]) -> Bool {
  is_finite(imbalances)
    and any Equations.at(asked) returned answer {
      identical(asked, x)
        and answer is some(returned_imbalances)
        and identical(returned_imbalances, imbalances)
    }
}

spec fn is_finite(values: [F64]) -> Bool {
  every value in values { value.is_finite() }
}
