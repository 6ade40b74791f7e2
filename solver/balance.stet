// Judges imbalances against their tolerances. Nothing else decides whether an equation is met.

must not panic

import math
import ./lists { positions }
import ./vector

// An imbalance is about the same unless it changes by more than this share of itself.
const least_change = 0.01

// The balance has shifted if the imbalances drop by this share, taken together.
const least_drop = 1e-4

// An equation that is further from balance than its tolerance allows.
pub data Unmet {
  // Its position among the imbalances, from 0.
  equation: Size,
  imbalance: F64,
  tolerance: F64,
}

// How many tolerances the equation is from balance.
pub fn Unmet.severity(self) -> F64 { severity_of(@imbalance, @tolerance) }

pub fn severity_of(imbalance: F64, tolerance: F64) -> F64 { imbalance.abs() / tolerance }

// Whether `other` is about the same as an imbalance, going by the size of that imbalance.
pub fn is_about_the_same(imbalance: F64, other: F64) -> Bool {
  other.is_near(imbalance, least_change * imbalance.abs())
}

pub fn is_met(imbalance: F64, tolerance: F64) -> Bool { imbalance.abs() <= tolerance }

pub fn all_met(imbalances: [F64], tolerances: [F64]) -> Bool {
  require imbalances.size == tolerances.size
  claim result == every i in 0..tolerances.size { imbalances[i].abs() <= tolerances[i] }

  for i, tolerance in tolerances {
    if not is_met(imbalances[i], tolerance) { return false }
  }

  true
}

// The positions of the unmet equations, in order.
pub fn unmet_equations(imbalances: [F64], tolerances: [F64]) -> List<Size> {
  require imbalances.size == tolerances.size
  claim every i in result { i < tolerances.size }

  positions(tolerances.size).filter(i => not is_met(imbalances[i], tolerances[i]))
}

// Lists the unmet equations, worst first. Those that tie stay in their own order.
// allow(slow-guard): it goes through both lists anyway.
pub fn list_unmet(imbalances: [F64], tolerances: [F64]) -> List<Unmet> {
  require imbalances.size == tolerances.size
  require every value in imbalances { value.is_finite() }
  require every tolerance in tolerances { tolerance > 0.0 and tolerance.is_finite() }
  claim lists_exactly_the_unmet(result, imbalances, tolerances)
  claim is_worst_first(result)

  var unmet = List<Unmet>()
  for equation, tolerance in tolerances {
    imbalance = imbalances[equation]
    if not is_met(imbalance, tolerance) { unmet.push(Unmet { equation, imbalance, tolerance }) }
  }

  prove every item in unmet {
    item.imbalance.is_finite() and item.tolerance > 0.0 and item.tolerance.is_finite()
  }

  prove every item in unmet { not item.severity().is_nan() }
  prove is_strict_weak_order(unmet, (a, b) => rank(a) > rank(b))
  unmet.sort_with((a, b) => rank(a) > rank(b))
  unmet
}

// Severities that overflow would all tie, so they're ranked by a second key.
fn rank(unmet: Unmet) -> (F64, u64) {
  severity = unmet.severity()
  (
    severity,
    if severity.is_finite() { 0 } else { reduced(unmet.imbalance, unmet.tolerance).ordered_bits() },
  )
}

// Whether the first imbalances have the smaller sum of squares, with each counted in tolerances.
pub fn is_better(a: [F64], b: [F64], tolerances: [F64], wins_tie: Bool = false) -> Bool {
  require a.size == tolerances.size, b.size == tolerances.size
  claim if result { misfit(a, tolerances) <= misfit(b, tolerances) }
  claim if misfit(a, tolerances) < misfit(b, tolerances) { result }

  var first = overall(a, tolerances, (imbalance, tolerance) => imbalance / tolerance)
  var second = overall(b, tolerances, (imbalance, tolerance) => imbalance / tolerance)
  if first == F64.infinity() and second == F64.infinity() {
    (first, second) = (overall(a, tolerances, reduced), overall(b, tolerances, reduced))
  }

  if first != second { return first < second }
  difference = excess(a, b, tolerances)
  difference < 0.0 or wins_tie and difference == 0.0
}

// Whether the balance has changed enough to open a new way downhill. An unmet equation's own change
// counts too, since one that's far worse would hide it in the sum.
pub fn has_shifted(before: [F64], after: [F64], tolerances: [F64]) -> Bool {
  require before.size == tolerances.size, after.size == tolerances.size

  for i, imbalance in after {
    if is_met(imbalance, tolerances[i]) { continue }
    if not is_about_the_same(imbalance, before[i]) { return true }
  }

  is_better(after, vector.times(before, 1.0 - least_drop), tolerances)
}

// The first sum of squares less the second. It's taken an equation at a time, since in the sums
// themselves, one that's far from balance rounds the others away.
fn excess(a: [F64], b: [F64], tolerances: [F64]) -> F64 {
  require a.size == tolerances.size, b.size == tolerances.size

  math.exact_sum(List.filled_by(tolerances.size, i => {
    (first, second, unit) = (a[i].abs(), b[i].abs(), tolerances[i])
    if first == second { 0.0 } else { (first - second) / unit * (first / unit + second / unit) }
  }))
}

fn overall(imbalances: [F64], tolerances: [F64], severity: fn(F64, F64) -> F64) -> F64 {
  require imbalances.size == tolerances.size

  vector.exact_length(List.filled_by(tolerances.size, i => severity(imbalances[i], tolerances[i])))
}

// A fixed fraction of a severity, which still tells apart two that are too large for a float.
fn reduced(imbalance: F64, tolerance: F64) -> F64 {
  (imbalance.abs() * 1e-200) / (tolerance * 1e200)
}

// The root of the sum of the squared imbalances, with each counted in its own tolerances.
pub spec fn misfit(imbalances: [F64], tolerances: [F64]) -> F64 {
  require imbalances.size == tolerances.size

  vector.exact_length(List.filled_by(tolerances.size, i => imbalances[i] / tolerances[i]))
}

// Each unmet equation is listed once, with its own numbers, and no other equation is.
pub spec fn lists_exactly_the_unmet(list: [Unmet], imbalances: [F64], tolerances: [F64]) -> Bool {
  imbalances.size == tolerances.size
    and (every item in list {
      item.equation < tolerances.size
        and identical(item.imbalance, imbalances[item.equation])
        and identical(item.tolerance, tolerances[item.equation])
    })
    and every i in 0..tolerances.size {
      list.count(item => item.equation == i)
        == if imbalances[i].abs() <= tolerances[i] { 0 } else { 1 }
    }
}

pub spec fn is_worst_first(list: [Unmet]) -> Bool {
  every later in 0..list.size {
    every earlier in 0..later {
      list[earlier].imbalance.abs() / list[earlier].tolerance
        >= list[later].imbalance.abs() / list[later].tolerance
    }
  }
}
