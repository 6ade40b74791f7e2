// Judges imbalances against their tolerances. Nothing else decides whether an equation is met.
import ./vector

// An equation that is further from balance than its tolerance allows.
pub data Unmet {
  // Its position among the imbalances, from 0.
  equation: Size,
  imbalance: F64,
  tolerance: F64,
}

// How many tolerances the equation is from balance.
pub fn Unmet.severity(self) -> F64 { @imbalance.abs() / @tolerance }

pub fn is_met(imbalance: F64, tolerance: F64) -> Bool { imbalance.abs() <= tolerance }

pub fn all_met(imbalances: [F64], tolerances: [F64]) -> Bool {
  require imbalances.size == tolerances.size
  claim result == every i in 0..tolerances.size { imbalances[i].abs() <= tolerances[i] }

  for i, tolerance in tolerances {
    if not is_met(imbalances[i], tolerance) { return false }
  }

  true
}

// Lists the unmet equations, worst first. Those that tie stay in their own order.
pub fn list_unmet(imbalances: [F64], tolerances: [F64]) -> List<Unmet> {
  require imbalances.size == tolerances.size

  var unmet = List<Unmet>()
  for equation, tolerance in tolerances {
    imbalance = imbalances[equation]
    if not is_met(imbalance, tolerance) { unmet.push(Unmet { equation, imbalance, tolerance }) }
  }

  unmet.sort_with(is_worse)
  unmet
}

fn is_worse(a: Unmet, b: Unmet) -> Bool {
  if a.severity() == F64.infinity() and b.severity() == F64.infinity() {
    return reduced(a.imbalance, a.tolerance) > reduced(b.imbalance, b.tolerance)
  }

  a.severity() > b.severity()
}

// Whether the first imbalances have the smaller sum of squares, with each counted in tolerances.
pub fn is_better(a: [F64], b: [F64], tolerances: [F64]) -> Bool {
  first = overall(a, tolerances, (imbalance, tolerance) => imbalance / tolerance)
  second = overall(b, tolerances, (imbalance, tolerance) => imbalance / tolerance)
  if first == F64.infinity() and second == F64.infinity() {
    return overall(a, tolerances, reduced) < overall(b, tolerances, reduced)
  }

  first < second
}

fn overall(imbalances: [F64], tolerances: [F64], severity: fn(F64, F64) -> F64) -> F64 {
  vector.length(List.filled_by(tolerances.size, i => severity(imbalances[i], tolerances[i])))
}

// A fixed fraction of a severity, which still tells apart two that are too large for a float.
fn reduced(imbalance: F64, tolerance: F64) -> F64 {
  (imbalance.abs() * 1e-200) / (tolerance * 1e200)
}
