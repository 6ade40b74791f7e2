// What a follow-up has learned about why equations stay unmet, and the reason that it adds up to.

must not panic

import ./balance { severity_of }
import ./blame
import ./interval { Interval }
import ./links { Links }
import ./lists { positions }
import ./parts { Part }
import ./point { Point }
import ./reason { Reason }
import ./square { is_square }

pub type Findings {
  tolerances: List<F64>,
  // Why the descent on the whole system stopped, and the imbalances at the best point then.
  first_reason: Reason,
  first_imbalances: List<F64>,
  // For each equation, how the latest failed attempt on it ended, unless one has met it since.
  failures: List<Failure?>,
}
  claim @first_imbalances.size == @size() and @failures.size == @size()

// `rivals` are the equations that may share the blame.
data Failure { reason: Reason, imbalance: F64, rivals: List<Size> }

// The equation whose reason is that of the whole search.
data Culprit { equation: Size, reason: Reason }

pub fn Findings.new(first_reason: Reason, first_imbalances: [F64], tolerances: [F64]) -> Findings {
  require first_imbalances.size == tolerances.size

  Findings {
    tolerances,
    first_reason,
    first_imbalances,
    failures: List.filled(tolerances.size, none),
  }
}

// The number of equations.
pub fn Findings.size(self) -> Size { @tolerances.size }

pub fn Findings.note_met(edit self, part: Part) {
  proved require part.fits(@size())

  for i in part.equations { @failures[i] = none }
}

// Takes how an attempt on a part ended, and the whole system's imbalances then. Without `rivals`,
// each equation keeps those that it had.
pub fn Findings.note_failure(
  edit self,
  part: Part,
  ending: Reason,
  imbalances: [F64],
  rivals: List<Size>?,
) {
  require imbalances.size == @size()
  proved require part.fits(@size())

  // Where there are several equations, a conflict among them can pass for a matter of precision.
  reason = if ending == :precision_limit and part.equations.size > 1 { :dead_end } else { ending }
  for i in part.equations {
    @failures[i] = Failure { reason, imbalance: imbalances[i], rivals: rivals else @rivals(i) }
  }
}

// Why the best point is no solution, leaving aside whether a bound is to blame.
pub fn Findings.reason(self, best: Point, links: Links) -> Reason {
  require best.has_size(@size()), links.size() == @size()

  @culprit(best, links)?.reason else :precision_limit
}

// The same, except that a dead end is put down to a bound if these slopes show one holding it back.
pub fn Findings.reason_with_bounds(
  self,
  best: Point,
  links: Links,
  columns: [List<F64>],
  bounds: [Interval],
) -> Reason {
  require best.has_size(@size()), links.size() == @size(), bounds.size == @size()
  proved require columns.size == @size() and is_square(columns)

  Culprit { equation, reason } = @culprit(best, links) else return :precision_limit
  if reason != :dead_end { return reason }
  is_held_back = blame.is_held_back(equation, @rivals(equation), best.x, columns, bounds)
  if is_held_back { :at_bound } else { :dead_end }
}

// Whether the best point is so unlike the first that the passes may find a way on from it.
pub fn Findings.is_new_ground(self, best: Point, links: Links) -> Bool {
  require best.has_size(@size()), links.size() == @size()

  // An edge that blocks one equation would block the passes too.
  unmet = balance.unmet_equations(best.imbalances, @tolerances)
  if unmet.any(i => @reason_for(i, best.imbalances[i], links) == :blocked) { return false }
  balance.has_shifted(@first_imbalances, best.imbalances, @tolerances)
}

// The worst equation that's more than a matter of precision.
fn Findings.culprit(self, best: Point, links: Links) -> Culprit? {
  require best.has_size(@size()), links.size() == @size()
  claim if result is some(culprit) { culprit.equation < @size() }

  unmet = balance.unmet_equations(best.imbalances, @tolerances)
  for equation in unmet.sorted_by(i => -severity_of(best.imbalances[i], @tolerances[i])) {
    reason = @reason_for(equation, best.imbalances[equation], links)
    if reason != :precision_limit { return Culprit { equation, reason } }
  }

  none
}

// An attempt's reason only counts if the best point leaves the equation about where it did.
fn Findings.reason_for(self, equation: Size, imbalance: F64, links: Links) -> Reason {
  require equation < @size(), links.size() == @size()

  if not links.of(equation).has(true) { return :dead_end }
  failure = @failures[equation] else return @first_reason
  is_current = balance.is_about_the_same(imbalance, failure.imbalance)
  if is_current { failure.reason } else { @first_reason }
}

fn Findings.rivals(self, equation: Size) -> List<Size> {
  require equation < @size()

  @failures[equation]?.rivals else positions(@size())
}
