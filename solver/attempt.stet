// Descends on one part of a system as if it were the whole, with the other unknowns left alone.
import ./balance
import ./descent { Descent, Proposal }
import ./interval { Interval, allow }
import ./parts { Part }
import ./point { Point }
import ./survey { moves_only }

pub type Attempt {
  pub readonly part: Part,
  // The imbalances of the whole system before the attempt.
  before: List<F64>,
  // The bounds of the whole system.
  pub readonly bounds: List<Interval>,
  descent: Descent,
}
  claim @part.fits(@before.size) and @descent.size() == @part.pairs.size and @descent.is_ready()
  claim @bounds.size == @before.size
  claim every at, pair in @part.pairs { identical(@descent.bounds[at], @bounds[pair.unknown]) }

// A blocked attempt stops this far from its edge, and not at the last bit, because the next
// attempt's first step has to be shorter still.
const finest_step = 1e-12

pub fn Attempt.new(
  take part: Part,
  here: Point,
  typical_sizes: [F64],
  tolerances: [F64],
  bounds: [Interval],
  rejected_distance: F64?,
) -> Attempt {
  proved require part.fits(tolerances.size) and part.pairs.size > 0
  require here.has_size(tolerances.size), typical_sizes.size == tolerances.size
  require bounds.size == tolerances.size
  claim result.size() == tolerances.size and identical(result.bounds, bounds)
  claim result.probed_unknown() is not none or result.has_stopped()

  var descent = Descent.new(
    Point { x: of_unknowns(part, here.x), imbalances: of_equations(part, here.imbalances) },
    of_unknowns(part, typical_sizes),
    of_equations(part, tolerances),
    part.pairs.map(pair => bounds[pair.unknown]),
    finest_step: finest_step,
  )

  if rejected_distance is some(distance) { descent.heed_rejection(distance) }
  Attempt { part, before: here.imbalances, bounds, descent }
}

// The number of unknowns in the whole system.
pub fn Attempt.size(self) -> Size { @before.size }

pub spec fn Attempt.has_stopped(self) -> Bool { @descent.has_stopped() }

pub fn Attempt.has_singular_slopes(self) -> Bool { @descent.has_singular_slopes() }

// Those of the part's own unknowns that equal a bound at x.
pub fn Attempt.unknowns_on_bounds(self, x: [F64]) -> List<Size> {
  require x.size == @size()
  claim every j in result { j < @size() }

  @part.pairs.map(pair => pair.unknown).filter(j => @bounds[j].has_end(x[j]))
}

// Whether the part's equations are further from balance than they were before the attempt.
pub fn Attempt.has_strayed(self, imbalances: [F64], tolerances: [F64]) -> Bool {
  require imbalances.size == @size(), tolerances.size == @size()

  balance.is_better(
    @part.equations.map(i => @before[i]),
    @part.equations.map(i => imbalances[i]),
    @part.equations.map(i => tolerances[i]),
  )
}

pub fn Attempt.probed_unknown(self) -> Size? {
  claim if result is some(unknown) { unknown < @size() }

  @part.pairs[try @descent.probed_unknown()].unknown
}

pub fn Attempt.proposal(self, here: [F64]) -> Proposal {
  require here.size == @size()
  claim (result is :stop(_)) == @has_stopped()
  claim if result is :visit(x) { x.size == @size() }
  claim if allow(@bounds, here) and result is :visit(x) { allow(@bounds, x) }
  claim if @probed_unknown() is some(unknown) and result is :visit(x) {
    moves_only(unknown, here, x)
  }

  proposal = @descent.proposal()
  :visit(values) = proposal else return proposal
  var x = copy here
  if @descent.probed_unknown() is some(at) {
    x[@part.pairs[at].unknown] = values[at]
  } else {
    for at, pair in @part.pairs { x[pair.unknown] = values[at] }
  }

  :visit(x)
}

// Takes the whole system's imbalances at the proposed point, and returns whether it moved there.
pub fn Attempt.learn(edit self, answer: List<F64>?) -> Bool {
  require if answer is some(imbalances) { imbalances.size == @size() }
  claim @size() == (old self).size() and identical(@bounds, old @bounds)

  if @descent.has_stopped() { return false }
  from = copy @descent.here.x
  @descent.learn(answer.map(imbalances => of_equations(@part, imbalances)))
  @descent.restart_if_stopped(copy @descent.here)
  @descent.here.x != from
}

fn of_unknowns(part: Part, values: [F64]) -> List<F64> {
  proved require part.fits(values.size)

  part.pairs.map(pair => values[pair.unknown])
}

fn of_equations(part: Part, values: [F64]) -> List<F64> {
  proved require part.fits(values.size)

  part.pairs.map(pair => values[pair.equation])
}
