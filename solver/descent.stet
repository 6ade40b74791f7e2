// Walks downhill from a point. It never calls the equations itself: it proposes a point, and is
// then told the imbalances there.
//
// Steps and slopes are counted in typical sizes. The height of a point is the length of its
// imbalances, each times its weight.
import ./dogleg
import ./qr { Qr }
import ./region { Region }
import ./survey { Point, Survey }
import ./vector

pub type Descent {
  typical_sizes: List<F64>,
  weights: List<F64>,
  here: Point,
  region: Region,
  slopes: Qr = Qr.from_columns([]),
  stage: Stage,
}

type Stage = surveying(Survey) | stepping(List<F64>) | stuck

// The square root of a float's precision, which balances rounding against curvature.
const nudge_width = F64.epsilon().sqrt()

pub fn Descent.new(start: Point, typical_sizes: [F64], tolerances: [F64]) -> Descent {
  // No weight is above 1, so weighing an imbalance can't overflow.
  tightest = tolerances.min() else panic("an empty system is already solved")
  Descent {
    typical_sizes,
    weights: tolerances.map(tolerance => tightest / tolerance),
    here: start,
    region: Region.new(extent(start.x, typical_sizes)),
    stage: :surveying(Survey.new(start, typical_sizes, nudge_width)),
  }
}

// The point to try next, or none if there's no way on.
pub fn Descent.proposal(self) -> List<F64>? {
  match @stage {
    :surveying(survey) => survey.probe()
    :stepping(step) => @destination(step)
    :stuck => none
  }
}

// Takes the imbalances at the proposed point, or none if it was rejected.
pub fn Descent.learn(edit self, answer: List<F64>?) {
  if edit @stage is :surveying(survey) { survey.learn(answer) }
  match copy @stage {
    :surveying(survey) => if survey.is_done() { @adopt_slopes(survey) }
    :stepping(step) => if answer is some(found) { @judge(step, found) } else { @back_off(step) }
    :stuck => panic("nothing was proposed")
  }
}

fn Descent.adopt_slopes(edit self, survey: Survey) {
  @slopes = Qr.from_columns(survey.columns.map(column => @weighted(column)))
  @plan_step()
}

fn Descent.plan_step(edit self) {
  step = dogleg.step(@slopes, @weighted(@here.imbalances), @region.radius)
  @stage = if 0.0 < vector.length(step) < F64.infinity() { :stepping(step) } else { :stuck }
}

fn Descent.judge(edit self, step: [F64], imbalances: [F64]) {
  before = @weighted(@here.imbalances)
  var predicted = @slopes.times(step)
  vector.add_multiple(edit predicted, 1.0, before)
  height = vector.length(before)
  progress = improvement(height, vector.length(@weighted(imbalances)))
  gain = if progress > 0.0 { progress / improvement(height, vector.length(predicted)) } else { 0.0 }
  @region.adapt(vector.length(step), gain)

  if progress > 0.0 {
    @here = Point { x: @destination(step), imbalances }
    @stage = :surveying(Survey.new(@here, @typical_sizes, nudge_width))
  } else {
    @try_shorter(step)
  }
}

fn Descent.back_off(edit self, step: [F64]) {
  @region.shrink_below(vector.length(step))
  @try_shorter(step)
}

fn Descent.try_shorter(edit self, step: [F64]) {
  if @is_negligible(step) { @stage = :stuck } else { @plan_step() }
}

// Whether a step is lost in the rounding of every unknown.
fn Descent.is_negligible(self, step: [F64]) -> Bool {
  for j, size in @typical_sizes {
    if step[j].abs() > F64.epsilon() * max(@here.x[j].abs() / size, 1.0) { return false }
  }

  true
}

fn Descent.destination(self, step: [F64]) -> List<F64> {
  List.filled_by(step.size, j => @here.x[j] + step[j] * @typical_sizes[j])
}

fn Descent.weighted(self, values: [F64]) -> List<F64> {
  List.filled_by(values.size, i => values[i] * @weights[i])
}

// The length of a step that changes each unknown by its value, or by its typical size if that's
// more.
fn extent(x: [F64], typical_sizes: [F64]) -> F64 {
  vector.length(List.filled_by(x.size, j => max(x[j].abs() / typical_sizes[j], 1.0)))
}

// The share of the squared height that is lost.
fn improvement(before: F64, after: F64) -> F64 { 1.0 - (after / before) * (after / before) }
