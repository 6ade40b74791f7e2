// Looks for a faint slope, and tells it from a repeat.
//
// Equations that share one very steep term, as those of a fast reaction do, have slopes that agree
// to within their blur. So steps treat them as repeats, and ignore the direction in which they
// differ. Unlike repeats, they're then left with a miss, which is the part of their imbalances that
// the slopes can't reach. Unlike that of a plain conflict, it's tiny beside their terms.
//
// Steps and `sizes`, which are the unknowns', are counted in typical sizes.

must not panic

import ./pass { Pass }
import ./prediction { predicted }
import ./qr { Blur, Qr }
import ./sizing { sizes_at }
import ./vector

// How far the look has come. It goes through these in order, except that it's back to `not_due` if
// the miss is a conflict, or the slope isn't confirmed.
pub type Look =
  // It waits for the descent's height to drop.
  | not_due
  // Each step is checked for a miss that a faint slope could cause.
  | due
  // A step has shown this miss, so the slopes are being measured again with wide probes.
  | measuring(List<F64>)
  // Those have confirmed the slope, and the first step by it is still to be taken.
  | climbing
  // Steps are ordinary again, but probes stay wide for the rest of the pass.
  | found

// What the descent is to do with a step that wasn't rejected, and with newly measured slopes.
pub type AfterStep = judge | measure_again | climb
pub type AfterSurvey = adopt | adopt_and_climb | discard

// What a miss comes of, if there is one. The blur may have made it up, or may hide a slope that
// would remove it, or is too small to have done either.
type Cause = no_miss | blur | faint_slope(List<F64>) | conflict

// A miss is only rounding unless it's this many times that of its equations.
const least_miss = 100.0

// A faint slope is only of use if it removes the miss within this many of the unknowns' sizes.
const farthest = 100.0

// The blur is an estimate, so a slope is still faint if it's this many times as large.
const blur_margin = 10.0

// A faint slope runs along a narrow valley. If that bends, steps that keep to its floor only crawl,
// so one may go straight on and up its side, for this many of the unknowns' sizes.
pub const longest_climb = 10.0

// The second pass has wide probes anyway, and the last needs fine ones to declare a dead end.
pub fn Look.note_drop(edit self, pass: Pass) {
  if self is :not_due and pass == :quick { self = :due }
}

// `before` and `after` are the imbalances at the two ends of a step from x.
pub fn Look.note_step(
  edit self,
  slopes: Qr,
  before: [F64],
  after: [F64],
  x: [F64],
  typical_sizes: [F64],
) -> AfterStep {
  require before.size == slopes.size(), after.size == slopes.size()
  require x.size == slopes.size(), typical_sizes.size == slopes.size()

  if self is :due {
    self = match likely_cause(slopes, before, after, sizes_at(x, typical_sizes)) {
      :no_miss | :blur => :due
      :faint_slope(miss) => :measuring(miss)
      :conflict => :not_due
    }
  }

  match self {
    :not_due | :due | :found => :judge
    // The step isn't taken before the look, since one that ignores a faint slope can lead far
    // astray.
    :measuring(_) => :measure_again
    :climbing => {
      self = :found
      :climb
    }
  }
}

// How far the next survey's probes go, as a share of the unknowns' sizes.
pub fn Look.nudge(self, pass: Pass) -> F64 {
  match self {
    :not_due | :due => pass.nudge
    :measuring(_) | :climbing | :found => Pass.wide.nudge
  }
}

// Takes the slopes that the descent has, and those that it has just measured at x.
pub fn Look.note_survey(
  edit self,
  current: Qr,
  measured: Qr,
  x: [F64],
  typical_sizes: [F64],
) -> AfterSurvey {
  require x.size == typical_sizes.size
  require if self is :measuring(miss) { miss.size == current.size() == measured.size() }

  :measuring(miss) = self else return :adopt
  if is_confirmed(miss, current, measured, sizes_at(x, typical_sizes)) {
    self = :climbing
    return :adopt_and_climb
  }

  // Curvature can hide a true repeat from wide probes, so their slopes aren't kept without need.
  self = :not_due
  :discard
}

fn likely_cause(slopes: Qr, before: [F64], after: [F64], sizes: [F64]) -> Cause {
  require before.size == slopes.size(), after.size == slopes.size(), sizes.size == slopes.size()
  claim if result is :faint_slope(miss) { miss.size == slopes.size() }

  // Only slopes that were singular when they were measured have a blur for a slope to hide in.
  :singular(blur) = slopes.when_measured else return :no_miss

  // More of the change that the step made is surely within reach, however blurred the slopes are.
  change = vector.difference(after, before)
  var rest = copy after
  vector.remove_along(edit rest, vector.over(change, vector.length(change)))

  newton = slopes.solve(vector.times(rest, -1.0)) else return :blur
  miss = predicted(slopes, rest, newton)
  roundings = in_roundings(miss, blur)
  if not (roundings > least_miss + in_probes(newton, blur)) { return :blur }
  if roundings <= farthest * in_probes(sizes, blur) { :faint_slope(miss) } else { :conflict }
}

// Whether sharper slopes remove the miss nearby, and so gently that the blur could have hidden it.
// Noise would put it further off, and curvature would make it steeper.
fn is_confirmed(miss: [F64], blurred: Qr, sharper: Qr, sizes: [F64]) -> Bool {
  require miss.size == blurred.size(), sharper.size() == blurred.size()

  :singular(blur) = blurred.when_measured else return false
  step = sharper.solve(miss) else return false
  vector.length(step) <= farthest * vector.length(sizes)
    and in_roundings(miss, blur) <= blur_margin * in_probes(step, blur)
}

// The length of a miss, counted in the rounding of the equations that have a share in it.
fn in_roundings(miss: [F64], blur: Blur) -> F64 {
  require miss.size == blur.rows.size

  length = vector.length(miss)
  length / vector.gross_dot(vector.over(miss, length), blur.rows)
}

// The length of a step, counted in probes. Over each of those, the slopes may be one rounding off.
fn in_probes(step: [F64], blur: Blur) -> F64 {
  require step.size == blur.columns.size

  vector.gross_dot(step, blur.columns)
}
