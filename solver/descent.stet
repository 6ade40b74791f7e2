// Walks downhill from a point. It never calls the equations itself: it proposes a point, and is
// then told the imbalances there.
//
// Steps and slopes are counted in typical sizes. The height of a point is the length of its
// imbalances, each times its weight.

must not panic

import ./balance
import ./dogleg
import ./faint { Look }
import ./interval { Interval, allow }
import ./lists { positions }
import ./pace { Pace }
import ./pass { Pass, fine_nudge }
import ./point { Point }
import ./prediction { improvement, predicted }
import ./qr { Qr }
import ./reason { Reason }
import ./region { Region }
import ./rejection { must_stay_within }
import ./sizing { sizes_at }
import ./slide
import ./survey { Survey }
import ./vector

pub type Descent {
  pass: Pass,
  pub readonly typical_sizes: List<F64>,
  pub readonly tolerances: List<F64>,
  pub readonly bounds: List<Interval>,
  // It gives up once a step fails that's within this share of the unknowns' sizes.
  finest_step: F64,
  // These are set by the first survey. They're then kept, so that heights can be compared.
  weights: List<F64> = [],
  pub readonly here: Point,
  region: Region,
  pace: Pace,
  slopes: Qr = Qr.from_columns([]),
  // Whether the slopes were measured here, and haven't been updated since.
  is_fresh: Bool = false,
  // How many steps in a row have been poor or rejected, up to `max_setbacks`.
  setbacks: Int = 0,
  // How many steps along a bound have promised next to nothing, since the slopes were measured.
  slight_slides: Int = 0,
  // If the latest step was rejected, the distance that the next one has to stay under.
  pub readonly rejected_distance: F64? = none,
  // Whether steps head straight for the Newton point. The dogleg's bend can run into an edge that
  // the straight way clears, so close to an edge, each rejection switches from one to the other.
  is_going_straight: Bool = false,
  // Whether a point within a fine nudge of here has been rejected.
  is_at_edge: Bool = false,
  // The look for a faint slope, which is told of each survey and step, and says what to do with it.
  look: Look = :not_due,
  stage: Stage,
}
  claim @size() > 0 and @tolerances.size == @size() and @here.has_size(@size())
  claim @bounds.size == @size()
  claim @weights.is_empty() or @weights.size == @size()
  claim if @look is :measuring(miss) { miss.size == @size() and @has_slopes() }
  claim match @stage {
    :surveying(survey) => survey.size() == @size() and identical(survey.bounds, @bounds)
    :stepping(step) => step.size == @size() and @has_slopes()
    :stopped(_) => true
  }

type Stage = surveying(Survey) | stepping(List<F64>) | stopped(Reason)

// A new survey is only done if no unknown can move.
fn Stage.starting(take survey: Survey) -> Stage {
  if survey.is_done() { :stopped(:dead_end) } else { :surveying(survey) }
}

pub type Proposal = visit(List<F64>) | stop(Reason)

const max_setbacks = 2

// Along a bound, updated slopes can creep for hundreds of steps toward a lowest point that isn't
// the true one. So they're rebuilt once a few steps have promised less than this.
const slight_gain = 1e-6
const max_slight_slides = 5

// A rejected step shows that an edge is close if it's within this share of the unknowns' sizes. A
// longer one has often just overshot, and a shorter dogleg is then the better way.
const close_to_edge = 0.01

// Ground is level if the height changes by less than this share of itself over an unknown's size.
const level_grade = 1e-3

pub fn Descent.new(
  start: Point,
  typical_sizes: [F64],
  tolerances: [F64],
  bounds: [Interval],
  pass: Pass = :quick,
  finest_step: F64 = F64.epsilon(),
) -> Descent {
  require typical_sizes.size > 0, tolerances.size == typical_sizes.size
  require start.has_size(typical_sizes.size), bounds.size == typical_sizes.size
  claim identical(result.here, start) and identical(result.bounds, bounds)

  Descent {
    pass,
    typical_sizes,
    tolerances,
    bounds,
    finest_step,
    here: start,
    region: Region.new(vector.length(sizes_at(start.x, typical_sizes))),
    pace: Pace.new(pass.drop, pass.patience),
    stage: Stage.starting(Survey.new(start, typical_sizes, bounds, pass.nudge)),
  }
}

// The number of unknowns.
pub fn Descent.size(self) -> Size { @typical_sizes.size }

// None unless the proposed point is a probe.
pub fn Descent.probed_unknown(self) -> Size? {
  if @stage is :surveying(survey) { survey.columns.size } else { none }
}

pub fn Descent.ending(self) -> Reason? {
  if @stage is :stopped(reason) { reason } else { none }
}

pub fn Descent.has_stopped(self) -> Bool { @stage is :stopped(_) }

pub fn Descent.has_singular_slopes(self) -> Bool { @slopes.is_singular() }

// What holds between calls, though not always while a method is at work.
pub fn Descent.is_ready(self) -> Bool { not (@stage is :surveying(survey) and survey.is_done()) }

// A survey probes around here, and a step heeds the latest rejection.
pub spec fn Descent.is_on_course(self) -> Bool {
  match @stage {
    :surveying(survey) => identical(survey.origin, @here)
    :stepping(step) => @may_take(step)
    :stopped(_) => true
  }
}

fn Descent.has_slopes(self) -> Bool { @weights.size == @size() and @slopes.size() == @size() }

// Once this descent has stopped, starts the next pass from the best point, if there is one to make.
pub fn Descent.restart_if_stopped(edit self, best: Point) {
  require best.has_size(@size())
  claim identical(@here, old @here) or identical(@here, best)
  claim identical(@rejected_distance, old @rejected_distance)
  claim identical(@typical_sizes, old @typical_sizes) and identical(@bounds, old @bounds)
  claim if (old self).is_ready() { @is_ready() }
  claim if (old self).is_on_course() { @is_on_course() }

  :stopped(reason) = @stage else return
  pass = @pass.next() else return

  // A rejection shrinks the next step even across passes, so a blocked descent has none left.
  if reason == :blocked { return }
  var next = Descent.new(best, @typical_sizes, @tolerances, @bounds, pass, @finest_step)
  if @rejected_distance is some(distance) { next.heed_rejection(distance, shrunk: @region) }
  self = next
}

// Tells a new descent that the step before its first was rejected.
//
// A pass hands on the region that the rejection has `shrunk`, so the next one steps as far as it
// would have itself. A leap, a crossing or an attempt on other unknowns has no region that fits
// this descent, which then cuts its own to half the distance. The two give different steps, since a
// region that's handed on can be wider than a new one, or narrower than half the distance.
pub fn Descent.heed_rejection(edit self, distance: F64, shrunk: Region? = none) {
  @rejected_distance = distance
  if shrunk is some(region) {
    @region = region
  } else {
    @region.shrink_below(min(distance, 2.0 * @region.radius))
  }
}

pub fn Descent.proposal(self) -> Proposal {
  require @is_ready()
  claim if result is :visit(x) { x.size == @size() }

  // Whatever it moves stays within the bounds.
  claim if result is :visit(x) {
    if @probed_unknown() is some(j) { not @bounds[j].excludes(x[j]) } else { allow(@bounds, x) }
  }

  match @stage {
    :surveying(survey) => :visit(survey.probe())
    :stepping(step) => :visit(@destination(step))
    :stopped(reason) => :stop(reason)
  }
}

// Takes the imbalances at the proposed point, or none if it was rejected.
pub fn Descent.learn(edit self, answer: List<F64>?) {
  require not @has_stopped(), if answer is some(imbalances) { imbalances.size == @size() }
  require @is_ready()
  claim @is_ready() and identical(@typical_sizes, old @typical_sizes)
  claim identical(@bounds, old @bounds)
  claim if (old self).is_on_course() { @is_on_course() }

  // It only moves by a step that wasn't rejected.
  claim identical(@here, old @here)
    or answer is some(imbalances)
      and (old self).proposal() is :visit(x)
      and identical(@here.x, x)
      and identical(@here.imbalances, imbalances)

  // A rejected step limits the next, and only an answer to a step lifts the limit.
  claim if old @stage is :stepping(step) {
    if answer is none {
      must_stay_within(@rejected_distance, (old self).distance(step))
        and must_stay_within(@rejected_distance, old @rejected_distance else F64.infinity())
    }
  } else {
    identical(@rejected_distance, old @rejected_distance)
  }

  // A survey is as large as the slopes, so it's only copied out once it's done.
  if edit @stage is :surveying(survey) {
    survey.learn(answer)
    if survey.is_done() { @finish_survey(copy survey) }
    return
  }

  :stepping(step) = @stage else panic("nothing was proposed")
  if answer is some(imbalances) { @finish_step(step, imbalances) } else { @back_off(step) }
}

fn Descent.finish_survey(edit self, survey: Survey) {
  require survey.is_done(), survey.size() == @size()

  if @weights.is_empty() {
    @weights = @pass.weights(survey.columns, @here.imbalances, @tolerances)
  }

  var blur = survey.blur()
  blur.rows = @weighted(blur.rows)
  slopes = Qr.from_columns(survey.columns.map(column => @weighted(column)), blur)
  match @look.note_survey(@slopes, slopes, @here.x, @typical_sizes) {
    :adopt => @adopt_slopes(slopes, survey.has_gap)
    :adopt_and_climb => {
      @region = Region.new(faint.longest_climb * vector.length(@sizes()))
      @adopt_slopes(slopes, survey.has_gap)
    }
    :discard => @plan_step()
  }
}

fn Descent.adopt_slopes(edit self, take slopes: Qr, has_gap: Bool) {
  require slopes.size() == @size(), @weights.size == @size()

  @slopes = slopes
  @is_fresh = true
  (@setbacks, @slight_slides) = (0, 0)
  if has_gap { @is_at_edge = true }
  @pace.note_rebuild(vector.length(@weighted(@here.imbalances)))
  if @pace.has_just_dropped() { @look.note_drop(@pass) }
  if @pace.has_stalled() {
    @stage = :stopped(@diagnosis(otherwise: if @is_level() { :dead_end } else { :stalled }))
  } else {
    @plan_step()
  }
}

fn Descent.plan_step(edit self) {
  require @has_slopes()

  legs = if @is_going_straight { 0 } else { @pass.downhill_legs }
  imbalances = @weighted(@here.imbalances)
  var step = dogleg.step(@slopes, imbalances, @region.radius, legs)
  if not @is_fresh and @needs_ignored_direction(imbalances, step) { return @rebuild_slopes() }
  if @crosses_bound(step) {
    step = slide.step(@slopes, imbalances, @rooms(), @region.radius, legs)
    gain = improvement(imbalances, predicted(@slopes, imbalances, step))
    if gain < slight_gain and not @is_fresh {
      if @slight_slides >= max_slight_slides { return @rebuild_slopes() }
      @slight_slides += 1
    }
  }

  if 0.0 < vector.length(step) < F64.infinity() and @may_take(step) {
    @stage = :stepping(step)
  } else {
    @give_up()
  }
}

// Whether singular slopes leave most of the height out of reach. No step goes the way that they
// ignore, so an update can't show that it has begun to matter, as y does in xy once x leaves zero.
fn Descent.needs_ignored_direction(self, imbalances: [F64], step: [F64]) -> Bool {
  require @has_slopes(), imbalances.size == @size(), step.size == @size()

  // If the step will do, so will the Newton point, which is costly to find among many repeats.
  if not @slopes.is_singular() or not @leaves_most(imbalances, step) { return false }
  newton = @slopes.solve(vector.times(imbalances, -1.0)) else return false
  @leaves_most(imbalances, newton)
}

fn Descent.leaves_most(self, imbalances: [F64], step: [F64]) -> Bool {
  require @has_slopes(), imbalances.size == @size(), step.size == @size()

  improvement(imbalances, predicted(@slopes, imbalances, step)) < 0.5
}

fn Descent.crosses_bound(self, step: [F64]) -> Bool {
  require step.size == @size()

  for j, bounds in @bounds {
    (value, move) = (@here.x[j], step[j] * @typical_sizes[j])
    if bounds.excludes(value + move) or move != 0.0 and value == bounds.end(move) {
      // A point that overflows even so is never tried, and only shrinks the region.
      return vector.is_finite(@destination(step))
    }
  }

  false
}

// The steps that each unknown has room for. They're a hair too long, so that rounding can't leave
// one short of its bound, and `destination` takes off the excess.
fn Descent.rooms(self) -> List<Interval> {
  List.filled_by(@size(), j => {
    (value, bounds, unit) = (@here.x[j], @bounds[j], @typical_sizes[j])
    stretch = 1.0 + 4.0 * F64.epsilon()
    Interval.around_zero(
      (bounds.lower - value) / unit * stretch,
      (bounds.upper - value) / unit * stretch,
    )
  })
}

// The region halves the step after a rejection, but rounding could stretch a tiny one back again.
// Most steps follow no rejection, so their destinations aren't worked out here.
fn Descent.may_take(self, step: [F64]) -> Bool {
  require step.size == @size()

  @rejected_distance is none
    or rejection.is_short_enough(@here.x, @destination(step), @typical_sizes, @rejected_distance)
}

fn Descent.finish_step(edit self, step: [F64], imbalances: [F64]) {
  require @has_slopes(), step.size == @size(), imbalances.size == @size()

  @rejected_distance = none
  (before, after) = (@weighted(@here.imbalances), @weighted(imbalances))
  match @look.note_step(@slopes, before, after, @here.x, @typical_sizes) {
    :judge => @judge(step, imbalances, before, after)
    :measure_again => @rebuild_slopes()
    :climb => @climb(step, imbalances, before, after)
  }
}

// An ordinary step is accepted if it leads lower. `before` and `after` are the weighted imbalances
// at its two ends.
fn Descent.judge(edit self, step: [F64], imbalances: [F64], before: [F64], after: [F64]) {
  require @has_slopes(), step.size == @size(), imbalances.size == @size()
  require before.size == @size(), after.size == @size()

  expected = predicted(@slopes, before, step)
  progress = improvement(before, after)
  is_accepted = progress > 0.0
  gain = if is_accepted { progress / improvement(before, expected) } else { 0.0 }
  is_poor = gain < region.poor_gain

  // Updated slopes take the blame for a poor step, and the region only does if they were fresh.
  if @is_fresh or not is_poor { @region.adapt(vector.length(step), gain) }
  if is_poor { @note_setback() } else { @setbacks = 0 }
  if is_poor { @is_going_straight = false }

  // A failed step may have landed somewhere wild, so it's not allowed to spoil fresh slopes.
  if is_accepted or not @is_fresh { @update_slopes(step, vector.difference(after, expected)) }
  if is_accepted { @accept(step, imbalances) } else { @try_again(step) }
}

// The first step by a faint slope is accepted even if it leads higher. Later ones are of the usual
// length again.
fn Descent.climb(edit self, step: [F64], imbalances: [F64], before: [F64], after: [F64]) {
  require @has_slopes(), step.size == @size(), imbalances.size == @size()
  require before.size == @size(), after.size == @size()

  @region = Region.new(vector.length(@sizes()))
  @update_slopes(step, vector.difference(after, predicted(@slopes, before, step)))
  @accept(step, imbalances)
}

fn Descent.accept(edit self, step: [F64], imbalances: [F64]) {
  require @has_slopes(), step.size == @size(), imbalances.size == @size()

  if not @is_within(step, fine_nudge) { @is_at_edge = false }
  @here = Point { x: @destination(step), imbalances }
  @carry_on()
}

fn Descent.back_off(edit self, step: [F64]) {
  require @has_slopes(), step.size == @size()

  distance = @distance(step)
  @rejected_distance = rejection.tightened(@rejected_distance, distance)
  @region.shrink_below(min(distance, vector.length(step)))
  @is_going_straight = not @is_going_straight and @is_within(step, close_to_edge)
  @note_setback()
  if @is_within(step, fine_nudge) { @is_at_edge = true }
  @try_again(step)
}

fn Descent.note_setback(edit self) {
  if @setbacks < max_setbacks { @setbacks += 1 }
}

fn Descent.try_again(edit self, failed: [F64]) {
  require @has_slopes(), failed.size == @size()

  if @is_within(failed, @finest_step) { @give_up() } else { @carry_on() }
}

// Broyden's update: the least change that would have made the slopes predict this step exactly.
fn Descent.update_slopes(edit self, step: [F64], surprise: [F64]) {
  require @has_slopes(), step.size == @size(), surprise.size == @size()

  length = vector.length(step)
  @slopes.add_outer_product(vector.over(surprise, length), vector.over(step, length))
  @is_fresh = false
}

fn Descent.carry_on(edit self) {
  require @has_slopes()

  if @setbacks >= max_setbacks and not @is_fresh { @rebuild_slopes() } else { @plan_step() }
}

// Only fresh slopes can show that there's no way on.
fn Descent.give_up(edit self) {
  require @has_slopes()

  if @is_fresh { @stage = :stopped(@diagnosis(otherwise: :dead_end)) } else { @rebuild_slopes() }
}

fn Descent.diagnosis(self, otherwise: Reason) -> Reason {
  require @has_slopes()

  if @is_at_edge {
    :blocked
  } else if @predicts_solution_here() {
    :precision_limit
  } else {
    otherwise
  }
}

fn Descent.predicts_solution_here(self) -> Bool {
  require @has_slopes()

  // An equation that's met can stay as it is, however far off its zero may be.
  imbalances = @weighted(List.filled_by(@size(), i => {
    if balance.is_met(@here.imbalances[i], @tolerances[i]) { 0.0 } else { @here.imbalances[i] }
  }))

  // Equations that repeat each other can differ by their rounding, which no step removes.
  if @slopes.when_measured is :singular(blur) {
    if positions(@size()).all(i => imbalances[i].abs() <= 4.0 * blur.rows[i]) { return true }
  }

  target = vector.times(imbalances, -1.0)
  var step = @slopes.solve(target) else return false
  if @crosses_bound(step) and not @is_mere_rounding(step) {
    step = slide.step(@slopes, imbalances, @rooms(), F64.max_value(), 0)
  }

  // Singular slopes give a step too, but it doesn't remove every imbalance.
  remainder = vector.difference(target, @slopes.times(step))
  for i, imbalance in imbalances {
    if imbalance != 0.0 and remainder[i].abs() > imbalance.abs() / 2.0 { return false }
  }

  @is_within(step, fine_nudge) and vector.length(remainder) < vector.length(imbalances) / 2.0
}

// Rounding can put a solution that's on a bound this little way beyond it.
fn Descent.is_mere_rounding(self, step: [F64]) -> Bool {
  require step.size == @size()

  for j, room in @rooms() {
    if step[j].abs() > fine_nudge * (room.upper - room.lower) { return false }
  }

  @is_within(step, 16.0 * F64.epsilon())
}

fn Descent.is_level(self) -> Bool {
  require @has_slopes()

  imbalances = @weighted(@here.imbalances)
  height = vector.length(imbalances)
  gradient = @slopes.transpose_times(vector.over(imbalances, height))
  for j, size in @sizes() {
    // A slope that leads across a bound is no way on.
    if @here.x[j] == @bounds[j].end(-gradient[j]) { continue }
    if not (gradient[j].abs() * size <= level_grade * height) { return false }
  }

  true
}

fn Descent.rebuild_slopes(edit self) {
  @stage = Stage.starting(Survey.new(@here, @typical_sizes, @bounds, @look.nudge(@pass)))
}

// Whether a step moves no unknown by more than this fraction of its size.
fn Descent.is_within(self, step: [F64], fraction: F64) -> Bool {
  require step.size == @size()

  for j, size in @sizes() {
    if step[j].abs() > fraction * size { return false }
  }

  true
}

fn Descent.sizes(self) -> List<F64> { sizes_at(@here.x, @typical_sizes) }

fn Descent.destination(self, step: [F64]) -> List<F64> {
  require step.size == @size()

  List.filled_by(step.size, j => @bounds[j].nearest(@here.x[j] + step[j] * @typical_sizes[j]))
}

// How far a step really goes, once each unknown is rounded to a float.
fn Descent.distance(self, step: [F64]) -> F64 {
  require step.size == @size()

  vector.distance(@here.x, @destination(step), @typical_sizes)
}

fn Descent.weighted(self, values: [F64]) -> List<F64> {
  require values.size == @weights.size

  List.filled_by(values.size, i => values[i] * @weights[i])
}
