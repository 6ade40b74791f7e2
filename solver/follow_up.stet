// What a search does before it reports a dead end or a stall. One hard equation can stop a descent
// on the whole system, so this settles the others a part at a time.
//
// It goes in rounds, and round.stet says what each does and which comes next. This module takes
// each one through its stages, a call at a time. After the last it gives a reason, and the search
// starts again if all this has led to new ground.

must not panic

import ./attempt { Attempt }
import ./balance
import ./crossing { Crossing }
import ./descent { Proposal }
import ./findings { Findings }
import ./interval { Interval, allow }
import ./leap
import ./links { Links }
import ./parts { Part }
import ./plan { Plan }
import ./point { Point }
import ./reason { Reason }
import ./rejection { must_stay_within }
import ./round { Round, Standing }
import ./square { is_square }
import ./survey { Survey, moves_only }
import ./trial { Trial }
import ./vector

pub type FollowUp {
  pub readonly typical_sizes: List<F64>,
  tolerances: List<F64>,
  pub readonly bounds: List<Interval>,
  pub readonly here: Point,
  // If the latest step was rejected, the distance that the next one has to stay under.
  pub readonly rejected_distance: F64?,
  findings: Findings,
  plan: Plan,
  round: Round = :first,
  // Each kind of round that has been started.
  rounds_made: List<Round> = [:first],
  leaps: Leaps = :allowed,
  // The latest survey for a leap, and the slopes from the one for a crossing.
  wide_survey: Survey? = none,
  close_slopes: List<List<F64>>? = none,
  stage: Stage,
}
  claim @size() > 0 and @tolerances.size == @size() and @here.has_size(@size())
  claim @bounds.size == @size() and @findings.size() == @size() and @plan.size() == @size()
  claim if @wide_survey is some(survey) { survey.size() == @size() and survey.is_done() }
  claim if @close_slopes is some(columns) { columns.size == @size() and is_square(columns) }
  claim match @stage {
    :surveying(survey) => survey.size() == @size() and identical(survey.bounds, @bounds)
    :leaping(trial) => trial.size() == @size()
    :crossing(crossing, x) => crossing.size() == @size() and allow(@bounds, x)
    :attempting(attempt) => attempt.size() == @size() and identical(attempt.bounds, @bounds)
    :between | :stopped(_) => true
  }

type Stage =
  | surveying(Survey)
  | leaping(Trial)
  | crossing(Crossing, List<F64>)
  | attempting(Attempt)
  | between
  | stopped(Reason)

// A new survey is only done if no unknown can move.
fn Stage.starting(take survey: Survey) -> Stage {
  if survey.is_done() { :stopped(:dead_end) } else { :surveying(survey) }
}

// A round that goes on from where a leap has `landed` makes no other. Once one has been rejected at
// every length, no round does.
type Leaps = allowed | landed | given_up

pub fn FollowUp.new(
  first_reason: Reason,
  best: Point,
  typical_sizes: [F64],
  tolerances: [F64],
  bounds: [Interval],
  rejected_distance: F64?,
) -> FollowUp {
  require typical_sizes.size > 0, tolerances.size == typical_sizes.size
  require best.has_size(typical_sizes.size), bounds.size == typical_sizes.size

  FollowUp {
    typical_sizes,
    tolerances,
    bounds,
    here: best,
    rejected_distance,
    findings: Findings.new(first_reason, best.imbalances, tolerances),
    plan: Plan.new(tolerances),
    stage: Stage.starting(Survey.new(best, typical_sizes, bounds, Round.first.nudge)),
  }
}

// The number of unknowns.
pub fn FollowUp.size(self) -> Size { @typical_sizes.size }

// None if the proposed point is a step.
pub fn FollowUp.probed_unknown(self) -> Size? {
  claim if @is_ready() and result is some(unknown) { unknown < @size() }

  match @stage {
    :surveying(survey) => survey.columns.size
    :attempting(attempt) => attempt.probed_unknown()
    :leaping(_) | :crossing(_, _) | :between | :stopped(_) => none
  }
}

// Whether there's a proposal.
pub fn FollowUp.is_ready(self) -> Bool {
  not (@stage is :between or @stage is :surveying(survey) and survey.is_done())
}

// A survey probes around here, and a crossing heeds the latest rejection.
pub spec fn FollowUp.is_on_course(self) -> Bool {
  match @stage {
    :surveying(survey) => identical(survey.origin, @here)
    :crossing(_, x) => @may_step_to(x)
    :leaping(_) | :attempting(_) | :between | :stopped(_) => true
  }
}

// Whether it's about to probe, or else has stopped.
spec fn FollowUp.starts_afresh(self) -> Bool {
  @is_ready() and @is_on_course() and (@probed_unknown() is not none or @proposal() is :stop(_))
}

// What the work between two calls leaves alone. It can only move to the best point.
pub spec fn FollowUp.follows(self, before: FollowUp, best: Point) -> Bool {
  identical(@typical_sizes, before.typical_sizes)
    and identical(@bounds, before.bounds)
    and identical(@rejected_distance, before.rejected_distance)
    and (identical(@here, before.here) or identical(@here, best))
}

// Moves on from whatever is finished. It has to be called before each proposal.
pub fn FollowUp.prepare(edit self, best: Point, links: Links) {
  require best.has_size(@size()), links.size() == @size()
  claim @is_ready() and @follows(old self, best)
  claim if (old self).is_on_course() { @is_on_course() }
  claim if (old self).is_on_course() and @probed_unknown() is none and @proposal() is :visit(x) {
    @may_step_to(x)
  }

  match @stage {
    :surveying(survey) => {
      if not survey.is_done() { return }
      if @leaps != :landed { @here = best }
      opening = match @round.opening {
        :leap => @next_leap(survey)
        :crossing => @next_crossing(survey)
      }

      finished = copy survey
      @plan.lay_out(@round, finished.columns, links)
      @remember(finished)
      if opening is some(stage) {
        @stage = stage
        return
      }
    }
    :leaping(trial) => {
      if @can_try(trial) { return }
      @leaps = :given_up
    }
    :attempting(attempt) => {
      if @should_go_on(attempt) { return }
      @conclude(attempt, best, links)
    }
    :between => @here = best
    :crossing(_, _) | :stopped(_) => return
  }

  @start_next_attempt(best, links)
}

pub fn FollowUp.proposal(self) -> Proposal {
  require @is_ready()
  claim if result is :visit(x) { x.size == @size() }
  claim if @is_on_course() and allow(@bounds, @here.x) and result is :visit(x) { allow(@bounds, x) }
  claim if @is_on_course() and @probed_unknown() is some(unknown) and result is :visit(x) {
    moves_only(unknown, @here.x, x)
  }

  match @stage {
    :surveying(survey) => :visit(survey.probe())
    :leaping(trial) => :visit(trial.destination(@here.x, @bounds))
    :crossing(_, x) => :visit(x)
    :attempting(attempt) => attempt.proposal(@here.x)
    :between => never
    :stopped(reason) => :stop(reason)
  }
}

// Takes the imbalances at the proposed point, or none if it was rejected.
pub fn FollowUp.learn(edit self, answer: List<F64>?) {
  require @is_ready(), if answer is some(imbalances) { imbalances.size == @size() }
  claim identical(@typical_sizes, old @typical_sizes) and identical(@bounds, old @bounds)
  claim if (old self).is_on_course() { @is_on_course() }

  // It only moves to a point that wasn't rejected.
  claim identical(@here, old @here)
    or answer is some(imbalances)
      and (old self).proposal() is :visit(x)
      and identical(@here.x, x)
      and identical(@here.imbalances, imbalances)

  // A rejected step limits the next, and only an answer to a step lifts the limit.
  claim if (old self).probed_unknown() is none {
    if answer is none and (old self).proposal() is :visit(x) {
      must_stay_within(@rejected_distance, vector.distance(old @here.x, x, @typical_sizes))
        and must_stay_within(@rejected_distance, old @rejected_distance else F64.infinity())
    }
  } else {
    identical(@rejected_distance, old @rejected_distance)
  }

  :visit(x) = @proposal() else return
  if @probed_unknown() is none {
    limit = rejection.tightened(@rejected_distance, vector.distance(@here.x, x, @typical_sizes))
    @rejected_distance = if answer is none { limit } else { none }
  }

  if edit @stage is :surveying(survey) {
    survey.learn(answer)
  } else if edit @stage is :attempting(attempt) {
    if attempt.learn(answer) and answer is some(imbalances) { @here = Point { x, imbalances } }
  } else if @stage is :crossing(crossing, _) {
    is_noise = answer is some(imbalances) and crossing.has_succeeded(imbalances, @tolerances)
    @stage = if is_noise { :stopped(:precision_limit) } else { :between }
  } else if answer is some(imbalances) {
    @land(Point { x, imbalances })
  } else if edit @stage is :leaping(trial) {
    trial.back_off()
  }
}

// Whether it has stopped with a best point that the passes know nothing of. Unknowns were held on
// the way there, so its reason doesn't show that there's no way on.
pub fn FollowUp.has_ended_on_new_ground(self, best: Point, links: Links) -> Bool {
  require best.has_size(@size()), links.size() == @size()

  // After a stall, more passes would mostly crawl until the limit on calls.
  if @stage is not :stopped(:dead_end | :at_bound | :precision_limit) { return false }
  @findings.is_new_ground(best, links)
}

fn FollowUp.start_survey(edit self) {
  @stage = Stage.starting(Survey.new(@here, @typical_sizes, @bounds, @round.nudge))
}

fn FollowUp.remember(edit self, take survey: Survey) {
  require survey.size() == @size(), survey.is_done()

  match @round.opening {
    :leap => @wide_survey = survey
    :crossing => @close_slopes = @wide_survey.map(wider => survey.true_slopes(wider))
  }
}

fn FollowUp.next_leap(self, survey: Survey) -> Stage? {
  require survey.size() == @size(), survey.is_done()
  claim if result is some(stage) {
    stage is :leaping(trial) and trial.size() == @size() and @can_try(trial)
  }

  if @leaps != :allowed { return none }
  unmet = balance.unmet_equations(@here.imbalances, @tolerances)
  is_idle = try leap.idle_unknowns(survey.columns, unmet, @plan.free_unknowns(), @bounds)
  direction = leap.direction(@here.x, @typical_sizes, @bounds, is_idle)
  trial = Trial.new(direction, @typical_sizes, @rejected_distance)
  if @can_try(trial) { :leaping(trial) } else { none }
}

// A leap needn't improve anything. It's enough that the slopes may be of more use where it lands.
fn FollowUp.land(edit self, take landing: Point) {
  require landing.has_size(@size())

  @stage = :between
  unmet = balance.unmet_equations(@here.imbalances, @tolerances)
  if unmet.all(i => landing.imbalances[i] == @here.imbalances[i]) { return }
  (@here, @leaps) = (landing, :landed)
  @start_survey()
}

fn FollowUp.next_crossing(self, survey: Survey) -> Stage? {
  require survey.size() == @size(), survey.is_done()
  claim if result is some(stage) {
    stage is :crossing(crossing, x)
      and crossing.size() == @size()
      and allow(@bounds, x)
      and @may_step_to(x)
  }

  crossing = try Crossing.plan(@here, survey.columns, @typical_sizes, @tolerances, @bounds)
  trial = Trial.new(crossing.direction, @typical_sizes, @rejected_distance)
  if @can_try(trial) { :crossing(crossing, trial.destination(@here.x, @bounds)) } else { none }
}

fn FollowUp.can_try(self, trial: Trial) -> Bool {
  require trial.size() == @size()

  not trial.has_given_up() and @may_step_to(trial.destination(@here.x, @bounds))
}

fn FollowUp.may_step_to(self, x: [F64]) -> Bool {
  require x.size == @size()

  rejection.is_short_enough(@here.x, x, @typical_sizes, @rejected_distance)
}

fn FollowUp.start_next_attempt(edit self, best: Point, links: Links) {
  require best.has_size(@size()), links.size() == @size()
  claim @follows(old self, best) and @starts_afresh()

  while @plan.next_part() is some(part) {
    // Without this, a project that adds the package is told of a loop that may not end.
    decreases @plan.waiting.size

    if part.pairs.is_empty() or @is_settled(part) { continue }

    // The descent on the whole system has been tried from here.
    if part.pairs.size == @size() and @leaps != :landed {
      @plan.hold_for(part, @round, @here.imbalances, links)
      continue
    }

    attempt = Attempt.new(part, @here, @typical_sizes, @tolerances, @bounds, @rejected_distance)
    @stage = :attempting(attempt)
    return
  }

  @end_round(best, links)
}

fn FollowUp.should_go_on(self, attempt: Attempt) -> Bool {
  require attempt.size() == @size()

  :visit(x) = attempt.proposal(@here.x) else return false
  not @is_settled(attempt.part) and (attempt.probed_unknown() is not none or @may_step_to(x))
}

// Just meeting the tolerances wouldn't do. A point with one equation barely unmet could then have a
// smaller sum of squares, and stay the best.
fn FollowUp.is_settled(self, part: Part) -> Bool {
  proved require part.fits(@size())

  margin = F64(@size()).sqrt()
  part.pairs.all(pair => {
    balance.is_met(margin * @here.imbalances[pair.equation], @tolerances[pair.equation])
  }) and @is_met(part)
}

fn FollowUp.is_met(self, part: Part) -> Bool {
  proved require part.fits(@size())

  part.equations.all(i => balance.is_met(@here.imbalances[i], @tolerances[i]))
}

fn FollowUp.conclude(edit self, attempt: Attempt, best: Point, links: Links) {
  require attempt.size() == @size(), best.has_size(@size()), links.size() == @size()
  claim @follows(old self, best)

  part = attempt.part
  if @is_met(part) { return @findings.note_met(part) }
  if @plan.was_upset(part, @here.x, best.x, @typical_sizes, links) { return }
  if attempt.proposal(@here.x) is :stop(ending) { @record_failure(attempt, ending, links) }
  @plan.hold_for(part, @round, @here.imbalances, links)
  if attempt.has_strayed(@here.imbalances, @tolerances) { @go_back_to(best) }
}

fn FollowUp.record_failure(edit self, attempt: Attempt, ending: Reason, links: Links) {
  require attempt.size() == @size(), links.size() == @size()

  stopped = attempt.unknowns_on_bounds(@here.x)
  @plan.note_stopped(stopped)

  // If the pairs turn out to repeat each other, another choice of them might have met the part.
  is_own_fault = stopped.is_empty()
    and @round.can_clear_later_parts()
    and not (attempt.has_singular_slopes() and @plan.had_other_pairs(attempt.part, links))

  rivals = if is_own_fault { @plan.equations_up_to(attempt.part) } else { none }
  @findings.note_failure(attempt.part, ending, @here.imbalances, rivals)
}

// Later parts mustn't be judged from somewhere that a failed attempt only strayed to.
fn FollowUp.go_back_to(edit self, best: Point) {
  require best.has_size(@size())

  @here = best

  // That undoes a leap, so the other parts have to wait for the next one.
  if @leaps == :landed { @plan.skip_the_rest() }
}

fn FollowUp.end_round(edit self, best: Point, links: Links) {
  require best.has_size(@size()), links.size() == @size()
  claim @follows(old self, best) and @starts_afresh()

  if @round.releases_stopped() { @plan.release_stopped(best.x, @bounds) }
  if round.next(@rounds_made, @standing(best, links)) is some(next) {
    @start_round(next, best)
  } else {
    @stage = :stopped(@final_reason(best, links))
  }
}

fn FollowUp.standing(self, best: Point, links: Links) -> Standing {
  require best.has_size(@size()), links.size() == @size()

  Standing {
    has_found_hard_part: @plan.has_found_hard_part,
    has_free_unknown: @plan.free_unknowns().has(true),
    has_lost_ground: balance.is_better(best.imbalances, @here.imbalances, @tolerances),
    reason: @findings.reason(best, links),
  }
}

fn FollowUp.start_round(edit self, next: Round, best: Point) {
  require best.has_size(@size())

  @round = next
  @rounds_made.push_unique(next)
  if @leaps == :landed { @leaps = :allowed }
  if next.surveys == :best_point { @here = best }
  @start_survey()
}

// It takes the slopes from the round for noise to blame a bound. No dead end comes before that
// round.
fn FollowUp.final_reason(self, best: Point, links: Links) -> Reason {
  require best.has_size(@size()), links.size() == @size()

  if @close_slopes is some(columns) {
    @findings.reason_with_bounds(best, links, columns, @bounds)
  } else {
    @findings.reason(best, links)
  }
}
