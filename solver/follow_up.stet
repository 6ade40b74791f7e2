// What a search does before it reports a dead end or a stall. One hard equation can stop a descent
// on the whole system, so this settles the others a part at a time.
//
// Each round surveys the best point, leaps with any idle unknowns, splits the system and attempts
// the parts in order. A part that can't be met is hard, and the next round holds still the unknowns
// that it depends on. Last comes a round that starts with a crossing, to see if what's left is
// noise.

must not panic

import ./attempt { Attempt }
import ./balance
import ./crossing { Crossing }
import ./descent { Proposal }
import ./leap
import ./links { Links }
import ./parts { Part, positions }
import ./pass { Pass }
import ./reason { Reason }
import ./survey { Point, Survey }
import ./trial { Trial }
import ./vector

pub type FollowUp {
  pub readonly typical_sizes: List<F64>,
  tolerances: List<F64>,
  // Why the descent on the whole system stopped.
  first_reason: Reason,
  pub readonly here: Point,
  // If the latest step was rejected, the distance that the next one has to stay under.
  pub readonly rejected_distance: F64?,
  roles: List<Role>,
  // For each equation, how the latest failed attempt on it ended.
  failures: List<Failure?>,
  is_first_round: Bool = true,
  has_found_hard_part: Bool = false,
  has_sought_link: Bool = false,
  has_sought_noise: Bool = false,
  // Whether this round goes on from where a leap landed.
  has_leapt: Bool = false,
  // False once a leap has been rejected at every length.
  may_leap: Bool = true,
  // The parts that this round has yet to attempt, with the next one last.
  waiting: List<Part> = [],
  stage: Stage,
}
  claim @tolerances.size == @size() and @here.has_size(@size())
  claim @roles.size == @size() and @failures.size == @size()
  claim every part in @waiting { part.fits(@size()) }
  claim match @stage {
    :surveying(survey, _) => survey.size() == @size()
    :leaping(trial) => trial.size() == @size()
    :crossing(crossing, x) => crossing.size() == @size() and x.size == @size()
    :attempting(attempt) => attempt.size() == @size()
    :between | :stopped(_) => true
  }

type Stage =
  | surveying(Survey, Purpose)
  | leaping(Trial)
  | crossing(Crossing, List<F64>)
  | attempting(Attempt)
  | between
  | stopped(Reason)

type Purpose = to_leap | to_cross

// In a round, an unknown is moved for some part or is spare. If its part fails, it's either held
// from the next round on, or just doubtful.
type Role = moving | spare | doubtful | held

data Failure { reason: Reason, imbalance: F64 }

pub fn FollowUp.new(
  first_reason: Reason,
  best: Point,
  typical_sizes: [F64],
  tolerances: [F64],
  rejected_distance: F64?,
) -> FollowUp {
  require tolerances.size == typical_sizes.size, best.has_size(typical_sizes.size)

  FollowUp {
    typical_sizes,
    tolerances,
    first_reason,
    here: best,
    rejected_distance,
    roles: List.filled(tolerances.size, :spare),
    failures: List.filled(tolerances.size, none),
    stage: :surveying(Survey.new(best, typical_sizes, Pass.wide.nudge), :to_leap),
  }
}

// The number of unknowns.
pub fn FollowUp.size(self) -> Size { @typical_sizes.size }

// None if the proposed point is a step.
pub fn FollowUp.probed_unknown(self) -> Size? {
  match @stage {
    :surveying(survey, _) => survey.columns.size
    :attempting(attempt) => attempt.probed_unknown()
    :leaping(_) | :crossing(_, _) | :between | :stopped(_) => none
  }
}

// Moves on from whatever is finished. It has to be called before each proposal.
pub fn FollowUp.prepare(edit self, best: Point, links: Links) {
  require best.has_size(@size()), links.size() == @size()

  match @stage {
    :surveying(survey, purpose) => {
      if not survey.is_done() { return }
      if not @has_leapt { @here = best }
      opening = match purpose {
        :to_leap => @next_leap(survey.columns)
        :to_cross => @next_crossing(survey.columns)
      }

      @plan_round(survey.columns, links)
      if opening is some(stage) {
        @stage = stage
        return
      }
    }
    :leaping(trial) => {
      if @can_try(trial) { return }
      @may_leap = false
    }
    :attempting(attempt) => {
      if @should_go_on(attempt) { return }
      @conclude(attempt, best, links)
    }
    :between => @here = best
    :crossing(_, _) | :stopped(_) => return
  }

  @start_next_attempt(best, links)
}

pub fn FollowUp.proposal(self) -> Proposal {
  match @stage {
    :surveying(survey, _) => :visit(survey.probe())
    :leaping(trial) => :visit(trial.destination(@here.x))
    :crossing(_, x) => :visit(x)
    :attempting(attempt) => attempt.proposal(@here.x)
    :between => panic("it wasn't prepared")
    :stopped(reason) => :stop(reason)
  }
}

// Takes the imbalances at the proposed point, or none if it was rejected.
pub fn FollowUp.learn(edit self, answer: List<F64>?) {
  require if answer is some(imbalances) { imbalances.size == @size() }

  :visit(x) = @proposal() else return
  if @probed_unknown() is none {
    limit = min(vector.distance(@here.x, x, @typical_sizes), @rejected_distance else F64.infinity())
    @rejected_distance = if answer is none { limit } else { none }
  }

  if edit @stage is :surveying(survey, _) {
    survey.learn(answer)
  } else if edit @stage is :attempting(attempt) {
    if attempt.learn(answer) and answer is some(imbalances) { @here = Point { x, imbalances } }
  } else if @stage is :crossing(crossing, _) {
    is_noise = answer is some(imbalances) and crossing.has_succeeded(imbalances, @tolerances)
    @stage = if is_noise { :stopped(:precision_limit) } else { :between }
  } else if answer is some(imbalances) {
    @land(Point { x, imbalances })
  } else if edit @stage is :leaping(trial) {
    trial.back_off()
  }
}

// An unknown is idle if its probes changed no unmet equation.
fn FollowUp.next_leap(self, columns: [List<F64>]) -> Stage? {
  if @has_leapt or not @may_leap { return none }
  unmet = @unmet(@here)
  is_idle =
    List.filled_by(@size(), j => { @roles[j] != :held and unmet.all(i => columns[j][i] == 0.0) })

  direction = try leap.direction(@here.x, @typical_sizes, is_idle)
  trial = Trial.new(direction, @typical_sizes, @rejected_distance)
  if @can_try(trial) { :leaping(trial) } else { none }
}

fn FollowUp.next_crossing(self, columns: [List<F64>]) -> Stage? {
  crossing = try Crossing.plan(@here, columns, @typical_sizes, @tolerances)
  trial = Trial.new(crossing.direction, @typical_sizes, @rejected_distance)
  if @can_try(trial) { :crossing(crossing, trial.destination(@here.x)) } else { none }
}

fn FollowUp.can_try(self, trial: Trial) -> Bool {
  not trial.has_given_up() and @is_short_enough(trial.destination(@here.x))
}

// A leap needn't improve anything. It's enough that the slopes may be of more use where it lands.
fn FollowUp.land(edit self, take landing: Point) {
  @stage = :between
  if @unmet(@here).all(i => landing.imbalances[i] == @here.imbalances[i]) { return }
  (@here, @has_leapt) = (landing, true)
  @start_survey(:to_leap)
}

fn FollowUp.start_survey(edit self, purpose: Purpose) {
  width = if purpose == :to_cross { crossing.reach } else { Pass.wide.nudge }
  @stage = :surveying(Survey.new(@here, @typical_sizes, width), purpose)
}

fn FollowUp.unmet(self, point: Point) -> List<Size> {
  positions(@size()).filter(i => not balance.is_met(point.imbalances[i], @tolerances[i]))
}

// Each equation prefers the unknown that moves it most. Of two that need the same one, the one that
// it moves by more tolerances gets it, since the other may then be met as well.
fn FollowUp.plan_round(edit self, columns: [List<F64>], links: Links) {
  needs = positions(@size()).map(i => {
    positions(@size())
      .filter(j => links.of(i)[j] and @roles[j] != :held)
      .sorted_by(j => -columns[j][i].abs())
  })

  priority = positions(@size()).sorted_by(i => {
    if needs[i].first() is some(j) { -columns[j][i].abs() / @tolerances[i] } else { 0.0 }
  })

  @waiting = parts.split(needs, priority).reversed()
  for edit role in @roles {
    if role != :held { role = :spare }
  }

  for part in @waiting {
    for pair in part.pairs { @roles[pair.unknown] = :moving }
  }
}

fn FollowUp.start_next_attempt(edit self, best: Point, links: Links) {
  while @waiting.pop() is some(part) {
    if part.pairs.is_empty() or @is_settled(part) { continue }

    // The descent on the whole system has been tried from here.
    if part.pairs.size == @size() and not @has_leapt {
      @hold_for(part, links)
      continue
    }

    attempt = Attempt.new(part, @here, @typical_sizes, @tolerances, @rejected_distance)
    @stage = :attempting(attempt)
    return
  }

  @end_round(best, links)
}

fn FollowUp.end_round(edit self, best: Point, links: Links) {
  var purpose = Purpose.to_leap
  has_lost_ground = balance.is_better(best.imbalances, @here.imbalances, @tolerances)
  if @has_found_hard_part and @roles.any(role => role != :held) {
    @here = best
  } else if has_lost_ground and not @has_found_hard_part and not @has_sought_link {
    // An equation depends on an unknown that had seemed not to move it. A survey here may see how.
    @has_sought_link = true
  } else {
    reason = @diagnosis(best, links)
    if @has_sought_noise or reason is not (:dead_end | :stalled) {
      @stage = :stopped(reason)
      return
    }

    // This takes a whole round, since its calls may move the best point, and so unsettle a part.
    (@here, @has_sought_noise, purpose) = (best, true, :to_cross)
  }

  (@is_first_round, @has_found_hard_part, @has_leapt) = (false, false, false)
  @start_survey(purpose)
}

// Just meeting the tolerances wouldn't do. A point with one equation barely unmet could then have a
// smaller sum of squares, and stay the best.
fn FollowUp.is_settled(self, part: Part) -> Bool {
  margin = F64(@size()).sqrt()
  part.pairs.all(pair => {
    balance.is_met(margin * @here.imbalances[pair.equation], @tolerances[pair.equation])
  }) and part.equations.all(i => balance.is_met(@here.imbalances[i], @tolerances[i]))
}

fn FollowUp.should_go_on(self, attempt: Attempt) -> Bool {
  :visit(x) = attempt.proposal(@here.x) else return false
  not @is_settled(attempt.part) and (attempt.probed_unknown() is not none or @is_short_enough(x))
}

// A point that overflows is never tried, and only shrinks the next step further.
fn FollowUp.is_short_enough(self, x: [F64]) -> Bool {
  limit = @rejected_distance else return true
  vector.distance(@here.x, x, @typical_sizes) < limit or not vector.is_finite(x)
}

fn FollowUp.conclude(edit self, attempt: Attempt, best: Point, links: Links) {
  part = attempt.part
  if part.equations.all(i => balance.is_met(@here.imbalances[i], @tolerances[i])) { return }
  if @was_upset(part, best, links) { return }

  if attempt.proposal(@here.x) is :stop(ending) {
    // Where there are several equations, a conflict among them can pass for a matter of precision.
    reason = if ending == :precision_limit and part.equations.size > 1 { :dead_end } else { ending }
    for i in part.equations {
      @failures[i] = Failure { reason, imbalance: @here.imbalances[i] }
    }
  }

  @hold_for(part, links)

  // Later parts mustn't be judged from somewhere that this one only strayed to.
  has_strayed = balance.is_better(
    part.equations.map(i => attempt.before[i]),
    part.equations.map(i => @here.imbalances[i]),
    part.equations.map(i => @tolerances[i]),
  )

  if not has_strayed { return }
  @here = best

  // That undoes the leap, so the other parts have to wait for the next one.
  if @has_leapt { @waiting.clear() }
}

// Whether a hard part left an unknown that this one depends on far from where the next round will
// hold it. This part's failure then shows nothing.
fn FollowUp.was_upset(self, part: Part, best: Point, links: Links) -> Bool {
  positions(@size()).any(j => {
    reach = Pass.wide.nudge * survey.away_from_zero(best.x[j], @typical_sizes[j]).abs()
    (@roles[j] is :doubtful | :held)
      and not @here.x[j].is_near(best.x[j], 2.0 * reach)
      and part.equations.any(i => links.of(i)[j])
  })
}

// At first only a part's worst equation is taken to be hard, which gives the rest another chance.
// To go on that way could take a round for each equation.
fn FollowUp.hold_for(edit self, part: Part, links: Links) {
  for pair in part.pairs {
    if @roles[pair.unknown] == :moving { @roles[pair.unknown] = :doubtful }
  }

  worst = part.equations.max_by(i => @here.imbalances[i].abs() / @tolerances[i]) else return
  for equation in part.equations {
    if @is_first_round and equation != worst { continue }

    // A spare unknown hasn't been tried, and may yet meet the equation.
    for j, is_linked in links.of(equation) {
      if is_linked and (@roles[j] is :moving | :doubtful) {
        (@roles[j], @has_found_hard_part) = (:held, true)
      }
    }
  }
}

// The reason is that of the worst equation that's more than a matter of precision.
fn FollowUp.diagnosis(self, best: Point, links: Links) -> Reason {
  for i in @unmet(best).sorted_by(i => -best.imbalances[i].abs() / @tolerances[i]) {
    reason = @reason_for(i, best.imbalances[i], links)
    if reason != :precision_limit { return reason }
  }

  :precision_limit
}

// An attempt's reason only counts if the best point leaves the equation about where it did.
fn FollowUp.reason_for(self, equation: Size, imbalance: F64, links: Links) -> Reason {
  if not links.of(equation).has(true) { return :dead_end }
  failure = @failures[equation] else return @first_reason
  is_current = failure.imbalance.is_near(imbalance, 0.01 * imbalance.abs())
  if is_current { failure.reason } else { @first_reason }
}
