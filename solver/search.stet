// A whole search: the descent's passes, and then a follow-up if they end in a dead end or a stall.
// If the follow-up finds new ground, the passes start again from there. Like them, it proposes a
// point, and is then told the imbalances there.

must not panic

import ./descent { Descent, Proposal }
import ./follow_up { FollowUp }
import ./interval { Interval, allow }
import ./links { Links }
import ./point { Point }
import ./rejection { must_stay_within }
import ./survey { moves_only }
import ./vector

pub type Search { descent: Descent, follow_up: FollowUp? = none, links: Links }
  claim @links.size() == @size() and @descent.is_ready()
  claim if @follow_up is some(follow_up) {
    identical(follow_up.typical_sizes, @descent.typical_sizes)
      and identical(follow_up.bounds, @descent.bounds)
  }

pub fn Search.new(
  start: Point,
  typical_sizes: [F64],
  tolerances: [F64],
  bounds: [Interval],
) -> Search {
  require typical_sizes.size > 0, tolerances.size == typical_sizes.size
  require start.has_size(typical_sizes.size), bounds.size == typical_sizes.size
  claim identical(result.here(), start) and result.is_on_course()
  claim result.size() == typical_sizes.size
  claim identical(result.typical_sizes(), typical_sizes) and identical(result.bounds(), bounds)

  Search {
    descent: Descent.new(start, typical_sizes, tolerances, bounds),
    links: Links.new(typical_sizes.size),
  }
}

// The number of unknowns.
pub fn Search.size(self) -> Size { @descent.size() }

// The point that the next step or probe starts from.
pub fn Search.here(self) -> read Point {
  if @follow_up is some(follow_up) { follow_up.here } else { @descent.here }
}

// None if the proposed point is a step.
pub fn Search.probed_unknown(self) -> Size? {
  if @follow_up is some(follow_up) { follow_up.probed_unknown() } else { @descent.probed_unknown() }
}

pub spec fn Search.typical_sizes(self) -> [F64] { @descent.typical_sizes }

pub spec fn Search.bounds(self) -> [Interval] { @descent.bounds }

pub spec fn Search.rejected_distance(self) -> F64? {
  if @follow_up is some(follow_up) {
    follow_up.rejected_distance
  } else {
    @descent.rejected_distance
  }
}

pub spec fn Search.is_on_course(self) -> Bool {
  if @follow_up is some(follow_up) { follow_up.is_on_course() } else { @descent.is_on_course() }
}

pub fn Search.is_ready(self) -> Bool {
  if @follow_up is some(follow_up) { follow_up.is_ready() } else { true }
}

// Moves on from whatever is finished. It has to be called before each proposal.
pub fn Search.prepare(edit self, best: Point) {
  require best.has_size(@size())
  claim @is_ready() and identical(@typical_sizes(), (old self).typical_sizes())
  claim identical(@bounds(), (old self).bounds())
  claim identical(@here(), (old self).here()) or identical(@here(), best)
  claim identical(@rejected_distance(), (old self).rejected_distance())
  claim if (old self).is_on_course() { @is_on_course() }

  // A step heeds the latest rejection.
  claim if (old self).is_on_course() and @probed_unknown() is none and @proposal() is :visit(x) {
    if @rejected_distance() is some(limit) and vector.is_finite(x) {
      vector.distance(@here().x, x, @typical_sizes()) < limit
    }
  }

  if edit @follow_up is some(follow_up) {
    follow_up.prepare(best, @links)
    if follow_up.has_ended_on_new_ground(best, @links) {
      var next = Descent.new(best, @descent.typical_sizes, @descent.tolerances, @descent.bounds)
      if follow_up.rejected_distance is some(distance) { next.heed_rejection(distance) }
      (@follow_up, @descent) = (none, next)
    }

    return
  }

  @descent.restart_if_stopped(best)
  if @descent.ending() is some(reason) and reason is :dead_end | :stalled {
    @follow_up = FollowUp.new(
      reason, best, @descent.typical_sizes, @descent.tolerances, @descent.bounds,
      @descent.rejected_distance,
    )
  }
}

pub fn Search.proposal(self) -> Proposal {
  require @is_ready()
  claim if result is :visit(x) { x.size == @size() }
  claim if @is_on_course() and allow(@bounds(), @here().x) and result is :visit(x) {
    allow(@bounds(), x)
  }

  claim if @is_on_course() and @probed_unknown() is some(unknown) and result is :visit(x) {
    moves_only(unknown, @here().x, x)
  }

  if @follow_up is some(follow_up) { follow_up.proposal() } else { @descent.proposal() }
}

// Takes the imbalances at the proposed point, or none if it was rejected.
pub fn Search.learn(edit self, answer: List<F64>?) {
  require @is_ready(), if answer is some(imbalances) { imbalances.size == @size() }
  proved require @proposal() is :visit(_)
  claim identical(@typical_sizes(), (old self).typical_sizes())
  claim identical(@bounds(), (old self).bounds())
  claim if (old self).is_on_course() { @is_on_course() }

  // It only moves to a point that wasn't rejected.
  claim identical(@here(), (old self).here())
    or answer is some(imbalances)
      and (old self).proposal() is :visit(x)
      and identical(@here().x, x)
      and identical(@here().imbalances, imbalances)

  // A rejected step limits the next, and only an answer to a step lifts the limit.
  claim if (old self).probed_unknown() is none {
    if answer is none and (old self).proposal() is :visit(x) {
      must_stay_within(
        @rejected_distance(),
        vector.distance((old self).here().x, x, @typical_sizes()),
      )
        and must_stay_within(
          @rejected_distance(),
          (old self).rejected_distance() else F64.infinity(),
        )
    }
  } else {
    identical(@rejected_distance(), (old self).rejected_distance())
  }

  if @probed_unknown() is some(unknown) and answer is some(imbalances) {
    @links.note(@here(), unknown, imbalances)
  }

  if edit @follow_up is some(follow_up) { follow_up.learn(answer) } else { @descent.learn(answer) }
}
