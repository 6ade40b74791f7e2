// A whole search: the descent's passes, and then a follow-up if they end in a dead end or a stall.
// Like them, it proposes a point, and is then told the imbalances there.

must not panic

import ./descent { Descent, Proposal }
import ./follow_up { FollowUp }
import ./links { Links }
import ./survey { Point }

pub type Search { descent: Descent, follow_up: FollowUp? = none, links: Links }
  claim @links.size() == @size()
  claim if @follow_up is some(follow_up) { follow_up.size() == @size() }

pub fn Search.new(start: Point, typical_sizes: [F64], tolerances: [F64]) -> Search {
  require typical_sizes.size > 0, tolerances.size == typical_sizes.size
  require start.has_size(typical_sizes.size)

  Search {
    descent: Descent.new(start, typical_sizes, tolerances),
    links: Links.new(typical_sizes.size),
  }
}

// The number of unknowns.
pub fn Search.size(self) -> Size { @descent.size() }

// The point that the next step or probe starts from.
pub fn Search.here(self) -> read Point {
  if @follow_up is some(follow_up) { follow_up.here } else { @descent.here }
}

// None if the proposed point is a step.
pub fn Search.probed_unknown(self) -> Size? {
  if @follow_up is some(follow_up) { follow_up.probed_unknown() } else { @descent.probed_unknown() }
}

// Moves on from whatever is finished. It has to be called before each proposal.
pub fn Search.prepare(edit self, best: Point) {
  require best.has_size(@size())

  if edit @follow_up is some(follow_up) {
    follow_up.prepare(best, @links)
    return
  }

  @descent.restart_if_stopped(best)
  if @descent.ending() is some(reason) and reason is :dead_end | :stalled {
    @follow_up = FollowUp.new(
      reason, best, @descent.typical_sizes, @descent.tolerances, @descent.rejected_distance,
    )
  }
}

pub fn Search.proposal(self) -> Proposal {
  if @follow_up is some(follow_up) { follow_up.proposal() } else { @descent.proposal() }
}

// Takes the imbalances at the proposed point, or none if it was rejected.
pub fn Search.learn(edit self, answer: List<F64>?) {
  require if answer is some(imbalances) { imbalances.size == @size() }

  if @probed_unknown() is some(unknown) and answer is some(imbalances) {
    @links.note(@here(), unknown, imbalances)
  }

  if edit @follow_up is some(follow_up) { follow_up.learn(answer) } else { @descent.learn(answer) }
}
