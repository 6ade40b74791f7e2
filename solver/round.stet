// What each round of a follow-up does, and which comes next.
//
// Every round surveys a point, splits the system into parts by what it sees there, takes its
// opening step if it has one to take, and attempts the parts in order.

must not panic

import ./crossing
import ./pass { Pass }
import ./reason { Reason }

pub type Place = best_point | where_it_is

// A leap moves idle unknowns together, and a crossing tells noise from a dead end.
pub type Opening = leap | crossing

// - `after_hard_part` holds still the unknowns that a part which couldn't be met depends on.
// - `for_link` follows a round that lost ground though no part was hard. Some equation then depends
//   on an unknown that had seemed not to move it, and a survey where that round ended may see how.
// - `for_noise` takes a whole round, since its calls may move the best point, and so unsettle a
//   part.
pub table Round   | surveys: Place | opening: Opening | nudge: F64 {
  first           | :best_point    | :leap            | Pass.wide.nudge
  after_hard_part | :best_point    | :leap            | Pass.wide.nudge
  for_link        | :where_it_is   | :leap            | Pass.wide.nudge
  for_noise       | :best_point    | :crossing        | crossing.reach
}

// A part with too few unknowns is tried a second time, with those going to its other equations.
pub fn Round.gives_second_tries(self) -> Bool { self == :first }

// Only a failed part's worst equation is taken to be hard, which gives the rest another chance. To
// go on that way could take a round for each equation.
pub fn Round.holds_only_for_worst(self) -> Bool { self == :first }

// A part that fails clear of its own unknowns' bounds isn't held back by later parts. A later round
// can't show that, since unknowns are then held for them.
pub fn Round.can_clear_later_parts(self) -> Bool { self == :first }

// An attempt may have taken an unknown to its bound while another part kept the point from being
// the best. It gets one more chance, or it would be held short of that bound.
pub fn Round.releases_stopped(self) -> Bool { self == :first }

// How things stand at the end of a round.
pub data Standing {
  has_found_hard_part: Bool,
  // Whether any unknown isn't held.
  has_free_unknown: Bool,
  // Whether the round has ended somewhere worse than the best point.
  has_lost_ground: Bool,
  // Why the best point is no solution, going by what's known so far.
  reason: Reason,
}

// The round to follow those that have been made, or none if the follow-up is over.
pub fn next(made: [Round], standing: Standing) -> Round? {
  if standing.has_found_hard_part {
    if standing.has_free_unknown { return :after_hard_part }
  } else if standing.has_lost_ground and not made.has(:for_link) {
    return :for_link
  }

  may_be_noise = standing.reason is :dead_end | :stalled
  if may_be_noise and not made.has(:for_noise) { :for_noise } else { none }
}
