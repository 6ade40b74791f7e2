// Which parts a round has yet to attempt, and which unknowns it holds still.
//
// A part that can't be met is hard, and later rounds hold the unknowns that it depends on.

must not panic

import ./balance { severity_of }
import ./interval { Interval }
import ./links { Links }
import ./lists { positions }
import ./parts { Part }
import ./pass { Pass }
import ./round { Round }
import ./sizing { size_of }
import ./square { is_square }

pub type Plan {
  tolerances: List<F64>,
  roles: List<Role>,
  // For each unknown, whether a failed attempt has left it on a bound.
  is_stopped: List<Bool>,
  // The parts that this round has yet to attempt, with the next one last.
  pub readonly waiting: List<Part> = [],
  // Whether this round has come to hold an unknown.
  pub readonly has_found_hard_part: Bool = false,
}
  claim @roles.size == @size() and @is_stopped.size == @size()
  claim every part in @waiting { part.fits(@size()) }

// In a round, an unknown is moved for some part or is spare. If its part fails, it's either held
// from the next round on, or just doubtful.
type Role = moving | spare | doubtful | held

pub fn Plan.new(tolerances: [F64]) -> Plan {
  Plan {
    tolerances,
    roles: List.filled(tolerances.size, :spare),
    is_stopped: List.filled(tolerances.size, false),
  }
}

// The number of unknowns.
pub fn Plan.size(self) -> Size { @tolerances.size }

// For each unknown, whether it isn't held.
pub fn Plan.free_unknowns(self) -> List<Bool> {
  claim result.size == @size()

  @roles.map(role => role != :held)
}

// Lays out a round, going by the slopes in `columns`.
//
// Each equation prefers the unknown that moves it most. Of two that need the same one, the one that
// it moves by more tolerances gets it, since the other may then be met as well.
pub fn Plan.lay_out(edit self, round: Round, columns: [List<F64>], links: Links) {
  require links.size() == @size()
  proved require columns.size == @size() and is_square(columns)
  claim identical(@tolerances, old @tolerances) and identical(@is_stopped, old @is_stopped)

  needs = List.filled_by(@size(), i => @needs(Size(i), columns, links))
  priority = positions(@size()).sorted_by(i => {
    if needs[i].first() is some(j) { -severity_of(columns[j][i], @tolerances[i]) } else { 0.0 }
  })

  planned = if round.gives_second_tries() {
    parts.split_with_second_tries(needs, priority)
  } else {
    parts.split(needs, priority)
  }

  (@waiting, @has_found_hard_part) = (planned.reversed(), false)
  for edit role in @roles {
    if role != :held { role = :spare }
  }

  for part in @waiting {
    for pair in part.pairs { @roles[pair.unknown] = :moving }
  }
}

// The unknowns that an equation depends on and that aren't held, steepest first.
fn Plan.needs(self, equation: Size, columns: [List<F64>], links: Links) -> List<Size> {
  require links.size() == @size(), equation < @size()
  proved require columns.size == @size() and is_square(columns)
  claim every unknown in result { unknown < @size() }

  is_linked = links.of(equation)
  slopes = columns.map(column => column[equation])
  free = positions(@size()).filter(j => is_linked[j] and @roles[j] != :held)
  free.sorted_by(j => -slopes[j].abs())
}

pub fn Plan.next_part(edit self) -> Part? {
  claim @size() == (old self).size()
  claim if result is some(part) { part.fits(@size()) }
  claim if result is not none { @waiting.size < (old @waiting).size }

  @waiting.pop()
}

pub fn Plan.skip_the_rest(edit self) { @waiting.clear() }

// Holds the unknowns that a failed part's hard equations depend on.
pub fn Plan.hold_for(edit self, part: Part, round: Round, imbalances: [F64], links: Links) {
  require imbalances.size == @size(), links.size() == @size()
  proved require part.fits(@size())
  claim identical(self, Plan {
    ..old self,
    roles: @roles,
    has_found_hard_part: @has_found_hard_part,
  })

  for pair in part.pairs {
    if @roles[pair.unknown] == :moving { @roles[pair.unknown] = :doubtful }
  }

  worst = part.equations.max_by(i => severity_of(imbalances[i], @tolerances[i])) else return
  for equation in part.equations {
    if round.holds_only_for_worst() and equation != worst { continue }

    // A spare unknown hasn't been tried, and may yet meet the equation.
    for j, is_linked in links.of(equation) {
      if is_linked and (@roles[j] is :moving | :doubtful) {
        (@roles[j], @has_found_hard_part) = (:held, true)
      }
    }
  }
}

// Takes the unknowns that a failed attempt has left on their bounds.
pub fn Plan.note_stopped(edit self, unknowns: [Size]) {
  proved require every j in unknowns { j < @size() }
  claim @size() == (old self).size()

  for j in unknowns { @is_stopped[j] = true }
}

// Frees each of those that the best point doesn't have on a bound.
pub fn Plan.release_stopped(edit self, best: [F64], bounds: [Interval]) {
  require best.size == @size(), bounds.size == @size()
  claim identical(self, Plan { ..old self, roles: @roles })

  for j in 0..@size() {
    if @is_stopped[j] and not bounds[j].has_end(best[j]) { @roles[j] = :doubtful }
  }
}

// Whether other pairs could have been chosen for a part. They could if an equation went without an
// unknown, or depends on a spare one.
pub fn Plan.had_other_pairs(self, part: Part, links: Links) -> Bool {
  require links.size() == @size()
  proved require part.fits(@size())

  for j, role in @roles {
    if role == :spare and part.equations.any(i => links.of(i)[j]) { return true }
  }

  part.pairs.size != part.equations.size
}

// The equations of this part and the earlier ones, which set the other unknowns that it depends on.
pub fn Plan.equations_up_to(self, part: Part) -> List<Size> {
  positions(@size()).filter(i => {
    part.equations.has(i) or not @waiting.any(later => later.equations.has(i))
  })
}

// Whether a hard part left an unknown that this one depends on far from the best point, where the
// next round will hold it. This part's failure `here` then shows nothing.
pub fn Plan.was_upset(
  self,
  part: Part,
  here: [F64],
  best: [F64],
  typical_sizes: [F64],
  links: Links,
) -> Bool {
  require here.size == @size(), best.size == @size(), typical_sizes.size == @size()
  require links.size() == @size()
  proved require part.fits(@size())

  for j, role in @roles {
    reach = Pass.wide.nudge * size_of(best[j], typical_sizes[j])
    if role is :moving | :spare or here[j].is_near(best[j], 2.0 * reach) { continue }

    // On a second try, the part's own unknowns are no longer marked as moving.
    if part.pairs.any(pair => pair.unknown == j) { continue }
    for i in part.equations {
      if links.of(i)[j] { return true }
    }
  }

  false
}
