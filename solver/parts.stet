// Splits a system into parts that can be solved one after another, going by which unknowns each
// equation depends on. This is Dulmage and Mendelsohn's decomposition.
import ./lists { positions }

pub data Pair { equation: Size, unknown: Size }

// Equations that have to be solved together. Moving their unknowns disturbs only later parts.
pub data Part {
  equations: List<Size>,
  // The unknown that's moved for each equation. If there are too few, some equations go without.
  pairs: List<Pair>,
}

pub spec fn Part.fits(self, size: Int) -> Bool {
  (every equation in @equations { equation < size })
    and every pair in @pairs { pair.equation < size and pair.unknown < size }
}

pub fn Part.paired_equations(self) -> List<Size> { @pairs.map(pair => pair.equation) }

// `needs` has the unknowns that each equation depends on, with the one that it prefers first. Where
// there are too few to go around, they go to the equations that are earliest in `priority`.
pub fn split(needs: [List<Size>], priority: [Size]) -> List<Part> {
  proved require are_within(needs) and every equation in priority { equation < needs.size }
  claim every part in result { part.fits(needs.size) }

  var owners: List<Size?> = List.filled(needs.size, none)
  for equation in priority { assign(edit owners, equation, needs) }

  waits = waiting(needs, owners)
  var parts = List<Part>(), is_placed = List.filled(needs.size, false)
  for leader in positions(needs.size).sorted_by(i => waits[i].count(is_waiting => is_waiting)) {
    if is_placed[leader] { continue }
    equations = positions(needs.size).filter(i => waits[leader][i] and waits[i][leader])
    var pairs = List<Pair>()
    for equation in equations {
      is_placed[equation] = true
      if owners.find(equation) is some(unknown) { pairs.push(Pair { equation, unknown }) }
    }

    parts.push(Part { equations, pairs })
  }

  parts
}

// Like `split`, but a part that has too few unknowns is followed by a second try, in which they go
// to the equations that are latest in `priority`. The way that one leads may suit them all.
pub fn split_with_second_tries(needs: [List<Size>], priority: [Size]) -> List<Part> {
  proved require are_within(needs) and every equation in priority { equation < needs.size }
  claim every part in result { part.fits(needs.size) }

  var parts = split(needs, priority)
  if parts.all(part => part.pairs.size == part.equations.size) { return parts }
  for other in split(needs, priority.reversed()) {
    at = parts.find_where(part => part.equations == other.equations) else continue
    if parts[at].paired_equations() != other.paired_equations() { parts.insert(at + 1, other) }
  }

  parts
}

spec fn are_within(needs: [List<Size>]) -> Bool {
  every unknowns in needs {
    every unknown in unknowns { unknown < needs.size }
  }
}

spec fn are_equations(owners: [Size?]) -> Bool {
  every owner in owners {
    if owner is some(equation) { equation < owners.size }
  }
}

spec fn is_square(rows: [List<Bool>]) -> Bool {
  every row in rows { row.size == rows.size }
}

// Makes an equation the owner of an unknown, if one is spare or other equations can trade theirs.
fn assign(edit owners: [Size?], newcomer: Size, needs: [List<Size>]) {
  proved require newcomer < needs.size == owners.size and are_within(needs)
  proved require are_equations(owners)
  claim are_equations(owners)

  var askers: List<Size> = [newcomer], asked_by: List<Size?> = List.filled(needs.size, none)
  for at in 0..needs.size {
    invariant every equation in askers { equation < needs.size }

    asker = askers.get(at) else return
    for unknown in needs[asker] {
      invariant every equation in askers { equation < needs.size }

      if asked_by[unknown] is not none { continue }
      asked_by[unknown] = asker
      askers.push(owners[unknown] else return trade(edit owners, unknown, asked_by))
    }
  }
}

// Gives a spare unknown to the equation that asked for it, and passes on the one that this frees.
fn trade(edit owners: [Size?], spare: Size, asked_by: [Size?]) {
  proved require spare < owners.size == asked_by.size
  proved require are_equations(owners) and are_equations(asked_by)
  claim are_equations(owners)

  var unknown = spare
  for _ in 0..owners.size {
    freed = owners.find(asked_by[unknown])
    owners[unknown] = asked_by[unknown]
    unknown = freed else return
  }
}

// For each equation, which ones can't be left until after it. That includes itself.
fn waiting(needs: [List<Size>], owners: [Size?]) -> List<List<Bool>> {
  proved require owners.size == needs.size and are_within(needs) and are_equations(owners)
  claim result.size == needs.size and is_square(result)

  var waits = List.filled(needs.size, List.filled(needs.size, false))
  for equation, unknowns in needs {
    waits[equation][equation] = true
    for unknown in unknowns {
      if owners[unknown] is some(owner) { waits[equation][owner] = true }
    }
  }

  make_transitive(edit waits)

  // An equation with no unknown of its own competes with those that it waits for, so it joins them.
  for equation in 0..needs.size {
    if owners.has(equation) { continue }
    for rival in 0..needs.size {
      if waits[equation][rival] { waits[rival][equation] = true }
    }
  }

  make_transitive(edit waits)
  waits
}

// Warshall's algorithm.
simd fn make_transitive(edit waits: [List<Bool>]) {
  proved require is_square(waits)
  claim is_square(waits)

  for middle in 0..waits.size {
    onward = copy waits[middle]
    for edit row in waits {
      if not row[middle] { continue }
      for i in 0..row.size { row[i] = row[i] or onward[i] }
    }
  }
}
