// Remembers which unknowns each equation has been seen to depend on. One survey isn't enough, since
// a search tends to end where a hard equation has gone flat.
import ./point { Point }

pub type Links { rows: List<List<Bool>> }
  claim every row in @rows { row.size == @rows.size }

pub fn Links.new(size: Size) -> Links {
  claim result.size() == size

  Links { rows: List.filled(size, List.filled(size, false)) }
}

pub fn Links.size(self) -> Size { @rows.size }

// Takes the imbalances at a probe of one unknown.
pub fn Links.note(edit self, origin: Point, unknown: Size, imbalances: [F64]) {
  require origin.has_size(@size()), unknown < @size(), imbalances.size == @size()
  claim @size() == (old self).size()

  for i, imbalance in imbalances {
    if imbalance != origin.imbalances[i] { @rows[i][unknown] = true }
  }
}

// For each unknown, whether this equation depends on it.
pub fn Links.of(self, equation: Size) -> [Bool] {
  require equation < @size()
  claim result.size == @size()

  @rows[equation]
}
