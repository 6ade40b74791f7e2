// Values for the unknowns, and the imbalances that the user's function returned for them.
pub data Point { x: List<F64>, imbalances: List<F64> }

pub fn Point.has_size(self, size: Int) -> Bool { @x.size == size and @imbalances.size == size }
