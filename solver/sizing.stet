// An unknown's size is its value or its typical size, whichever is more. Probes, steps and nearness
// are all shares of it.

must not panic

pub fn size_of(value: F64, typical_size: F64) -> F64 { max(value.abs(), typical_size) }

// The same, counted in typical sizes, so it's at least 1.
pub fn relative_size(value: F64, typical_size: F64) -> F64 {
  size_of(value, typical_size) / typical_size
}

// The relative size of each unknown.
pub fn sizes_at(x: [F64], typical_sizes: [F64]) -> List<F64> {
  require x.size == typical_sizes.size

  List.filled_by(x.size, j => relative_size(x[j], typical_sizes[j]))
}

// A move by an unknown's whole size. Crossing zero would be the likeliest way to be rejected.
pub fn away_from_zero(value: F64, typical_size: F64) -> F64 {
  size = size_of(value, typical_size)
  if value < 0.0 { -size } else { size }
}
