// Helpers for lists of any kind.

// The numbers from 0 up to `size`.
pub fn positions(size: Size) -> List<Size> {
  claim result.size == size and every position in result { position < size }

  List.filled_by(size, i => Size(i))
}
