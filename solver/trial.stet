// A step that tests the function, and isn't expected to go downhill. Either side will do for it.
import ./interval { Interval, allow }
import ./vector

pub type Trial { direction: List<F64>, pub readonly share: F64 }

// It gives up while there's still room for a later step, which has to be shorter.
const least_share = 1e-6

// A move that's cut to fit takes at most this share of its room, since functions often vanish or
// reject the point on a bound.
pub const most_of_room = 0.9

// `direction` is the whole move, which has to fit the bounds. Less of it is tried if the last step
// was rejected.
pub fn Trial.new(
  take direction: List<F64>,
  typical_sizes: [F64],
  rejected_distance: F64?,
) -> Trial {
  require direction.size == typical_sizes.size

  length = vector.distance(List.filled(direction.size, 0.0), direction, typical_sizes)
  Trial { direction, share: min(1.0, (rejected_distance else F64.infinity()) / 2.0 / length) }
}

pub fn Trial.size(self) -> Size { @direction.size }

pub fn Trial.has_given_up(self) -> Bool { not (@share.abs() >= least_share) }

// An unknown with no room on the other side stays on the first.
pub fn Trial.destination(self, from: [F64], bounds: [Interval]) -> List<F64> {
  require from.size == @size(), bounds.size == @size()
  claim allow(bounds, result)

  List.filled_by(from.size, j => {
    has_room = not bounds[j].excludes(from[j] + @share * @direction[j])
    share = if has_room { @share } else { @share.abs() }
    bounds[j].nearest(from[j] + share * @direction[j])
  })
}

// After a rejection, it goes half as far on the other side.
pub fn Trial.back_off(edit self) { @share /= -2.0 }
