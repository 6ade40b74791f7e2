import random

// Returns a descent on x - 0.5 = 0 that has measured its slope at 0, and is about to step.
fn ready_to_step() -> Descent {
  var descent = Descent.new(Point { x: [0.0], imbalances: [-0.5] }, [1.0], [1e-9], [Interval {}])
  :visit(probe) = descent.proposal() else panic("it begins with a probe")
  descent.learn([probe[0] - 0.5])
  descent
}

test "a step that improves the balance is accepted" {
  var descent = ready_to_step()
  expect descent.proposal() == :visit([0.5])
  descent.learn([0.1])
  expect descent.here.x == [0.5]
}

test "a step that is rejected or no better isn't accepted, and the next is half as long" {
  var descent = ready_to_step()
  descent.learn(if each(true, false) { none } else { [0.5] })
  expect descent.here.x == [0.0] and descent.proposal() == :visit([0.25])
}

test "it gives up once its steps are lost in rounding" {
  var descent = ready_to_step()
  for _ in 0..52 { descent.learn(none) }
  expect descent.proposal() == :stop(:blocked)
}

test "slopes that suggest no step stop it, without another call" {
  var descent = Descent.new(Point { x: [0.0], imbalances: [1.0] }, [1.0], [1e-9], [Interval {}])
  for _ in 0..2 { descent.learn([1.0]) }  // It's level on both sides.
  expect descent.proposal() == :stop(:dead_end)
}

test "a step that's no shorter than the rejected one isn't taken, whatever the region allows" {
  var descent = ready_to_step()
  descent.rejected_distance = 0.5
  descent.plan_step()
  expect descent.proposal() == :stop(:dead_end)
}

test "steps that overflow go on shrinking until one doesn't" {
  var descent =
    Descent.new(Point { x: [1.5e308], imbalances: [-9.0] }, [1e308], [1e-9], [Interval {}])
  descent.learn([-9.0 + 1e-8])
  for _ in 0..3 {
    expect descent.proposal() == :visit([F64.infinity()])
    descent.learn(none)
  }

  expect descent.proposal() is :visit(x) and x[0].is_near(1.6875e308, 1e300)
}

test "ground that falls away in either direction isn't level" {
  sign = each(1.0, -1.0)
  (slope, is_level) = each((0.0005, true), (0.002, false))
  var descent = Descent.new(Point { x: [0.0], imbalances: [1.0] }, [1.0], [1e-9], [Interval {}])
  descent.learn([1.0 + sign * slope * fine_nudge])
  expect descent.is_level() == is_level
}

test "after a good step, the slope is updated without a probe" {
  var descent = ready_to_step()
  descent.learn([0.125])

  // The line through (0, -0.5) and (0.5, 0.125) crosses zero at 0.4.
  expect descent.proposal() is :visit(x) and x[0].is_near(0.4, 1e-15)
}

test "updated slopes are rebuilt after two setbacks in a row" {
  var descent = ready_to_step()
  descent.learn([0.125])
  descent.learn(if each(true, false) { none } else { [0.2] })
  expect descent.stage is :stepping(_)
  descent.learn(if each(true, false) { none } else { [0.2] })
  expect descent.proposal() == :visit([0.5 + fine_nudge])
}

test "steps go straight after a short one is rejected, until one is poor or rejected" {
  var descent = ready_to_step()

  // These go from 1/2 down to 1/128.
  for _ in 0..7 {
    expect not descent.is_going_straight
    descent.learn(none)
  }

  descent.learn([1.0 / 256.0 - 0.5])
  expect descent.is_going_straight
  descent.learn(if each(true, false) { none } else { [0.6] })
  expect not descent.is_going_straight
}

test "a rejection shrinks the next step even if a new pass takes it" {
  var descent = ready_to_step()
  descent.learn(none)
  descent.stage = :stopped(:stalled)
  descent.restart_if_stopped(descent.here)
  descent.learn([0.01 - 0.5])
  expect descent.pass == :wide and descent.proposal() == :visit([0.25])
}

test "a new pass takes over a rejected step's region, and any other descent only cuts its own" {
  var descent = ready_to_step()
  (descent.region, descent.rejected_distance) = (Region.new(4.0), 8.0)
  descent.stage = :stopped(:stalled)
  descent.restart_if_stopped(descent.here)
  expect descent.pass == :wide and descent.region.radius == 4.0

  (distance, radius) = each((8.0, 1.0), (0.5, 0.25))
  var other = Descent.new(descent.here, [1.0], [1e-9], [Interval {}])
  other.heed_rejection(distance)
  expect other.region.radius == radius
}

test "whatever came before, a rejected step isn't accepted, and halves the next" (seed: u32) {
  var rng = random.new(seed)
  start = Point { x: [rng.normal(), rng.normal()], imbalances: [9.0, 9.0] }
  var descent = Descent.new(start, [1.0, 30.0], [1e-9, 1e-3], [Interval {}; 2])
  var limit = F64.infinity()
  for _ in 0..150 {
    descent.restart_if_stopped(descent.here)
    :visit(x) = descent.proposal() else break
    is_rejected = rng.chance(0.3)
    if descent.stage is :stepping(step) {
      expect vector.length(step) <= limit * (1.0 + 1e-12)
      limit = if is_rejected { vector.length(step) / 2.0 } else { F64.infinity() }
    }

    before = descent.here
    descent.learn(if is_rejected { none } else { [x[0] * x[0] + x[1].abs() + 1.0, x[0] - x[1]] })
    if is_rejected { expect descent.here == before }
  }
}

test "after a rejection the next point is nearer, even if steps are lost in rounding" (seed: u32) {
  var rng = random.new(seed)
  guess = List.filled_by(2, _ => rng.normal() * F64(10.0).powi(6 * rng.below(4)))
  typical_sizes = List.filled_by(2, _ => rng.normal().exp())
  rows = List.filled_by(2, _ => List.filled_by(3, _ => rng.normal()))
  start = Point { x: guess, imbalances: rows.map(row => row[2]) }
  var descent = Descent.new(start, typical_sizes, [1e-30, 1e-30], [Interval {}; 2])
  var limit = F64.infinity()
  for _ in 0..200 {
    descent.restart_if_stopped(descent.here)
    :visit(x) = descent.proposal() else break
    (a, b) = (x[0] - guess[0], x[1] - guess[1])
    is_rejected = a + b > 0.01 or rng.chance(0.2)
    if descent.stage is :stepping(_) {
      moves = List.filled_by(2, j => (x[j] - descent.here.x[j]) / typical_sizes[j])
      expect vector.length(moves) < limit
      limit = if is_rejected { vector.length(moves) } else { F64.infinity() }
    }

    descent.learn(
      if is_rejected { none } else { rows.map(row => row[0] * a + row[1] * b + row[2]) }
    )
  }
}

test "updated slopes are rebuilt after a few slides that promise next to nothing" {
  // The imbalances are x + 1 and y - 1e-5, and x is on its bound.
  start = Point { x: [0.0, 0.0], imbalances: [1.0, -1e-5] }
  var descent = Descent.new(start, [1.0, 1.0], [1e-9, 1e-9], [Interval { lower: 0.0 }, Interval {}])
  descent.learn([1.0 + fine_nudge, -1e-5])
  descent.learn([1.0, fine_nudge - 1e-5])
  for slides in 0..=max_slight_slides {
    expect descent.stage is :stepping(_)
    descent.learn([1.0, -1e-5 * F64(0.7).powi(slides + 1)])
  }

  expect descent.stage is :surveying(_)
}
