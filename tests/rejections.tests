// Functions that reject points. The search has to go around those, or say that they blocked it.
import nonlinear
import ./helpers { ends_near, from, is_solved_near }

test "none and NaN both reject a point, and the search goes on" {
  expect is_solved_near(
    nonlinear.solve(from([9.0], 1e-10), x => [x[0].ln() + 5.0]),
    [F64(-5.0).exp()],
    margin: 1e-8,
  )
  outcome =
    nonlinear.solve(from([9.0], 1e-10), x => if x[0] > 0.0 { [x[0].ln() + 5.0] } else { none })
  expect is_solved_near(outcome, [F64(-5.0).exp()], margin: 1e-8)
}

test "a solution among rejected points leaves it blocked at their edge" {
  outcome = nonlinear.solve(from([3.0], 1e-10), x => if x[0] >= 1.0 { [x[0]] } else { none })
  expect ends_near(outcome, :blocked, [1.0], margin: 1e-6)
  expect ends_near(
    nonlinear.solve(from([3.0], 1e-10), x => if x[0] == 3.0 { [1.0] } else { none }),
    :blocked,
    [3.0],
    margin: 1e-6,
  )
}

test "an edge doesn't block it when the straight way to the solution is clear" {
  // Downhill from the guess leads to a negative x[0].
  outcome = nonlinear.solve(from([1.0, 1.0], 1e-10), x => {
    if x.any(value => value < 0.0) { return none }
    [x[0] - x[1] + 29.0, x[0] - 1.0]
  })

  expect is_solved_near(outcome, [1.0, 30.0], margin: 1e-8)
}

test "a long step that overshoots an edge doesn't turn it from the way downhill" {
  // From the guess, the straight way leads into the edge, and not to the solution at (4, 1).
  outcome = nonlinear.solve(from([1.0, 1.0], 1e-10), x => {
    if x.any(value => value <= 0.0) { return none }
    (a, b) = (x[0] - 4.0, x[1] - 1.0)
    [a - 2.0 * b + a.powi(3), b - 2.0 * a + b.powi(3)]
  })

  expect outcome is :solved(_)
}

test "rejections along the way aren't blamed for a dead end" {
  outcome = nonlinear.solve(from([3.0], 1e-10), x => if x[0] > 0.9 {
    [(x[0] - 1.0).powi(2) + 5.0]
  } else {
    none
  })

  expect ends_near(outcome, :dead_end, [1.0], margin: 1e-6)
}

test "a blocked pass is the last" {
  // The second pass's probe would reach past this thin fence, to a solution.
  outcome = nonlinear.solve(from([0.0], 1e-10), x => if x[0] <= 1.0 {
    [x[0] - 3.0]
  } else if x[0] < 1.009 or x[0] > 1.011 {
    none
  } else {
    [0.0]
  })

  expect ends_near(outcome, :blocked, [1.0], margin: 1e-6)
}

test "an edge that was left behind isn't blamed for a dead end" {
  // The first unknown can't move until the second has.
  outcome = nonlinear.solve(from([3.0, 3.0], 1e-10), x => {
    if x[0] != 3.0 and x[1] > 2.9 { return none }
    [(x[0] - 1.0).powi(2) + 5.0, x[1]]
  })

  expect ends_near(outcome, :dead_end, [1.0, 0.0], margin: 1e-6)
}
