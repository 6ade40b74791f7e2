fn plane(x: [F64]) -> List<F64> { [2.0 * x[0] + 3.0 * x[1], 5.0 * x[0] - x[1]] }

// Surveys the plane, and returns the probes too. Every number here is exact in binary.
fn run(
  x: List<F64>,
  is_allowed: fn([F64]) -> Bool,
  first: Interval = Interval {},
) -> (Survey, List<List<F64>>) {
  var survey =
    Survey.new(Point { x, imbalances: plane(x) }, [1.0, 8.0], [first, Interval {}], 0.125)
  var probes = List<List<F64>>()
  while not survey.is_done() {
    probe = survey.probe()
    survey.learn(if is_allowed(probe) { plane(probe) } else { none })
    probes.push(probe)
  }

  (survey, probes)
}

test "slopes are per typical size, and nudges follow the larger of that and the value" {
  (survey, probes) = run([-16.0, 0.0], _ => true)
  expect probes == [[-18.0, 0.0], [-16.0, 1.0]]
  expect survey.columns == [[2.0, 5.0], [24.0, -8.0]] and not survey.has_gap
}

test "a rejected nudge is followed by a shorter one on the other side" {
  (survey, probes) = run([1.0, 0.0], x => x[0] <= 1.0)
  expect probes == [[1.125, 0.0], [0.96875, 0.0], [1.0, 1.0]]
  expect survey.columns == [[2.0, 5.0], [24.0, -8.0]] and not survey.has_gap
}

test "an unknown that can't move leaves a gap, and the rest are still measured" {
  (survey, _) = run([1.0, 0.0], x => x[0] == 1.0)
  expect survey.columns == [[0.0, 0.0], [24.0, -8.0]] and survey.has_gap
}

test "a nudge that changes nothing is tried once on the other side" {
  (answer, slope): (List<F64>?, F64) = each(([4.0], 8.0), ([5.0], 0.0), (none, 0.0))
  var survey = Survey.new(Point { x: [1.0], imbalances: [5.0] }, [1.0], [Interval {}], 0.125)
  survey.learn([5.0])
  expect survey.probe() == [0.875]
  survey.learn(answer)
  expect survey.columns == [[slope]] and not survey.has_gap
}

test "a nudge that would cross a bound goes the other way" {
  (survey, probes) = run([1.0, 0.0], _ => true, Interval { upper: each(1.0, 1.1) })
  expect probes == [[0.875, 0.0], [1.0, 1.0]]
  expect survey.columns == [[2.0, 5.0], [24.0, -8.0]] and not survey.has_gap
}

test "from a bound, a rejected nudge is followed by a shorter one on the same side" {
  (_, probes) = run([1.0, 0.0], x => x[0] > 0.9, Interval { upper: 1.0 })
  expect probes == [[0.875, 0.0], [0.96875, 0.0], [1.0, 1.0]]
}

test "from a bound, a nudge that changes nothing isn't repeated" {
  origin = Point { x: [1.0], imbalances: [5.0] }
  var survey = Survey.new(origin, [1.0], [Interval { lower: 1.0 }], 0.125)
  survey.learn([5.0])
  expect survey.columns == [[0.0]] and not survey.has_gap
}

test "a range that's narrower than a nudge is still measured" {
  bounds = Interval { lower: 1.0, upper: 1.0 + each(0.01, 1e-9, 4.0 * F64.epsilon()) }
  (survey, probes) = run([each(bounds.lower, bounds.upper), 0.0], _ => true, bounds)
  expect probes.size == 2 and bounds.lower <= probes[0][0] <= bounds.upper
  expect survey.columns[0][0].is_near(2.0, 1e-5) and survey.columns[0][1].is_near(5.0, 1e-5)
}

test "a fixed unknown isn't probed, and leaves no gap" {
  (survey, probes) = run([1.0, 0.0], _ => true, Interval { lower: 1.0, upper: 1.0 })
  expect probes == [[1.0, 1.0]]
  expect survey.columns == [[0.0, 0.0], [24.0, -8.0]] and not survey.has_gap
}

// Surveys a parabola from 0, where it's this far from its bottom.
fn survey_of_hollow(offset: F64, width: F64) -> Survey {
  origin = Point { x: [0.0], imbalances: [1.0 + offset * offset] }
  var survey = Survey.new(origin, [1.0], [Interval {}], width)
  survey.learn([1.0 + (survey.probe()[0] + offset).powi(2)])
  survey
}

test "a slope is put down to curvature within about 1e-5 of a hollow's bottom" {
  (offset, is_curvature) = each((0.0, true), (1e-5, true), (1.2e-5, false))
  slopes = survey_of_hollow(offset, 1e-3).true_slopes(survey_of_hollow(offset, 0.01))
  expect (slopes[0][0] == 0.0) == is_curvature
}
