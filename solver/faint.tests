const unit_sizes = [1.0, 1.0]

// The slopes of x + y and x + (1 + gap)y.
fn slopes_with(gap: F64, probe: F64) -> Qr {
  blur = Blur { rows: [1e-15, 1e-15], columns: [1.0 / probe, 1.0 / probe] }
  Qr.from_columns([[1.0, 1.0], [1.0, 1.0 + gap]], blur)
}

test "a miss is put down to the blur, a faint slope or a conflict, by its size" {
  (miss, expected) = each((0.0, "blur"), (1e-14, "blur"), (1e-9, "faint"), (1e-3, "conflict"))
  found = match likely_cause(
    slopes_with(0.0, 1e-8),
    [4.0, 4.0 + miss],
    [1.0, 1.0 + miss],
    unit_sizes,
  ) {
    :no_miss => "none"
    :blur => "blur"
    :faint_slope(_) => "faint"
    :conflict => "conflict"
  }

  expect found == expected
}

test "slopes that weren't singular when they were measured leave no miss" {
  expect likely_cause(slopes_with(0.5, 1e-8), [4.0, 5.0], [1.0, 2.0], unit_sizes) == :no_miss
}

test "blurred slopes don't make a true repeat seem to miss" {
  expect likely_cause(slopes_with(5e-8, 1e-8), [4.0, 4.0], [1.0, 1.0], unit_sizes) == :blur
}

test "a slope is confirmed unless it's missing, leads too far or is too steep to have been hidden" {
  (gap, expected) = each((0.0, false), (1e-11, false), (1e-8, true), (1e-4, false))
  (blurred, sharper) = (slopes_with(0.0, 1e-8), slopes_with(gap, 0.01))
  expect is_confirmed([-1e-8, 1e-8], blurred, sharper, unit_sizes) == expected
}

// Tells the look of a step that leaves seeming repeats this far apart.
fn Look.step_with(edit self, miss: F64) -> AfterStep {
  blurred = slopes_with(0.0, 1e-8)
  @note_step(blurred, [4.0, 4.0 + miss], [1.0, 1.0 + miss], [0.0, 0.0], unit_sizes)
}

// Tells it of wide probes that show their slopes to be this far apart.
fn Look.survey_with(edit self, gap: F64) -> AfterSurvey {
  @note_survey(slopes_with(0.0, 1e-8), slopes_with(gap, 0.01), [0.0, 0.0], unit_sizes)
}

test "only the first pass looks for a faint slope, and only after a drop" {
  var look = Look.not_due
  expect look.step_with(1e-9) == :judge
  pass = each(Pass.all)
  look.note_drop(pass)
  expect look.step_with(1e-9) == if pass == :quick { :measure_again } else { :judge }
}

test "a slope that's confirmed is climbed once, and the probes then stay wide" {
  var look = Look.due
  expect look.step_with(1e-8) == :measure_again and look.nudge(:quick) == Pass.wide.nudge
  expect look.survey_with(1e-8) == :adopt_and_climb
  expect look.step_with(1e-8) == :climb
  look.note_drop(:quick)
  expect look.step_with(1e-8) == :judge and look.survey_with(1e-8) == :adopt
  expect look.nudge(:quick) == Pass.wide.nudge
}

test "slopes that confirm nothing are discarded, and the same miss isn't looked into again" {
  var look = Look.due
  expect look.step_with(1e-8) == :measure_again
  expect look.survey_with(0.0) == :discard and look.nudge(:quick) == Pass.quick.nudge
  expect look.step_with(1e-8) == :judge
}
