const unit_sizes = [1.0, 1.0]

// The slopes of x + y and x + (1 + gap)y.
fn slopes_with(gap: F64, probe: F64) -> Qr {
  blur = Blur { rows: [1e-15, 1e-15], columns: [1.0 / probe, 1.0 / probe] }
  Qr.from_columns([[1.0, 1.0], [1.0, 1.0 + gap]], blur)
}

test "a miss is put down to the blur, a faint slope or a conflict, by its size" {
  (miss, expected) = each((0.0, "blur"), (1e-14, "blur"), (1e-9, "faint"), (1e-3, "conflict"))
  found = match likely_cause(
    slopes_with(0.0, 1e-8),
    [4.0, 4.0 + miss],
    [1.0, 1.0 + miss],
    unit_sizes,
  ) {
    :no_miss => "none"
    :blur => "blur"
    :faint_slope(_) => "faint"
    :conflict => "conflict"
  }

  expect found == expected
}

test "slopes that weren't singular when they were measured leave no miss" {
  expect likely_cause(slopes_with(0.5, 1e-8), [4.0, 5.0], [1.0, 2.0], unit_sizes) == :no_miss
}

test "blurred slopes don't make a true repeat seem to miss" {
  expect likely_cause(slopes_with(5e-8, 1e-8), [4.0, 4.0], [1.0, 1.0], unit_sizes) == :blur
}

test "a slope is confirmed unless it's missing, leads too far or is too steep to have been hidden" {
  (gap, expected) = each((0.0, false), (1e-11, false), (1e-8, true), (1e-4, false))
  (blurred, sharper) = (slopes_with(0.0, 1e-8), slopes_with(gap, 0.01))
  expect is_confirmed([-1e-8, 1e-8], blurred, sharper, unit_sizes) == expected
}
