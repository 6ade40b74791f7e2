import ./parts { Pair }

// Two equations that each depend on their own unknown. The first is the worse.
const best = Point { x: [0.0, 0.0], imbalances: [5.0, 1.0] }

fn own_links() -> Links {
  var links = Links.new(2)
  links.note(best, 0, [6.0, 1.0])
  links.note(best, 1, [5.0, 2.0])
  links
}

// The passes stalled, and then an attempt on each equation ended in this way.
fn after_attempts(endings: [Reason]) -> Findings {
  var findings = Findings.new(:stalled, best.imbalances, [1e-9, 1e-9])
  for i, ending in endings {
    part = Part { equations: [i], pairs: [Pair { equation: i, unknown: i }] }
    findings.note_failure(part, ending, best.imbalances, none)
  }

  findings
}

test "the reason is that of the worst equation that's more than a matter of precision" {
  expect after_attempts([:dead_end, :blocked]).reason(best, own_links()) == :dead_end
  expect after_attempts([:precision_limit, :blocked]).reason(best, own_links()) == :blocked
  expect after_attempts([:precision_limit, :precision_limit]).reason(best, own_links())
    == :precision_limit
}

test "an attempt's reason gives way to that of the passes once its imbalance has changed" {
  moved = Point { ..best, imbalances: [4.0, 1.0] }
  expect after_attempts([:dead_end, :dead_end]).reason(moved, own_links()) == :stalled
}

test "only a dead end is put down to a bound" {
  (ending, expected): (Reason, Reason) = each((:dead_end, :at_bound), (:stalled, :stalled))
  columns: List<List<F64>> = [[1.0, 0.0], [0.0, 1.0]]
  bounds = [Interval { lower: 0.0 }, Interval {}]
  expect after_attempts([ending]).reason_with_bounds(best, own_links(), columns, bounds) == expected
}
