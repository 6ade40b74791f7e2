import ./point { Point }

// The first two equations are one part, in x and y. The second needs z too, which the third sets.
const columns: List<List<F64>> = [[2.0, 1.0, 0.0], [1.0, 2.0, 0.0], [0.0, 1.0, 1.0]]

fn known_links() -> Links {
  var links = Links.new(3)
  origin = Point { x: [0.0, 0.0, 0.0], imbalances: [0.0, 0.0, 0.0] }
  for j, column in columns { links.note(origin, j, column) }
  links
}

// The third equation is met, and then the other two fail, with the first as the worse.
fn after_failure(round: Round) -> Plan {
  var plan = Plan.new([1e-9, 1e-9, 1e-9])
  plan.lay_out(round, columns, known_links())
  expect plan.next_part() is some(first) and first.equations == [2]
  part = plan.next_part() else panic("there are two parts")
  plan.hold_for(part, round, [5.0, 1.0, 0.0], known_links())
  plan
}

test "the first round holds only what the worst equation needs, and a later one all that its part does" {
  expect after_failure(:first).free_unknowns() == [false, false, true]
  expect after_failure(:after_hard_part).free_unknowns() == [false, false, false]
}

test "the next round moves no unknown that's held, and starts with no hard part" {
  var plan = after_failure(:first)
  expect plan.has_found_hard_part
  plan.lay_out(:after_hard_part, columns, known_links())
  expect not plan.has_found_hard_part
  expect plan.waiting.flat_map(part => part.pairs).map(pair => Int(pair.unknown)) == [2]
}

test "a stopped unknown is released unless the best point has it on its bound" {
  var plan = after_failure(:first)
  plan.note_stopped([0, 1])
  plan.release_stopped([0.0, 0.5, 0.0], [Interval { lower: 0.0 }; 3])
  expect plan.free_unknowns() == [false, true, true]
}
