import random

// Each part's equations, and then its unknowns.
fn outline(needs: [List<Size>], priority: [Size]) -> List<(List<Size>, List<Size>)> {
  split(needs, priority).map(part => (part.equations, part.pairs.map(pair => pair.unknown)))
}

test "a part comes after those whose unknowns it depends on" {
  expect outline([[0, 1, 2], [1, 0], [2]], [0, 1, 2]) == [([2], [2]), ([0, 1], [0, 1])]
  expect outline([[0, 1], [0]], [0, 1]) == [([1], [0]), ([0], [1])]
}

test "equations that compete for an unknown are one part, and the first in priority gets it" {
  expect split([[0], [0], []], [1, 0, 2]) == [
    Part { equations: [2], pairs: [] },
    Part { equations: [0, 1], pairs: [Pair { equation: 1, unknown: 0 }] },
  ]
}

test "with unknowns to spare, an equation gets the one that it prefers" {
  expect outline([[1, 0], []], [0, 1]) == [([0], [1]), ([1], [])]
}

// The most equations that can each have an unknown, found by trying every way.
fn most_pairs(needs: [List<Size>], taken: List<Size>) -> Int {
  unknowns = needs.first() else return 0
  var most = most_pairs(needs[1..], taken)
  for unknown in unknowns {
    if not taken.has(unknown) {
      most = max(most, 1 + most_pairs(needs[1..], taken + [unknown]))
    }
  }

  most
}

test "no part disturbs an earlier one, and as many equations as can have unknowns do" (seed: u32) {
  var rng = random.new(seed)
  (all, density) = (positions(Size(rng.between(1, 6))), rng.float())
  needs = all.map(_ => all.filter(_ => rng.chance(density)))
  var done = List<Size>(), moved = List<Size>()
  for part in split(needs, rng.sample(all, all.size)) {
    for pair in part.pairs {
      expect part.equations.has(pair.equation) and needs[pair.equation].has(pair.unknown)
      expect not moved.has(pair.unknown) and not done.any(i => needs[i].has(pair.unknown))
      moved.push(pair.unknown)
    }

    done.extend(part.equations)
  }

  expect done.sorted() == all and moved.size == most_pairs(needs, [])
}

test "a part with too few unknowns gets a second try with other equations, and no other part does" {
  parts = split_with_second_tries([[0], [0], [0, 1]], [0, 1, 2])
  expect parts.map(part => part.paired_equations()) == [[0], [1], [2]]
  expect parts.map(part => part.equations) == [[0, 1], [0, 1], [2]]
}
