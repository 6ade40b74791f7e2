// Counts how often the standard systems are solved from scattered guesses, and times large ones.
import nonlinear { Outcome }
import random
import ./standard { System }

const tries = 200

fn summary(outcome: Outcome) -> Text {
  match outcome {
    :solved(found) => "solved in {found.evaluations}"
    :unsolved(best) => "{best.reason.name} in {best.evaluations}"
  }
}

// Guesses are up to 100 times the usual ones. With mixed tolerances, each is from 1e-10 to 1e-2.
fn scattered(system: System, has_mixed_tolerances: Bool) -> Text {
  var rng = random.new(1), solved = 0, evaluations = 0, endings = Map<Text, Int>()
  for _ in 0..tries {
    var given = system.problem(system.size, F64(100.0).pow(rng.float()))
    for edit value in given.guess {
      value = value * (1.0 + 0.2 * rng.normal()) + 0.1 * rng.normal()
    }

    if has_mixed_tolerances {
      for edit tolerance in given.tolerances { tolerance = F64(10.0).powi(-rng.between(2, 10)) }
    }

    match nonlinear.solve(given, x => system.imbalances(x)) {
      :solved(found) => {
        solved += 1
        evaluations += found.evaluations
      }
      :unsolved(best) => endings.increment(best.reason.name)
    }
  }

  "{solved} solved, in {evaluations / max(solved, 1)} calls on average {endings}"
}

fn main() {
  Console.print("From 1, 10 and 100 times the usual guess")
  for system in System.all {
    results = [1.0, 10.0, 100.0].map(factor => {
      summary(nonlinear.solve(system.problem(system.size, factor), x => system.imbalances(x)))
    })

    Console.print("  {system.name.pad_end(22)}{results.join(", ")}")
  }

  for is_mixed in [false, true] {
    Console.print(
      "From {tries} guesses, with {if is_mixed { "mixed" } else { "equal" }} tolerances"
    )
    for system in System.all {
      Console.print("  {system.name.pad_end(22)}{scattered(system, is_mixed)}")
    }
  }

  Console.print("Large systems")
  for (system, size) in [(System.broyden_banded, 1000), (:integral_equation, 300)] {
    start = Clock.monotonic()
    outcome = nonlinear.solve(system.problem(size), x => system.imbalances(x))
    Console.print("  {system.name} of {size}: {summary(outcome)}, {Clock.monotonic() - start}")
  }
}
