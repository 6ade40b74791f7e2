// Finds the prices at which three linked markets clear, and then shows what a failure looks like.
import nonlinear { Outcome, Problem }

const goods: List<Text> = ["wheat", "milk", "saffron"]

// Demand less supply, in tonnes of wheat, litres of milk and grams of saffron.
fn shortages(prices: [F64], wheat_reserve: F64) -> List<F64>? {
  if prices.any(price => price <= 0.0) { return none }

  (wheat, milk, saffron) = (prices[0] / 200.0, prices[1] / 0.5, prices[2] / 8.0)

  // Farmers can't grow more than 1,500 tonnes, however high the price.
  harvest = 1500.0 * wheat / (1.0 + wheat)
  [
    wheat_reserve + 900.0 * milk.pow(0.1) / wheat.pow(0.8) - harvest,
    50_000.0 / milk.pow(0.6) - 42_000.0 * milk.sqrt() / (0.5 + 0.5 * harvest / 750.0),
    300.0 / saffron.pow(1.4) - 220.0 * saffron.pow(0.3),
  ]
}

fn find_prices(wheat_reserve: F64) -> Outcome {
  problem = Problem {
    guess: [100.0, 1.0, 5.0],
    typical_sizes: [200.0, 0.5, 8.0],
    tolerances: [0.001, 0.1, 0.001],
  }

  nonlinear.solve(problem, prices => shortages(prices, wheat_reserve))
}

fn report(outcome: Outcome) {
  match outcome {
    :solved(solution) => for i, price in solution.x {
      Console.print("  {goods[i]} clears at {price.to_fixed(2)}")
    }
    :unsolved(best) => {
      Console.print("  no prices were found: {best.reason}")
      for unmet in best.unmet {
        Console.print("  {goods[unmet.equation]} is short by {unmet.imbalance.to_fixed(1)}")
      }
    }
  }
}

fn main() {
  Console.print("In an ordinary year")
  report(find_prices(wheat_reserve: 0.0))
  Console.print("If the state wants 2,000 tonnes of wheat at any price")
  report(find_prices(wheat_reserve: 2000.0))
}
