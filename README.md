# nonlinear
This package finds values that make several equations balance at the same time, such as the prices that clear linked markets, or the concentrations in a tank at its steady state. You write a function that says how far each equation is from balance, and you need no derivatives. You get back either a true solution, or the best point that was found, with the equations that are still unmet and the reason for stopping.

## Solving a system
Add the package to a Stet project with `stet add PATH_TO_THIS_FOLDER local/nonlinear`. Then pass `solve` a `Problem` and your function.

```stet
import local/nonlinear { Problem }

// Where does the curve y = ln(x) cross a circle of radius 5?
fn imbalances(unknowns: [F64]) -> List<F64>? {
  (x, y) = (unknowns[0], unknowns[1])
  if x <= 0.0 { return none }  // This rejects the point.
  [x * x + y * y - 25.0, y - x.ln()]
}

fn main() {
  problem = Problem { guess: [3.0, 1.0], typical_sizes: [5.0, 1.0], tolerances: [1e-9, 1e-12] }
  match nonlinear.solve(problem, imbalances) {
    :solved(found) => Console.print("x = {found.x[0].to_fixed(4)}, y = {found.x[1].to_fixed(4)}")
    :unsolved(best) => {
      Console.print("stopped at {best.x}: {best.reason}")
      for unmet in best.unmet { Console.print("equation {unmet.equation} is off by {unmet.imbalance}") }
    }
  }
}
```
This prints `x = 4.7510, y = 1.5583`. For a longer example, run `stet run demo/main.stet` in this folder.

Your function returns one *imbalance* for each equation, which is 0 when that equation holds. There must be as many equations as unknowns. It can *reject* a point that makes no sense by returning `none`, a NaN or an infinity. It may be a closure and use ports. If it fails, `solve` fails in the same way, which is how you cancel a search.

A `Problem` needs the first three of these fields.

| Field | What it is |
|-|-|
| `guess` | The search starts here. If there are several solutions, this decides which one is found. |
| `typical_sizes` | This is the rough size of each unknown, such as 1e5 for a pressure in pascals. |
| `tolerances` | For each equation, this is the largest imbalance that counts as met, in that equation's own units. |
| `max_evaluations` | This limits the calls of your function. The default is 200 for each unknown, and 1,000 more. |
| `lower_bounds`, `upper_bounds` | These are the least and the most that each unknown may be. Give either, both or neither. |
| `decimal_places` | Each unknown of a solution is rounded to its own number of places. By default nothing is rounded. |

`solve` fails with an `InvalidProblem` in these cases.
- The lists differ in size, or a number in them isn't finite, though a bound may be infinite.
- A typical size, a tolerance or the limit on calls isn't positive.
- A lower bound is above its upper one, or the guess is outside them.
- A number of decimal places isn't from 0 to 15.
- Your function rejects the guess, or returns the wrong number of imbalances.

## Reading the outcome
The outcome is `solved` if every equation meets its tolerance, and otherwise `unsolved`. Either way, it holds the point `x`, the `imbalances` there, and the number of calls in `evaluations`. Its `on_bounds` lists the unknowns that equal a bound, each as `lower`, `upper` or `fixed`.

An unsolved outcome also lists the `unmet` equations, numbered from 0, with the worst first. They're ranked by `severity()`, which is how many tolerances an equation is from balance. Its `x` is the best point that was tried, which is the one with the least sum of squared severities, and "downhill" is the way in which that sum falls. Its `reason` is one of these.

| Reason | What happened | What to try |
|-|-|-|
| `dead_end` | No step improves the balance, as in a hollow or on a flat spot. | Try another guess. There may be no solution. |
| `at_bound` | The way downhill leads across a bound, and no step within the bounds improves the balance. | Widen the bounds in `on_bounds`, or try another guess. |
| `blocked` | The way downhill leads to rejected points, and heading straight for where the slopes put a solution doesn't help. | Use bounds, another guess, or unknowns with no edge, such as the logarithm of a concentration. |
| `precision_limit` | A solution seems very near, but rounding, noise or a jump hides it. | Loosen the tolerances. |
| `stalled` | There's a way downhill, but progress has all but stopped. | Try another guess, or better typical sizes. |
| `out_of_evaluations` | The limit on calls was reached. | Solve again from the best point. |

The search is local, so no reason shows that there's no solution elsewhere.

## What's proved
The search calls your function at *probes*, which move one unknown to measure the slopes, and at *steps*, which try for a better point. These rules hold whatever your function returns, with or without bounds and rounding (proved.stet).
- A point is called a solution only if your function returned imbalances for it that are all within their own tolerances. If it ever returns such imbalances, the outcome isn't `unsolved`.
- The point that you get is one that your function accepted, and comes with the imbalances that it returned. Every step and probe starts from such a point too, so the search never moves to a rejected one.
- `unmet` has each unmet equation exactly once and no others, and their severities never rise along the list.
- The first call is at your guess. If the outcome is `unsolved`, no point that your function accepted has a smaller sum of squared severities than the one that you get. The sums are compared as floats.
- If your function doesn't fail, `solve` fails exactly in the cases listed above. A mistake in the `Problem` itself is refused before any call.
- The search ends if your function does. It stays within the limit on calls, `evaluations` is their number, and each call gets one finite number for each unknown.
- Every point that your function is given, and the point that you get, is within your bounds.
- `on_bounds` has exactly the unknowns that equal a bound, in order and with the right side. With `at_bound` it isn't empty, and with a fixed unknown the reason isn't `dead_end`.
- Rounding never turns a solution into `unsolved`. A rounded point is checked only if you gave `decimal_places` and a solution has been found, and that call is the last. If the point meets every tolerance, it's the one that you get.
- It doesn't panic, unless your function does or memory runs out.

One more rule is checked at every step, and it's proved that no step gets past the check. After your function rejects a step, the next step is shorter, or else it isn't taken. Both are measured to the points that your function is given.

The proofs go by the search's own record of which calls are steps, probes or the check of a rounded point. It's proved that every call after the first is in that record, and that a probe moves at most one unknown.

## What's only tested
- It finds solutions, and its reasons are right. It's tried on 13 standard systems of Moré, Garbow and Hillstrom, and on flat, noisy, fenced, capped and unsolvable ones.
- It slides along bounds and leaves stopped unknowns exactly on them. It rounds a solution when it should, and to the right numbers.
- Unused unknowns stay at their guesses, repeated or conflicting lines don't drift, and fast reactions are solved in few calls.
- It does all that "Before it gives up" describes, such as settling easy equations and telling noise from a narrow miss.
- `dead_end` and `at_bound` leave no unknown a way downhill, and an exact system isn't put down to precision where solving again would succeed.
- The search's calls aren't changed by bounds that it stays strictly inside, by `decimal_places`, or by what it goes on to do before it gives up.
- A step starts where the record says, and none passes for a probe. The step after a rejection is at most half as long, apart from rounding, and a probe moves as far as it should.
- The arithmetic of a step's length and of a sum of squares is right, and gives no NaN. The proofs use the same functions for those as the code does (`distance` and `exact_length` in solver/vector.stet).
- The order of `unmet` and the best point are right where the numbers round to a tie, or are too large for a float. The sums often do tie, if one equation is far worse than the rest.
- You get the right `InvalidProblem`, your function's own failure is passed on, and the search doesn't stop short of the default limit on calls.

## Finer points
The search uses dogleg trust regions and Broyden updates. It makes up to three passes downhill, and the second has longer probes. Below, an unknown's *size* is its value or its typical size, whichever is more.

### Bounds
When a bound stops one unknown the others go on moving, and it leaves the bound again when the way downhill leads inward. With `at_bound`, the stopped unknowns are exactly on their bounds, unless a better point was tried.

```stet
import local/nonlinear { Problem }

fn main() {
  // A concentration can't be negative, and a fraction runs from 0 to 1.
  problem = Problem {
    guess: [0.0, 0.0],
    typical_sizes: [1.0, 1.0],
    tolerances: [1e-9, 1e-9],
    lower_bounds: [0.0, 0.0],
    upper_bounds: [F64.infinity(), 1.0],
  }

  outcome = nonlinear.solve(problem, x => [x[0] + x[1] - 5.0, x[0] - x[1] - 1.0])
  if outcome is :unsolved(best) {
    Console.print("{best.reason}")
    for item in best.on_bounds { Console.print("unknown {item.unknown}: {item.side.name}") }
  }
}
```
The fraction would have to be 2, so this prints `the way downhill leads across a bound` and `unknown 1: upper`.

A guess or a solution may lie on a bound. Equal bounds fix an unknown, which still counts toward the number of equations.

**Prefer bounds to rejecting points,** since the search slides along a bound, but sticks at the edge of rejected points. Reject only what bounds can't describe, such as x + y > 1, or the bound itself for ln(x). You can use both together.

### Rounding
With `decimal_places: [4, 5]` and tolerances of 1e-3, the equations 3x − 2 and 7y + 2 give `[0.6667, -0.28571]`. Each is the number that you'd get by typing the nearest such decimal. An exact half goes away from zero, so 0.125 becomes 0.13, but 2.675 is stored as a little less, and becomes 2.67. What rounds to zero is 0, never −0. A guess that's already a solution is rounded too, but an unsolved outcome isn't.

If rounding changes the solution, it takes one more call to check it, which counts in `evaluations`. **You always get a solution within your bounds, so it isn't always rounded.**
- If the rounded point misses a tolerance or is rejected, or no call is left to check it with, no unknown is rounded. That would happen above with tolerances of 1e-9, since 3 × 0.6667 − 2 is 1e-4. Ask for enough places to meet your tolerances.
- The search stops at the first point that meets the tolerances, and rounding can tip one that barely does. So x² − 28, from 1, with a tolerance of 1e-3 and 4 places, comes back unrounded, though 5.2915 would do. Solve with tighter tolerances first, and give that solution as the guess.
- An unknown that would round to beyond a bound stays as it was found, and the others are rounded. To avoid that, give bounds with no more places than you ask for.

### Unused unknowns and repeated equations
An equation may repeat others, or always be 0, and an unknown may go unused, as when part of a model is switched off. Where many steps would do equally well, the search takes the shortest, counted in typical sizes. So you get a solution near your guess, and lines that conflict are a `dead_end` near it too. An unused unknown costs two calls each time the slopes are measured, and stays at its guess unless it's moved as an idle one (see "Before it gives up").

Slopes that agree to within their rounding count as repeats. Where an equation's terms are about as large as its slopes times the unknowns' sizes, that's about 7 digits, or 13 in the second pass. With larger terms it's fewer, but never under 3. That rule has limits both ways.
- **Near repeats can be missed.** Straight lines are followed to their crossing if their slopes differ by 1e-12, but are a `dead_end` at 1e-14. Curves need a difference of about 1e-10, and a crossing within a few times the unknowns' sizes, or they can end as `dead_end` or use up the calls. Replace one of the equations by their difference, worked out by hand.
- **Noise or curvature can hide a repeat.** Equations that conflict can then drift far from the guess, as about 1 in 50 did whose curves depended only on a sum of two unknowns. Bounds stop that.

### Fast reactions
In a stirred tank, a reaction that's far faster than the flow swamps the other terms. With r = 1e8(x² − y), the equations 3 − x − 2r and r − y look like repeats, except that they leave a tiny miss. When the search sees one, it measures the slopes again with longer probes, and follows any difference that they show. From the feed, (3, 0), that tank is solved in 15 calls. Equations that truly conflict by a hair get the same look, which costs them about a tenth more calls. These limits remain.
- **A reaction can be too fast.** If its forward or backward rate at your guess is over about 1e11 times the flow terms, the tank can be a `dead_end`. The limit is lower with hundreds of tanks in series, or with typical sizes that are far from the concentrations.
- **A guess can be at equilibrium already,** as an empty tank is, or be far below the steady state. From about 1e5 times the flow, the search can then crawl until it's `stalled` or `out_of_evaluations`. Start from the feed.
- **A tolerance can be finer than the rate's rounding,** which is about 1e-16 of the forward rate. That gives `precision_limit`, so loosen the tolerance.
- **A fast reaction beside curves that repeat each other can use up the calls.** With r = 1e6(x² − y) and s = z + w, that tank beside s² − 4 and s³ − 8 gives `out_of_evaluations` from (3, 0, 2, 2), with tolerances of 1e-6 and lower bounds of 0.

**One remedy serves for all four: leave each fast rate in only one equation.** Add the balances by hand so that it cancels from the others, and divide the one that keeps it by the rate constant k. The tank above becomes 3 − x − 2y and x² − y − y/k. That last tolerance is then on the equilibrium, and not on the rate.

### Before it gives up
A search that would end as `dead_end`, `at_bound` or `stalled` first does these things, within your limit on calls. It does none of them after any other reason.

**It settles the easy equations.** It splits the system into parts, by which unknowns each equation has been seen to depend on, and solves them in turn. A part that can't be met is hard, and the unknowns that it depends on are held still while the others are solved. So what's listed is hard, or conflicts with something that is. An easy equation can still be listed if it can't be solved from there even by itself, or if it's in one part with two hard ones, each depending on the others' unknowns.

**It moves idle unknowns together.** If two or more unknowns change no unmet equation one at a time, as with xy = 1 from zeros, or one changes no equation at all, it moves them all away from zero. If that changes an unmet equation, it searches on from there. It tries only that direction, or the opposite if that's rejected, so it can miss a solution that needs unknowns of different signs, or a function that's still flat there. Another guess can find those.

**It looks past noise.** A pass gives `precision_limit` if its slopes put a solution within about 1e-8 of the unknowns' sizes. For coarser noise, the search measures them over 0.1% of those sizes. If they put each unmet equation's zero within that distance, it takes one step that long, aimed to carry those across zero and leave the others alone. If that's what happens, the reason is `precision_limit`. A hollow has no other side, so it stays a `dead_end`.

**It asks whether a bound is to blame.** What's still a dead end is `at_bound` if those same slopes show that a bound holds back the worst equation, directly or through equations that compete with it. Parallel lines aren't put down to a bound, and nor is a hollow whose bottom is on one, or within about 1e-5 of its unknown's size beyond it.

**It searches again from new ground.** If all that finds a better point, the whole search starts again from there, unless it has stalled or an unmet equation is blocked. So `dead_end` and `at_bound` are true of the point that you get, going by the slopes of the whole sum of squares. Solving again can still succeed, since the first passes weigh the equations differently, and may climb out of a hollow.

### When a reason can mislead
- **A sharp turn can pass for noise,** if it's within 0.1% of its unknown's size. With d = x − 10,000, d³ − 2d + 2 from x = 10,001 gives `precision_limit` while off by 0.91. So can a very steep hollow, such as 1e9·|x − 1| + 1. Solve for an unknown that changes by about its own size across the turn, such as d, or 1e9·(x − 1).
- **So can equations that conflict,** if they miss by no more than the noise in others does, counted in the unknowns' sizes. Look at the imbalances before you loosen a tolerance.
- **Coarse noise is a `dead_end`,** if it's more than about a tenth of what the step for noise changes. That's about four decimal places where slopes and sizes are near 1, and more places where the function is nearly flat or the equations nearly repeat. So is any noise if that step is rejected, or is cut much shorter by an earlier rejection or by the bounds. Loosen the tolerances if the imbalances are no more than your function's noise.
- **A typical size can be far off.** One that's too large makes its unknown's slopes inaccurate. One that's too small loses the probes in rounding, so that even x − 1e15, from 1, is a `dead_end`. Give a typical size near that of the solution.
- **An equation that levels off short of zero can use up the calls,** as its unknown grows without end, and easy equations are then left listed. Give that unknown a bound, and you get `at_bound`.
- **The passes can crawl until the limit on calls.** With some equations rounded and others exact, about 1 search in 7,000 takes tiny steps far from the solution. They can also crawl along a bound, if tolerances differ by many orders of magnitude.
- **A bound can be blamed wrongly.** The answers can't clear a fixed unknown, so with one, what would be `dead_end` is `at_bound`. That can include rounding errors that the other unknowns are too few to remove. Curves that conflict everywhere can also be put down to a bound that the search has followed them to.
- **A bound can escape the blame,** if noise or rounding makes a point just inside it the best one.

### Speed
The slopes are a dense matrix. For n unknowns, measuring them takes n calls and n³ work, and each step after that takes one call and n² work. These times are for one core.

| System | Time | Why |
|-|-|-|
| The first example | 6 microseconds | |
| 1,000 or 3,000 unknowns, fully coupled | 0.3 or 9 seconds | |
| 1,000 unknowns, unsolved | 6 to 12 seconds | The effort before it gives up is a fifth of that at most. |
| 1,000 unknowns with 500 repeats | 28 seconds | A step takes n² work for each repeat. |
| 1,000 unknowns, solved with 300 on bounds | 3 seconds | A step along bounds can take n³ work. |
| 1,000 unknowns, `at_bound` with 500 on bounds | 45 seconds | |

Each part that's hopeless by itself costs over 100 calls to rule out, so raise `max_evaluations` for a system that has many. bench/main.stet reports how often the standard systems are solved, and in how many calls.
