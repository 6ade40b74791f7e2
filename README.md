# nonlinear
Solves several nonlinear equations at once, by dogleg trust regions and Broyden updates. You give it a function that returns the imbalances, and it needs no derivatives. You get either a true solution, or the best point that it found, with the equations that are still unmet and why it stopped.

Add it to a Stet project with `stet add PATH_TO_THIS_FOLDER local/nonlinear`.

```stet
import local/nonlinear { Problem }

// Where does the curve y = ln(x) cross a circle of radius 5?
fn imbalances(unknowns: [F64]) -> List<F64>? {
  (x, y) = (unknowns[0], unknowns[1])
  if x <= 0.0 { return none }  // This rejects the point.
  [x * x + y * y - 25.0, y - x.ln()]
}

fn main() {
  problem = Problem { guess: [3.0, 1.0], typical_sizes: [5.0, 1.0], tolerances: [1e-9, 1e-12] }
  match nonlinear.solve(problem, imbalances) {
    :solved(found) => Console.print("x = {found.x[0].to_fixed(4)}, y = {found.x[1].to_fixed(4)}")
    :unsolved(best) => {
      Console.print("stopped at {best.x}: {best.reason}")
      for unmet in best.unmet { Console.print("equation {unmet.equation} is off by {unmet.imbalance}") }
    }
  }
}
```
This prints `x = 4.7510, y = 1.5583`. demo/main.stet is a longer example, which clears three linked markets. Run it with `stet run demo/main.stet`.

## The problem
| Field | What it is |
|-|-|
| `guess` | Where to start. If there are several solutions, this decides which one is found. |
| `typical_sizes` | The rough size of each unknown, such as 1e5 for a pressure in pascals. Steps are measured in these, so one that's far too large makes its unknown's slopes inaccurate, and one that's far too small can hide them. |
| `tolerances` | For each equation, the largest imbalance that counts as met, in that equation's own units. |
| `max_evaluations` | The most calls of your function. By default it's 200 for each unknown, and 1,000 more. |
| `lower_bounds`, `upper_bounds` | The least and the most that each unknown may be. Give either, both or neither. See "Bounds". |
| `decimal_places` | For each unknown, the number of places that a solution is rounded to, from 0 to 15. By default nothing is rounded. See "Rounding". |

There must be as many equations as unknowns. Your function rejects a point by returning `none`, a NaN or an infinity. It may be a closure and use ports, and if it fails, `solve` fails in the same way, which is how to cancel a search.

`solve` fails with an `InvalidProblem` if the lists differ in size, a number in them isn't finite, a size, a tolerance or the limit isn't positive, or your function rejects the guess or returns the wrong number of imbalances. Bounds may be infinite, but it fails if one is a NaN, a lower one is above its upper one, or the guess is outside them. It fails too if a number of decimal places isn't from 0 to 15.

## Unused unknowns and repeated equations
An equation may repeat others, or always be 0, and an unknown may go unused, as when part of a model is switched off. Where many steps would do equally well, the search takes the shortest, counted in typical sizes. So you get a solution near your guess, and lines that conflict are a `dead_end` near it too. An unused unknown costs two calls each time the slopes are measured. It stays at its guess, unless it's moved as an idle unknown (see "Before it gives up").

**Slopes that agree to within their rounding count as repeats.** Where an equation's terms are about as large as its slopes times the unknowns' sizes, that's about 7 digits, or 13 in the second of the search's three passes, whose probes are longer. With larger terms it's fewer, but never under 3. The rule has limits both ways.
- Near repeats can be missed. Straight lines are followed to their crossing if their slopes differ by 1e-12, but are a `dead_end` at 1e-14. Curves need a difference of about 1e-10, and a crossing within a few times the unknowns' sizes (see "Fast reactions"), or they can end as `dead_end` or use up the calls. Replace one of the equations by their difference, worked out by hand.
- Noise beyond a float's rounding, or curvature, can hide a repeat. Equations that conflict can then still drift far from the guess, as about 1 in 50 did whose curves depended only on a sum of two unknowns. Bounds stop that.

## Fast reactions
In a stirred tank, a reaction that's far faster than the flow swamps the other terms. With r = 1e8(x² − y), the equations 3 − x − 2r and r − y have slopes that agree to 8 digits, so they look like repeats. But repeats can be balanced together, and these leave a tiny miss. When the search sees one, it measures the slopes again with longer probes, and follows the difference if they show it. From the feed, (3, 0), that tank is solved in 15 calls. Equations that truly conflict by a hair get the same look, which costs them about a tenth more calls.

These limits remain.
- **A reaction can be too fast.** Where its forward or backward rate at your guess is over about 1e11 times the flow terms, the tank can be a `dead_end`, though it has a steady state. The limit is lower with hundreds of tanks in series, or with typical sizes that are far from the concentrations.
- **A guess can be at equilibrium already,** as an empty tank is, or be far below the steady state. From about 1e5 times the flow, the search can then crawl until it's `stalled` or `out_of_evaluations`. Start from the feed.
- **A tolerance can be finer than the rate's rounding,** which is about 1e-16 of the forward rate. That gives `precision_limit`, so loosen the tolerance.

**One remedy serves for all three: leave each fast rate in only one equation.** Add the balances by hand so that it cancels from the others, and divide the one that keeps it by the rate constant k. The tank above becomes 3 − x − 2y and x² − y − y/k. That last tolerance is then on the equilibrium, and not on the rate.

## Bounds
Your function is never called outside the bounds. When a bound stops one unknown the others go on moving, and it leaves the bound again when the way downhill leads inward.

```stet
import local/nonlinear { Problem }

fn main() {
  // A concentration can't be negative, and a fraction runs from 0 to 1.
  problem = Problem {
    guess: [0.0, 0.0],
    typical_sizes: [1.0, 1.0],
    tolerances: [1e-9, 1e-9],
    lower_bounds: [0.0, 0.0],
    upper_bounds: [F64.infinity(), 1.0],
  }

  outcome = nonlinear.solve(problem, x => [x[0] + x[1] - 5.0, x[0] - x[1] - 1.0])
  if outcome is :unsolved(best) {
    Console.print("{best.reason}")
    for item in best.on_bounds { Console.print("unknown {item.unknown}: {item.side.name}") }
  }
}
```
The fraction would have to be 2, so this prints `the way downhill leads across a bound` and `unknown 1: upper`.

Bounds are inclusive, so a guess or a solution may lie on one. Equal bounds fix an unknown, which still counts toward the number of equations.

**Prefer bounds to rejecting points** whenever an unknown's limit is a plain number. The search slides along a bound, but sticks at the edge of rejected points. Reject what bounds can't describe, such as x + y > 1, or the bound itself for ln(x). You can use both together.

## Rounding
With `decimal_places`, each unknown of a solution comes back rounded to its own number of places.

```stet
import local/nonlinear { Problem }

fn main() {
  problem = Problem {
    guess: [0.0, 0.0],
    typical_sizes: [1.0, 1.0],
    tolerances: [1e-3, 1e-3],
    decimal_places: [4, 5],
  }

  outcome = nonlinear.solve(problem, x => [3.0 * x[0] - 2.0, 7.0 * x[1] + 2.0])
  if outcome is :solved(found) { Console.print("{found.x}") }
}
```
This prints `[0.6667, -0.28571]`.

You get the same number as if you had typed the nearest such decimal. An exact half goes away from zero, so 0.125 becomes 0.13, but 2.675 is stored as a little less, and becomes 2.67. What rounds to zero is 0, never −0. A guess that's already a solution is rounded too, but an unsolved outcome isn't.

The search takes the same path as without places. If rounding then changes the solution, your function is called once more, at the rounded point, and that call counts in `evaluations`. `imbalances` and `on_bounds` are always for the `x` that you get.

**What you get is always a solution within your bounds, so it isn't always rounded.**
- If the rounded point misses a tolerance or is rejected, or `max_evaluations` leaves no call to check it with, you get the solution as it was found, with no unknown rounded. The example would come back unrounded with tolerances of 1e-9, since 3 × 0.6667 − 2 is 1e-4. So ask for enough places to meet your tolerances.
- Enough places don't guarantee a rounded solution. The search stops at the first point that meets the tolerances, and rounding can tip one that barely does. x² − 28, from 1, with a tolerance of 1e-3 and 4 places, comes back unrounded, though 5.2915 would do. Solve with tighter tolerances first, and give that solution as the guess.
- An unknown that would round to beyond one of its bounds stays as it was found, and the others are rounded. That can only happen if the bound has more places than you asked for.

## The outcome
Both outcomes have `x`, the `imbalances` there, the number of `evaluations`, and `on_bounds`, which lists the unknowns that equal a bound there, each as `lower`, `upper` or `fixed`. An unsolved one also has `unmet`, which is ordered by `severity()`, the number of tolerances that an equation is from balance. Its `x` is the point with the least sum of squared severities, and its `reason` is one of these.

| Reason | What happened | What to try |
|-|-|-|
| `dead_end` | The slopes show no step that improves the balance, as in a hollow or on a flat spot. | Another guess. There may be no solution. |
| `at_bound` | The way downhill leads across a bound, and no step within the bounds improves the balance. The stopped unknowns are exactly on their bounds, unless a better point was tried. | Wider bounds for what's in `on_bounds`, or another guess |
| `blocked` | The way downhill leads to rejected points, and the straight way to where the slopes put a solution doesn't help. The search doesn't slide along their edge. | Bounds, another guess, or unknowns with no edge, such as the logarithm of a concentration |
| `precision_limit` | The slopes put a solution within about 1e-8 of the unknowns' sizes, or the step for noise (below) passes through one, but rounding, noise or a jump hides it. | Looser tolerances |
| `stalled` | There's a way downhill, but progress has all but stopped. | Another guess, or better typical sizes |
| `out_of_evaluations` | The limit on calls was reached. | Solving again from the best point |

The search is local, so no reason shows that there's no solution elsewhere. The reasons have these limits too.
- A smooth function that turns within 0.1% of its unknown's size can pass for noise. With d = x − 10,000, d³ − 2d + 2 from x = 10,001 gives `precision_limit` while off by 0.91. So can a very steep hollow, such as 1e9·|x − 1| + 1. Look at the imbalances before you loosen a tolerance. To avoid it, solve for an unknown that changes by about its own size across the turn, such as d, or 1e9·(x − 1).
- An equation that levels off short of zero can use up the calls, as its unknown grows without end, and easy equations are then left listed. Give that unknown a bound, and you get `at_bound`.
- A typical size that's far too small can make even a straight line a `dead_end`, as with x − 1e15 from 1, because the probes are lost in rounding. Give a typical size near that of the solution.
- The passes can crawl amid noise. With some equations rounded and others exact, about 1 search in 7,000 takes tiny steps far from the solution until the limit on calls. They can also crawl along a bound, if tolerances differ by many orders of magnitude.
- The answers can't show whether a fixed unknown is to blame, so with one, what would be `dead_end` is `at_bound`. That can include rounding errors that the other unknowns are too few to remove.
- If noise or rounding makes a point just inside a bound the best one, that bound isn't blamed.

### Before it gives up
A search that would end as `dead_end`, `at_bound` or `stalled` first makes more calls, within your limit.

**It settles the easy equations.** It splits the system into parts, by which unknowns each equation has been seen to depend on, and solves them in turn. A part that can't be met is hard, and the unknowns that it depends on are held still while the others are solved. So what's listed is hard, or conflicts with something that is. An easy equation can still be listed if the search can't solve it from there even by itself, or if it's in one part with two hard ones, each depending on the others' unknowns. Nothing is settled after any other reason.

**It moves idle unknowns together.** If two or more unknowns change no unmet equation one at a time, as with xy = 1 from zeros, or one changes no equation at all, it moves them all away from zero, each by between half its size and all of it. (An unknown's size is its value or its typical size, whichever is more.) One that has room for less than half of its move goes the other way, if there's more room there, and a move that doesn't fit is cut. If that changes an unmet equation, it searches on from there. It tries only that one direction, or the opposite if that's rejected, so it can miss a solution that needs unknowns of different signs, or a function that's still flat there.

**It looks past noise.** Then it measures the slopes at the best point over 0.1% of the unknowns' sizes. If they put each unmet equation's zero within that distance, it takes one step that long, aimed to carry all of those across zero and leave the others alone. If that's what happens, the reason is `precision_limit`. A hollow has no other side, so it stays a `dead_end`. The rule has limits both ways.
- Noise is still a `dead_end` if it's more than about a tenth of what that step changes. That's about four decimal places where slopes and sizes are near 1, and more places where the function is nearly flat or the equations nearly say the same thing. It is too if the step is rejected, or has to be much shorter because the one before it was, or to fit the bounds.
- Equations that conflict can pass for noise, if they miss by no more than the noise in others does, counted in the unknowns' sizes.

**It asks whether a bound is to blame.** What's still a dead end is `at_bound` if those same slopes show that a bound holds back the worst equation, directly or through equations that compete with it. A hollow stays a `dead_end`, even with its bottom on a bound, or within about 1e-5 of its unknown's size beyond one. So do parallel lines, though curves that conflict everywhere can be put down to a bound that the search has followed them to.

**It searches again from new ground.** That effort can find a better point, from which there's a way downhill. So unless it has stalled, or an unmet equation is blocked, the whole search starts again from there. `dead_end` and `at_bound` are then true of the point that you get, going by the slopes of the whole sum of squares. Solving again can still succeed, since the first passes weigh the equations differently, and may climb out of a hollow.

## Speed
The slopes are a dense matrix. For n unknowns, measuring them takes n calls and n³ work, and each step after that takes one call and n² work. On one core, the example above took 6 microseconds, and fully coupled systems of 1,000 and 3,000 unknowns took 0.3 and 9 seconds. A search that fails takes longer: 6 to 12 seconds for 1,000 unknowns, of which the effort before it gives up was a fifth at most. Each part that's hopeless by itself costs over 100 calls to rule out, so a system with many can reach the default limit. A step takes n² work for each repeated equation, so 1,000 unknowns with 500 repeats took 28 seconds. A step along bounds can take n³ work too. With 1,000 unknowns, a solution with 300 of them on bounds took 3 seconds, and ending as `at_bound` with 500 took 45. bench/main.stet reports how often the standard test systems are solved, and in how many calls.

## What's proved
These hold whatever your function returns, with or without bounds and rounding (proved.stet).
- A point is called a solution only if your function returned imbalances for it that are all within their own tolerances. If it ever returns such imbalances, the outcome isn't `unsolved`.
- The point that you get, solved or not, is one that your function accepted, and comes with the imbalances that it returned. Every step and probe starts from such a point too, so the search never moves to a rejected one.
- `unmet` has each unmet equation exactly once and no others, and their severities never rise along the list.
- The first call is at your guess. If the outcome is `unsolved`, no point that your function accepted, not even the guess, has a smaller sum of squared severities than the one that you get. The sums are compared as floats.
- If your function doesn't fail, `solve` fails exactly in the cases that "The problem" lists. A mistake in the `Problem` itself is refused before any call.
- The search ends if your function does. It stays within the limit on calls, `evaluations` is their number, and each call gets one finite number for each unknown.
- Every point that your function is given, and the point that you get, is within your bounds.
- `on_bounds` has exactly the unknowns that equal a bound, in order and with the right side. With `at_bound` it isn't empty, and with a fixed unknown the reason isn't `dead_end`.
- Rounding never turns a solution into `unsolved`. A rounded point is checked only if you gave `decimal_places` and a solution has been found, and that call is the last. If the point meets every tolerance, it's the one that you get. That a solution gets rounded at all, and to the right numbers, is only tested.
- It doesn't panic, unless your function does or memory runs out.

One rule is checked at every step, and it's proved that no step gets past the check.
- After your function rejects a step, the next step is shorter, or else it isn't taken. Both are measured to the points that your function is given. Probes, which are the calls that measure slopes, don't count as steps, and nor does the check of a rounded point.

The proofs go by the search's own record of which calls are steps, probes or that check, and of where each starts. It's proved that every call after the first is in the record, and that a probe moves at most one unknown. That a step starts where the record says, and that no step passes for a probe, is only tested.

These are only tested.
- That it finds solutions at all, and that its reasons are right. It's tried on 13 systems of Moré, Garbow and Hillstrom, and on flat, noisy, fenced, capped and unsolvable ones.
- That `dead_end` and `at_bound` leave no unknown a way downhill, and that an exact system isn't put down to precision where solving again would succeed.
- That unused unknowns stay at their guesses, and that repeated or conflicting lines don't drift.
- That tanks with fast reactions are solved, and in how many calls. The proved rules above hold throughout the look for them.
- That it slides along bounds, leaves stopped unknowns exactly on them, and tells `at_bound` from `dead_end` and `blocked`.
- That bounds which a search stays strictly inside change none of its calls, nor its answer.
- That a solution is rounded wherever "Rounding" says so, and to the right numbers, and otherwise stays as it was found. The arithmetic is compared with writing the decimal out and reading it back.
- That `decimal_places` changes none of the search's calls, nor an unsolved outcome.
- All of "Before it gives up": that the easy equations get settled, that products are solved from zeros, that noise is told from a narrow miss, and that none of this changes the calls before it. The proved rules above hold throughout it.
- The arithmetic of a step's length and of a sum of squares (`distance` and `exact_length` in solver/vector.stet), including that it gives no NaN. The proofs about shorter steps and the best point use the same functions as the code.
- That the step after a rejection is at most half as long, apart from rounding, and how far a probe moves.
- The order of severities, and the choice of the best point, where those round to a tie or are too large for a float. The sums often do tie, if one equation is far worse than the rest.
- Which `InvalidProblem` you get, that your function's own failure is passed on, and that the search doesn't stop short of the default limit on calls.
