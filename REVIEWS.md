# Reviews

## 2027-01-07, of e2cab24
Unknowns are x, y, z and w, in that order. Typical sizes are 1, and tolerances are 1e-9, unless others are given.

**Tried,** through callers that aren't committed:
- Some millions of linear and curved systems of 1 to 4 unknowns, built around a known solution, with and without bounds, mixed tolerances, repeated equations and unused unknowns.
- Badly scaled, steep and flat equations, an acid's equilibrium, a diode, and the largest limit on calls.
- Chains, heat flow and dense systems of 30 to 1,000 unknowns. The slowest took 37 seconds, which is within what README.md says.
- 200,000 roundings, two thirds of them at or beside halves, against Python's exact decimals. All agreed.

I saw no panic, hang or false solution.

### Bugs, worst first
**1. An unknown that no equation uses keeps an easy system from being solved.** That's what a model has when one of its parts is switched off.
- Input: eˣ − 20, x + z³ − 11 and 0, from (0, 0, 3).
- Right answer: solved, with x = 2.99573 and z = 2.00036. Without y and the last equation, that takes 16 calls, and nothing depends on y.
- What it did: `out_of_evaluations` after 1,600 calls, with z = 2.058, the second equation off by 0.71, and y = −7.9e38. From (0, 0, 2) it's solved, but in 1,243 calls, and with y = 3.6e304.
- Of the 100 guesses with y = 0 and whole x and z from 0 to 9, 27 run out of calls, and 46 more are solved with y beyond ±10,000. All 100 are solved, with no such value, if y is left out, fixed by bounds, or listed last.

**2. An equation that repeats another can make a solvable linear system a dead end.**
- Input: x + y + 2z − 11, the same again, and 3x + 3y + 2z − 25, from (0, 2, 1).
- Right answer: solved, at any point with x + y = 7 and z = 2, such as (2.5, 4.5, 2). Linear equations that agree have no dead end. README.md warns of drift only for equations that conflict.
- What it did: `dead_end` at (88530761.4, −88530754.4, 2.00000001), with all three unmet.
- Likewise 2x + 2y + 2z − 6, the same again, and 3x + 3y + z − 3, from (3, 0, 0), is `stalled` at x = 9.6e11, though (0, 0, 3) solves it.
- Of 100,000 such systems with 4 unknowns and whole slopes from −3 to 3, 873 weren't solved. Another 3,578 were solved only beyond ±10,000, though each has a solution within 0 to 5. For example, x + y + z − 10, 2x + 2y + 2z − 20 and x + y − z − 2, from zeros, gives x = 1.08e8.

**3. A bound that's all that prevents a solution can be reported as `dead_end`, with the unknown exactly on it.**
- Input: 5 − x, −2y + 2z − 2, −2x + 2z + 10 and −x + z + 5, from (1, 1, 1, 0), with lower bounds of 0. No equation uses w.
- Right answer: `at_bound`. README.md gives that when a bound holds back the worst equation "through equations that compete with it". With y's bound at −2, it's solved in 7 calls, at (5, −1, 0, 0).
- What it did: `dead_end` at (5.69, 0, 0.83, 0), with y in `on_bounds`. So the advice is another guess, and no guess can help.
- Likewise −y + 2z − 3, y + 2z − 1 and 3 − 3z, from (2, 3, 0), with lower bounds of 0 and tolerances of (1e-3, 1e-9, 1e-6). It's rare: about 1 in 5,000 sparse linear systems, and only seen where the slopes are singular.

### Known gaps, for the owner to decide
README.md or NOTES.md allows each of these, but each could hurt a user.
- **A solution can come back unrounded, and nothing says so.** This is NOTES.md's first open question, and it's the usual result when tolerances are finer than the places. x² − c, for c from 1 to 21 and with 6 places, came back unrounded 9,995 times in 10,000. One such unknown leaves all the others unrounded too.
- **Asking for enough places doesn't always prevent that,** though README.md advises it. x² − 28, from 1, with a tolerance of 1e-3 and 4 places, gives 5.291553133514986. Yet 5.2915 is off by only 3e-5. With those settings, 2 in 100 came back unrounded.
- **An unknown that would round across its bound stays unrounded,** also with no sign. x − 0.125, with 2 places and that upper bound, gives 0.125. This is the second open question.
- **A stopped unknown can end a hair inside its bound, which then isn't blamed.** The owner has settled this, but it takes no noise, and README.md names only noise. 3 − 3y and 2x − 3y + 9, from (1, 1), with lower bounds of 0, gives `dead_end` at (2.2e-16, 2), with `on_bounds` empty. The solution is (−3, 1).
- **A fixed unknown takes the blame for an unrelated hollow.** x − 1 and y² + 1, from (1, 1), with x fixed at 1, gives `at_bound`, though no wider bounds can help.
- **A very steep hollow passes for `precision_limit`.** 1e9·|x − 1| + 1, from 3, does so, though it's never below 1. The advice is then to loosen the tolerance.
- **Solvable systems can end unsolved, as README.md warns.** xy + 1 and xy² − 1, from zeros, is `stalled`, though (1, −1) solves it. eˣ to 2 places, less 3.14159, from 1, is a `dead_end` and not a `precision_limit`.

## 2027-01-07, second review, of 6fff25a
The code is the same as in the review above, so its bugs and gaps stand. Names and defaults are as there. This one looked mostly at whether the reasons are true.

**Tried,** through callers that aren't committed, about 400,000 solves:
- Polynomial systems of 1 to 3 unknowns, many from zeros and on bounds. I looked for a way downhill from unsolved outcomes, and solved again from them.
- Such systems shifted to 300, 1e5 and 1e7. Typical sizes that are 1e9 times off, tolerances and bounds up to the largest float, and ranges as narrow as 1e-15.
- Logarithms, roots and fences that reject points, with and without bounds, and easy equations beside hopeless ones.
- Rule 8 of NOTES.md, on 4,700 rough systems with bounds one float outside the search's path. It always held.
- 14 kinds of system with 10 to 300 unknowns, and 7 of them with 1,000. The slowest took 22 seconds.
- The demo's markets, with other reserves and guesses.

I saw no panic, hang or false solution.

### Bugs, worst first
**1. It gives up partway down a slope, and calls that `dead_end` or `at_bound`.**
- Input: x − 4 and 2x² − xy − 20, from (0, 1), with lower bounds of 0.
- Right answer: solved, at (4, 3). README.md gives `at_bound` only if "no step within the bounds improves the balance".
- What it did: `at_bound` at (3.03303, 0), after 29 of its 1,400 calls, so the advice is to widen y's bound. Yet raising x to 3.1 improves both equations, and takes the sum of squared imbalances from 3.50 to 1.42. Solving again from the returned point reaches (4, 3) in 7 calls.
- Likewise 2x³ − x − 14 and xy − 8, from (0, 1), with lower bounds of 0, is a `dead_end` at (1.01101, 7.91288). Solving again from there reaches (2, 4) in 16 calls.
- It takes no bounds: y² − 2y and xy − 6, from zeros, is a `dead_end` at (1, 0.761), where raising x alone helps. Solving again reaches (3, 2).
- I tried 1,035 solvable systems of the form ax² − bx − c and xy − d, from x = 0, with lower bounds of 0. Of those, 146 ended as `dead_end` with a way downhill, and each was solved from the returned point. Among random solvable polynomial systems with those bounds, it's about 1 in 1,500.

**2. A smooth hollow passes for `precision_limit` if its unknown is large,** as a pressure in pascals is.
- Input: d³ − 2d + 2, where d = x − 10,000, from x = 10,001.
- Right answer: `dead_end`, whose advice is another guess. From 9,999 it's solved in 10 calls, at 9,998.23, so no rounding, noise or jump hides the solution. README.md says that a hollow "stays a `dead_end`", and it does with 0 or 2,000 in place of 10,000.
- What it did: `precision_limit` at 10,000.816, with an imbalance of 0.91. So the user is told that the function isn't precise enough, and to loosen the tolerance. That would make a solution of a point that's nowhere near balance.
- It hides a bound too. 3d² − d − 5, from x = 10,000 and with that lower bound, gives `precision_limit` at the guess, off by 5. With 0 in place of 10,000 it's `at_bound`.
- It happened to 67 of 3,500 polynomial systems shifted to 1e5, with typical sizes of 1e5, and to none at 0 or 300.

**3. An exact system can end as `precision_limit`, though its tolerances are easy to meet.**
- Input: 4 − yz, xz − 2x³ + 124 and 8 − 2x, from (0, 1, 2), with lower bounds of 0.
- Right answer: solved, at (4, 4, 1), where every imbalance is exactly 0 in floats.
- What it did: `precision_limit` after 206 of its 1,600 calls, at x = 4.0000000596, with only 8 − 2x unmet. Solving again from there meets the same tolerances in 5 calls.
- Likewise 3y − 9, y − 2y³ + 51 and xy + zy − 15, from (0, 0, 1), with lower bounds of 0, at y = 3.0000000447. It's rare: these were the only two in 60,000 such systems.

### Known gaps, for the owner to decide
These are besides the ones above.
- **An equation that levels off short of zero can use up the calls, and leave easy ones listed.** README.md says that nothing is settled after `out_of_evaluations`, but doesn't name this way of getting there. The demo's markets, with a reserve of 1,600 and the guess (100, 0.2, 20), end that way, with wheat priced at 1.1e304 and milk listed as 22 short. The usual answer is `dead_end`, with only wheat listed. It happened for 20 of 360 guesses and reserves too large to meet.
- **One blocked unknown leaves unrelated equations unsolved.** √x + 3 and y³ − 8, from (2, 9), is `blocked` at y = 8.58, and lists the easy equation as the worst. √x + 3 and y − 100, from (1, 1), crawls until it runs out of calls, at y = 41.6. With lower bounds of 0, that takes 26 calls and lists only the first.
- **`at_bound` advises wider bounds when the solution is inside them.** 3x² − x − 5, from 0 and with that lower bound, stops at the guess after 6 calls, though 1.468 solves it. The way downhill does lead across the bound, but a guess of 0 on a bound of 0 is a natural start. 508 of the 1,035 systems in bug 1 ended that way.
- **A typical size that's far too small makes even a straight line a `dead_end`.** x − 1e15, from 1, with a tolerance of 1e6, stops at the guess. README.md warns only of sizes that are too large.
