# Notes

## Open questions
None.

## Rules that always hold
1. A point is called a solution only when every equation meets its own tolerance there, going by what my function returned for that very point.
2. A point that my function rejects is never accepted, and the next step is shorter.
3. When there's no solution, exactly the unmet equations are listed, worst first.
4. I get the best point that was tried, so a solution is never passed over, and I'm never left worse off than at my guess.
5. The search ends, and calls my function no more often than I allow, and only with finite numbers.
6. Every point that my function is given, and the point that I get back, is within my bounds, whatever the function returns.
7. `on_bounds` lists exactly the unknowns that equal a bound at the returned point, and with `at_bound` it's never empty.
8. Bounds that the search without them stays strictly inside change none of its calls, nor its answer. The call at a rounded solution counts as part of the search here.
9. `decimal_places` doesn't change the path of the search, nor an unsolved outcome. Without it, nothing is rounded and no call is added.

## Other rules that a user would notice
- There are as many equations as unknowns, and other shapes are refused.
- "Worst" and "best" are counted in tolerances. The worst equation is the most tolerances from zero, and the best point has the least sum of squares of those counts, even where the sums round to a tie.
- A guess that my function rejects is refused, since there's then no best point to return.
- A probe for a slope isn't a trial point, so a rejected one shortens the next probe, and not the next step. A move of several unknowns at once is a trial point.
- A blocked search doesn't slide along the edge of the points that my function rejects. It does slide along bounds, which aren't rejections, and never cause `blocked` by themselves.
- Bounds are checked after everything else that's refused before a call, except decimal places: first their number, then NaNs, then bounds that cross, and then the guess, which is never moved. Decimal places are last: first their number, and then the first that's outside 0 to 15.
- The search stops at the first point that meets every tolerance, even if that's the guess or a probe for a slope. It doesn't polish further.
- A rounded solution is checked by one more call, unless rounding changed nothing. Turning −0 into 0 is a change. That call isn't a step or a probe, so rule 2 doesn't limit how far away it is. If my function fails there, or returns the wrong number of imbalances, `solve` fails as at any other call.
- Rule 4 doesn't rank one solution against another. I get the rounded one if it meets every tolerance, even if it's further from balance than the one that was found, or than my guess.
- An imbalance that equals its tolerance is met. Unmet equations that tie are listed in their own order, and of best points that tie, the earliest is kept. The exception is a later one that has more unknowns on their bounds, and is within about 1e-8 of the unknowns' sizes.
- A system with no unknowns is solved, after one call.
- Besides steps, the function is called at probes, which move one unknown by about 1e-8 of its size, or by 1% in the second pass, after the last and for a faint slope, or by 0.1% in the look for noise. A step's length is the distance to the point that the function is given, counted in typical sizes, and rule 2 compares it with the next step, and not with a probe. If rounding leaves no shorter step, none is taken.
- A rejected probe is tried again on the other side, a quarter as far. A probe that changes no imbalance is tried once on the other side, in case its unknown is at a cap.
- A probe that would cross a bound goes the other way. If there's no room for it either way, it goes a share of the way to the farther bound. A fixed unknown is never probed.
- In the first pass, a step may show that seeming repeats miss each other by more than rounding, but by so little that a faint slope could be the cause, as with a fast reaction. The search then stays where it is, and measures the slopes again. If there's no such slope, it makes the same step again and goes on, and only looks again once the imbalances have shrunk by a tenth.
- If there is one, the rest of that pass has probes of 1%. Its next step may be up to 10 times the unknowns' sizes, and is accepted even if it's further from balance. Rules 2 and 4 hold for it as for any other.
- Repeated equations that differ only by a float's rounding give `precision_limit`, and not `dead_end`.
- A search makes up to three passes (solver/pass.stet) each time it starts, and ends there unless the last is a dead end or a stall. A blocked pass is always the last, since rule 2 leaves the next one no room to step.
- Before a search ends as `dead_end`, `at_bound` or `stalled`, it settles the equations that can be met by moving only unknowns that the hard ones don't depend on, whatever the tolerances. This starts only after the last pass, so it never changes how the passes solve a problem. If my limit cuts it short, the reason is `out_of_evaluations`.
- If equations have too few unknowns to go around, those that they move by the most tolerances get them first. If that doesn't meet them all, the others get one try.
- Then too, idle unknowns are moved together, as README.md says. If that's rejected, it's tried half as far on the other side, down to a millionth of the first length. If all of those are rejected, the reason isn't changed to `blocked`.
- An idle unknown has no room on its side if less than half of its move fits there, and it then goes the other way if that has more. A move that still doesn't fit is cut to stop short of the bound.
- After that, the reason is the one for the worst equation that's left, passing over any that's only a matter of precision. So it can be `blocked`, if that equation's own way leads to rejected points.
- If that's still `dead_end` or `stalled`, one step looks for noise, as README.md says, and the reason is `precision_limit` if every unmet equation crosses zero as aimed. It's tried once, and not again if it's rejected. It leaves alone an unknown that has no room, and is shortened to fit the others' bounds.
- What's then still `dead_end` is `at_bound` if an unknown is fixed, or if a bound holds back that worst equation, directly or through the equations that it competes with.
- If all that ends as `dead_end`, `at_bound` or `precision_limit`, but has changed an unmet imbalance by 1%, or lowered the root of the sum of squares by 0.01%, the search starts again from the best point, and may do so more than once. It doesn't if an unmet equation is blocked.
- A solution that's beyond a bound only by a float's rounding gives `precision_limit`, and not `at_bound`.
- A point that overflows a float is treated as rejected without a call, but still counts toward `max_evaluations` for the search, though not for the call at a rounded solution. A probe whose slope overflows is treated as rejected too, so either can end a search as `blocked`.
