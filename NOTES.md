# Notes

## Rules that always hold
1. A point is called a solution only when every equation meets its own tolerance there, going by what my function returned for that very point.
2. A point that my function rejects is never accepted, and the next step is shorter.
3. When there's no solution, exactly the unmet equations are listed, worst first.
4. I get the best point that was tried, so a solution is never passed over, and I'm never left worse off than at my guess.
5. The search ends, and calls my function no more often than I allow, and only with finite numbers.
6. Every point that my function is given, and the point that I get back, is within my bounds, whatever the function returns.
7. `on_bounds` lists exactly the unknowns that equal a bound at the returned point, and with `at_bound` it's never empty.
8. Bounds that the search without them stays strictly inside change none of its calls, nor its answer. The call at a rounded solution counts as part of the search here.
9. `decimal_places` doesn't change the path of the search, nor an unsolved outcome.

## Other rules that a user would notice
These are the ones that neither SPEC.md nor README.md gives.

### Refusals
- Bounds are checked after everything else that's refused before a call, except decimal places: first their number, then NaNs, then bounds that cross, and then the guess. Decimal places are last: first their number, and then the first that's outside 0 to 15.

### Outcomes
- A solution may be found at the guess or at a probe, and isn't polished further. A system with no unknowns is solved, after one call.
- Unmet equations that tie are listed in their own order. Of best points that tie, the earliest is kept, unless a later one has more unknowns on their bounds, and is within about 1e-8 of the unknowns' sizes.
- Rule 4 doesn't rank one solution against another, so a rounded one may be further from balance than the one that was found, or than my guess.
- Turning −0 into 0 is a change that takes a call to check. Rule 2 doesn't limit how far away that call is, and it can fail like any other.
- A miss that's only a float's rounding gives `precision_limit`, whether it's between repeated equations or beyond a bound.
- Bounds aren't rejections, and never cause `blocked` by themselves.

### Steps and probes
- A move of several unknowns at once is a step, and a step's length is counted in typical sizes. Rule 2 holds across probes and passes, so a blocked pass is the last.
- A probe moves its unknown by about 1e-8 of its size. It's 1% in the second pass, after the last, and in the look for a fast reaction.
- A rejected probe doesn't shorten the next step, but is tried again on the other side, a quarter as far. One that changes no imbalance is tried once on the other side, in case its unknown is at a cap.
- A probe that would cross a bound goes the other way. If there's no room for it either way, it goes a share of the way to the farther bound. A fixed unknown is never probed.
- A point that overflows a float is treated as rejected without a call, but still counts toward `max_evaluations`, except when it comes to the call at a rounded solution. A probe whose slope overflows is treated as rejected too, so either can end a search as `blocked`.
- Only the first pass looks for a fast reaction, and it stays where it is while it does. If it finds none, it makes the same step again, and only looks again once the imbalances have shrunk by a tenth. If it finds one, its probes stay at 1%, and its next step may be up to 10 times the unknowns' sizes, and is accepted even if it's further from balance.

### Before it gives up
- Easy equations are settled whatever the tolerances. If my limit cuts any of this effort short, the reason is `out_of_evaluations`.
- If equations have too few unknowns to go around, those that they move by the most tolerances get them first. If that doesn't meet them all, the others get one try.
- An idle unknown moves by between half its size and all of it. If less than half of that fits its bounds, it goes the other way if that has more room, and a move that still doesn't fit is cut to stop short of the bound.
- If the move of idle unknowns is rejected, it's tried half as far on the other side, down to a millionth of the first length. Those rejections don't make the reason `blocked`.
- The reason is then that of the worst equation that's left, passing over any that's only a matter of precision. So it can be `blocked`, if that equation's own way leads to rejected points.
- The step for noise is only for what's still `dead_end` or `stalled`, and isn't tried again if it's rejected. It leaves alone an unknown that has no room, and is shortened to fit the others' bounds.
- Ground is new if an unmet imbalance has changed by 1%, or the root of the sum of squares has dropped by 0.01%. The search may start again more than once, and does after `precision_limit` too.
