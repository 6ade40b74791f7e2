# Notes

## Open questions
- **Must there be as many equations as unknowns?** The spec doesn't say. Newton steps and Broyden updates suppose so, and other shapes are refused.
- **What are "worst" and "best", when equations have different units?** Each imbalance is counted in its own tolerances. The worst equation is the one that is the most tolerances from zero, and the best point is the one with the least sum of squares of those counts.
- **What if the function rejects the starting guess?** There is then no best point to return, so the call fails.

## Rules that always hold
1. A point is called a solution only when every equation meets its own tolerance there, going by what my function returned for that very point.
2. A point that my function rejects is never accepted, and the next step is shorter.
3. When there's no solution, exactly the unmet equations are listed, worst first.
4. I get the best point that was tried, so a solution is never passed over, and I'm never left worse off than at my guess.
5. The search ends, and calls my function no more often than I allow, and only with finite numbers.
