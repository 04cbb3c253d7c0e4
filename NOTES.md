# Notes

## Open questions
- The spec gives no notation for recipes, no layout for the report and no exit codes. README.md has the ones that were chosen.
- The spec doesn't say which results a recipe is meant to have. Each recipe has to declare them, since a result that never comes out would otherwise go unnoticed.
- The spec doesn't say which distance it means. It's taken to be the total variation distance.
- The spec doesn't say how large is too large. The limit is on counting steps, and never on time, so a recipe gets the same answer on every machine.

## Rules that must always hold
1. A recipe is called uniform only when every declared result has exactly the same weight, including those that never come out.
2. Every input is counted once, for the result that it really gives, whichever way the counting is done.
3. The fallback of a capped retry loop is included in the odds, however unlikely it is to be reached.
4. A recipe that's too large to count is refused. No verdict rests on sampling, or on a part of the inputs.
5. The weights, the distance and the expected bits are exact. A rounded figure is marked as one, and decides nothing.
6. A recipe that can go wrong, even on one input, gets no verdict.
