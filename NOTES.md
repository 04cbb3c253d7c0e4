# Notes

## Open questions
None.

## Rules that must always hold
1. A recipe is called uniform only when every declared result has exactly the same weight, including those that never come out.
2. Every input is counted once, for the result that it really gives, whichever way the counting is done. That includes the inputs that reach a capped loop's fallback, however few they are.
3. A recipe that's too large to count is refused. No verdict rests on sampling, or on a part of the inputs.
4. The weights, the distance and the expected bits are exact. A rounded figure is marked as one, and decides nothing.
5. A recipe that can go wrong, even on one input, gets no verdict.
6. No recipe gets a verdict if it needs parentheses to show whether a comparison or `&`, `|` or `xor` goes first.
7. In a sweep, each value's verdict and figures are exactly those of the recipe edited to that value and run alone, whatever was counted or refused before it.
8. A sweep says `uniform` only when every listed value was counted and is uniform. If some were refused and all the others are uniform, it says `undecided`, and exits as the lowest refused value would.
9. Each listed value belongs to exactly one of `uniform for`, `biased for` and `refused for`.
10. No counted value is worse than the one named as worst.

## Other rules

### Recipes
- `else` and `fallback` go on the line of the brace before them.
- A line ends at LF or CR LF. Any other line break inside a comment is refused, since an editor may show what follows it as a statement.
- `^`, a number with a leading zero, and a chain such as `a < b < c` are refused, since languages read them differently.
- `and` and `or` give 1 or 0, and skip their right side, with any bits that it draws, if the left side decides.
- A `for` whose range is empty runs no times.
- A fault that no input reaches isn't reported. But a variable has to be set on every path that reads it, and a `const`, a width or a cap has to be sound, even where no input goes. Only what a constant condition skips is let off.
- If a recipe has several faults, which one is reported can depend on the method. One that's also too large may be refused before its fault is found.
- Nesting of more than about 100 levels, or an expression of more than about 500 operators in a row, is a mistake.

### Limits
- The limit on a count is in steps, and never in time, so a recipe gets the same answer on every machine.
- Whatever `--max-steps` says, a recipe is too large if it has more than a megabyte of text, 256 items, 1,000 variables, or 20,000 operations or 200,000 parts once its `for` loops are unrolled. So is one with a constant or a draw of more than 16,384 bits, a shift or an exponent above 16,384, or with a capped loop that has more than 2^32 tries, or whose tries draw more than 262,144 bits in all before their last `reject`. One that works out a longer number from its draws may be counted by intervals, or refused.
- A pair of large bounded numbers that are joined into one, as in `bits(32) % 10 ** 6 * 10 ** 6 + bits(32) % 10 ** 6`, is too large. The owner has accepted that, as well as README.md's limits on adding or comparing two wide draws, and on dividing a product twice.

### Reports
- A shuffle's orders are named and listed in dictionary order.
- Fractions are printed in full, however long they are. Weights aren't reduced. A decimal has six significant digits, and begins with "about" if it was rounded.
- A reader that closes the output ends the program quietly, with 141.

### Sweeps
- `--for` replaces the constant's own expression, which has to parse but isn't worked out.
- `--for` allows spaces around NAME and within LIST. An empty item, a `#`, a line break, or a name or a draw that `and` or `or` would skip makes LIST malformed. A number of more than 16,384 bits is too large there, as in a recipe.
- The recipe's syntax, NAME and every item of LIST are checked before the limit of 100,000 values.
- A refusal for a value of `--for` begins with that value even if it's the only one.
- A sweep gives its values as the longest runs of consecutive numbers, lowest first, with `...` for those after the sixth.
- For the worst ratio, `infinite` ties with itself.
- With `--keep-going`, the messages for refused values are printed once every value has been tried, just before the report.
- A sweep without `--method` takes about as long as it would with the quicker one, apart from finding which that is, and finding the messages that it prints. Finding the quicker method can take all of one value's steps.
