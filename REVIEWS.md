# Reviews

## 2027-01-08, at df05706
**No bug was found.**

### What was tried, on the built program
- About 15,000 generated recipes against a new model in exact fractions, with branches, nested loops, fallbacks, early returns, faults and constants around 2^64. In 6,800 of them each draw was cut from 64 bits. Weights, distance, ratio, expected bits and refusals all agreed, apart from 170 that were refused for carrying a value between attempts.
- About 20,000 more, of up to 18 bits, by both methods, with each printed decimal checked. 3,000 sweeps with `--keep-going` and small budgets, against each value run alone. 300 shuffles against a model.
- 37 helpers, such as Java's, OpenBSD's, Lemire's and Canon's, at four bounds each, for refusals and time. README.md's sizes (24 bits, a million results, 9 items), the limits in NOTES.md, and sweeps of 65,536 bounds. No single count took over 18 seconds or 700 MB.
- Odd lists and numbers, expressions a megabyte long, CR LF, a link, a recipe cut short or given twice, a report as a recipe, and a full or closed output.

### For the owner to decide
README.md or NOTES.md allows each of these.
1. **A condition pasted from C can get a false `uniform`.** `results 0 to 2; try forever { x = bits(2); reject if x & 3 == 3 }; return x` is uniform, since operators bind as in Python. C reads `x & (3 == 3)`, which is biased. `^` and `a < b < c` are refused because languages read them differently. Should `&`, `|` and `xor` beside a comparison need parentheses too?
2. **Two more kinds of wide recipe are too large,** and README.md's examples name neither.
   - A fallback that divides the last draw in another way. This is refused after 6 seconds, though it's counted at once for n = 1000: `const n = 10**9 + 7; results 0 to n - 1; try 3 times { x = bits(32); m = x * n; reject if u32(m) < u32(-n) % n } fallback { return x % n }; return m >> 32`.
   - An attempt that reads a wide draw from before its loop: `results 0 to 5; x = bits(32); try forever { y = bits(32); reject if y < x % 7 }; return y % 6`. With `x % 7` moved above the loop it's counted at once, but the message gives no hint of that.
3. **With `--keep-going`, exit 1 can hide a mistake,** as the ticket asks. `const n = 1; results 0 to n - 1; return bits(8) % n | 1` with `--for n=2..3` exits with 1, though n = 3 returns an undeclared result. A script that accepts a small bias has to read `refused for` too.
4. **A sweep has no limit of its own on time or memory.** Fisher-Yates with `--for k=2..20 --keep-going` took 65 seconds and 835 MB, and printed nothing until the end. Each of its 11 refused values used all of its steps. For a loop of 1,000 tries of 64 bits, `--each` held about 34 KB for each value, which would be over 3 GB for 100,000.

## 2027-01-08, again, at 25704e3
**Three bugs were found: two slow sweeps and a refusal.** No verdict or figure was wrong.

### Bugs, worst first
1. **A sweep of a small loop with 1,000 tries takes minutes where a second would do.**
   - Input: `const n = 6; results 0 to n - 1; try 1000 times { x = bits(12); reject if x >= n } fallback { x = 0 }; return x`, with `--for n=1..4096`.
   - Right: the report in about a second. `--method intervals` prints the same one in 0.7 seconds.
   - It took 116 seconds. With `bits(bit_length(n - 1))`, the fallback `x = x % n` and `--for n=1..10000`, it was stopped after 570 seconds, against 1.8 by intervals. With 256 tries, that sweep takes 3 seconds.
2. **A sweep of a helper that reduces one bit at a time takes minutes where a second would do.**
   - Input: `const n = 6; results 0 to n - 1; x = 0; for i from 1 to 64 { x = (x * 2 + bits(1)) % n }; return x`, with `--for n=1..150`.
   - Right: the report in about a second, since x never has more than n values. Here it's `--method enumeration` that prints the same one in 1.0 seconds.
   - It took 327 seconds. For `n=1..256` it was stopped after 570, against 5 by enumeration.
3. **A six-digit code that's made from one byte for each digit is refused as too large.**
   - Input: `results 0 to 999999; x = 0; for i from 1 to 6 { x = x * 10 + bits(8) % 10 }; return x`.
   - Right: `biased`, with distance 2086714701657/107374182400000, since each digit has six values of weight 26 and four of weight 25. README.md says that the default budget covers about a million separate results, and these aren't the large joined numbers that NOTES.md rules out.
   - It exited with 3 after 14 seconds, and `bits(32) % 10` is refused too. The same recipe is counted in 4 seconds if the digit is written `(bits(8) % 10) ** 1`, and `--max-steps 5000000000` gives the right distance in 6.

### What was tried, on the built program
- About 10,800 generated chains that divide, mask, rotate, join and reject the same draws again and again, each compared with a C program that runs every input. In 88 of them that was all 2^32 inputs. Every weight, total, verdict and expected number of bits agreed. Another 95 ran out of a reduced budget.
- 49 helpers at two bounds each, for refusals and time: bytes in either order, rotations, signed draws, floats, and code without branches. Batched shuffles, random bounds and deeply nested loops.
- The time of the default against each forced method, alone and in sweeps.
- A recipe from a slow or named pipe, a partly read standard input, odd file names, misspelled options, a closed or full standard error, and megabyte expressions with `--for`.

### For the owner to decide
1. **One method can take a minute,** where README.md gives 25 seconds as the worst that's known. By intervals, `results 0 to 5; return bits(64) * 0x9e3779b97f4a7c15 % 2**28 % 6` is refused after 61 seconds, and `results 0 to 999; return u64(bits(64) * 1664525 + 1013904223) % 1000` after 40. A plain count uses the same steps in 12, and src/budget.tests allows four times a plain count's work.
2. **Capped loops shorten the longest shuffle,** which README.md gives as 9 items. `shuffle 8; for i from 7 down to 1 { try 100 times { x = bits(32); reject if x < 2**32 % (i + 1) } fallback {}; swap i, x % (i + 1) }` is too large. So are 9 items with 50 tries, though they're counted with 10.
3. **`--each` has no limit on its output.** For 10^18 results it wrote 420 MB in the 5 seconds before it was stopped, so it would fill a disk. A user who narrows a sweep with `--each` to one wide bound gets this listing with no warning.
