# Reviews

## 2027-01-08, at df05706
**No bug was found.**

### What was tried, on the built program
- About 15,000 generated recipes against a new model in exact fractions, with branches, nested loops, fallbacks, early returns, faults and constants around 2^64. In 6,800 of them each draw was cut from 64 bits. Weights, distance, ratio, expected bits and refusals all agreed, apart from 170 that were refused for carrying a value between attempts.
- About 20,000 more, of up to 18 bits, by both methods, with each printed decimal checked. 3,000 sweeps with `--keep-going` and small budgets, against each value run alone. 300 shuffles against a model.
- 37 helpers, such as Java's, OpenBSD's, Lemire's and Canon's, at four bounds each, for refusals and time. README.md's sizes (24 bits, a million results, 9 items), the limits in NOTES.md, and sweeps of 65,536 bounds. No single count took over 18 seconds or 700 MB.
- Odd lists and numbers, expressions a megabyte long, CR LF, a link, a recipe cut short or given twice, a report as a recipe, and a full or closed output.

### For the owner to decide
README.md or NOTES.md allows each of these.
1. **A condition pasted from C can get a false `uniform`.** `results 0 to 2; try forever { x = bits(2); reject if x & 3 == 3 }; return x` is uniform, since operators bind as in Python. C reads `x & (3 == 3)`, which is biased. `^` and `a < b < c` are refused because languages read them differently. Should `&`, `|` and `xor` beside a comparison need parentheses too?
2. **Two more kinds of wide recipe are too large,** and README.md's examples name neither.
   - A fallback that divides the last draw in another way. This is refused after 6 seconds, though it's counted at once for n = 1000: `const n = 10**9 + 7; results 0 to n - 1; try 3 times { x = bits(32); m = x * n; reject if u32(m) < u32(-n) % n } fallback { return x % n }; return m >> 32`.
   - An attempt that reads a wide draw from before its loop: `results 0 to 5; x = bits(32); try forever { y = bits(32); reject if y < x % 7 }; return y % 6`. With `x % 7` moved above the loop it's counted at once, but the message gives no hint of that.
3. **With `--keep-going`, exit 1 can hide a mistake,** as the ticket asks. `const n = 1; results 0 to n - 1; return bits(8) % n | 1` with `--for n=2..3` exits with 1, though n = 3 returns an undeclared result. A script that accepts a small bias has to read `refused for` too.
4. **A sweep has no limit of its own on time or memory.** Fisher-Yates with `--for k=2..20 --keep-going` took 65 seconds and 835 MB, and printed nothing until the end. Each of its 11 refused values used all of its steps. For a loop of 1,000 tries of 64 bits, `--each` held about 34 KB for each value, which would be over 3 GB for 100,000.
