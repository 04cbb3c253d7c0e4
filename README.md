# bias

`bias` counts exactly how often each result comes out of a recipe for turning random bits into bounded numbers or short shuffles. It calls a recipe uniform only if every result has exactly the same weight. It never samples: a recipe that's too large to count is refused.

Build it with `stet build -o tmp/bias`, and give it a recipe's file, or `-` for standard input:

    $ echo 'results 1 to 6; return bits(8) % 6 + 1' | tmp/bias -
    verdict        biased
    results        1 to 6 (6 in all)
    counted by     enumeration
    total weight   256
    most likely    1, 2, 3, 4
                   weight 43 each, chance 43/256 (about 0.167969)
    least likely   5, 6
                   weight 42 each, chance 21/128 (about 0.164063)
    distance       1/192 (about 0.00520833)
    expected bits  8

A result's weight is the number of inputs behind it, out of the total. An uncapped loop counts the inputs that one attempt accepts, and a capped one counts the inputs for all its tries. The distance is the total variation distance from uniform: half the sum of the differences between each result's chance and its fair share. The expected bits include those of rejected attempts.

| Option | |
|-|-|
| `--each` | Also lists every result with its weight. |
| `--method enumeration`, `--method intervals` | Counts in just that way, as a cross-check. |
| `--max-steps N` | Sets how much work a count may take. The default is 500000000, which is about ten seconds and a gigabyte at most. |

It exits with 0 for uniform, 1 for biased, 2 for a mistake in the recipe or the command line, 3 if the recipe is too large, and 4 if the output was lost.

## Recipes
This is examples/capped.recipe, and examples/ has more, such as Lemire's method and the Fisher-Yates shuffle.

    const n = 100
    const mask = 2 ** bit_length(n - 1) - 1
    results 0 to n - 1

    try 4 times {
      x = bits(32) & mask
      reject if x >= n
    } fallback {
      x = x % n
    }
    return x

A recipe starts with any constants, and then says what its results should be. A statement ends at the end of its line or at `;`, and `#` starts a comment.

| Write | To |
|-|-|
| `results A to B` | Declare that it returns a number from A to B, both included. |
| `shuffle N` | Declare that it reorders N items, which start as 0 to N - 1. Its result is their last order. |
| `const k = E` | Name a number that depends on no random bits, until the end of the block. |
| `x = E` | Set a variable. |
| `return E` | Give the result. |
| `swap E, E` | Swap the items at two positions, counted from 0. |
| `if E { … } else { … }` | Choose. Anything but 0 is true. The `else` is optional, and may be an `else if`. |
| `for i from A to B { … }` | Repeat for each constant from A to B. `down to` counts down. |
| `try forever { … }` | Make attempts until one isn't rejected. Its variables can be used after it. |
| `try N times { … } fallback { … }` | Make at most N attempts, and run the fallback if all are rejected. The fallback sees the last attempt's variables, and may be empty. |
| `reject`, `reject if E` | Reject the current attempt. |

In an expression, `bits(K)` draws K fresh bits, as a number below `2 ** K`. Numbers can be written as `255`, `0xff` or `0b1111_1111`. The operators are, from the tightest to the loosest, as in Python: `**`; unary `-` and `~`; `* / %`; `+ -`; `<< >>`; `&`; `xor`; `|`; comparisons; `not`; `and`; `or`. `/` rounds down, and `bit_length(E)` gives the length of a constant.

- **Numbers never wrap.** Where the real code overflows, say so with `u8(E)`, `u16`, `u32`, `u64` or `u128`, which keep the low bits. C's unsigned `-n % n` is `u32(-n) % n`.
- **Attempts are independent.** One that may be rejected can't swap items, or leave a value for the next to read.
- **A recipe that goes wrong on any input gets no verdict.** That covers an undeclared result, a position that doesn't exist, dividing by zero, `/` or `%` with a negative number, and a loop that can never accept.

## What it can count
A recipe that draws up to 16 bits is enumerated. Wider ones are counted by interval arithmetic, which handles sums, comparisons, joining draws into a wider one, and multiplying, dividing, shifting, masking or taking a remainder by a constant. So `bits(64) * n >> 64` takes no time, even if n has 19 digits. If the first method is refused, the other is tried, with the same number of steps again.

Anything else is split into cases, such as `x * x`, `x xor x >> 7`, or a second division of a wrapped product, as in `u64(x * k) % n`. The default budget covers a short recipe of that kind with about 24 bits, about a million separate results, or a shuffle of 9 items.

## What's proved, and what isn't
Proved:
- Given the weights that were counted, the verdict is uniform exactly when they're all equal, and each result then has exactly its share of the total. The highest and lowest weights, and the distance before it's reduced, are right for those weights.
- Given how many inputs one attempt rejects, the factors for a whole capped or uncapped loop are right. They lose no input, and a fallback that can be reached never gets a factor of 0.
- The closed form that sizes a periodic set of wide inputs or results equals a count of its members, one by one.
- Adding, subtracting, multiplying, dividing and comparing big numbers is exact.
- The program uses no random numbers, and the counting can't read the clock.

Checked on every run, before anything is printed: the sets of results add up to the declared number of results, and their weights add up to the total.

Only tested: getting from a recipe's text to its weights, including the interval rules and the use of the loop factors, as well as the expected bits, the refusals and the printing. Both methods are compared with a separate model that runs generated recipes on every string of bits, and wide recipes are compared with answers that were worked out in other ways.
