# bias

`bias` counts exactly how often each result comes out of a recipe for turning random bits into bounded numbers or short shuffles. It calls a recipe uniform only if every result has exactly the same weight. It never samples: a recipe that's too large to count is refused.

Build it with `stet build -o tmp/bias`, and give it a recipe's file, or `-` for standard input:

    $ echo 'results 1 to 6; return bits(8) % 6 + 1' | tmp/bias -
    verdict        biased
    results        1 to 6 (6 in all)
    counted by     enumeration
    total weight   256
    most likely    1, 2, 3, 4
                   weight 43 each, chance 43/256 (about 0.167969)
    least likely   5, 6
                   weight 42 each, chance 21/128 (about 0.164063)
    distance       1/192 (about 0.00520833)
    ratio          43/42 (about 1.02381)
    expected bits  8

A result's weight is the number of inputs behind it, out of the total. An uncapped loop counts the inputs that one attempt accepts, and a capped one counts the inputs for all its tries. The distance is the total variation distance from uniform: half the sum of the differences between each result's chance and its fair share. The ratio is the highest weight divided by the lowest, or `infinite` if a declared result never comes out. The expected bits include those of rejected attempts.

| Option | |
|-|-|
| `--each` | Also lists every result with its weight, or in a sweep, every value with its figures. |
| `--for NAME=LIST` | Counts the recipe for each of these values of a constant. |
| `--keep-going` | In a sweep, goes on past each value that's refused, and reports on the rest. |
| `--method enumeration`, `--method intervals` | Counts in just that way, as a cross-check. |
| `--max-steps N` | Sets how much work a count may take. The default is 500000000. A method that uses them all takes about ten seconds and up to a gigabyte, and the worst that are known take 25 seconds or 1.3 GB. |

It exits with 0 for uniform, 1 for biased, 2 for a mistake in the recipe or the command line, 3 if the recipe is too large, and 4 if the output was lost.

## Checking a range of bounds
A helper can be uniform for one bound and biased for the next. `--for NAME=LIST` counts the recipe for each value in LIST, as if its text gave that value to NAME, a constant that's declared before `results` or `shuffle`:

    $ echo 'const n = 6; results 0 to n - 1; return bits(8) % n' | tmp/bias - --for n=1..7
    verdict        biased
    values of n    1 to 7 (7 in all)
    uniform for    1 to 2, 4 (3 in all)
    biased for     3, 5 to 7 (4 in all)
    worst distance n = 7: 3/448 (about 0.00669643)
    worst ratio    n = 7: 37/36 (about 1.02778)
    most bits      n = 1: 8

**A sweep's verdict covers only the listed values.** It's `uniform` if all of them are, and says nothing about any other.

- LIST is items joined by commas, as in `--for 'n=-3,0xff,2**31-1..2**31+1'`. Each is `A`, or `A..B` with both ends included and A not above B. A and B are constant expressions that name no constant.
- The values are taken once each, in rising order. More than 100,000 is too large. `--for` can only be given once.
- A LIST with no comma and no `..` gives the ordinary report for that value.
- `--each` adds a line for each value, with tabs between its value, verdict, distance, ratio and expected bits. Those figures are held in memory until the sweep ends, on top of what a count takes.
- `--method` applies to every value, and each gets the whole of `--max-steps`.
- Without `--keep-going`, the run ends at the lowest value for which the recipe goes wrong or is too large, and prints only a message such as `bias: n = 3: line 1: ...`.

Lemire's method takes a few seconds for the bounds 1 to 65,536, with draws of 16, 32 or 64 bits.

### Going on past a refused bound
With `--keep-going`, a sweep goes on past each value for which the recipe goes wrong or is too large:

    $ echo 'const n = 6; results 0 to n - 1; return (bits(8) * n + 128) >> 8' |
        tmp/bias - --for n=127..256 --keep-going
    bias: n = 127: line 1: this can return 127, but the results are 0 to 126
    bias: n = 128: line 1: this can return 128, but the results are 0 to 127
    verdict        biased
    values of n    127 to 256 (130 in all)
    uniform for    256 (1 in all)
    biased for     129 to 255 (127 in all)
    refused for    127 to 128 (2 in all)
    worst distance n = 181: 3975/23168 (about 0.171573)
    worst ratio    n = 129: 2
    most bits      n = 129: 8

| The verdict is | If | Exit |
|-|-|-|
| `uniform` | every listed value was counted, and is uniform | 0 |
| `biased` | any value is biased | 1 |
| `undecided` | some values were refused, and the rest are uniform | 2 if the lowest refused value is a mistake, or 3 if it's too large |

- `refused for` says `none` if nothing was refused. The last three rows go by the values that were counted.
- Standard error gets the message for each of the lowest six refused values, and nothing for the rest.
- With `--each`, a refused value's line has the value, `mistake` or `too large`, and `-` for each of the three figures.
- If every value is refused, the run ends as it does without the option.
- Text that can't be parsed, a wrong NAME or LIST, and more than 100,000 values still end the run at once. The option changes nothing in a run that isn't a sweep.
- Each value that's too large may use all of its steps first, so lower `--max-steps` if there could be many.

## Recipes
This is examples/capped.recipe, and examples/ has more, such as Lemire's method and the Fisher-Yates shuffle.

    const n = 100
    const mask = 2 ** bit_length(n - 1) - 1
    results 0 to n - 1

    try 4 times {
      x = bits(32) & mask
      reject if x >= n
    } fallback {
      x = x % n
    }
    return x

A recipe starts with any constants, and then says what its results should be. A statement ends at the end of its line or at `;`, and `#` starts a comment.

| Write | To |
|-|-|
| `results A to B` | Declare that it returns a number from A to B, both included. |
| `shuffle N` | Declare that it reorders N items, which start as 0 to N - 1. Its result is their last order. |
| `const k = E` | Name a number that depends on no random bits, until the end of the block. |
| `x = E` | Set a variable. |
| `return E` | Give the result. |
| `swap E, E` | Swap the items at two positions, counted from 0. |
| `if E { … } else { … }` | Choose. Anything but 0 is true. The `else` is optional, and may be an `else if`. |
| `for i from A to B { … }` | Repeat for each constant from A to B. `down to` counts down. |
| `try forever { … }` | Make attempts until one isn't rejected. Its variables can be used after it. |
| `try N times { … } fallback { … }` | Make at most N attempts, and run the fallback if all are rejected. The fallback sees the last attempt's variables, and may be empty. |
| `reject`, `reject if E` | Reject the current attempt. |

In an expression, `bits(K)` draws K fresh bits, as a number below `2 ** K`. Numbers can be written as `255`, `0xff` or `0b1111_1111`. The operators are, from the tightest to the loosest, as in Python: `**`; unary `-` and `~`; `* / %`; `+ -`; `<< >>`; `&`; `xor`; `|`; comparisons; `not`; `and`; `or`. `/` rounds down, and `bit_length(E)` gives the length of a constant.

- **A comparison needs parentheses around any `&`, `|` or `xor` on either side.** Python reads `x & 3 == 3` as `(x & 3) == 3`, and C reads it as `x & (3 == 3)`, so write the one that the real code does. Without them the text can't be parsed, even in a part that's skipped or in a LIST. `u8(x | 4) > 6`, `x & 1 and x > 2` and `x >> 1 == 2` need no more.
- **`not` binds more loosely than C's `!`,** and nothing warns of that. `not x & 1` is `not (x & 1)`, and `not x == 2` is `not (x == 2)`. Write C's `!x & 1` as `(not x) & 1`.
- **Numbers never wrap.** Where the real code overflows, say so with `u8(E)`, `u16`, `u32`, `u64` or `u128`, which keep the low bits. C's unsigned `-n % n` is `u32(-n) % n`.
- **Attempts are independent.** One that may be rejected can't swap items, or leave a value for the next to read.
- **A recipe that goes wrong on any input gets no verdict.** That covers an undeclared result, a position that doesn't exist, dividing by zero, `/` or `%` with a negative number, and a loop that can never accept.

## What it can count
A recipe that draws up to 16 bits is enumerated. Wider ones are counted by interval arithmetic, which handles sums, comparisons, joining draws into a wider one, and multiplying, dividing, shifting, masking or taking a remainder by a constant. So `bits(64) * n >> 64` takes no time, even if n has 19 digits. If the first method is refused, the other is tried, with the same number of steps again.

A sweep finds the quicker method for itself. While one counts, the other gets short turns, and takes over if it finishes in one. The turns are measured in steps, come on top of `--max-steps`, and usually add about a tenth. They never change a figure, or whether a value is refused. A message is always the one that the value gets alone, so each that's printed takes as long as that does.

Anything else is split into cases, such as `x * x`, `x xor x >> 7`, or a second division of a product, as in `u64(x * k) % n` or `(x * k >> 64) / n`. So is a sum or a comparison of two wide draws, as in `u32(bits(32) + bits(32))` or `bits(64) < bits(64)`, and a mask with gaps, as in `x & 0x5555_5555`. The default budget covers a short recipe of that kind with about 24 bits, about a million separate results, or a shuffle of 9 items. So a six-digit code is counted, with a draw of up to 64 bits for each digit.

## What's proved, and what isn't
A recipe is compiled, its inputs are split into sets on which each operation has one formula, the sets are added up into weights, and the weights are reported. The formulas and the report are proved. The steps around them are tested, so a verdict isn't proved from end to end. No proof says that a recipe will be counted and not refused, or that nothing panics.

### Proved
Of the report, given the declared results and the weights that were counted:
- It says `uniform` exactly when every declared result has the same weight, including those that never come out. Each result then has exactly its share of the total.
- The rows for most and least likely have the highest and the lowest weight. They name the lowest six results that have it, and say how many more do, unless all tie.
- The distance is half the sum of the differences between each result's chance and its fair share.
- The ratio is the highest weight divided by the lowest, and is `infinite` exactly when the lowest is 0.
- Each printed fraction equals the number that was worked out, and is in lowest terms. The decimal after it is only tested.
- `--each` makes one line for each declared result, in order, with that result's weight.
- Nothing is reported until a count has finished, and the exit is chosen by the same verdict.

Of a sweep, given LIST's items and each value's count:
- Its values are just those of the items, once each and in rising order.
- A value's verdict, distance, ratio and expected bits are those that the ordinary report would give for its count.
- Each value is classed as exactly one of uniform, biased and refused. It's only classed as refused with `--keep-going`, and if it really was refused.
- It says `uniform` exactly when every value was counted and is uniform, and `biased` exactly when a counted value is biased. The exits for those two are chosen by the same verdict.
- Nothing is reported until every value has been counted, or with `--keep-going`, counted or refused. With that option, a refusal only ends the sweep if every value was tried and none was counted.
- No counted value has a greater distance, ratio or expected bits than the one that's chosen as worst, which is the lowest of any that tie.

Of the counting:
- When an operator gives an answer for a set of inputs, however wide, the answer is right for every one of them, and none of them makes it go wrong, as by dividing by zero. That covers arithmetic, comparisons, shifts and masks, in both methods, with the exception below.
- Where both sides are known numbers, as in a constant or in enumeration, `&`, `|` and `xor` are only tested if a side doesn't fit in a signed 64 bits. So are `u64` and `u128` of any known number.
- Given how many inputs one attempt rejects, the formula for a whole loop's odds is right, capped or not. It loses no input, and gives some weight to any fallback that can be reached.
- For a repeating set, such as every x with `x * 6 % 256 < 4`, the shortcuts that count its members and find the next one agree with trying every number.
- Adding, subtracting, multiplying, dividing and comparing big numbers is exact.
- In an ordinary count, if the first method finds a mistake, the second can't give the recipe a verdict.
- The program uses no random numbers, and the counting can't read the clock.

### Checked on every run
Before anything is printed, the program checks that the sets of results are in order and apart, hold only declared results and are large enough to hold them all, and that their weights add up to the total. It's proved that every declared result is then in exactly one set. A failed check stops the program, with no verdict. As it prints, `--each` also checks that each result's weight comes from its own set.

### Only tested
- Reading the command line, and passing each option on, such as `--each` and `--keep-going`.
- Parsing and compiling, including `and`, `or`, and the check that attempts are independent.
- Working out the declared results from `results` or `shuffle`. The proofs and the checks above take those as given. They also treat a shuffle's orders as numbers, so numbering an order and printing it are only tested.
- Giving each operation its operands, splitting and merging sets of inputs, counting the inputs behind each result of a formula, adding those up, and applying the formula for a loop.
- The expected bits.
- Reading LIST's items, and that a value's count in a sweep has the same chances as the edited recipe has alone, though it may be counted by the other method or follow a refused value. Also that a refused value has the same cause as it has alone.
- Writing the text out, and the numbers of the exit codes, including the choice of 2 or 3 for `undecided`. In a sweep, also the text of the rows below the verdict, the lines of `--each` and the messages for refused values.
- That every fault, and running out of steps, ends in a refusal.
- That the steps bound the time and the memory. src/budget.tests allows four times the work of a plain count, and twice the memory that's given above.

| The tests in src/ | Compare the program with |
|-|-|
| model.tests | running a generated one-loop recipe on every string of up to 10 bits. |
| notation.tests | an interpreter, on generated recipes with branches, `for`, casts, draws in conditions, shuffles, and nested and successive loops. Some have draws of 32 to 256 bits that are reduced at once to a small number. Some carry values between attempts, and have to be refused or counted rightly. |
| techniques.tests | a formula for each of seven common helpers, on draws of 32 to 256 bits and bounds of up to that size, with right and wrong thresholds, capped or not. It checks the expected bits, and the chances of all results up to 30 or else of chosen ones. |
| sweep.tests | editing a recipe's text for each value, running it alone and reading its report. It compares the whole output or refusal, with each method, with small budgets, and with and without `--keep-going`. It also compares a sweep's work with that of the quicker method. |
| codes.tests | the product of the digits' weights, for codes in several bases that are joined in three ways. Each gets 500 steps for each result. |
| expression.tests | the way that C and Python each group every row of three operators. A row has to be refused unless they agree. |
| wide.tests | answers that were worked out in other ways. |
