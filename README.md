# bias

`bias` tells you whether a random number helper favors any result. It's for people who write or review code that turns random bits into a bounded number or a short shuffle.

You describe the helper as a short *recipe*, and `bias` counts exactly how many inputs lead to each result. It calls the recipe uniform only if they all have the same count. It never samples, so it refuses a recipe that's too large to count.

## Checking a helper
Build the program with `stet build -o tmp/bias`. Then give it a recipe's file, or `-` to read standard input. This recipe rolls a die by taking the remainder of one random byte:

    $ echo 'results 1 to 6; return bits(8) % 6 + 1' | tmp/bias -
    verdict        biased
    results        1 to 6 (6 in all)
    counted by     enumeration
    total weight   256
    most likely    1, 2, 3, 4
                   weight 43 each, chance 43/256 (about 0.167969)
    least likely   5, 6
                   weight 42 each, chance 21/128 (about 0.164063)
    distance       1/192 (about 0.00520833)
    ratio          43/42 (about 1.02381)
    expected bits  8

Of the 256 bytes, 43 lead to each of the faces 1 to 4, and only 42 lead to 5 or to 6. The usual cure is to reject the four spare bytes and draw again:

    $ echo 'results 1 to 6
        try forever { x = bits(8); reject if x >= 252 }
        return x % 6 + 1' | tmp/bias -
    verdict        uniform
    results        1 to 6 (6 in all)
    counted by     enumeration
    total weight   252
    most likely    all of them
                   weight 42 each, chance 1/6 (about 0.166667)
    least likely   all of them
                   weight 42 each, chance 1/6 (about 0.166667)
    distance       0
    ratio          1
    expected bits  512/63 (about 8.12698)

- A result's **weight** is the number of inputs behind it, out of the total. An uncapped loop counts the inputs that one attempt accepts, and a capped one counts the inputs for all its tries.
- The **distance** is the total variation distance from uniform, which is half the sum of the differences between each result's chance and its fair share.
- The **ratio** is the highest weight divided by the lowest. It's `infinite` if a declared result never comes out.
- The **expected bits** are how many the recipe draws on average, including those of rejected attempts.

The program exits with 0 for uniform, 1 for biased, 2 for a mistake in the recipe or the command line, 3 if the recipe is too large, and 4 if the output was lost.

## Writing a recipe
This is examples/capped.recipe, which gives up after four tries. The same folder has more, such as Lemire's method and the Fisher-Yates shuffle.

    const n = 100
    const mask = 2 ** bit_length(n - 1) - 1
    results 0 to n - 1

    try 4 times {
      x = bits(32) & mask
      reject if x >= n
    } fallback {
      x = x % n
    }
    return x

A recipe starts with any constants, and then says what its results should be. A statement ends at the end of its line or at `;`, and `#` starts a comment.

| Write | To |
|-|-|
| `results A to B` | Declare that it returns a number from A to B, both included. |
| `shuffle N` | Declare that it reorders N items, which start as 0 to N - 1. Its result is their last order. |
| `const k = E` | Name a number that depends on no random bits, until the end of the block. |
| `x = E` | Set a variable. |
| `return E` | Give the result. |
| `swap E, E` | Swap the items at two positions, counted from 0. |
| `if E { … } else { … }` | Choose. Anything but 0 is true. The `else` is optional, and may be an `else if`. |
| `for i from A to B { … }` | Repeat for each constant from A to B. `down to` counts down. |
| `try forever { … }` | Make attempts until one isn't rejected. Its variables can be used after it. |
| `try N times { … } fallback { … }` | Make at most N attempts, and run the fallback if all are rejected. The fallback sees the last attempt's variables, and may be empty. |
| `reject`, `reject if E` | Reject the current attempt. |

In an expression, `bits(K)` draws K fresh bits, as a number below `2 ** K`. Numbers can be written as `255`, `0xff` or `0b1111_1111`. The operators are, from the tightest to the loosest, as in Python: `**`; unary `-` and `~`; `* / %`; `+ -`; `<< >>`; `&`; `xor`; `|`; comparisons; `not`; `and`; `or`. `/` rounds down, and `bit_length(E)` gives the length of a constant.

Take care over these when you copy a helper from real code:

- **A comparison needs parentheses around any `&`, `|` or `xor` on either side.** Python reads `x & 3 == 3` as `(x & 3) == 3`, and C reads it as `x & (3 == 3)`, so write the one that the real code does. Without them the text can't be parsed, even in a part that's skipped or in a value for `--for`. `u8(x | 4) > 6`, `x & 1 and x > 2` and `x >> 1 == 2` need no more.
- **`not` binds more loosely than C's `!`,** and nothing warns of that. `not x & 1` is `not (x & 1)`, and `not x == 2` is `not (x == 2)`. Write C's `!x & 1` as `(not x) & 1`.
- **Numbers never wrap.** Where the real code overflows, say so with `u8(E)`, `u16`, `u32`, `u64` or `u128`, which keep the low bits. C's unsigned `-n % n` is `u32(-n) % n`.
- **Attempts are independent.** One that may be rejected can't swap items, or leave a value for the next to read.
- **A recipe that goes wrong on any input gets no verdict.** That covers an undeclared result, a position that doesn't exist, dividing by zero, `/` or `%` with a negative number, and a loop that can never accept.

## Options
| Option | What it does |
|-|-|
| `--each` | It also lists every result with its weight. In a sweep, it lists every value with its figures. |
| `--for NAME=LIST` | It counts the recipe for each of these values of a constant, which is called a *sweep*. |
| `--keep-going` | It lets a sweep go on past each value that's refused, and report on the rest. |
| `--method enumeration`, `--method intervals` | It counts in just that way, as a cross-check. |
| `--max-steps N` | It sets how much work a count may take. The default is 500000000. |

**`--each` has no limit on its output.** It prints a line for every declared result, so one wide bound, such as 10 ** 18, can fill a disk. That also happens if you narrow a sweep to one such value. Pipe it to `head` if you only need the start.

## Checking a range of bounds
A helper can be uniform for one bound and biased for the next. `--for NAME=LIST` counts the recipe for each value in LIST, as if its text gave that value to NAME. NAME has to be a constant that's declared before `results` or `shuffle`.

    $ echo 'const n = 6; results 0 to n - 1; return bits(8) % n' | tmp/bias - --for n=1..7
    verdict        biased
    values of n    1 to 7 (7 in all)
    uniform for    1 to 2, 4 (3 in all)
    biased for     3, 5 to 7 (4 in all)
    worst distance n = 7: 3/448 (about 0.00669643)
    worst ratio    n = 7: 37/36 (about 1.02778)
    most bits      n = 1: 8

**A sweep's verdict covers only the listed values.** It's `uniform` if all of them are, and says nothing about any other.

- LIST is items joined by commas, as in `--for 'n=-3,0xff,2**31-1..2**31+1'`. Each is `A`, or `A..B` with both ends included and A not above B. A and B are constant expressions that name no constant.
- The values are taken once each, in rising order. More than 100,000 is too large. `--for` can only be given once.
- A LIST with no comma and no `..` gives the ordinary report for that value.
- `--each` adds a line for each value, with tabs between its value, verdict, distance, ratio and expected bits. Those figures are held in memory until the sweep ends, on top of what a count takes.
- `--method` applies to every value, and each gets the whole of `--max-steps`.
- Without `--keep-going`, the run ends at the lowest value for which the recipe goes wrong or is too large, and prints only a message such as `bias: n = 3: line 1: ...`.

Lemire's method takes a few seconds for the bounds 1 to 65,536, with draws of 16, 32 or 64 bits.

### Going on past a refused bound
With `--keep-going`, a sweep goes on past each value for which the recipe goes wrong or is too large:

    $ echo 'const n = 6; results 0 to n - 1; return (bits(8) * n + 128) >> 8' |
        tmp/bias - --for n=127..256 --keep-going
    bias: n = 127: line 1: this can return 127, but the results are 0 to 126
    bias: n = 128: line 1: this can return 128, but the results are 0 to 127
    verdict        biased
    values of n    127 to 256 (130 in all)
    uniform for    256 (1 in all)
    biased for     129 to 255 (127 in all)
    refused for    127 to 128 (2 in all)
    worst distance n = 181: 3975/23168 (about 0.171573)
    worst ratio    n = 129: 2
    most bits      n = 129: 8

| The verdict is | If | Exit |
|-|-|-|
| `uniform` | every listed value was counted, and is uniform | 0 |
| `biased` | any value is biased | 1 |
| `undecided` | some values were refused, and the rest are uniform | 2 if the lowest refused value is a mistake, or 3 if it's too large |

**With `--keep-going`, exit 1 may hide refused values.** The example above exits with 1, though the recipe goes wrong for two of its bounds. So a script that accepts a small bias has to read `refused for` too.

- `refused for` says `none` if nothing was refused. The last three rows go by the values that were counted.
- Standard error gets the message for each of the lowest six refused values, and nothing for the rest.
- With `--each`, a refused value's line has the value, `mistake` or `too large`, and `-` for each of the three figures.
- If every value is refused, the run ends as it does without the option.
- Text that can't be parsed, a wrong NAME or LIST, and more than 100,000 values still end the run at once. The option changes nothing in a run that isn't a sweep.
- Each value that's too large may use all of its steps first, so lower `--max-steps` if there could be many.

## What it can count
There are two methods. *Enumeration* tries every input, and is used for a recipe that draws up to 16 bits. *Interval arithmetic* works on whole ranges of inputs, and is used for wider ones. If the first method is refused as too large, the other is tried, with the same number of steps again. A sweep finds the quicker method for itself, which never changes a figure, a message or whether a value is refused. The steps that it spends on that come on top of `--max-steps`, and usually add about a tenth.

Interval arithmetic handles sums, comparisons, joining draws into a wider one, and multiplying, dividing, shifting, masking or taking a remainder by a constant. So `bits(64) * n >> 64` takes no time, even if n has 19 digits. Anything else is split into cases, and the default number of steps covers about this much:

- It covers a short recipe that needs cases and draws about 24 bits.
- It covers about a million separate results. So a six-digit code is counted, with a draw of up to 64 bits for each digit.
- It covers a shuffle of 9 items, if its loops are uncapped or have few tries. With 32-bit draws in loops that are capped at 100 tries, 7 items are counted and 8 are too large.

A recipe needs cases for each of the following, and is then too large if its draws are wide enough:

- A draw is combined with itself, as in `x * x` or `x xor x >> 7`.
- A product is divided a second time, as in `u64(x * k) % n` or `(x * k >> 64) / n`.
- Two wide draws are added or compared, as in `u32(bits(32) + bits(32))` or `bits(64) < bits(64)`.
- A mask has many gaps, as in `bits(64) & 0x5555_5555_5555_5555`.
- A fallback divides the last draw in another way than the attempt did. An example is `fallback { return x % n }` after attempts that test `u32(x * n)`, for a large n.
- An attempt reads a wide draw from before its loop, as in `x = bits(32); try forever { y = bits(32); reject if y < x % 7 }`. It helps to reduce that draw above the loop. With `x = bits(32) % 7` and `reject if y < x`, this one is counted at once.

A method that uses all of the default steps usually takes about ten seconds and up to a gigabyte. The most memory that's known is 1.3 GB. The slowest recipe that's known is `results 0 to 5; return bits(64) * 0x9e3779b97f4a7c15 % 2**28 % 6`, which has taken from 30 seconds to a minute to be refused.

## What's proved, and what isn't
The program reads a recipe, works out what each operation does to whole sets of inputs, adds those sets up into weights, and reports on the weights. The operations and the report are proved, as far as this section says. The steps around them are only tested, so **a verdict isn't proved from end to end.** No proof says that a recipe will be counted and not refused, or that the program never crashes.

### Proved
Taking the declared results and their counted weights as given, this is proved of the report:
- It says `uniform` exactly when every declared result has the same weight, including those that never come out. Each result then has exactly its share of the total.
- The rows for most and least likely have the highest and the lowest weight. They name the lowest six results that have it, and say how many more do, unless all tie.
- The distance and the ratio are as they're defined above, and the ratio is `infinite` exactly when the lowest weight is 0.
- Each printed fraction equals the number that was worked out, and is in lowest terms. The decimal after it is only tested.
- `--each` makes one line for each declared result, in order, with that result's weight.
- Nothing is reported until a count has finished, and the exit is chosen by the same verdict.

Taking the items of LIST and each value's count as given, this is proved of a sweep:
- It takes just the listed values, once each and in rising order.
- A value's verdict, distance, ratio and expected bits are those that the ordinary report would give for its count.
- Each value is classed as exactly one of uniform, biased and refused. It's only classed as refused with `--keep-going`, and if it really was refused.
- The sweep says `uniform` exactly when every value was counted and is uniform, and `biased` exactly when a counted value is biased. The exits for those two are chosen by the same verdict.
- Nothing is reported until every value has been counted, or with `--keep-going`, counted or refused. With that option, a refusal only ends the sweep if every value was tried and none was counted.
- No counted value has a greater distance, ratio or expected bits than the one that's chosen as worst, which is the lowest of any that tie.

These parts of the counting are proved too:
- When arithmetic, a comparison, a shift or a mask gives one answer for a whole set of inputs, that answer is right for each of them, and none of them goes wrong, as by dividing by zero. This holds in both methods. The exceptions are for plain numbers, as in a constant or in enumeration: `&`, `|` and `xor` are only tested if a side doesn't fit in a signed 64 bits, and `u64` and `u128` are only tested.
- Given how many inputs one attempt rejects, the formula for the odds of the whole loop is right, capped or not. It loses no input, and gives some weight to any fallback that can be reached.
- The shortcuts that count and find the numbers in a repeating pattern, such as every x with `x * 6 % 256 < 4`, agree with trying every number.
- Adding, subtracting, multiplying, dividing and comparing big numbers is exact.
- When a recipe is run alone and the first method finds a mistake, the second can't give it a verdict.
- The program uses no random numbers, and the counting can't read the clock.

### Checked on every run
Before it prints anything, the program checks that it has given one weight to every declared result and none to anything else, and that the weights add up to the total. As `--each` prints a result, it also checks that it has looked up that result's own weight. A failed check stops the program.

### Only tested
- Reading the command line and passing each option on is only tested.
- So is reading a recipe, including what `and` and `or` mean, and the check that attempts are independent.
- So is working out the declared results from `results` or `shuffle`, and numbering and printing a shuffle's orders.
- So is most of the counting: giving each operation its operands, splitting and merging sets of inputs, adding them up into weights, applying the formula for a loop, and finding the expected bits.
- In a sweep, tests cover reading LIST, and that each value gets the chances, or the reason for refusal, that it would get alone.
- Tests cover writing the text out, and the numbers of the exit codes, including the choice of 2 or 3 for `undecided`. In a sweep, they also cover the text of the rows below the verdict, the lines of `--each` and the messages.
- Tests show that a fault in a recipe, or running out of steps, ends in a refusal.
- Tests show that the steps bound the time and the memory. They allow four times the work of a plain count, and twice the usual gigabyte.

## Working on the program
A change has to pass `stet prove --thorough` and `stet test --thorough --scripts`. NOTES.md has the rules that the program keeps.

| To change | Start in src/ at |
|-|-|
| How a recipe is read | recipe.stet, expression.stet and compiler.stet |
| Which method counts it | choice.stet, or race.stet for a sweep |
| How its inputs are counted | counter.stet, which uses intervals.stet and region.stet |
| How the counts become weights and figures | tally.stet and odds.stet |
| How a sweep is run | sweep.stet and findings.stet |
| What's printed | main.stet, report.stet and sweep_report.stet |

A module's tests are beside it. Those in src/command/ run the whole command on a simulated machine, and the scripts in test/ run the built program, including on its largest inputs. src/models/ has slow, plain models, each of which is kept apart from the code that it checks and from the other models.

| The model in src/models/ | Checks a count against |
|-|-|
| one_loop.tests | running a generated recipe of one loop on every string of up to 10 bits. |
| swaps.tests | making a few swaps of four items on every input. |
| interpreter.tests, with notation.tests | interpreting generated recipes that use all of the notation. Some have draws of 32 to 256 bits that are reduced at once to a small number. |
| techniques.tests | a formula for each of seven common helpers, on draws of 32 to 256 bits, with right and wrong thresholds. |
| codes.tests | the product of the digits' weights, for codes in several bases. |
| values_alone.tests | editing a recipe's text for each value of a sweep, running it alone and reading its report. |
