#!/bin/sh
# Runs the built program on the largest recipes that README.md says it counts, and on some that it
# has to refuse.
. "$(dirname "$0")/helpers.sh"

# A square is 0, 1, 4, 3, 4, 1 modulo 6, and 2 ** 24 is 6 * 2796202 + 4.
given 'results 0 to 5; x = bits(24); return x * x % 6'
expect_exit 1 - < recipe
expect_text out 'weight 5592405 each'

given 'shuffle 9; for i from 8 down to 1 {
  try forever { x = bits(32); reject if x < 2 ** 32 % (i + 1) }
  swap i, x % (i + 1)
}'
expect_exit 0 - < recipe
expect_text out 'chance 1/362880'

# Loops with many tries make the weights long, so fewer items fit.
given_capped_shuffle() {
  given "shuffle $1; for i from $1 - 1 down to 1 {
    try 100 times { x = bits(32); reject if x < 2 ** 32 % (i + 1) } fallback {}
    swap i, x % (i + 1)
  }"
}

given_capped_shuffle 7
expect_exit 1 - < recipe
given_capped_shuffle 8
expect_exit 3 - < recipe

# In a six-digit code from either width, the digits 6 to 9 have one input fewer than the others.
for width in 8 32; do
  given "results 0 to 999999; x = 0; for i from 1 to 6 { x = x * 10 + bits($width) % 10 }; return x"
  expect_exit 1 - < recipe
  expect_line out 'least likely   666666, 666667, 666668, 666669, 666676, 666677 and 4090 more'
done

given 'const n = 3 ** 1200; results 0 to n - 1
  try forever { m = bits(2048) * n; reject if m % 2 ** 2048 < 2 ** 2048 % n }
  return m >> 2048'
expect_exit 0 - < recipe
expect_line out 'verdict        uniform'

# The fallback is reached with a chance of 2 ** -248000, and 5/6 of that is the distance.
given 'results 0 to 5; try 4000 times { x = bits(64); reject if x < 4 } fallback { x = 0 }
  return x % 6'
expect_exit 1 - < recipe
expect_text out 'e-74656)'

# Two unlike periods make 92,407 sets of results, and a line of the listing mustn't try them all.
given 'results 0 to 2 ** 27; if bits(1) { return bits(18) * 301 }; return bits(18) * 307'
within 10 "$PROGRAM" - --each < recipe | head -n 500000 > out
expect_line_count out 500000

given 'shuffle 52; for i from 51 down to 1 { swap i, bits(32) % (i + 1) }'
expect_exit 3 - < recipe
expect_text err 'too large to count'

given 'results 0 to 1; return bits(64) < bits(64)'
expect_exit 3 - < recipe
expect_text err 'too large to count'

# An attempt can only read a wide draw from before its loop once that has been reduced.
given 'results 0 to 5; x = bits(32); try forever { y = bits(32); reject if y < x % 7 }; return y % 6'
expect_exit 3 - < recipe
given 'results 0 to 5; x = bits(32) % 7; try forever { y = bits(32); reject if y < x }; return y % 6'
expect_exit 1 - < recipe

# The longest expression that a recipe has room for mustn't overflow the stack.
given "results 0 to 1; return 0$(yes +0 | head -n 500000 | tr -d '\n')"
expect_exit 2 - < recipe
expect_text err 'nested too deeply'
