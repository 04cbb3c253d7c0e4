#!/bin/sh
# Runs the built program on long sweeps, each of which has to end in good time.
. "$(dirname "$0")/helpers.sh"

# Takes the width of a draw, and what to take off the threshold.
given_lemire() {
  given "const n = 6; results 0 to n - 1
    try forever { m = bits($1) * n; reject if u$1(m) < u$1(-n) % n - $2 }
    return m >> $1"
}

# Takes an exit code and NAME=LIST. The sweep has to print what it does by intervals.
expect_as_by_intervals() {
  expect_exit "$1" recipe --for "$2" --method intervals
  cat out err > expected
  within 15 expect_exit "$1" recipe --for "$2"
  cat out err | cmp -s - expected || fail "$2: expected what intervals print"
}

for width in 16 32 64; do
  given_lemire "$width" 0
  within 60 expect_exit 0 recipe --for n=1..65536
  expect_line out 'uniform for    1 to 65536 (65536 in all)'
done

# The threshold less 1 is only a product's low half if the bound is odd.
given_lemire 32 1
within 60 expect_exit 1 recipe --for n=1..100000
expect_line out 'biased for     3, 5, 7, 9, 11, 13, ... (49999 in all)'

# A helper that rounds goes wrong for every bound up to 2 ** 15. Of these 100,000 values, those
# whose messages aren't printed mustn't each be enumerated.
given 'const n = 6; results 0 to n - 1; return (bits(16) * n + 2 ** 15) >> 16'
within 60 expect_exit 1 recipe --for n=-34463..65536 --keep-going --each
expect_line out 'refused for    -34463 to 32768 (67232 in all)'
expect_line_count out 100009
expect_line_count err 6

given 'const digits = 6; results 0 to 10 ** digits - 1
  x = 0; for i from 1 to digits { x = x * 10 + bits(8) % 10 }; return x'
within 15 expect_exit 1 recipe --for digits=1,6
expect_all out 'verdict        biased
values of digits 1, 6 (2 in all)
uniform for    none
biased for     1, 6 (2 in all)
worst distance digits = 6: 2086714701657/107374182400000 (about 0.019434)
worst ratio    digits = 6: 308915776/244140625 (about 1.26532)
most bits      digits = 6: 48'

# Enumeration is hundreds of times quicker here, though the recipe draws 64 bits.
given 'const n = 6; results 0 to n - 1
  x = 0; for i from 1 to 64 { x = (x * 2 + bits(1)) % n }; return x'
within 15 expect_exit 1 recipe --for n=1..150
expect_all out 'verdict        biased
values of n    1 to 150 (150 in all)
uniform for    1 to 2, 4, 8, 16, 32, 64, ... (8 in all)
biased for     3, 5 to 7, 9 to 15, 17 to 31, 33 to 63, 65 to 127, ... (142 in all)
worst distance n = 137: 1155/631800984524552142848 (about 1.82811e-18)
worst ratio    n = 150: 122978293824730345/122978293824730344 (about 1)
most bits      n = 1: 64'

# Intervals are hundreds of times quicker for the rest, though these recipes are small.
given 'const n = 6; results 0 to n - 1
  try 1000 times { x = bits(bit_length(n - 1)); reject if x >= n } fallback { x = x % n }
  return x'
expect_as_by_intervals 1 n=1..10000

given 'const n = 6; results 0 to n - 1
  try 1000 times { x = bits(12); reject if x >= n } fallback { x = 0 }; return x'
expect_as_by_intervals 1 n=1..4096

given 'const n = 6
  const size = 4096 / n
  results 0 to n - 1
  try 1000 times { x = bits(12); reject if x >= size * n } fallback { x = 0 }
  return x / size'
expect_as_by_intervals 2 n=1..4097
expect_text err 'n = 4097: line 5'
