#!/bin/sh
# Runs the built program, $PROGRAM, on the largest recipes that README.md says it counts, and on some
# that it has to refuse.
set -eu

# Takes an exit code, a recipe, and some text that the program has to print for it.
check() {
  code=0
  printf '%s\n' "$2" | "$PROGRAM" - > out 2>&1 || code=$?
  if [ "$code" != "$1" ] || ! grep -qF -- "$3" out; then
    printf '%.200s\nexpected exit code %s and "%s", but got %s:\n' "$2" "$1" "$3" "$code"
    cut -c 1-200 out
    exit 1
  fi
}

# A square is 0, 1, 4, 3, 4, 1 modulo 6, and 2 ** 24 is 6 * 2796202 + 4.
check 1 'results 0 to 5; x = bits(24); return x * x % 6' 'weight 5592405 each'

check 0 'shuffle 9; for i from 8 down to 1 {
  try forever { x = bits(32); reject if x < 2 ** 32 % (i + 1) }
  swap i, x % (i + 1)
}' 'chance 1/362880'

# In a six-digit code from either width, the digits 6 to 9 have one input fewer than the others.
for width in 8 32; do
  check 1 "results 0 to 999999; x = 0; for i from 1 to 6 { x = x * 10 + bits($width) % 10 }
    return x" 'least likely   666666, 666667, 666668, 666669, 666676, 666677 and 4090 more'
done

check 0 'const n = 3 ** 1200; results 0 to n - 1
  try forever { m = bits(2048) * n; reject if m % 2 ** 2048 < 2 ** 2048 % n }
  return m >> 2048' 'verdict        uniform'

# The fallback is reached with a chance of 2 ** -248000, and 5/6 of that is the distance.
check 1 'results 0 to 5; try 4000 times { x = bits(64); reject if x < 4 } fallback { x = 0 }
  return x % 6' 'e-74656)'

check 3 'shuffle 52; for i from 51 down to 1 { swap i, bits(32) % (i + 1) }' 'too large to count'
check 3 'results 0 to 1; return bits(64) < bits(64)' 'too large to count'

# The longest expression that a recipe has room for mustn't overflow the stack.
check 2 "results 0 to 1; return 0$(yes +0 | head -n 500000 | tr -d '\n')" 'nested too deeply'

# Two unlike periods make 92,407 sets of results, and a line of the listing mustn't try them all.
lines=$(echo 'results 0 to 2 ** 27; if bits(1) { return bits(18) * 301 }; return bits(18) * 307' |
  (ulimit -t 10; "$PROGRAM" - --each) | head -n 500000 | wc -l)
[ "$lines" -eq 500000 ] || { echo "only $lines lines were listed in 10 seconds"; exit 1; }

# Takes a width, a list of bounds, what to take off the threshold of Lemire's method, and a row that
# the sweep has to print within a minute.
check_sweep() {
  echo "const n = 6; results 0 to n - 1
    try forever { m = bits($1) * n; reject if u$1(m) < u$1(-n) % n - $3 }
    return m >> $1" | (ulimit -t 60; "$PROGRAM" - --for "n=$2") > out || true
  grep -qxF -- "$4" out || { echo "$1 bits, n=$2: expected '$4', but got:"; cat out; exit 1; }
}

for width in 16 32 64; do
  check_sweep "$width" 1..65536 0 'uniform for    1 to 65536 (65536 in all)'
done

# The threshold less 1 is only a product's low half if the bound is odd.
check_sweep 32 1..100000 1 'biased for     3, 5, 7, 9, 11, 13, ... (49999 in all)'

# A helper that rounds goes wrong for every bound up to 2 ** 15. Of these 100,000 values, those
# whose messages aren't printed mustn't each be enumerated.
code=0
echo 'const n = 6; results 0 to n - 1; return (bits(16) * n + 2 ** 15) >> 16' |
  (ulimit -t 60; "$PROGRAM" - --for n=-34463..65536 --keep-going --each) > out 2> err || code=$?
[ "$code" = 1 ] && [ "$(wc -l < out)" -eq 100009 ] && [ "$(wc -l < err)" -eq 6 ] &&
  grep -qxF 'refused for    -34463 to 32768 (67232 in all)' out ||
  { echo "--keep-going exited with $code, and printed:"; head out err; exit 1; }

# Takes a recipe, NAME=LIST, and the report that the sweep has to print within 15 seconds.
check_report() {
  printf '%s\n' "$1" | (ulimit -t 15; "$PROGRAM" - --for "$2") > out || true
  [ "$(cat out)" = "$3" ] || { echo "$1, for $2, printed:"; cut -c 1-200 out; exit 1; }
}

check_report 'const digits = 6; results 0 to 10 ** digits - 1
  x = 0; for i from 1 to digits { x = x * 10 + bits(8) % 10 }; return x' digits=1,6 \
'verdict        biased
values of digits 1, 6 (2 in all)
uniform for    none
biased for     1, 6 (2 in all)
worst distance digits = 6: 2086714701657/107374182400000 (about 0.019434)
worst ratio    digits = 6: 308915776/244140625 (about 1.26532)
most bits      digits = 6: 48'

# Enumeration is hundreds of times quicker here, though the recipe draws 64 bits.
check_report 'const n = 6; results 0 to n - 1
  x = 0; for i from 1 to 64 { x = (x * 2 + bits(1)) % n }; return x' n=1..150 \
'verdict        biased
values of n    1 to 150 (150 in all)
uniform for    1 to 2, 4, 8, 16, 32, 64, ... (8 in all)
biased for     3, 5 to 7, 9 to 15, 17 to 31, 33 to 63, 65 to 127, ... (142 in all)
worst distance n = 137: 1155/631800984524552142848 (about 1.82811e-18)
worst ratio    n = 150: 122978293824730345/122978293824730344 (about 1)
most bits      n = 1: 64'

# Takes a recipe, NAME=LIST and an exit code. Within 15 seconds, the sweep has to end with that, and
# print what it does by intervals.
check_as_by_intervals() {
  printf '%s\n' "$1" > recipe
  "$PROGRAM" recipe --for "$2" --method intervals > expected 2>&1 || true
  code=0
  (ulimit -t 15; "$PROGRAM" recipe --for "$2" > out 2>&1) || code=$?
  [ "$code" = "$3" ] && cmp -s out expected ||
    { echo "$1, for $2, exited with $code, and printed:"; cut -c 1-200 out; exit 1; }
}

# Intervals are hundreds of times quicker here, though these recipes are small.
check_as_by_intervals 'const n = 6; results 0 to n - 1
  try 1000 times { x = bits(bit_length(n - 1)); reject if x >= n } fallback { x = x % n }
  return x' n=1..10000 1
check_as_by_intervals 'const n = 6; results 0 to n - 1
  try 1000 times { x = bits(12); reject if x >= n } fallback { x = 0 }; return x' n=1..4096 1
check_as_by_intervals 'const n = 6
  const size = 4096 / n
  results 0 to n - 1
  try 1000 times { x = bits(12); reject if x >= size * n } fallback { x = 0 }
  return x / size' n=1..4097 2
grep -qF 'n = 4097: line 5' out || { echo "the wrong value or line was blamed: $(cat out)"; exit 1; }
