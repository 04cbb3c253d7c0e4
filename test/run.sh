#!/bin/sh
# Tests the output and exit codes of the built program.
. "$(dirname "$0")/helpers.sh"

given 'results 0 to 5; return bits(8) % 6'
expect_exit 1 recipe
expect_text out 'distance       1/192'

expect_exit 2 missing
expect_text err 'no such file or folder'

head -c 2000000 /dev/zero > long
expect_exit 3 long
expect_text err 'over a megabyte'

expect_exit 0 --help
expect_text out usage
expect_text out --keep-going

examples=$(dirname "$0")/../examples
for name in fisher-yates java lemire; do
  expect_exit 0 "$examples/$name.recipe"
  expect_text out 'verdict        uniform'
done

for name in capped naive-shuffle remainder; do
  expect_exit 1 "$examples/$name.recipe"
  expect_text out 'verdict        biased'
done

expect_exit 3 "$examples/scrambled.recipe"
expect_text err 'too large to count'

# A listing that could never be held in memory starts at once.
echo 'results 0 to 2 ** 64 - 1; return bits(64)' | "$PROGRAM" - --each | head -n 21 > out
expect_text out "$(printf '8\t1')"

# Lost output can't be taken for a verdict.
if [ -w /dev/full ]; then
  code=0
  "$PROGRAM" "$examples/lemire.recipe" > /dev/full 2> err || code=$?
  [ "$code" = 4 ] || fail "expected exit code 4 for lost output, but got $code"
fi
