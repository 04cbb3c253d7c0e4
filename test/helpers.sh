# What the scripts share. Each runs in an empty folder, with the built program in $PROGRAM.
set -eu

fail() {
  echo "$1"
  for file in recipe out err; do
    if [ -f "$file" ]; then echo "--- $file"; head -n 12 "$file" | cut -c 1-200; fi
  done
  exit 1
}

# Saves some text in the file recipe.
given() {
  printf '%s\n' "$1" > recipe
}

# Takes an exit code and the program's arguments. What it prints is saved in the files out and err.
expect_exit() {
  expected_code=$1
  shift
  code=0
  "$PROGRAM" "$@" > out 2> err || code=$?
  [ "$code" = "$expected_code" ] || fail "$*: expected exit code $expected_code, but got $code"
}

# Takes some seconds of processor time, and a command that has to end within them.
within() {
  (ulimit -t "$1"; shift; "$@")
}

# Each of these takes a file, and what should be a part of it, a line of it or all of it.
expect_text() {
  grep -qF -- "$2" "$1" || fail "expected '$2' in $1"
}

expect_line() {
  grep -qxF -- "$2" "$1" || fail "expected the line '$2' in $1"
}

expect_all() {
  [ "$(cat "$1")" = "$2" ] || fail "expected $1 to be: $2"
}

expect_line_count() {
  [ "$(wc -l < "$1")" -eq "$2" ] || fail "expected $2 lines in $1, but got $(wc -l < "$1")"
}
