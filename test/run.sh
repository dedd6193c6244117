#!/bin/sh
# Tests the output and exit codes of the built program, $PROGRAM. It runs in an empty folder.
set -eu

# Runs a command, saves what it prints in the files out and err, and checks its exit code.
expect_exit() {
  expected_code=$1
  shift
  code=0
  "$@" > out 2> err || code=$?
  if [ "$code" != "$expected_code" ]; then
    echo "$*: expected exit code $expected_code, but got $code: $(cat err)"
    exit 1
  fi
}

expect_text() {
  grep -qF -- "$2" "$1" || { echo "expected '$2' in $1, but got: $(cat "$1")"; exit 1; }
}

cat > deeds <<'END'
1900-01-01 the whole belongs to Anna
1910-01-01 Anna sells 1/4 of the whole to Carl
END
expect_exit 0 "$PROGRAM" deeds
expect_text out 'Anna   3/4'

echo '1920-01-01 Carl sells 1/3 of the whole to Dora' >> deeds
expect_exit 1 "$PROGRAM" < deeds
expect_text out 'line 3: Carl transfers 1/3 of the whole but holds 1/4, which is 1/12 too much.'

expect_exit 2 "$PROGRAM" missing
expect_text err 'no such file or folder'

expect_exit 0 "$PROGRAM" --help
expect_text out usage

# The example in the help works as it's printed.
grep '^[0-9]' out > example
expect_exit 0 "$PROGRAM" example
expect_text out 'is 2/7, forced by line 4'
