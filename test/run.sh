#!/bin/sh
# Tests the output and exit codes of the built program, $PROGRAM. It runs in an empty folder.
set -eu

# Runs a command, saves what it prints in the files out and err, and checks its exit code.
expect_exit() {
  expected_code=$1
  shift
  code=0
  "$@" > out 2> err || code=$?
  if [ "$code" != "$expected_code" ]; then
    echo "$*: expected exit code $expected_code, but got $code: $(cat err)"
    exit 1
  fi
}

expect_text() {
  grep -qF -- "$2" "$1" || { echo "expected '$2' in $1, but got: $(cat "$1")"; exit 1; }
}

cat > pair.set <<'END'
laptops ada bo
link ada bo 5ms to 40ms
at 1.97s ada plays drums bd sn
END
expect_exit 0 "$PROGRAM" pair.set
expect_text out 'on bar 3'
expect_text out 'ada and bo played'

printf 'laptops ada\nat 1s ada dies\n' > ruined.set
expect_exit 4 "$PROGRAM" ruined.set
expect_text out 'No laptop kept working'

expect_exit 2 "$PROGRAM" missing
expect_text err 'no such file or folder'

expect_exit 0 "$PROGRAM" --help
expect_text out usage

expect_exit 2 "$PROGRAM" pair.set --seed many
expect_text err seed

if [ -w /dev/full ]; then
  expect_exit 3 sh -c '"$PROGRAM" pair.set > /dev/full'
  expect_text err 'the output is incomplete'
  expect_exit 3 sh -c '"$PROGRAM" ruined.set > /dev/full'
fi

# The longest set, with every time at its limit, doesn't overflow.
cat > longest.set <<'END'
laptops ada bo
link ada bo 1h
clock error 1h
bars 1000000
beats 1000
tempo 1
at 0s link ada bo lags 1000000h
at 0s ada lags 1000000h
at 1000000h ada plays drums bd
at 1000000h bo sets clock -1000000h
END
expect_exit 4 "$PROGRAM" longest.set --trace
expect_text out '60002-1000000  3600060000s  1      #1       drums: bd'
