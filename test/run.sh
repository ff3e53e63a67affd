#!/bin/sh
# Tests the output and exit codes of the built program, $PROGRAM. It runs in an empty folder.
set -eu
samples=$(dirname "$0")/../samples

# Runs a command, saves what it prints in the files out and err, and checks its exit code.
expect_exit() {
  expected_code=$1
  shift
  code=0
  "$@" > out 2> err || code=$?
  if [ "$code" != "$expected_code" ]; then
    echo "$*: expected exit code $expected_code, but got $code: $(cat err)"
    exit 1
  fi
}

expect_text() {
  grep -qF -- "$2" "$1" || { echo "expected '$2' in $1, but got: $(cat "$1")"; exit 1; }
}

expect_exit 0 "$PROGRAM" solve "$samples/hillside.txt"
expect_text out 'Weak taps, under 7.00 m: Terraces, School'

expect_exit 0 "$PROGRAM" loops "$samples/hillside.txt"
expect_text out 'Path from Ridge to Spring'

expect_exit 0 "$PROGRAM" compare "$samples/hillside.txt"
expect_text out Orchard

expect_exit 0 "$PROGRAM" solve "$samples/saddle.txt"
expect_text out 'Junctions under suction: Saddle'
expect_text out 'Doubtful taps, beyond a dry tap or suction: Upper, Lower'

# Making the best replacement by hand gains what was promised.
expect_exit 0 "$PROGRAM" suggest "$samples/hillside.txt" --top 1
set -- $(grep -A1 '^Pipe ' out | tail -1)
test "$4 $6" = '6.00 none'
{ cat "$samples/hillside.txt"; echo 'scenario mended from=base'; echo "replace $1 $2"; } > mended.txt
expect_exit 0 "$PROGRAM" solve mended.txt --scenario mended
expect_text out 'Every tap has at least 7.00 m of pressure.'

# Making a plan's replacements by hand cures the scenario, as was promised.
expect_exit 0 "$PROGRAM" plan "$samples/hillside.txt"
{
  cat "$samples/hillside.txt"
  echo 'scenario mended from=growth'
  awk '$1 == "Total" { exit } NR > 1 { print "replace", $1, $2 }' out
} > mended.txt
expect_exit 0 "$PROGRAM" solve mended.txt --scenario mended
expect_text out 'Every tap has at least 7.00 m of pressure.'

# With the diameters in metres by mistake, the losses are too large to balance.
sed 's/diameter=\([0-9][0-9]\) /diameter=0.0\1 /' "$samples/hillside.txt" > metres.txt
expect_exit 1 "$PROGRAM" solve metres.txt
expect_text err 'check the formula and the units'
test ! -s out

expect_exit 2 "$PROGRAM" solve missing
expect_text err 'no such file or folder'

# This copy has no folder of C code beside it.
cp "$PROGRAM" alone
expect_exit 2 ./alone solve "$samples/hillside.txt"
expect_text err 'alone.foreign'

expect_exit 3 sh -c '"$0" solve "$1" > /dev/full' "$PROGRAM" "$samples/hillside.txt"

expect_exit 0 "$PROGRAM" --help
expect_text out usage
