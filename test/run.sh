#!/bin/sh
# Tests the output and exit codes of the built program, $PROGRAM. It runs in an empty folder.
set -eu

# Runs a command, saves what it prints in the files out and err, and checks its exit code.
expect_exit() {
  expected_code=$1
  shift
  code=0
  "$@" > out 2> err || code=$?
  if [ "$code" != "$expected_code" ]; then
    echo "$*: expected exit code $expected_code, but got $code: $(cat err)"
    exit 1
  fi
}

expect_text() {
  grep -qF -- "$2" "$1" || { echo "expected '$2' in $1, but got: $(cat "$1")"; exit 1; }
}

printf 'tx A 150000000\ntx B 151000000\nrx R 148990000 149010000\n' > pair
expect_exit 0 "$PROGRAM" pair
expect_text out '2*A - B'

# A site is read to its end, though it's far longer than a pipe holds.
{ echo 'tx A 1000'; seq 1 9000 | sed 's/.*/rx R& & &  # one hertz wide/'; echo 'tx B 1'; } > long
cat long | expect_exit 0 "$PROGRAM" --list 0
expect_text out 'of 2 transmitters'
[ "$(grep -c '^Receiver' out)" = 9000 ] || { echo 'expected 9000 receivers'; exit 1; }

# Those receivers cover every frequency that the two carriers can make, once each.
landed=$(awk '/^Receiver/ { total += $(NF - 1) } END { print total }' out)
[ "$landed" = 56 ] || { echo "expected all 56 products to land once, but got $landed"; exit 1; }

# Lost output mustn't look like success.
if [ -w /dev/full ]; then
  code=0
  "$PROGRAM" pair > /dev/full 2> err || code=$?
  [ "$code" = 3 ] || { echo "expected exit code 3 on a full disk, but got $code"; exit 1; }
  expect_text err 'the output is incomplete'
fi

# A signal partway through a census, which would take hours, leaves no report.
seq 1 150 | sed 's/.*/tx T& 15000&/' > huge
echo 'rx R 1 2' >> huge
expect_exit 143 timeout --preserve-status 1 "$PROGRAM" --tasks 1 huge
[ ! -s out ] || { echo "a census that was stopped printed: $(cat out)"; exit 1; }

echo 'try C 150000 1000 2000' >> huge
expect_exit 143 timeout --preserve-status 1 "$PROGRAM" --rank --tasks 1 huge
[ ! -s out ] || { echo "a ranking that was stopped printed: $(cat out)"; exit 1; }

echo 'tx A 146.52' > megahertz
expect_exit 1 "$PROGRAM" megahertz
expect_text err 'line 1'

expect_exit 2 "$PROGRAM" missing
expect_text err 'no such file or folder'

expect_exit 0 "$PROGRAM" --help
expect_text out usage
