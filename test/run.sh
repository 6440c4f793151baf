#!/bin/sh
# Tests the output and exit codes of the built program, $PROGRAM. It runs in an empty folder.
set -eu

# Runs a command, saves what it prints in the files out and err, and checks its exit code.
expect_exit() {
  expected_code=$1
  shift
  code=0
  "$@" > out 2> err || code=$?
  if [ "$code" != "$expected_code" ]; then
    echo "$*: expected exit code $expected_code, but got $code: $(cat err)"
    exit 1
  fi
}

expect_text() {
  grep -qF -- "$2" "$1" || { echo "expected '$2' in $1, but got: $(cat "$1")"; exit 1; }
}

cat > s0 <<END
estimate A
supplement 0
overlap hood + roof | 0.4
1 | hood | paint | 2.8 | 173.60
END
sed 's/supplement 0/supplement 1/' s0 > s1
echo '2 | roof | paint | 3 | 186' >> s1

expect_exit 1 "$PROGRAM" s0 s1
expect_text err 'billed twice'
expect_text err 's1:5: 2 | roof | paint'
test ! -s out

echo '3 | roof + hood | deduct | -0.4 | -24.80' >> s1
expect_exit 0 "$PROGRAM" s0 s1
expect_text out '+2.60  +161.20'
test ! -s err

expect_exit 2 "$PROGRAM" missing
expect_text err 'no such file or folder'

expect_exit 0 "$PROGRAM" --help
expect_text out usage
