#!/bin/sh
# Runs the built program on estimates of 100,000 lines, which would take minutes if any step
# compared each line with every other.
set -eu

# Writes supplement $1: a chain of overlapping painted panels, and many lines for the same work.
# Each price is $2 cents above its base. Odd supplements are in reverse order.
estimate() {
  awk -v supplement="$1" -v cents="$2" 'BEGIN {
    n = 25000
    print "estimate LARGE"
    print "supplement " supplement
    for (k = 1; k <= n; k++) {
      i = supplement % 2 ? n + 1 - k : k
      j = i % n + 1
      printf "overlap panel %d + panel %d | 0.4\n", i, j
      printf "%d | panel %d | paint | 2 | 124.%02d\n", k, i, cents
      printf "%d | panel %d + panel %d | deduct | -0.4 | -24.80\n", k, j, i
      printf "%d | clip | supply | 0 | %d.%02d\n", k, i, cents
    }
  }'
}

estimate 0 0 > s0
estimate 1 0 > s1
estimate 2 1 > s2
"$PROGRAM" s0 s1 s2 > out
test "$(grep -c '^No lines changed' out)" = 1
test "$(grep -c '^changed .* +0\.01 ' out)" = 50000
grep -qxF 'Overall, from the original to supplement 2: 0.00 hours, +500.00' out

# The same with a side to each panel, which is shortened in the later file.
sed 's/panel/left panel/g' s0 > full
sed -e 's/panel/LT panel/' -e 's/+ panel/+ LH panel/' s2 > shortened
timeout 20 "$PROGRAM" full shortened > out
test "$(grep -c '^changed  left panel .* +0\.01 ' out)" = 25000
test "$(grep -c -e '^added' -e '^removed' -e '^The overlap' out)" = 0

grep -v deduct s2 > undeducted
code=0
"$PROGRAM" s0 undeducted > out 2> err || code=$?
test "$code" = 1
test "$(grep -c 'billed twice' err)" = 25000

# The same with rates, at which each deduction is just enough, and then a cent short.
rated() { cat "$1"; printf 'rate body | 50\nrate paint | %s\n' "$2"; }
rated s0 61 > rated0
rated s2 62 > rated2
timeout 20 "$PROGRAM" rated0 rated2 > out
test "$(grep -c '^changed .* paint .* +0\.01  *0\.00  *+2\.00  *-1\.99  was' out)" = 25000
grep -q '^Net change  *0\.00  *+500\.00  *0\.00  *+50,000\.00  *-49,500\.00$' out
grep -q '^Paint labor  *40,000\.00  *62\.00  *2,480,000\.00$' out

rated s2 62.02 > short
code=0
timeout 20 "$PROGRAM" short > out 2> err || code=$?
test "$code" = 1
test "$(grep -c 'at least 24\.81 off' err)" = 25000
test "$(grep -c ': rate paint | 62\.02$' err)" = 25000

# One panel has many paint lines and many neighbors, none of which is painted.
awk 'BEGIN {
  print "estimate LARGE\nsupplement 0"
  for (i = 1; i <= 50000; i++) {
    printf "overlap hood + panel %d | 0.4\n%d | hood | paint | 1 | 1\n", i, i
  }
}' > hub
timeout 20 "$PROGRAM" hub > out
grep -qxF 'Accepted the original: 50,000.00 hours, 50,000.00' out
test "$(grep -c '^  hood + panel .* no paint line for panel ' out)" = 50000

# The chain's overlaps are dropped, and it's painted again after a thousand empty revisions.
for n in $(seq 3 1002); do printf 'estimate LARGE\nsupplement %d\n' "$n" > "empty$n"; done
estimate 1003 0 | grep -v -e '^overlap' -e deduct > dropped
timeout 20 "$PROGRAM" s0 s1 empty* dropped > out
test "$(grep -c '^  panel .* last declared in supplement 1\.$' out)" = 25000

# They're declared again instead, and smaller.
estimate 1003 0 | sed 's/0\.4/0.3/' > shrunk
timeout 20 "$PROGRAM" s0 s1 empty* shrunk > out
test "$(grep -c 'is now declared, at 0\.30 hours, and was 0\.40 in supplement 1\.$' out)" = 25000
