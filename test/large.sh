#!/bin/sh
# Runs desks that are far wider, deeper and more tangled than a real one through $PROGRAM.
set -eu

# A wide desk.
awk -v tracks=1000 -v groups=64 -v auxes=128 -f "$(dirname "$0")/wide_desk.awk" > script
{ cat script; echo gains; echo show; } | "$PROGRAM" > out
[ "$(grep -c ' +36.12 dB ' out)" = 1000 ]
[ "$(grep -c ' -6.00 dB  T' out)" = 128000 ]
[ "$(grep -c '^send ' out)" = 128000 ]

# A chain of 100,000 subgroups at the highest level, which is then closed into a loop, and cut.
code=0
awk 'BEGIN {
  print "add track T"
  print "add main G100000"
  for (g = 99999; g >= 0; g--) { print "add group G" g; print "send G" g " G" (g + 1) " 1000" }
  print "send T G0 0.01"
  print "gains"
  print "route G100000 G0"
  print "delete G5"
  print "yes"
  print "gains"
}' | "$PROGRAM" > out 2> err || code=$?
[ "$code" = 1 ]
grep -q '^  T  +100000000.01 dB  T .* G100000 (+100000000.01 dB)$' out
grep -q '^line 200005: that would make a loop: G100000 -> G0 -> G1 ' err
[ "$(tail -n 1 out)" = '  T     -inf dB  not routed' ]

# 18 subgroups that each feed all the later ones, which makes 2^18 paths.
awk 'BEGIN {
  print "add main M"
  later = " M"
  for (g = 0; g < 18; g++) { print "add group G" g; print "route G" g later; later = later " G" g }
  print "add track T"
  print "route T" later
  print "gains"
}' | "$PROGRAM" > out
grep -q '^  T  +108.37 dB ' out
[ "$(grep -F '(0.00 dB)' out | sort -u | wc -l)" -eq 262144 ]
