#!/bin/sh
# Runs a chain of a million subgroups through $PROGRAM, which should be an optimized build. That
# takes seconds, but the unoptimized one of a plain `stet test --scripts` takes over ten minutes.
set -eu

# A float can't hold these levels exactly in dB, and adding them so would be 0.02 dB out.
awk 'BEGIN {
  print "add track T"
  print "add main G1000000"
  for (g = 999999; g >= 0; g--) {
    print "add group G" g; print "fader G" g " 999.98"; print "send G" g " G" (g + 1) " 999.99"
  }
  print "route T G0"
  print "gains"
}' | "$PROGRAM" | grep -q '^  T  +1999970000.00 dB  T .* G1000000 (+1999970000.00 dB)$'
