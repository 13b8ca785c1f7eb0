#!/bin/sh
# Copies a mix that's far larger than a real one, with $PROGRAM.
set -eu

# A chain of 20,000 subgroups that all feed one mix, and as many tracks that feed another. A search
# for a loop from each of those subgroups would take minutes.
awk 'BEGIN {
  print "add aux From To"
  for (g = 19999; g >= 0; g--) {
    print "add group G" g; print "send G" g " From -6 pre"
    if (g < 19999) print "route G" g " G" (g + 1)
    print "add track T" g; print "route T" g " To"
  }
}' > script

cp script wide.mix
echo show | "$PROGRAM" wide.mix > shown
printf 'copy From To\nshow\nundo\n' | "$PROGRAM" wide.mix > out
[ "$(grep -c '^T[0-9]* no longer feeds To$' out)" = 20000 ]
[ "$(grep -c '^G[0-9]* -\[-6 pre\]-> To$' out)" = 20000 ]
[ "$(grep -c '^send G[0-9]* To -6 pre$' out)" = 20000 ]
[ "$(grep -c '^route T' out)" = 0 ]
cmp shown wide.mix
