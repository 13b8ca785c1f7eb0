#!/bin/sh
# Opens, saves and undoes plans that are far larger than a real one, with $PROGRAM.
set -eu

# 300 tracks, each routed to 16 subgroups and sent to 64 monitor mixes.
awk 'BEGIN {
  print "add main M"
  for (g = 0; g < 16; g++) { print "add group G" g; print "route G" g " M"; groups = groups " G" g }
  for (a = 0; a < 64; a++) print "add aux A" a
  for (t = 0; t < 300; t++) {
    print "add track T" t
    print "route T" t groups
    for (a = 0; a < 64; a++) print "send T" t " A" a " -6 pre"
  }
}' > script
changes=$(wc -l < script)

cp script wide.mix
echo show | "$PROGRAM" wide.mix > shown
[ "$(grep -c '^send ' shown)" = 19200 ]
printf 'delete G5\nyes\ndelete T7\nundo\nundo\n' | "$PROGRAM" wide.mix > out
cmp shown wide.mix

# Every change is undone, which would take minutes if each step went over the whole desk.
{ cat script; sed 's/.*/undo/' script; echo show; } | "$PROGRAM" > out
[ "$(grep -c '^undid ' out)" -eq "$changes" ]
[ "$(tail -n 1 out)" = '# the desk is empty' ]
