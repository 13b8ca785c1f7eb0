#!/bin/sh
# Opens, saves and undoes plans that are far larger than a real one, with $PROGRAM.
set -eu

awk -v tracks=300 -v groups=16 -v auxes=64 -f "$(dirname "$0")/wide_desk.awk" > script
changes=$(wc -l < script)

cp script wide.mix
echo show | "$PROGRAM" wide.mix > shown
[ "$(grep -c '^send ' shown)" = 19200 ]
printf 'delete G5\nyes\ndelete T7\nundo\nundo\n' | "$PROGRAM" wide.mix > out
cmp shown wide.mix

# Every change is undone, which would take minutes if each step went over the whole desk.
{ cat script; sed 's/.*/undo/' script; echo show; } | "$PROGRAM" > out
[ "$(grep -c '^undid ' out)" -eq "$changes" ]
[ "$(tail -n 1 out)" = '# the desk is empty' ]
