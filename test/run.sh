#!/bin/sh
# Tests the output and exit codes of the built program, $PROGRAM. It runs in an empty folder.
set -eu

printf 'add track Vox\r\nadd main PA\r\nsend Vox PA -6 pre\r\ngains\r\n' | "$PROGRAM" > out
grep -qxF '  Vox    -6.00 dB  Vox -[-6 pre]-> PA (-6.00 dB)' out

code=0
printf 'add track \377\nadd group A\nroute A A\n' | "$PROGRAM" > out 2> err || code=$?
[ "$code" = 1 ]
diff - err <<END
line 1: the line isn't UTF-8
line 3: that would make a loop: A -> A
END

# Input that can't be read, since it's a folder.
code=0
"$PROGRAM" < . > out 2> err || code=$?
[ "$code" = 2 ]
grep -q '^mixbus: ' err
