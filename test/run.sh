#!/bin/sh
# Tests the output and exit codes of the built program, $PROGRAM. It runs in an empty folder.
set -eu

printf 'z on x and y\nx and y on t\n' > lesson
"$PROGRAM" --text -f lesson 'find dz/dt' > out
echo 'dz/dt = ∂z/∂x · dx/dt + ∂z/∂y · dy/dt' | diff - out

code=0
"$PROGRAM" -f lesson 'find dt/dz' -o refused 2> err || code=$?
test "$code" = 1
test ! -e refused
grep -qF "t doesn't depend on z" err
