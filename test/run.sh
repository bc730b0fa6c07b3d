#!/bin/sh
# Tests the built program, $PROGRAM. It runs in an empty folder.
set -eu

printf 'Işık ol\n' > a.txt
[ "$("$PROGRAM" a.txt)" = 3 ]
