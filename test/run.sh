#!/bin/sh
# Tests the built program, $PROGRAM. It runs in an empty folder.
set -eu

printf 'Işık ol\n' > a.txt
"$PROGRAM" a.txt | grep -q '1  *3  Işık ol'
