#!/bin/sh
# Checks that the built program, $PROGRAM, explains itself and refuses a missing election file.
set -eu

"$PROGRAM" --help | grep -q usage

code=0
"$PROGRAM" missing.json state 2> err || code=$?
[ "$code" = 2 ]
grep -q 'no such file' err
