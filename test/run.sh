#!/bin/sh
# Tests how the built program, $PROGRAM, answers a wrong command line. It runs in an empty folder.
set -eu

"$PROGRAM" --help | grep -q usage

code=0
"$PROGRAM" "$URL" missing.json 2> err || code=$?
test "$code" = 2
grep -q 'no such file or folder' err
