#!/bin/sh
# Runs the built program, $PROGRAM, on real files. It starts in an empty folder.
set -eu

printf 'source city\npipe a\nvalve V1 city a\nbuilding hall a\n' > small.map
"$PROGRAM" --site site init small.map
"$PROGRAM" --site site status | grep -qx 'Open jobs: 0'
"$PROGRAM" --help | grep -q usage
