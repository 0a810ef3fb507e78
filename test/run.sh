#!/bin/sh
# Takes the built program, $PROGRAM, through a small dive. It runs in an empty folder.
set -e

"$PROGRAM" prepare bay/A --size 1M
"$PROGRAM" start bay line-7

# The drive's blocks are really allocated, and not a hole.
test "$(du -k bay/A/dive.open | cut -f1)" -ge 1024
