#!/bin/sh
# Runs the built program, $PROGRAM, on a short disc. It starts in an empty folder.
set -eu

head -c 1764000 /dev/urandom > disc.raw
"$PROGRAM" disc.raw clean
cmp disc.raw clean/sound.raw
