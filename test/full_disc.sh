#!/bin/sh
# Recovers a full disc of 80 minutes, with a scratch, through the built program.
set -eu

if [ "$(df -Pk . | awk 'NR == 2 { print $4 }')" -lt 2000000 ]; then
  echo "it needs 2 GB of free disk space" > "$SKIP_FILE"
  exit 0
fi

trap 'rm -rf disc.raw out' EXIT
head -c $((80 * 60 * 44100 * 4)) /dev/urandom > disc.raw
"$PROGRAM" disc.raw out --jitter 256 --scratch 100000000-100500000
cmp disc.raw out/sound.raw
test ! -s out/doubts.txt
