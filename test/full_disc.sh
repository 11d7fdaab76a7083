#!/bin/sh
# Recovers a full disc of 80 minutes, with a scratch, through the built program.
set -eu

if [ "$(df -Pk . | awk 'NR == 2 { print $4 }')" -lt 3000000 ]; then
  echo "it needs 3 GB of free disk space" > "$SKIP_FILE"
  exit 0
fi

trap 'rm -rf disc.raw out earlier listen.wav' EXIT
head -c $((80 * 60 * 44100 * 4)) /dev/urandom > disc.raw
"$PROGRAM" disc.raw out --jitter 256 --scratch 100000000-100500000 --wav listen.wav
cmp disc.raw out/sound.raw
cmp -i 0:44 disc.raw listen.wav
test ! -s out/doubts.txt

# A second pass over it, with a doubt in every tenth second, reads only those.
rm -rf out listen.wav
mkdir earlier
cp disc.raw earlier/sound.raw
awk 'BEGIN { for (at = 1000; at < 211680000; at += 441000) print at "-" at + 99, "unconfirmed 0:00.000" }' \
  > earlier/doubts.txt
"$PROGRAM" disc.raw out --improve earlier --drops 0 --errors 0 > summary
cmp disc.raw out/sound.raw
test ! -s out/doubts.txt
grep -q '^reads: 960,' summary
grep -qx 'newly verified: 48000' summary

# One scratch from the center to the rim, which crosses the track at every turn, takes no longer
# than one that covers it all. Processor time is compared, since other scripts run alongside.
rm -rf out earlier
time_taken() {
  rm -rf out
  ("$PROGRAM" disc.raw out "$@" > summary; times) | awk -F '[ms]' 'NR == 2 { print int(1000 * (60 * $1 + $2)) }'
  cmp disc.raw out/sound.raw
}

whole=$(time_taken --scratch 5000-211679999)
radial=$(time_taken $(seq 5000 10000 211679999 | awk '{ print "--scratch=" $1 "-" $1 + 100 }'))
echo "one scratch: $whole ms, and 21,168: $radial ms"
test "$radial" -le "$whole"
