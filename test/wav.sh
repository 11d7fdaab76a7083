#!/bin/sh
# Tries --wav through the built program, $PROGRAM, on real links, pipes and sizes.
set -eu
. "$(dirname "$0")/helpers.sh"

head -c 1764000 /dev/urandom > disc.raw
cp disc.raw original.raw

# Takes the arguments of a run that has to be refused before it makes the folder "out".
expect_refused() {
  expect_exit 2 "$@"
  grep -q WAV message
  test ! -s summary
  test ! -e out
}

"$PROGRAM" disc.raw new/first --wav new/listen.wav
cmp -i 0:44 disc.raw new/listen.wav
"$PROGRAM" disc.raw second --improve new/first --wav new/first/listen.wav
cmp new/listen.wav new/first/listen.wav

mkfifo pipe
for file in missing/listen.wav missing/ out/deeper/listen.wav out new . pipe; do
  expect_refused disc.raw out --wav "$file"
done

# One sample more than a WAV can hold. The file is sparse, so it takes no room.
truncate -s $((1073741815 * 4)) long.raw
expect_refused long.raw out --wav listen.wav
grep -q 'too long' message
test ! -e listen.wav
rm long.raw

# No link leads the WAV onto the disc or a recovery.
ln -s disc.raw to-disc
ln disc.raw also-disc
ln -s second/sound.raw to-sound
ln -s second/doubts.txt to-list
ln -s out/sound.raw to-new-sound
for file in to-disc also-disc to-sound to-list to-new-sound; do
  expect_refused disc.raw out --wav "$file"
done

cmp original.raw disc.raw
cmp original.raw second/sound.raw
test ! -s second/doubts.txt

# Nor does one that only leads there once the recovery has been saved.
mkdir out
expect_exit 2 disc.raw out --wav to-new-sound
grep -q WAV message
cmp original.raw out/sound.raw

# Any other link is followed.
echo old > target.wav
ln -s target.wav link.wav
"$PROGRAM" disc.raw third --wav link.wav
cmp new/listen.wav target.wav
