#!/bin/sh
# Runs the built program, $PROGRAM, on a short disc. It starts in an empty folder.
set -eu
. "$(dirname "$0")/helpers.sh"

head -c 1764000 /dev/urandom > disc.raw

"$PROGRAM" disc.raw scratched --scratch 100000-120000
cmp disc.raw scratched/sound.raw
test ! -s scratched/doubts.txt

# The default retries are enough for a scratch over all ten seconds.
"$PROGRAM" disc.raw worn --scratch 0-440999
cmp disc.raw worn/sound.raw

expect_exit 1 disc.raw holed --hole 300000-300999
test "$(wc -l < holed/doubts.txt)" -eq 1

# The bytes that differ from the disc must all be within the span that's listed.
IFS='- ' read -r first last reason _ < holed/doubts.txt
test "$reason" = unconfirmed
test "$first" -ge 299900
test "$last" -le 301100
cmp -n $((first * 4)) disc.raw holed/sound.raw
cmp -i $((last * 4 + 4)) disc.raw holed/sound.raw

# Nothing is saved through a link to the disc, under any of the names.
cp disc.raw original.raw
for name in sound.raw doubts.txt sound.unfinished; do
  mkdir "linked-$name"
  ln -s ../disc.raw "linked-$name/$name"
  expect_exit 2 disc.raw "linked-$name" --hole 0-99
  cmp disc.raw original.raw
done

# Nor through a link to an earlier recovery.
"$PROGRAM" disc.raw nested/earlier
ln -s earlier/sound.raw nested/doubts.txt
expect_exit 2 disc.raw nested
cmp disc.raw nested/earlier/sound.raw

# Links that look like a stopped run's files are removed, and what they lead to is kept.
ln -s earlier/sound.raw nested/sound.unfinished
"$PROGRAM" disc.raw nested
cmp disc.raw nested/earlier/sound.raw
cmp disc.raw nested/sound.raw

# A second pass mends the hole.
"$PROGRAM" disc.raw mended --improve holed
cmp disc.raw mended/sound.raw
test ! -s mended/doubts.txt

# An earlier recovery whose files are links to a stopped run's doesn't lose them.
mkdir -p salvaged/stopped
cp holed/sound.raw salvaged/stopped/sound.unfinished
cp holed/doubts.txt salvaged/stopped/doubts.txt
ln -s stopped/sound.unfinished salvaged/sound.raw
ln -s stopped/doubts.txt salvaged/doubts.txt
expect_exit 2 disc.raw salvaged/stopped --improve salvaged
cmp holed/sound.raw salvaged/sound.raw
cmp holed/doubts.txt salvaged/doubts.txt

# No link passes an earlier recovery's sound off as its disc, whichever way it points.
ln -s holed/sound.raw soft.raw
ln holed/sound.raw hard.raw
mkdir pointing
ln -s ../disc.raw pointing/sound.raw
cp holed/doubts.txt pointing
for pair in soft.raw:holed hard.raw:holed disc.raw:pointing pointing/sound.raw:pointing; do
  expect_exit 2 "${pair%:*}" own --improve "${pair#*:}"
  grep -qw own message
  test ! -e own
done

# A disc with the name of a stopped save's hidden file is refused, and kept.
mkdir stopped
for name in sound.unfinished.6853e9481bda085b l.wav.0f1d05aa76e14817; do
  cp disc.raw "stopped/.$name.saving~"
  "$PROGRAM" "stopped/.$name.saving~" "rescued-$name" --wav l.wav
done

ln -s stopped/l.wav link.wav
for arguments in \
  "stopped/.sound.unfinished.6853e9481bda085b.saving~ stopped" \
  "stopped/.l.wav.0f1d05aa76e14817.saving~ out --wav stopped/l.wav" \
  "stopped/.l.wav.0f1d05aa76e14817.saving~ out --wav link.wav"
do
  expect_exit 2 $arguments
  test "$(cat message)" = "reread: the recovery would overwrite the disc"
  cmp disc.raw "${arguments%% *}"
done

# A disc that has no name left can still be read.
cp disc.raw gone.raw
{ rm gone.raw; "$PROGRAM" /dev/stdin nameless; } < gone.raw
cmp disc.raw nameless/sound.raw
