# Notes

## Open questions about the spec
- **What is a sample worth if its place on the disc can't be known?** After a long silence, two
  reads can agree on the sound while nothing tells exactly where it lies. We took the cautious
  reading: such sound is recovered, but it's listed and isn't called verified. So a disc that
  opens with more than five seconds of digital silence has all its sound listed as `shifted`.
- **Are two reads enough, when both can make the same mistake?** The spec says two, so two it is,
  except across a long pause. Asking for three everywhere would make each of these far rarer, but
  take half as many reads again, and list more of a bad scratch. Each can end with exit code 0:
  - Two reads drop as many samples in a pause of under a tenth of a second, and all later sound
    comes that much early. With 80 such pauses, that was 35 of 3,000 runs at `--drops 120`, 2 at
    `--drops 30`, and none at the default.
  - Two reads make up the same value for a hole of just one sample. That was 1 run in 260 with the
    default options, and 1 in 27 with `--retries 64`.
- **What does the drive promise?** The spec invents it and gives no figures, so we chose them.
  README.md has them. We also took it that its memory has a fixed size, and forgets the oldest
  sector first. With any other kind, a few sectors from memory could pass for part of a read.

## Rules that must always hold
1. A sample is called verified only when two separate physical reads agree on it.
2. An answer from the drive's memory never counts as a read.
3. Silence, or repeating sound that fits in several places, is never used to line reads up.
4. Every sample that isn't verified is listed, at its exact position, and no other sample is.
5. No region of an aging disc is retried more often than was allowed.
6. Only a small window of the recording is held at once, however long it is.
7. Neither the disc nor an earlier recovery is ever overwritten.
8. Two reads alone never carry the position across a pause: 588 samples or more of silence, or of
   sound that repeats every 256 samples or fewer.
9. Two reads alone never verify a sample that two other lined-up reads contradict.

## Other rules
- A region is one second. Its reads reach back to the last anchor, so a silent or damaged second is
  also passed over by the reads for as many as five that follow.
- A pause that reads show as 332 samples or more takes three, since a drop of 256 leaves that much of
  588. So does the far side of an `unconfirmed` span, which may hide a pause, and any stretch of more
  than about a tenth of a second with no anchor.
- Sound that loops every 1,177 samples or more keeps its position however long it lasts. A read that
  drops samples in it is usually no use from there on, so it takes more retries than speech does.
- The last anchor is given up after four to six seconds with no new one. All later sound is listed.
- `shifted` sound is off by at most the jitter, unless both reads that began it had dropped samples.
  If it's late, that many samples are cut from the end of the recording.
- After the anchor is given up, sound stays `unconfirmed` until two reads agree on some 2,400
  samples in a row, which they seldom do inside a scratch.
- A span is a little wider than its damage: 8 samples before, and usually 32 to 40 after. Damage
  within silence or repeating sound is listed until the next distinct sound, unless it hides the
  repeats from every read. Here sound repeats if a read has it twice within 588 samples of its place.
- If a region had no fresh read at all, it's filled with silence and listed as `unconfirmed`.
- A drive that remembers more than 6,675 sectors is refused, since the lead-out can't empty it.
- A folder that has the `sound.raw` or the `doubts.txt` of a finished run is refused, and two runs
  into one folder take turns.
- The sound is called `sound.unfinished` until its list has been saved. A run that's stopped may
  leave that, a list beside it, or hidden `.saving~` files. The next run there removes them.
