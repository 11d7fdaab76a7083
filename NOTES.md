# Notes

## Open questions about the spec
- **How short a pause should take three reads?** Rule 8 is about the disc, but only reads can be
  seen, and a drop of 256 leaves 332 samples of a pause of 588. So a pause of 332 takes three, even
  on a faultless drive. If both reads drop twice in it, less can be left, and that still passes.
- **Which reads can contradict a sample?** We took rule 9's "lined-up reads" to be those made for the
  same second, each from its anchor on. The few sectors that a read has before its anchor, or shares
  with the second before, aren't weighed. A read that has slipped since its anchor does count, so
  frequent drops use more retries: at `--drops 600`, a third of runs of three seconds list something.

## Rules that must always hold
1. A sample is called verified only when two separate physical reads agree on it.
2. An answer from the drive's memory never counts as a read.
3. Silence, or repeating sound that fits in several places, is never used to line reads up.
4. Every sample that isn't verified is listed, at its exact position, and no other sample is.
5. No region of an aging disc is retried more often than was allowed.
6. Only a small window of the recording is held at once, however long it is.
7. Neither the disc nor an earlier recovery is ever overwritten.
8. Two reads alone never carry the position across a pause: 588 samples or more of silence, or of
   sound that repeats every 256 samples or fewer.
9. Two reads alone never verify a sample that two other lined-up reads contradict.

## Other rules
- A region is one second. Its reads reach back to the last anchor, so a silent or damaged second is
  also passed over by the reads for as many as five that follow.
- Two reads are enough, except as rules 8 and 9 say, and in two other places. Three have to agree on
  the far side of an `unconfirmed` span, which may hide a pause, and across more than about a tenth
  of a second with no anchor. So with `--retries 1`, one drop near a hole can list the rest of its
  second.
- Where a third read is needed for a contradicted sample, it has to have the 8 before that one too.
- Sound that loops every 1,177 samples or more keeps its position however long it lasts. A read that
  drops samples in it is usually no use from there on, so it takes more retries than speech does.
- The last anchor is given up after four to six seconds with no new one. All later sound is listed,
  and never called verified, since its place isn't known. That's the whole of a disc's sound if it
  opens with more than five seconds of digital silence.
- `shifted` sound is off by at most the jitter, unless both reads that began it had dropped samples.
  If it's late, that many samples are cut from the end of the recording.
- After the anchor is given up, sound stays `unconfirmed` until two reads agree on some 2,400
  samples in a row, which they seldom do inside a scratch.
- A span is a little wider than its damage: 8 samples before, and usually 32 to 40 after. Damage
  within silence or repeating sound is listed until the next distinct sound, unless it hides the
  repeats from every read. Here sound repeats if a read has it twice within 588 samples of its place.
- If a region had no fresh read at all, it's filled with silence and listed as `unconfirmed`.
- The drive's memory has a fixed size, and forgets its oldest sector first.
- A drive that remembers more than 6,675 sectors is refused, since the lead-out can't empty it.
- A folder that has the `sound.raw` or the `doubts.txt` of a finished run is refused, and two runs
  into one folder take turns.
- The sound is called `sound.unfinished` until its list has been saved. A run that's stopped may
  leave that, a list beside it, or hidden `.saving~` files. The next run there removes them.
