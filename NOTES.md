# Notes

## Open questions about the spec
None.

## Rules that must always hold
1. A sample is called verified only when two separate physical reads agree on it. An answer from the
   drive's memory never counts as a read.
2. Every sample that isn't verified is listed, at its exact position, and no other sample is.
3. Silence, or repeating sound that fits in several places, is never used to line reads up.
4. Two reads alone never carry the position across a pause: 332 samples or more, in the reads, of
   silence or of sound that repeats every 256 samples or fewer. That's what a drop can leave of 588.
5. Two reads alone never verify a sample that two other lined-up reads contradict. Those are the
   reads made for the same second, each from its anchor on, even one that has slipped since.
6. No second of an aging disc is retried more often than was allowed. A second pass makes no read
   for a second that has no doubts, apart from at most three that it reads to recognize the disc.
7. Only a small window of the recording is held at once, however long it or EARLIER's list is.
8. Neither the disc nor an earlier recovery is ever changed or removed, whatever their names and
   however a run ends. A recovery is its two files, so FOLDER may lie inside EARLIER. The WAV's FILE
   is refused if it's the disc, one of EARLIER's two files or FOLDER's three names, or any existing
   file called `sound.raw` or `doubts.txt`, which is taken for another recovery's.
9. A second pass never makes a recovery worse. Every verified sample stays verified, with its value
   and position, and a sample that isn't improved keeps its value and its reason.
10. A second pass verifies a sample only by its own reads, under all these rules, lined up by
    verified sound or the disc's start. What EARLIER verified is taken on trust, but its guesses
    never count as reads. So DISC is refused, before it's read, if it's EARLIER's own sound by any
    path or link.
11. A second pass saves nothing unless one of its reads held a *telling* piece of EARLIER: 32
    distinct samples, all verified or all `shifted`, with at least 16 different values. Where it
    would verify the whole of a second that EARLIER has wholly `shifted`, with telling pieces, its
    reads must hold one of those too, within 588 samples of its place. The right disc is accepted
    where EARLIER's speech can be read again within rule 6, however quiet or clipped its other sound
    is.
12. After its header, the WAV has exactly the recovery's samples, and it's never half written. A run
    that's refused leaves FILE as it was, and one that's stopped leaves the old file or the whole
    new one.
13. The recovery is the same with a WAV as without. If the WAV can't be saved once the recovery has
    been, the recovery is kept, since the disc may not read as well again. The run exits with 2, and
    says so.

## Other rules
**Reading**
- A second's reads reach back to the last anchor, so a silent or damaged second is also passed over
  by the reads for as many as five that follow.
- Besides the cases in rules 4 and 5, three reads have to agree on the far side of an `unconfirmed`
  span, which may hide a pause, and across more than about a tenth of a second with no anchor. So
  with `--retries 1`, one drop near a hole can list the rest of its second.
- A read that has slipped counts as contradicting, so frequent drops use more retries: at `--drops
  600`, a third of runs of three seconds list something.
- Where a third read is needed for a contradicted sample, it has to have the 8 before that one too.
- Sound that loops every 1,177 samples or more keeps its position however long it lasts. A read that
  drops samples in it is usually no use from there on, so it takes more retries than speech does.
- The last anchor is given up after four to six seconds with no new one, and the disc's start counts
  as the first. Later sound stays `unconfirmed` until two reads agree on some 2,400 samples in a
  row, and is `shifted` from there.
- `shifted` sound is off by at most the jitter, unless both reads that began it had dropped samples.
  If it's late, that many samples are cut from the end of the recording.
- A span is a little wider than its damage: 8 samples before, and usually 32 to 40 after. Damage
  within silence or repeating sound is listed until the next distinct sound, unless it hides the
  repeats from every read.
- If a second had no fresh read at all, it's filled with silence and listed as `unconfirmed`.
- The drive's memory has a fixed size, and forgets its oldest sector first. A drive that remembers
  more than 6,675 sectors is refused, since the lead-out can't empty it.

**A second pass**
- In EARLIER's list, a line has to have all three parts, but its time only has to look like one.
- The position is carried for four to six seconds from the last verified anchor, across any damage.
  `shifted` seconds within that reach are reread, even if the anchor then turns out to be
  unreadable.
- A second is reread whole, so new damage to its verified samples uses up its retries too.
- `unanchored` is worse than `shifted`, so such a second is reread, though only once if it's silent.
- If the sound just before a second can't be read now, one read reaches back up to five seconds for
  an anchor. Failing that, reads are lined up by sound within the second.
- Damage with no `shifted` sound before it still becomes `shifted` where reads agree on it beyond
  that reach, even if no `shifted` sound follows.
- A seam is 32 samples, and also any that would repeat the sound beside it. It's left, too, if only
  silence or repeating sound shows that the two sides join.
- Until the disc is recognized, a reread second's spare retries go to its telling pieces. Other
  seconds are read only if that fails. They're the first, the last and the most central of those
  that have a whole telling piece and weren't reread.
- To recognize the disc, a read is searched for EARLIER's first telling piece, then for the first
  after that one's end, and so on. So it can take 63 readable samples in a row.
- As a `shifted` second in rule 11, the disc's last second counts however short it is. A piece may
  be found where a read was asked to land or in its true place, and by the reads for the second
  before or after.

**Files**
- Two runs into one folder take turns. Runs that only share a WAV's FILE don't, and the last to
  finish wins.
- The sound is called `sound.unfinished` until its list has been saved. A run that's stopped may
  leave that, and a list beside it. The next run there removes them.
- A disc that's refused only once it has been read leaves FOLDER behind, empty.
- A pipe or a device, even /dev/null, is refused as a FILE that can't be written.
- FILE may lie in a folder above FOLDER that the run makes, if both paths spell that folder alike.
- If FILE is a link, the file that it leads to is replaced. A link in FOLDER can't lead out of it.
- An input is taken for a hidden `.saving~` file, in FOLDER or beside FILE, by its place and the
  name that it's called after. Its case and its 16 digits aren't compared.
