# Notes

## Open questions about the spec
None.

## Rules that must always hold
1. A sample is called verified only when two separate physical reads agree on it.
2. An answer from the drive's memory never counts as a read.
3. Silence, or repeating sound that fits in several places, is never used to line reads up.
4. Every sample that isn't verified is listed, at its exact position, and no other sample is.
5. No region of an aging disc is retried more often than was allowed.
6. Only a small window of the recording is held at once, however long it or EARLIER's list is.
7. Neither the disc nor an earlier recovery is ever changed or removed, whatever their names and
   however a run ends.
8. Two reads alone never carry the position across a pause: 332 samples or more, in the reads, of
   silence or of sound that repeats every 256 samples or fewer. That's what a drop can leave of 588.
9. Two reads alone never verify a sample that two other lined-up reads contradict. Those are the
   reads made for the same second, each from its anchor on, even one that has slipped since.
10. A second pass never makes a recovery worse. Every verified sample stays verified, with its value
    and position, and a sample that isn't improved keeps its value and its reason.
11. A second pass verifies a sample only by its own reads, under all these rules, lined up by
    verified sound or the disc's start. What EARLIER verified is taken on trust, and its guesses
    never count as reads.
12. A second pass makes no read for a second that has no doubts, apart from at most three seconds
    that it reads to recognize the disc.
13. A second pass saves nothing unless one of its reads held a *telling* piece of EARLIER: 32
    distinct samples, all verified or all `shifted`, with at least 16 different values. An EARLIER
    with none matches no disc.
14. FOLDER may lie inside EARLIER. The earlier recovery is its two files, and those aren't touched.
15. After its header, the WAV has exactly the recovery's samples, so the list's positions and times
    are true of it. The recovery is the same with it as without.
16. The WAV is never half written. A run that's refused leaves FILE as it was, and one that's stopped
    leaves the old file or the whole new one.
17. The WAV's FILE is refused if it's the disc, one of EARLIER's two files or FOLDER's three names,
    or any existing file called `sound.raw` or `doubts.txt`, which is taken for another recovery's.
18. If the WAV can't be saved once the recovery has been, the recovery is kept, since the disc may
    not read as well again. The run exits with 2, and says so.
19. The right disc is accepted where EARLIER's speech can be read again, within rules 5 and 12,
    however quiet or clipped its other sound is.
20. Where a pass would verify the whole of a second that EARLIER has wholly `shifted`, with telling
    pieces, its reads must hold one of those within 588 samples of its place, or it saves nothing.
21. DISC is refused, before it's read, if it's EARLIER's own sound by any path or link.

## Other rules
- A region is one second. Its reads reach back to the last anchor, so a silent or damaged second is
  also passed over by the reads for as many as five that follow.
- Two reads are enough, except as rules 8 and 9 say, and in two other places. Three have to agree on
  the far side of an `unconfirmed` span, which may hide a pause, and across more than about a tenth
  of a second with no anchor. So with `--retries 1`, one drop near a hole can list the rest of its
  second.
- A read that has slipped counts as contradicting, so frequent drops use more retries: at
  `--drops 600`, a third of runs of three seconds list something.
- Where a third read is needed for a contradicted sample, it has to have the 8 before that one too.
- Sound that loops every 1,177 samples or more keeps its position however long it lasts. A read that
  drops samples in it is usually no use from there on, so it takes more retries than speech does.
- The last anchor is given up after four to six seconds with no new one. All later sound is listed,
  and never called verified, since its place isn't known. That's the whole of a disc's sound if it
  opens with more than five seconds of digital silence.
- `shifted` sound is off by at most the jitter, unless both reads that began it had dropped samples.
  If it's late, that many samples are cut from the end of the recording.
- After the anchor is given up, sound stays `unconfirmed` until two reads agree on some 2,400
  samples in a row, which they seldom do inside a scratch.
- A span is a little wider than its damage: 8 samples before, and usually 32 to 40 after. Damage
  within silence or repeating sound is listed until the next distinct sound, unless it hides the
  repeats from every read. Here sound repeats if a read has it twice within 588 samples of its place.
- If a region had no fresh read at all, it's filled with silence and listed as `unconfirmed`.
- The drive's memory has a fixed size, and forgets its oldest sector first.
- A drive that remembers more than 6,675 sectors is refused, since the lead-out can't empty it.
- A folder that has the `sound.raw` or the `doubts.txt` of a finished run is refused, and two runs
  into one folder take turns.
- The sound is called `sound.unfinished` until its list has been saved. A run that's stopped may
  leave that, a list beside it, or hidden `.saving~` files. The next run there removes them.
- In EARLIER's list, a line has to have all three parts, but its time only has to look like one.
- A second pass carries the position as a first one does: for four to six seconds from the last
  verified anchor, across any damage. `shifted` seconds within that reach are reread, even if the
  anchor then turns out to be unreadable.
- A second is reread whole, so new damage to its verified samples uses up its retries too.
- `unanchored` is worse than `shifted`, so such a second is reread, though only once if it's silent.
- If the sound just before a second can't be read now, one read reaches back up to five seconds for
  an anchor. Failing that, reads are lined up by sound within the second.
- Damage with no `shifted` sound before it still becomes `shifted` where reads agree on it beyond
  that reach, even if no `shifted` sound follows.
- A seam is 32 samples, and also any that would repeat the sound beside it. It's left, too, if only
  silence or repeating sound shows that the two sides join.
- Other seconds are read only if the rereads didn't recognize the disc. They're the first, the last
  and the most central of those that have a whole telling piece and weren't reread.
- Until the disc is recognized, a reread second's spare retries go to its telling pieces.
- To recognize the disc, a read is searched for EARLIER's first telling piece, then for the first
  after that one's end, and so on. So it can take 63 readable samples in a row.
- For rule 20, the disc's last second counts however short it is. A piece may be found where a read
  was asked to land or in its true place, and by the reads for the second before or after.
- A disc that's refused only once it has been read leaves FOLDER behind, empty.
- A pipe or a device, even /dev/null, is refused as a FILE that can't be written.
- FILE may lie in a folder above FOLDER that the run makes, if both paths spell that folder alike.
- If FILE is a link, the file that it leads to is replaced. A link in FOLDER can't lead out of it.
- A run that's stopped may leave a hidden `.saving~` file beside FILE. The next save removes it.
- An input is taken for such a file, in FOLDER or beside FILE, by its place and the name that it's
  called after. Its case and its 16 digits aren't compared.
- Runs that save to one FILE don't take turns. The last to finish wins.
