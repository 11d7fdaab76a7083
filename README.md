# reread

Recovers the sound on an aging disc through a simulated drive that lands off position, drops
samples, hides its errors and answers from its own memory. It rereads until separate reads agree,
and lists every sample that it couldn't verify.

    stet build -o reread
    head -c 1764000 /dev/urandom > disc.raw    # ten seconds of noise will do for a disc
    ./reread disc.raw clean --scratch 100000-120000
    cmp disc.raw clean/sound.raw
    ./reread disc.raw holed --hole 300000-300999
    cat holed/doubts.txt
    ./reread disc.raw mended --improve holed --wav listen.wav

A disc is a file of raw CD audio: 44,100 samples a second, each two little-endian 16-bit channels.
The folder gets `sound.raw`, in the same format and of the same length, and `doubts.txt`. The exit
code is 0 if every sample was verified, 1 if some are listed, and 2 if nothing was recovered or
the WAV wasn't saved.

A stopped run may leave hidden `.saving~` files in FOLDER or beside the WAV, which the next run there
clears away. If one of those is the disc or a file of EARLIER, the run exits with 2 first, and says
which. To rescue one, give another FOLDER or WAV.

## The list of doubts
Each line gives a span's first and last samples in `sound.raw`, counted from 0, then the reason, and
the time at which to listen: `299992-301031 unconfirmed 0:06.802`. All other samples are verified.

| Reason | Meaning |
|-|-|
| `unconfirmed` | The retries ran out before enough reads agreed. These samples are one read's. |
| `unanchored` | Silence or repeating sound that went on too long to keep count. Its length is a guess. |
| `shifted` | Reads agree on the sound, but it follows over four seconds of silence, repeating sound or holes, so it may lie a few milliseconds early or late. |

Two limits follow from losing the position, and a second pass lifts neither while the cause remains:
- After a line-up tone or a digital silence of more than about five seconds, nothing is verified. A
  flawless interview is all `shifted`.
- After a hole that long, a scratch that follows straight on stays all `unconfirmed`, though it could
  be read, however many retries are allowed.

## A second pass
After cleaning the disc, or with another drive, `reread DISC FOLDER --improve EARLIER` rereads only
the seconds that have a listed sample in the folder EARLIER, which it never changes. FOLDER gets a
whole recovery, which can be improved in turn. The other options apply to this pass alone, and the
summary gains a line such as `newly verified: 148`.

- **EARLIER is taken on trust.** What it verified stays verified, even if it can't be read now, and
  isn't checked outside the seconds that are reread. So don't edit its sound or its list. If the list
  has been cut short, the doubts that it lost are passed on as verified, and so is any damage to the
  sound outside those seconds.
- A listed sample is verified by this pass's reads alone. Otherwise it keeps its value and reason.
- If the position can now be carried up to `shifted` sound, that's reread and verified in its true
  place. If not, it's kept, and damage before or within it becomes `shifted` where reads agree.
  Where two stretches don't exactly join, a seam of 32 samples or more stays listed.

It exits with 2 and saves nothing if EARLIER lacks a file, if a line of its list is wrong, if DISC is
EARLIER's own sound by any path or link, or if the disc doesn't match.

Discs are told apart by *telling* pieces: 32 samples that EARLIER has verified or `shifted`, that
don't repeat nearby, and that have at least 16 different values. Silence, most quiet sound and
clipped peaks have none. A disc doesn't match if:
- The lengths differ, or the reads would verify another value for a verified sample.
- No read holds a telling piece within 588 samples of its place. Up to three other seconds that have
  one may be read to find out. A recovery with none matches no disc.
- The pass would verify the whole of a second that EARLIER has wholly `shifted`, with telling pieces,
  and no read holds one of those within 588 samples of its place.

**Some wrong discs can still pass,** since one telling piece is enough:
- One of the same length that shares some sound, such as an opening announcement, unless the reread
  seconds give it away. They don't where EARLIER has them `unconfirmed` or `unanchored`, or where its
  `shifted` sound has no telling piece or fills no whole second. Nor do they where damage keeps the
  pass from verifying any such second whole. The other interview is then saved as verified, or as
  `shifted`.
- A separate copy of EARLIER's `sound.raw`, since a good disc can have the same bytes. Its made-up
  samples are then called verified.

## A copy to listen to
`--wav FILE`, in either pass, also saves the recovery as a WAV: a header of 44 bytes, and then all of
`sound.raw`, doubtful samples too. So the list's positions and times are true of it. FILE may lie
anywhere, even in the new FOLDER, but no folder is made for it. **A file that's already there is
replaced,** in one step, so a run that's stopped leaves the old file or the whole new one.

The run exits with 2 before it reads the disc, and saves nothing, if:
- FILE is a folder, its own folder is missing, or it can't be written.
- The disc has over 1,073,741,814 samples (about 6¾ hours), which is all that a WAV can hold.
- FILE is the disc or a recovery's file. Any existing `sound.raw` or `doubts.txt` counts as one.

The WAV is saved last. If that fails, as on a full disk, the recovery is kept, and the run says so and
exits with 2. After that, or a stop at that point, a second pass with `--wav` makes the copy.

## The drive
`--help` lists the options, and their defaults. A run with the same options gives the same result.

| Option | The drive |
|-|-|
| `--memory` | answers from the sectors (588 samples each) that it sent last, mistakes and all |
| `--jitter` | starts a read up to this many samples early or late, except at the very start of the disc |
| `--drops` | leaves out 1 to 256 samples, this often in a minute |
| `--errors` | makes up a frame of 6 samples, this often in a minute |
| `--scratch` | makes up 48% of these frames at its top speed of 24×, and 2% at 1× |
| `--hole` | makes up all of these samples, differently each time |

The extractor isn't told any of these. It has only what src/drive.stet gives it: the disc's length,
reads, and the drive's clock, which is simulated, so nothing waits.

## How it works
1. It measures the drive's memory by timing rereads, and before every read it pushes that many
   sectors of the lead-out through. An answer that still comes too soon is thrown away (src/fresh.stet).
2. It lines reads up by an *anchor*, 32 agreed samples that don't repeat nearby, which a rolling
   checksum finds in each read (src/anchor.stet, src/pool.stet).
3. Two reads that agree are enough for a sample, unless two others give something else there, or it
   follows a *pause*: silence, or sound that repeats every 256 samples or fewer (src/pause.stet).
   Then three have to agree.
4. It takes one second at a time. Each retry is slower, and after `--retries` of them it lists what's
   left and goes on (src/recovery.stet, src/ledger.stet).
5. A second pass starts that same recovery from an anchor in the earlier sound (src/second_pass.stet,
   src/landmark.stet), and takes from it only what's an improvement (src/window.stet, src/seam.stet).
   It checks the disc by src/telling.stet, src/recognition.stet and src/replacement.stet.

A full disc of 80 minutes takes about 5 seconds and under 15 MB. Memory doesn't grow with the disc,
but damage in a long silence can take about 1 MB for each retry that's allowed. A second pass over
it takes from 1 second with one doubt to 12 with millions, and its memory doesn't grow with the list.
Its WAV takes about a second more. Scratches or holes at a steady rate take time in proportion to the
disc's length: 21,168 small scratches take less than one over the whole disc, and 12 MB for their
options. Until a second pass has recognized the disc, quiet sound can add half a second a minute.

## What's proved, and what's only tested
The numbers are those of the rules in NOTES.md. Three gaps are shared by all that follows:
- The proofs are about what the reads agree on. That unlisted samples are really the disc's own is
  only tested, and it can fail: see "What can still pass", below.
- They allow a run that stops with an error, or lists more than it has to. That a readable disc comes
  out verified is only tested.
- They cover the sound and the list as they're worked out, a second at a time. That the two files say
  the same, and that whatever fails there's never a sound without its list, is only tested.

**Verified samples, and the list (1 and 4)**
- Proved: a first pass gives exactly as many samples as the disc has. Each is either listed, or held
  by two separate reads at that place, as they were lined up. A sample that was confirmed in that way
  is listed only as `shifted`, after the position was lost. Spans are in order, and never overlap or
  run past the end.

**The drive's memory (2)**
- Proved: each read that counts is a request of its own. It follows a flush of as many different
  sectors as the drive is thought to remember, and it took at least as long as its sectors need to
  pass the laser.
- Only tested: that the memory is measured rightly, and that a flush empties it. The rule rests on
  these, since timing can miss an answer that's partly from memory. Each seek can hide 28 sectors.

**Lining reads up (3)**
- Proved: a piece of sound is never an anchor if it repeats within 1,176 samples. To start again after
  a long silence, two reads have to hold the anchor and that much sound on each side.
- Proved: a read is lined up only by the disc's start, or by an anchor. It has to hold the anchor
  within 588 samples of the expected place, and nowhere earlier.
- Proved: two reads confirm a sample only if something shows that they haven't slipped. Either both
  match the recovered sound all the way back to the anchor or to a *distinct* piece, or they go on to
  agree on a distinct piece that no lined-up read has up to 588 samples later. The far side of damage
  has to be a piece of that last kind.
- Distinct means only that no lined-up read has the piece twice within 588 samples of its place. So
  mains hum, which repeats more slowly, can pass. So can any repeat that damage hides from every read.
- Only tested: that all this puts reads in their true place. That's tried on 300 generated discs of
  speech-like noise, hiss, clicks, tones and silence, with scratches, holes and up to 15 drops a
  minute, and on 40 with a loop and hundreds of drops a minute.

**Pauses (8)**
- Proved: once the sound recovered since the anchor ends in 332 samples of pause, it takes three
  separate reads to confirm the next sample. That includes the first one after the pause, and
  `shifted` sound. 332 is what a drop can leave of 588.
- Only tested: that this keeps the sound after a pause in place, and that three reads are asked for
  after damage, which can hide a pause. That's tried with equal drops in 300 generated pauses, at the
  start and end of the disc, within a second, between two, and in `shifted` sound.

**Contradicted samples (9)**
- Proved: if two of a second's lined-up reads give something else for a sample, it takes three
  separate reads to confirm it. With four or more lined up, each check also takes back any sample of
  that second that no longer meets this rule, as far back as the anchor or the last listed damage.
- Only tested: that there's such a check after every read, and that two reads of two or three are
  enough.

**Retries (5)**
- Proved: at most `retries` + 2 reads are made for each second, apart from flushes.
- Only tested: that `--retries` sets that number, and that the drive slows down for damage.

**The window (6)**
- Proved: in a first pass, no read is longer than 460 sectors, which is just over six seconds. At most
  eight seconds of sound and one span of the list are kept from one second to the next.
- Only tested: that nothing else in the extractor or the drive grows, by recovering a disc of 20 MB
  under a limit of 4 MB. The memory of the whole program was measured by hand.

**Overwriting (7)**
- Proved: apart from the WAV, only the sound and its list are saved, and only under names that were
  found to be free. The program asks to remove only an unfinished sound and the list beside it, and
  first checks that neither is one of the files to be spared.
- Proved: no save begins, even the WAV's rehearsal, until the disc and EARLIER's two files have been
  checked against the hidden file that it clears away.
- Only tested: that this check knows such a file, that the files to be spared from removal are the
  disc and EARLIER's, that the saved files have the right names, and that two runs into one folder
  take turns.
- Not covered: another program that makes a `doubts.txt` or `sound.unfinished` in FOLDER during a run,
  or moves an input, isn't noticed.

**A second pass (10 to 13, and 19 to 21).** It confirms samples by the same code as a first, so what's
proved above of reads, anchors, pauses and contradictions holds for it too.
- Proved: each sample keeps its value and its reason, unless it was listed and is now verified, or was
  `unconfirmed` or `unanchored` and is now `shifted`. The list has exactly the doubts that are left.
- Proved: a sample is newly verified only if two of this pass's reads agreed on it. An anchor that's
  taken from the recovery is all verified or all `shifted`, and never a guess.
- Proved: no read is made for a second with no doubts, apart from at most three seconds that are read
  to recognize the disc. No second gets more than `retries` + 2 reads. The pass works on at most eight
  seconds of the recovery at once.
- Proved: EARLIER isn't opened until its sound has been found not to be the disc's file.
- Proved: the pass doesn't end well until it has recognized the disc, and a read recognizes it only by
  holding a telling piece within 588 samples of its place. That the pieces come from EARLIER's sound,
  and not the improved one, is only tested.
- Proved: if a second was wholly `shifted`, is now wholly verified, and a telling piece is found in it,
  the pass doesn't get past the next second unless a read or the improved sound has such a piece
  within 588 samples of its place. That the search misses none is only tested, against a plain one.
- **It isn't proved that another disc is refused,** since some aren't, or that the right one is
  accepted. Both are tried on 100 generated pairs that have the same quiet sound and different
  speech. That reads are compared with all the verified samples of a second is only tested too.
- Only tested: that EARLIER's files are read rightly and a bad list is refused, that only verified
  sound lines up the reads that verify, where seams are left, that spans are in order, and the length
  of a read. So is memory, with 50,000 spans in 12 MB.
- Only tested: that it improves what it can, and that each `shifted` span is one unbroken stretch of
  the disc. That's tried on 90 generated discs, each through three passes with changing damage.

**The WAV (7, and 15 to 18)**
- Proved: it's saved only if it was asked for, and only after the recovery has been, so a run that's
  refused before then doesn't save one. A run that was asked for one doesn't end well without it.
- Proved: what's written is a header of 44 bytes with the two right sizes, and then each second as
  it's read from the saved `sound.raw`, once, in order and unchanged, and nothing else.
- Proved: just before it's saved, FILE was found not to be the disc.
- Only tested: that it's never a recovery's file, that it goes to FILE and is given the disc's length,
  the rest of the header, and which FILEs are refused before the disc is read.
- Only tested: that the recovery and the summary are the same without the option, and that kills,
  power cuts and a full disk leave the old file or the whole new one.

**The drive.** Only tested: that it finds the damage in each sector, in a time that doesn't depend on
damage elsewhere, and that a seed goes on giving the same answers.

Indexes and sums are checked at run time, and so is the size of the drive's answers.

**What can still pass.** Agreement is evidence and not certainty: if separate reads make exactly the
same mistake, it passes. That grows likelier with `--drops` and with `--retries`. These can happen
even with exit code 0:
- Two reads drop as many samples in a pause of under 588, so that all later sound comes that much
  early. In a longer one, they each have to drop twice, or break its pattern in the very same way.
- Two reads make up the same value for a hole of one sample, before two others have contradicted it.
  That's about 3 runs in 65,536. Reads for another second don't count against it, and nor does the
  part of a read that's before its anchor.
- Three reads make the same mistake, as when all of them drop a lone click in silence, or lose as many
  samples over a few seconds of silence or hum. That has been seen, about once in some thousands of
  runs, at 30 to 120 drops a minute.
- At 200 or more drops a minute, sound just after a long `unconfirmed` span has been verified hundreds
  of samples early.

In a second pass, such a mistake in a reread second makes the right disc look like another, and it's
refused. If the mistake was EARLIER's, only a run without `--improve` gets past it.
