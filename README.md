# reread

An oral history project's only copies of some interviews are on aging recordable discs. `reread` is
meant to save them. It reads a disc again and again until separate reads agree, saves the sound, and
lists every sample that it couldn't verify, so that an archivist knows just where to listen.

The drive is simulated. It lands off position, drops samples, hides its errors and answers from its
own memory. A disc is a file of raw CD audio, with 44,100 samples a second, each of which is two
little-endian 16-bit channels.

## Recovering a disc
First build the program:

    stet build -o reread

Ten seconds of noise will stand in for an interview. This recovers it into a new folder, through a
drive that finds one stretch scratched and can't read another at all:

    $ head -c 1764000 /dev/urandom > disc.raw
    $ ./reread disc.raw first --scratch 100000-120000 --hole 300000-300999
    drive memory: 256 sectors
    reads: 50, in 0:40.680 of the drive's time
    verified: 439960 of 441000 samples
    doubtful: 1040, in 1 span
    $ cat first/doubts.txt
    299992-301031 unconfirmed 0:06.802

The folder now has `sound.raw`, in the disc's format and of its length, and `doubts.txt`. The
scratch was overcome, and the hole is listed. Each line of the list gives a span's first and last
samples, counted from 0, then the reason, and the time at which to listen. All other samples are
verified.

| Reason | Meaning |
|-|-|
| `unconfirmed` | The retries ran out before enough reads agreed. These samples are one read's. |
| `unanchored` | Silence or repeating sound went on too long to keep count. Its length is a guess. |
| `shifted` | Reads agree on the sound, but it follows over four seconds of silence, repeating sound or holes, so it may lie a few milliseconds early or late. |

The exit code is 0 if every sample was verified, 1 if some are listed, and 2 if nothing was
recovered or the WAV wasn't saved. A folder that already has a finished run's sound or list is
refused.

`--help` lists the options and their defaults. `--retries` sets how many extra reads each second may
have, and the options below set the drive's faults. The same options always give the same result.

| Option | What the drive does |
|-|-|
| `--memory` | It answers from this many sectors (588 samples each) that it sent last, mistakes and all. |
| `--jitter` | It starts a read up to this many samples early or late, except at the very start of the disc. |
| `--drops` | It leaves out 1 to 256 samples, this often in a minute. |
| `--errors` | It makes up a frame of 6 samples, this often in a minute. |
| `--scratch` | It makes up 48% of these frames at its top speed of 24×, and 2% at 1×. |
| `--hole` | It makes up all of these samples, differently each time. |

## A second pass
After cleaning the disc, or with another drive, `reread DISC FOLDER --improve EARLIER` rereads only
the seconds that have a listed sample in the folder EARLIER, which it never changes. FOLDER gets a
whole recovery, which can be improved in turn. The other options apply to this pass alone. Here the
hole can be read at last:

    $ ./reread disc.raw second --improve first --wav listen.wav
    drive memory: 256 sectors
    reads: 2, in 0:03.838 of the drive's time
    verified: 441000 of 441000 samples
    doubtful: 0, in 0 spans
    newly verified: 1040
    $ cmp disc.raw second/sound.raw && echo same
    same

What EARLIER verified stays verified, even if it can't be read now. A listed sample is verified by
this pass's reads alone, and otherwise keeps its value and its reason. If the position can now be
carried up to `shifted` sound, that's reread and verified in its true place. If not, it's kept, and
damage before or within it becomes `shifted` where reads agree. Where two stretches don't exactly
join, a seam of 32 samples or more stays listed.

The pass exits with 2 and saves nothing if EARLIER lacks a file, if a line of its list is wrong, if
DISC is EARLIER's own sound by any path or link, or if the disc doesn't match.

Discs are told apart by *telling* pieces. Those are 32 samples that EARLIER has verified or
`shifted`, that don't repeat nearby, and that have at least 16 different values. Silence, most quiet
sound and clipped peaks have none. A disc doesn't match in any of these cases:
- The lengths differ, or the reads would verify another value for a verified sample.
- No read holds a telling piece within 588 samples of its place. Up to three other seconds that have
  one may be read to find out.
- The pass would verify the whole of a second that EARLIER has wholly `shifted`, with telling
  pieces, and no read holds one of those within 588 samples of its place.

## A copy to listen to
`--wav FILE`, in either pass, also saves the recovery as a WAV. That's a header of 44 bytes, and
then all of `sound.raw`, doubtful samples too, so the list's positions and times are true of it.
FILE may lie anywhere, even in the new FOLDER, but no folder is made for it. **A file that's already
there is replaced,** in one step, so a run that's stopped leaves the old file or the whole new one.

The run exits with 2 before it reads the disc if FILE is a folder, if its own folder is missing, if
it can't be written, or if it's the disc or a recovery's file. Any existing `sound.raw` or
`doubts.txt` counts as a recovery's.

The WAV is saved last. If that fails, as on a full disk, the recovery is kept, and the run says so
and exits with 2. After that, or a stop at that point, a second pass with `--wav` makes the copy.

## Limits
**Verified sound can be wrong, even with exit code 0.** If separate reads make exactly the same
mistake, it passes. That grows likelier with `--drops` and with `--retries`.
- Two reads may drop as many samples in a pause of under 588, so that all later sound comes that
  much early. In a longer pause, they each have to drop twice, or break its pattern in the very same
  way.
- Two reads may make up the same value for a hole of one sample, before two others have contradicted
  it. That's about 3 runs in 65,536. Reads for another second don't count against it, and nor does
  the part of a read that's before the place where it was lined up.
- Three reads may make the same mistake, as when all of them drop a lone click in silence, or lose
  as many samples over a few seconds of silence or hum. That has been seen about once in some
  thousands of runs, at 30 to 120 drops a minute.
- At 200 or more drops a minute, sound just after a long `unconfirmed` span has been verified
  hundreds of samples early.
- Sound is taken to show that a read hasn't slipped if no read has it twice within 588 samples.
  Mains hum repeats more slowly, so it can pass for such sound. So can a repeat that damage hides
  from every read.
- Timing can miss an answer that's partly from the drive's memory, since each seek can hide 28
  sectors. So fresh reads depend on that memory having been measured rightly and emptied.

**Readable sound can stay unverified.** A second pass lifts neither of these while the cause
remains.
- After a line-up tone or a digital silence of more than about five seconds, nothing is verified. A
  flawless interview is then all `shifted`.
- After a hole that long, a scratch that follows straight on stays all `unconfirmed`, however many
  retries are allowed.

**A second pass takes EARLIER on trust,** and doesn't check it outside the seconds that are reread.
So don't edit its sound or its list. If the list has been cut short, the doubts that it lost are
passed on as verified, and so is any damage to the sound outside those seconds.

**A second pass can accept the wrong disc,** since one telling piece is enough.
- Another disc of the same length that shares some sound, such as an opening announcement, passes
  unless the reread seconds give it away. They don't where EARLIER has them `unconfirmed` or
  `unanchored`, or where its `shifted` sound has no telling piece or fills no whole second. Nor do
  they where damage keeps the pass from verifying any such second whole. The other interview is then
  saved as verified, or as `shifted`.
- A separate copy of EARLIER's `sound.raw` passes, since a good disc can have the same bytes. Its
  made-up samples are then called verified.

**A second pass can refuse the right disc.**
- A recovery with no telling piece matches no disc.
- If reads agree on a mistake in a reread second, the disc looks like another. If the mistake was
  EARLIER's, only a run without `--improve` gets past it.

**Files have these limits.**
- A WAV holds at most 1,073,741,814 samples, which is about 6¾ hours. With a longer disc, `--wav`
  makes the run exit with 2 before it reads anything.
- An EARLIER whose two files are links to another folder is refused with "access is denied".
- If the summary can't be printed, as to a full disk, the exit code is 101, though the recovery and
  the WAV are saved.
- A stopped run may leave hidden `.saving~` files in FOLDER or beside the WAV, which the next run
  there clears away. If one of those is the disc or a file of EARLIER, the run exits with 2 first,
  and says which. To rescue one, give another FOLDER or WAV.
- A run doesn't notice if another program makes a `doubts.txt` or a `sound.unfinished` in FOLDER
  while it's working, or moves one of its inputs.

**Time and memory are modest.** A full disc of 80 minutes takes about 5 seconds and under 15 MB, and
its WAV about a second more. A second pass over it takes from 1 second with one doubt to 12 with
millions.
- Memory doesn't grow with the disc or the list, but damage in a long silence can take about 1 MB
  for each retry that's allowed.
- Scratches or holes at a steady rate take time in proportion to the disc's length. 21,168 small
  scratches take less than one over the whole disc, and 12 MB for their options.
- Until a second pass has recognized the disc, quiet sound can add half a second a minute.

## What's proved, and what's only tested
The compiler proves some rules for every input (`stet prove`). The rest are only tried, on examples
and on hundreds of generated discs (`stet test --scripts`). The proofs about sound cover what the
reads agree on, before it's written out, and they allow a run to stop with an error or to list more
than it has to. Indexes, sums and the size of the drive's answers are checked as the program runs.

**These are proved:**
- A first pass gives as many samples as the disc has. Each is either listed, or held by two separate
  reads as they were lined up. The spans are in order, and never overlap.
- A read counts only if it follows as many different sectors as the drive is thought to remember,
  and takes as long as a real read must.
- Reads are lined up only by the disc's start, or by sound that doesn't repeat within 1,176 samples.
  To confirm a sample, they have to match the recovered sound from there on, or else share a piece
  that no lined-up read has twice nearby.
- It takes three reads to confirm a sample if two lined-up reads contradict it by then, or if the
  sound since they were lined up ends in 332 samples that are silent or repeat every 256 or fewer.
- Each second of the disc gets at most two reads plus the retries that are allowed. A second pass
  reads only for seconds with doubts, and at most three others.
- A first pass keeps at most eight seconds of sound from one second to the next, and a second pass
  works on at most eight seconds of the recovery at once.
- A second pass makes no sample worse, verifies one only if two of its own reads agree, and lists
  just the doubts that are left.
- A second pass ends well only if a read held a telling piece. If it finds any in a wholly `shifted`
  second that it has wholly verified, a read or the improved sound has to hold one of those too.
- The sound and the list are saved only under names that were found to be free. The program asks to
  remove only an unfinished sound and its list, and first checks them against the files to be
  spared. No save begins until the disc and EARLIER's files have been checked against the hidden
  file that it clears away.
- The WAV is saved only if it was asked for, after the recovery, and after it was found not to be
  the disc. It's a header with the right sizes, and then all that's read from `sound.raw`,
  unchanged.

**These are only tested:**
- Unlisted samples are really the disc's own, a readable disc comes out verified, and a second pass
  improves what it can. Each of these can fail, as the limits above say.
- The right disc is accepted and another is refused. That includes reading EARLIER's files,
  searching them for telling pieces, and comparing the reads with their verified samples.
- The drive's memory is measured rightly and emptied, the simulated drive does as its options say,
  and `--retries` sets the number of retries.
- Contradictions are looked for after every read, damage calls for three reads, and the drive slows
  down for it. A second pass verifies only from verified sound, and leaves seams where it should.
- The two files have the right names and say what was worked out, the checks before a change know
  the right files, and the WAV has the rest of its header right and never replaces a recovery's
  file.
- Kills, power cuts, a full disk and two runs at once never leave half a WAV, or a sound without its
  list.
- Memory doesn't grow with the disc or the list. The times and sizes above were measured by hand.

## How it works
The code that recovers the sound isn't told the drive's faults. It has only what src/drive.stet
gives it: the disc's length, reads, and the drive's clock, which is simulated, so nothing waits.

1. It measures the drive's memory by timing rereads, and before every read it pushes that many
   sectors of the disc's silent end through. An answer that still comes too soon is thrown away
   (src/fresh.stet).
2. It lines reads up by an *anchor*, 32 agreed samples that don't repeat nearby, which a rolling
   checksum finds in each read (src/anchor.stet). A read that may have slipped counts again once it
   matches a *distinct* piece, which no read has twice within 588 samples (src/pool.stet).
3. Two reads that agree are enough for a sample, unless two others give something else there, or it
   follows a *pause*: silence, or sound that repeats every 256 samples or fewer (src/pause.stet).
   Then three have to agree.
4. It takes one second at a time. Each retry is slower, and after `--retries` of them it lists
   what's left and goes on (src/recovery.stet, src/ledger.stet).
5. A second pass starts that same recovery from an anchor in the earlier sound
   (src/second_pass.stet), takes from it only what's an improvement (src/window.stet), and checks
   the disc as it goes (src/disc_check.stet).
6. The results are saved by src/folder.stet and src/listening_copy.stet, once src/safeguards.stet
   has found that they won't harm the disc or an earlier recovery.

NOTES.md has the rules that every change has to keep, and the finer ones that this page leaves out.
