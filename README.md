# reread

Recovers the sound on an aging disc through a simulated drive that lands off position, drops
samples, hides its errors and answers from its own memory. It rereads until separate reads agree,
and lists every sample that it couldn't verify.

    stet build -o reread
    head -c 1764000 /dev/urandom > disc.raw    # ten seconds of noise will do for a disc
    ./reread disc.raw clean --scratch 100000-120000
    cmp disc.raw clean/sound.raw
    ./reread disc.raw holed --hole 300000-300999
    cat holed/doubts.txt

A disc is a file of raw CD audio: 44,100 samples a second, each two little-endian 16-bit channels.
The folder gets `sound.raw`, in the same format and of the same length, and `doubts.txt`. The exit
code is 0 if every sample was verified, 1 if some are listed, and 2 if nothing was recovered.

## The list of doubts
Each line gives a span's first and last samples in `sound.raw`, counted from 0, then the reason, and
the time at which to listen: `299992-301031 unconfirmed 0:06.802`. All other samples are verified.

| Reason | Meaning |
|-|-|
| `unconfirmed` | The retries ran out before enough reads agreed. These samples are one read's. |
| `unanchored` | Silence or repeating sound that went on too long to keep count. Its length is a guess. |
| `shifted` | Reads agree on the sound, but it follows over four seconds of silence, repeating sound or holes, so it may lie a few milliseconds early or late. |

## The drive
`--help` lists the options, and their defaults. A run with the same options gives the same result.

| Option | The drive |
|-|-|
| `--memory` | answers from the sectors (588 samples each) that it sent last, mistakes and all |
| `--jitter` | starts a read up to this many samples early or late, except at the very start of the disc |
| `--drops` | leaves out 1 to 256 samples, this often in a minute |
| `--errors` | makes up a frame of 6 samples, this often in a minute |
| `--scratch` | makes up 48% of these frames at its top speed of 24×, and 2% at 1× |
| `--hole` | makes up all of these samples, differently each time |

The extractor isn't told any of these. It has only what src/drive.stet gives it: the disc's length,
reads, and the drive's clock, which is simulated, so nothing waits.

## How it works
1. It measures the drive's memory by timing rereads, and before every read it pushes that many
   sectors of the lead-out through. An answer that still comes too soon is thrown away (src/fresh.stet).
2. It lines reads up by an *anchor*, 32 agreed samples that don't repeat nearby, which a rolling
   checksum finds in each read (src/anchor.stet, src/pool.stet).
3. Two reads that agree are enough for a sample, unless two others give something else there, or it
   follows a *pause*: silence, or sound that repeats every 256 samples or fewer (src/pause.stet).
   Then three have to agree.
4. It takes one second at a time. Each retry is slower, and after `--retries` of them it lists what's
   left and goes on (src/recovery.stet, src/ledger.stet).

A full disc of 80 minutes takes about 5 seconds and under 15 MB. Memory doesn't grow with the disc,
but damage in a long silence can take about 1 MB for each retry that's allowed.

## What's proved, and what's only tested
The numbers are those of the rules in NOTES.md. The proofs don't rule out a run that stops with an
error, or that lists more than it has to, so it's tests that show a readable disc comes out verified.

**Verified samples, and the list (1 and 4)**
- Proved: the regions that are handed on add up to exactly the disc's length. Each sample in them is
  either listed, or held by two reads with different serial numbers at the place where they were
  lined up. One that got in by such an agreement is listed only as `shifted`, after the position was
  lost. Spans are in order, and never overlap or run past the end.
- Only tested: that the two files say what the regions do, and that whatever fails, there's never a
  sound without its list.

**The drive's memory (2)**
- Proved: each read that counts is a request of its own. It follows a flush of as many different
  sectors as the drive is thought to remember, and it took at least as long as its sectors need to
  pass the laser.
- Only tested: that the memory is measured rightly, and that a flush empties it. The rule rests on
  these, since timing can miss an answer that's partly from memory. Each seek can hide 28 sectors.

**Lining reads up (3)**
- Proved: nothing becomes an anchor if it occurs again within 1,176 samples of the sound that it's
  taken from. To start again after a long silence, two reads have to hold all of that sound. A read
  is lined up only by the disc's start, or by an anchor that it holds within 588 samples of where it
  was expected, and nowhere else up to that point, however many samples it may have dropped.
- Proved: two reads confirm a sample only if each matches the recovered sound all the way back to the
  anchor or to a *distinct* piece, or if they go on to agree on a distinct piece that no read has
  later. The far side of damage is such a piece too. A piece is distinct if none of the region's
  lined-up reads has it twice within 588 samples. So if damage hides the repeats from every read, a
  repeating piece passes. A drop within a pause leaves no trace, so that takes the next rule.
- Only tested: that all this lines reads up rightly, so that unlisted samples are the disc's own.
  That's tried on 300 generated discs of speech-like noise, hiss, clicks, tones and silence, with
  scratches, holes and up to 15 drops a minute, and on 40 with a loop and hundreds of drops a minute.

**Pauses (8)**
- Proved: wherever the sound recovered since the anchor ends in 332 samples of pause, the next sample
  is confirmed only if three separate reads have it at that position. That includes the first one
  after the pause, and `shifted` sound. 332 is what a drop can leave of 588.
- Only tested: that this keeps the sound after a pause in place, and that three reads are asked for
  after damage, which can hide a pause. That's tried with equal drops in 300 generated pauses, at the
  start and end of the disc, within a second, between two, and in `shifted` sound.

**Contradicted samples (9)**
- Proved: a sample for which two of the region's lined-up reads give something else is confirmed only
  if three separate reads have it. Each time the recovery advances with four or more reads lined up,
  the same is true afterward of all that the region has confirmed since its anchor, or since damage
  that it gave up on.
- Only tested: that it advances after every read, and that two reads of two or three are enough.

**Retries (5)**
- Proved: at most `retries` + 2 reads are made for a region, apart from flushes, and there's at most
  one region for each second.
- Only tested: that `--retries` sets that number, and that the drive slows down for damage.

**The window (6)**
- Proved: no read for a region is longer than 460 sectors, which is just over six seconds. From one
  region to the next, the sound kept for lining reads up comes to at most eight seconds, and the
  record keeps no sound and at most one span.
- Only tested: that nothing else in the extractor or the drive grows, by recovering a disc of 20 MB
  under a limit of 4 MB. The memory of the whole program was measured by hand.

**Overwriting (7)**
- Proved: no file is written but the sound and its list, and only under names that were found to be
  free. Nothing is removed but an unfinished sound and the list beside it, and never the disc.
- Only tested: that the files have the right names, and that two runs into one folder take turns.
  Another program that makes a `doubts.txt` or `sound.unfinished` there during a run isn't noticed.

Indexes and sums are checked at run time, and so is the size of the drive's answers. Agreement is
evidence and not certainty: if separate reads make exactly the same mistake, it passes. That grows
likelier with `--drops` and with `--retries`. These can still pass, even with exit code 0:
- Two reads drop as many samples in a pause of under 588, so that all later sound comes that much
  early. In a longer one, they each have to drop twice, or break its pattern in the very same way.
- Two reads make up the same value for a hole of one sample, before two others have contradicted it.
  That's about 3 runs in 65,536. Reads for another second don't count against it, and nor does the
  part of a read that's before its anchor.
- Three reads make the same mistake, as when all of them drop a lone click in silence. That has only
  been seen at over 1,000 drops a minute.
