# reread

Recovers the sound on an aging disc through a simulated drive that lands off position, drops
samples, hides its errors and answers from its own memory. It rereads until separate reads agree,
and lists every sample that it couldn't verify.

    stet build -o reread
    head -c 1764000 /dev/urandom > disc.raw    # ten seconds of noise will do for a disc
    ./reread disc.raw clean --scratch 100000-120000
    cmp disc.raw clean/sound.raw
    ./reread disc.raw holed --hole 300000-300999
    cat holed/doubts.txt

A disc is a file of raw CD audio: 44,100 samples a second, each two little-endian 16-bit channels.
The folder gets `sound.raw`, in the same format and of the same length, and `doubts.txt`. The exit
code is 0 if every sample was verified, 1 if some are listed, and 2 if nothing was recovered.

## The list of doubts
Each line gives a span's first and last samples in `sound.raw`, counted from 0, then the reason, and
the time at which to listen: `299992-301031 unconfirmed 0:06.802`. All other samples are verified.

| Reason | Meaning |
|-|-|
| `unconfirmed` | The retries ran out before enough reads agreed. These samples are one read's. |
| `unanchored` | Silence or repeating sound that went on too long to keep count. Its length is a guess. |
| `shifted` | Reads agree on the sound, but it follows over four seconds of silence, repeating sound or holes, so it may lie a few milliseconds early or late. |

## The drive
`--help` lists the options, and their defaults. A run with the same options gives the same result.

| Option | The drive |
|-|-|
| `--memory` | answers from the sectors (588 samples each) that it sent last, mistakes and all |
| `--jitter` | starts a read up to this many samples early or late, except at the very start of the disc |
| `--drops` | leaves out 1 to 256 samples, this often in a minute |
| `--errors` | makes up a frame of 6 samples, this often in a minute |
| `--scratch` | makes up 48% of these frames at its top speed of 24×, and 2% at 1× |
| `--hole` | makes up all of these samples, differently each time |

The extractor isn't told any of these. It has only what src/drive.stet gives it: the disc's length,
reads, and the drive's clock, which is simulated, so nothing waits.

## How it works
1. It measures the drive's memory by timing rereads, and before every read it pushes that many
   sectors of the lead-out through. An answer that still comes too soon is thrown away (src/fresh.stet).
2. It lines reads up by an *anchor*, 32 agreed samples that don't repeat nearby, which a rolling
   checksum finds in each read (src/anchor.stet, src/pool.stet).
3. It takes one second at a time. Each retry is slower, and after `--retries` of them it lists what's
   left and goes on (src/recovery.stet, src/ledger.stet).

A full disc of 80 minutes takes about 5 seconds and under 15 MB. Memory doesn't grow with the disc.

## What's proved, and what's only tested
Proved:
- A sample enters the record unlisted only if two reads with different serial numbers both hold it
  at the place where they were lined up. Every other sample is listed, and spans never overlap.
- Each read that counts is a request of its own, made after a flush of the measured size.
- Nothing becomes an anchor if it occurs again within 1,176 samples of the sound that it's taken
  from. The search finds a piece exactly when it occurs just once within reach.
- At most `--retries` + 2 reads are made for a region, apart from flushes.
- Nothing is saved unless a check for an earlier recovery has found none.

Only tested:
- That the memory is measured rightly, and that a flush empties it.
- That reads are lined up rightly, so that unlisted samples are the disc's own. This is tried on 300
  generated discs of speech-like noise, hiss, clicks, tones and silence, with scratches and holes.
- That the files say what the record does, and that the disc is never overwritten.
- That there is at most one region for each second, that the drive slows down for damage, and that
  no read is much longer than six seconds.

Indexes and sums are checked at run time. Agreement is evidence and not certainty: if separate
reads make exactly the same mistake, it passes. That grows likelier as `--drops` gets very high.
