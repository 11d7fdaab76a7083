# Reviews
Bugs 1 to 4 and gaps C and G have since been mended. The owner has left the other gaps as they are,
and README.md gives each as a limit.

## 2027-01-09, at 9e39ad9
**Tried,** all through the built program:
- Over 20,000 generated discs of noise, silence, tones, hum, loops, clicks and fades, through up to
  three passes with changing damage, each compared with the disc. 4,000 more compared a clean second
  pass with a clean first one. One of these verified wrong sound (gap A), and none panicked.
- Discs of 80 minutes that are all scratch, hole, silence or hum, and the largest memory. The slowest
  took 85 s, with four running at once. Also an empty disc, and the limits of the options.
- Second passes with the wrong disc, and with odd or cut lists. Links, pipes and odd paths for each
  file. Kills, two runs at once, and a disc or EARLIER that's cut short or replaced during a run.

This Python makes the discs for the cases below:

    import random, struct
    def speech(seed, n): return random.Random(seed).randbytes(4 * n)
    def quiet(seed, n):  # Mono. One sample in ten is +1 or -1, and the rest are 0.
        r = random.Random(seed)
        return b"".join(2 * struct.pack("<h", r.choice((-1, 1)) if r.random() < .1 else 0)
                        for _ in range(n))
    for name, seed in ("a", 1), ("b", 2):
        open(name + ".raw", "wb").write(quiet(seed, 44100) + speech(seed, 29 * 44100))
        open(name + "_end.raw", "wb").write(speech(seed, 29 * 44100) + quiet(seed, 44100))
    open("pause.raw", "wb").write(speech(1, 5000) + bytes(4 * 150000) + speech(2, 15000))

### Bugs
**1. A second pass accepts an unrelated disc of the same length, if both have a near-silent moment.**

    reread a.raw a1 --hole 400000-900000
    reread b.raw a2 --improve a1

- Right: exit 2, and nothing saved, since it's another disc. The two are independent recordings, down
  to their quiet second. README.md warns only of discs that share sound, such as an announcement.
- Seen: exit 1, and no warning. `a2` is interview A with 5.4 seconds of interview B in it, listed as
  `661500-901536 shifted`, which tells the user that the sound is right to within milliseconds.

It can also replace the whole interview, and the archive's listening copy with it:

    reread a_end.raw c1 --hole 0-300000 --wav listen.wav
    reread b_end.raw c2 --improve c1 --wav listen.wav

- Seen: exit 0, and `newly verified: 1323000`. `c2` and `listen.wav` are all interview B, though none
  of its speech is like the 22 seconds that `c1` has as `shifted`.
- With an ordinary fade-out in place of the quiet second, the wrong disc was accepted for 10 pairs of
  10 in mono, and 7 of 10 in stereo.

**2. (Minor.) The disc is deleted if it's the hidden file that a stopped run left in FOLDER.**

    mkdir out; cp a.raw out/.sound.unfinished.6853e9481bda085b.saving~
    reread out/.sound.unfinished.6853e9481bda085b.saving~ out

- Right: the disc is left alone (rule 7), as it is when it's called `out/sound.unfinished`.
- Seen: exit 0, and the disc is gone. Only someone who is rescuing that file would do this.

### Known gaps that could hurt a user, for the owner to decide
- **A. Three reads can make the same mistake at far fewer drops than README.md said** (over 1,000 a
  minute). `reread pause.raw p --drops 60 --seed 1824` exits 0 with an empty list, but the pause is
  117 samples short, and all the sound after it is that much early. That's 1 seed of 4,000. It also
  happened in a faint 50 Hz hum, at `--drops 120` and at 30, after which second passes refused the
  right disc. It wasn't seen at the default of 3. Is that rare enough?
- **B. A list that has been cut short turns doubts into verified sound.** Empty the `doubts.txt` of a
  recovery with a hole, as a failed copy might, and a second pass exits 0 with the made-up samples
  called verified. Should a recovery be able to show that its list is whole?
- **C. Discs that open with the same announcement are taken for each other.** With a shared first
  second and `--hole 44100-350000`, a second pass on the other disc exits 0 with all of its interview,
  though EARLIER's 12 seconds of `shifted` sound are nowhere on it. Should that be refused?
- **D. A line-up tone or a long digital silence leaves all that follows unverified, for good.** After
  ten seconds of 1 kHz, a flawless interview is all `shifted`, and a second pass verifies none of it.
- **E. Two reads can make up the same value for a hole of one sample,** with exit 0. That was 2 runs
  of 30,000, much as README.md says. With a hundred pauses of 300 samples, 1 run of 1,000 verified
  wrong sound at `--drops 600`, and none at 60.

## 2027-01-09, second review, at 512a5c8
The code is the same as in the review above, so its bugs and gaps still stand.

**Tried,** all through the built program, where that review didn't look:
- 6,000 generated discs, in over 20,000 passes, each compared with the disc. They had clipped, gated
  and 8-bit sound, square waves, pips, ramps, muted sectors, stutters and the same content twice.
  Half were built to lose the position early, and also had the WAV and the summary checked. None
  verified wrong sound or panicked, and every `shifted` span was one unbroken stretch. One disc had
  such sound 117 samples off at a jitter of 100, which NOTES.md allows after drops.
- The time for 16 kinds of sound under 7 kinds of damage, in both passes, at 16 and 64 retries. The
  slowest was pure mains hum with six holes a second: 31 s for 20 s of it at 64, and 2.5 s at 16.
- The longest disc that a WAV can hold, and one sample more. Some 870 sizes of memory, all measured
  rightly. Names that aren't UTF-8, or have a line break or 255 bytes. The mode of a replaced WAV,
  a limit on file size, three signals, and a recovery given as its own disc.

This Python makes the discs for bug 3, and `a.raw` is from the review above:

    import math, random, struct
    def loud(seed, n):  # Mono, never quiet, and clipped in 6 to 8% of its samples.
        r, out = random.Random(seed), bytearray()
        while len(out) < 4 * n:
            w, a = 2 * math.pi * r.uniform(90, 220) / 44100, 42000 * r.uniform(.2, 1)
            for i in range(r.randint(4000, 12000)):
                x = int(a * math.sin(w * i) + r.gauss(0, 100))
                out += 2 * struct.pack("<h", max(-32768, min(32767, x)))
        return out[:4 * n]
    for seed in 2, 3, 10, 11: open(f"loud{seed}.raw", "wb").write(loud(seed, 30 * 44100))

### Bugs
**3. A second pass also accepts an unrelated disc of the same length if both were recorded too loud.**
This is bug 1's harm, but it needs no fade or quiet moment, and those are all that README.md warns
of. So a cure for bug 1 should be tried on these discs too.

    reread loud2.raw a1 --hole 0-300000 --wav listen.wav
    reread loud3.raw a2 --improve a1 --wav listen.wav

- Right: exit 2, nothing saved, and `listen.wav` left alone, since it's another disc.
- Seen: exit 0, and `newly verified: 1323000`. `a2` and `listen.wav` are all the other interview.
- With `loud10.raw`, `--hole 400000-900000` and then `loud11.raw`, it exits 1, and 5.4 seconds of the
  other interview are spliced in as `661500-901406 shifted`.
- Each pair of discs was tried with three different holes. The wrong disc was accepted in 4 runs of
  30 with 5 to 10% of the samples clipped, 6 of 30 with about a quarter, and none of 60 with 3% or less.

**4. (Minor.) Many small scratches take minutes, where one over the whole disc takes seconds.** A
scratch from the center to the rim crosses the track at every turn, which is some 20,000 times.

    head -c 846720000 /dev/urandom > full.raw    # 80 minutes
    reread full.raw out $(seq 5000 10000 211679999 | awk '{print "--scratch=" $1 "-" $1+100}')

- Right: no longer than `--scratch 5000-211679999`, which has a hundred times the damage, makes twice
  as many reads, and takes 16 s.
- Seen: 210 s, with the right sound. The time grows as the square of the length: 4 s for ten minutes
  of such a disc, and 16 s for twenty. With `--hole` for `--scratch`, it was stopped after 9 minutes.

### Known gaps that could hurt a user, for the owner to decide
- **F. Once the position is lost, a scratch that could be read is never recovered.** With
  `reread a.raw f --hole 44100-176400 --scratch 176400-1322999`, all of the scratch is verified. Make
  the hole seven seconds long (`--hole 44100-352800 --scratch 352800-1322999`), and the 22 seconds
  after it are all `unconfirmed`: one read's, errors and all. None is even `shifted`, and a second
  pass with `--retries 64` changes nothing. NOTES.md says so, but a hole inside a wide scratch is
  likely damage. Should rereading clean that sound up?
- **G. A recovery that's given as its own disc has its doubts called verified.** After
  `reread a.raw g1 --hole 400000-500000`, the slip `reread g1/sound.raw g2 --improve g1` exits 0 with
  an empty list, and the hole's made-up samples are still there. Should DISC be refused when it's
  EARLIER's own sound?
- **H. Damage to EARLIER's `sound.raw` is passed on as verified.** With 400 KB of it zeroed, outside
  the seconds that have doubts, a second pass on a flawless disc exits 0 with the zeros in it.
  README.md says that EARLIER is taken on trust. This is gap B's question, for the other file.

Also noticed, and harmless to the data: an EARLIER whose two files are links to another folder is
refused with "access is denied". If the summary can't be printed, as to a full disk, the exit code is
101, though the recovery and the WAV are saved.
