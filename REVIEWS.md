# Reviews

## 2027-01-09, at 9e39ad9
**Tried,** all through the built program:
- Over 20,000 generated discs of noise, silence, tones, hum, loops, clicks and fades, through up to
  three passes with changing damage, each compared with the disc. 4,000 more compared a clean second
  pass with a clean first one. One of these verified wrong sound (gap A), and none panicked.
- Discs of 80 minutes that are all scratch, hole, silence or hum, and the largest memory. The slowest
  took 85 s, with four running at once. Also an empty disc, and the limits of the options.
- Second passes with the wrong disc, and with odd or cut lists. Links, pipes and odd paths for each
  file. Kills, two runs at once, and a disc or EARLIER that's cut short or replaced during a run.

This Python makes the discs for the cases below:

    import random, struct
    def speech(seed, n): return random.Random(seed).randbytes(4 * n)
    def quiet(seed, n):  # Mono. One sample in ten is +1 or -1, and the rest are 0.
        r = random.Random(seed)
        return b"".join(2 * struct.pack("<h", r.choice((-1, 1)) if r.random() < .1 else 0)
                        for _ in range(n))
    for name, seed in ("a", 1), ("b", 2):
        open(name + ".raw", "wb").write(quiet(seed, 44100) + speech(seed, 29 * 44100))
        open(name + "_end.raw", "wb").write(speech(seed, 29 * 44100) + quiet(seed, 44100))
    open("pause.raw", "wb").write(speech(1, 5000) + bytes(4 * 150000) + speech(2, 15000))

### Bugs
**1. A second pass accepts an unrelated disc of the same length, if both have a near-silent moment.**

    reread a.raw a1 --hole 400000-900000
    reread b.raw a2 --improve a1

- Right: exit 2, and nothing saved, since it's another disc. The two are independent recordings, down
  to their quiet second. README.md warns only of discs that share sound, such as an announcement.
- Seen: exit 1, and no warning. `a2` is interview A with 5.4 seconds of interview B in it, listed as
  `661500-901536 shifted`, which tells the user that the sound is right to within milliseconds.

It can also replace the whole interview, and the archive's listening copy with it:

    reread a_end.raw c1 --hole 0-300000 --wav listen.wav
    reread b_end.raw c2 --improve c1 --wav listen.wav

- Seen: exit 0, and `newly verified: 1323000`. `c2` and `listen.wav` are all interview B, though none
  of its speech is like the 22 seconds that `c1` has as `shifted`.
- With an ordinary fade-out in place of the quiet second, the wrong disc was accepted for 10 pairs of
  10 in mono, and 7 of 10 in stereo.

**2. (Minor.) The disc is deleted if it's the hidden file that a stopped run left in FOLDER.**

    mkdir out; cp a.raw out/.sound.unfinished.6853e9481bda085b.saving~
    reread out/.sound.unfinished.6853e9481bda085b.saving~ out

- Right: the disc is left alone (rule 7), as it is when it's called `out/sound.unfinished`.
- Seen: exit 0, and the disc is gone. Only someone who is rescuing that file would do this.

### Known gaps that could hurt a user, for the owner to decide
- **A. Three reads can make the same mistake at far fewer drops than README.md said** (over 1,000 a
  minute). `reread pause.raw p --drops 60 --seed 1824` exits 0 with an empty list, but the pause is
  117 samples short, and all the sound after it is that much early. That's 1 seed of 4,000. It also
  happened in a faint 50 Hz hum, at `--drops 120` and at 30, after which second passes refused the
  right disc. It wasn't seen at the default of 3. Is that rare enough?
- **B. A list that has been cut short turns doubts into verified sound.** Empty the `doubts.txt` of a
  recovery with a hole, as a failed copy might, and a second pass exits 0 with the made-up samples
  called verified. Should a recovery be able to show that its list is whole?
- **C. Discs that open with the same announcement are taken for each other.** With a shared first
  second and `--hole 44100-350000`, a second pass on the other disc exits 0 with all of its interview,
  though EARLIER's 12 seconds of `shifted` sound are nowhere on it. Should that be refused?
- **D. A line-up tone or a long digital silence leaves all that follows unverified, for good.** After
  ten seconds of 1 kHz, a flawless interview is all `shifted`, and a second pass verifies none of it.
- **E. Two reads can make up the same value for a hole of one sample,** with exit 0. That was 2 runs
  of 30,000, much as README.md says. With a hundred pauses of 300 samples, 1 run of 1,000 verified
  wrong sound at `--drops 600`, and none at 60.
