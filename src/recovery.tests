import io
import random
import system { FakeDisk }
import tasks
import ./bench { Mistake, any_damage, drive_with }
import ./disc
import ./outcomes { expect_bounded, expect_honest, expect_perfect, first_pass, second, shift_of }
import ./simulator { Faults, Jitter, Rate, Simulator, Stretch }
import ./sounds { any_recording, silence, speech, tone }

with Fs, Disk, FileInfo, FileControl = FakeDisk.new()

fn unsteady(seed: u64) -> Faults {
  Faults { seed, memory: 100, jitter: 256, drops: 10, errors: 10 }
}

fn expect_recovered(recording: [Sample], faults: Faults) {
  expect_perfect(recording, first_pass(recording, faults))
}

test "a recording of any length comes through an unsteady drive unchanged" {
  length = each(0, 1, 31, 588, 2400, second - 1, second, second + 1, 3 * second + 17)
  expect_recovered(speech(length), unsteady(u64(each(0..4))))
}

test "a sound disc is read just twice, at top speed" {
  outcome = first_pass(speech(3 * second), Faults { memory: 300, jitter: 256 })
  expect outcome.reads.map(reads => reads.map(request => request.speed))
    == [[24, 24], [24, 24], [24, 24]]
}

test "drops and stray errors in nearly every read are mended" {
  expect_recovered(speech(3 * second), Faults {
    ..unsteady(u64(each(0..8))),
    drops: 120,
    errors: 240,
  })
}

test "the drive slows down for a scratch, and speeds up after it" {
  recording = speech(8 * second)
  faults = Faults { jitter: 256, scratches: [Stretch { first: 50_000, last: 60_000 }] }
  expect_recovered(recording, faults)

  seconds = first_pass(recording, faults).reads
  expect seconds[1].first_items(6).map(request => request.speed) == [24, 24, 8, 4, 2, 1]
  expect seconds.map(reads => reads[0].speed) == [24, 24, 1, 2, 4, 8, 24, 24]
}

test "a short pause or tone keeps its exact length, wherever it falls" {
  middle = if each(true, false) { silence(20_000) } else { tone(20_000, 100) }
  expect_recovered(speech(each(0, 9000, 24_100, 40_000)) + middle + speech(second, 2), unsteady(7))
}

test "a second that can't be read gets its retries and no more" {
  retries = each(1, 5, 64)
  faults = Faults { ..unsteady(0), holes: [Stretch { first: 0, last: 999 }] }
  outcome = first_pass(speech(1000), faults, retries)
  expect outcome.read_counts() == [retries + 2]
  expect outcome.spans == [Span { start: 0, end: 1000, doubt: :unconfirmed }]
}

test "a hole is listed closely, and the sound after it is exact" {
  recording = speech(3 * second)
  first = each(0, 5, 20_000, second - 700, second - 40, second, 3 * second - 700)
  hole = Stretch { first, last: first + each(0, 699) }
  outcome = first_pass(recording, Faults { ..unsteady(3), holes: [hole] })
  expect_honest(recording, outcome)
  [span] = outcome.spans else panic("there should be one span: {outcome.spans}")
  expect span.doubt == :unconfirmed
  expect span.start == max(hole.first - 8, 0)
  expect hole.last < span.end <= hole.last + 72
}

test "the sound between many holes is verified" {
  recording = speech(2 * second)
  holes = List.filled_by(20, at => Stretch { first: 4000 * at + 100, last: 4000 * at + 399 })
  outcome = first_pass(recording, Faults { ..unsteady(5), drops: 60, holes })
  expect_honest(recording, outcome)
  expect outcome.spans.size == 20
  expect outcome.spans.sum(span => span.end - span.start) <= 20 * (300 + 48)
}

// A scratch spoils some of a tone's repeats, which makes the others look distinct in that read.
test "a scratch in a tone is listed until the tone ends" {
  recording = speech(5000) + tone(20_000, each(300, 441, 580)) + speech(9000, 2)
  scratches = [Stretch { first: 8000, last: 20_000 }]
  outcome = first_pass(recording, Faults { seed: u64(each(0..4)), jitter: 100, scratches })
  expect_honest(recording, outcome)
  [span] = outcome.spans else panic("there should be one span: {outcome.spans}")
  expect 25_000 < span.end <= 25_040
}

test "four seconds of silence or tone are bridged, by three reads at top speed" {
  middle = if each(true, false) { silence(4 * second) } else { tone(4 * second, 441) }
  recording = speech(each(0, 100, second - 100)) + middle + speech(second, 2)
  expect_recovered(recording, unsteady(11))
  expect first_pass(recording, Faults {}).reads[3].map(request => request.speed) == [24, 24, 24]
}

test "after seven seconds of silence or tone, no sound is lost, but it's listed as shifted" {
  onset = 7 * second + each(-600, -100, 0, 100, 300, 20_000)
  middle = if each(true, false) { silence(onset - 5000) } else { tone(onset - 5000, 441) }
  recording = speech(5000) + middle + speech(10_000, 2)
  outcome = first_pass(recording, unsteady(u64(onset)), 64)
  expect_honest(recording, outcome)

  [gap, rest] = outcome.spans else panic("there should be two spans: {outcome.spans}")
  expect gap.doubt == :unanchored and gap.end == rest.start
  expect gap.start == 5 * second or gap.start == 6 * second  // A fault can put off giving up.
  expect rest.doubt == :shifted and rest.end == recording.size
  shift = try shift_of(recording, outcome, rest)
  expect outcome.sound[onset + shift..].starts_with(recording[onset..onset + 9000])
}

test "sound that begins just as the anchor would be given up is still exact" {
  expect_recovered(
    speech(5000) + silence(5 * second - 5000 + each(-100, 0, 600)) + speech(9000, 2),
    unsteady(1),
  )
}

test "a long silence isn't retried, and no read grows with it" {
  outcome = first_pass(silence(9 * second), Faults { memory: 100, jitter: 256 })
  expect outcome.sound == silence(9 * second)
  expect outcome.spans == [Span { start: 5 * second, end: 9 * second, doubt: :unanchored }]
  expect outcome.read_counts() == [3, 3, 3, 3, 3, 1, 1, 1, 1]
  expect outcome.reads.all(reads => reads.all(request => request.sectors <= 5 * 75 + 11))
}

test "the sound after a very long hole is found again" {
  recording = speech(8 * second)
  hole = Stretch { first: 5000, last: 6 * second + 20_000 }
  outcome = first_pass(recording, Faults { ..unsteady(2), holes: [hole] }, 4)
  expect_honest(recording, outcome)
  expect outcome.spans.map(span => span.doubt) == [:unconfirmed, :shifted]
  expect outcome.spans[1].start < hole.last + 2500
}

test "reads that drop samples in a loop of sound don't cut a turn out of it" {
  recording = speech(3000) + tone(30_000, 1200) + speech(9000, 2)
  outcome = first_pass(recording, Faults { seed: u64(each(0..4)), jitter: 100, drops: 600 }, 64)
  expect_honest(recording, outcome)
}

// The seeds are fixed, since at these rates two reads do sometimes drop the same samples.
test "however long a loop is, drops in it never put sound out of place" {
  var rng = random.new(u64(each(0..40)))
  looped = tone(rng.between(5000, 60_000), 1177 + rng.below(1 << rng.between(4, 12)))
  recording = speech(rng.below(9000)) + looped + speech(9000, 2)
  faults = Faults { seed: rng.next(), jitter: rng.between(0, 256), drops: rng.between(300, 900) }
  expect_honest(recording, first_pass(recording, faults, 64))
}

test "a loop that's too long to be a tone doesn't lose the position, however long it lasts" {
  looped = tone(7 * second, each(1177, 1470, 2205, 4410))
  expect_recovered(speech(5000) + looped + speech(9000, 2), unsteady(u64(each(0..2))))
}

test "two reads that drop the same amount within a pause don't shorten it" {
  recording = speech(5000) + silence(each(5000, 9000)) + speech(9000, 2)
  mistakes = [0, 1].map(attempt => Mistake { attempt, at: 9000, dropped: 50 })
  expect_perfect(recording, first_pass(recording, Faults {}, 16, mistakes))
}

type Place = at_start | within_second | over_boundary | in_shifted_sound | at_end

// Two of the first three reads drop the same number of whole turns from a pause, each at a place of
// its own. Every other case has a hole in the pause as well, which can hide how long it is.
fn expect_any_pause_is_kept(place: Place, seed: u64) {
  var rng = random.new(seed)
  length = 588 + rng.below(1 << rng.between(0, 12))
  period = min(1 + rng.below(1 << rng.between(0, 10)), 256)
  turns = if rng.below(2) == 0 { 256 / period } else { rng.between(1, 256 / period) }
  before = match place {
    :at_start => List<Sample>()
    :within_second | :at_end => speech(rng.between(1, 9000))
    :over_boundary => speech(second - rng.below(length))
    :in_shifted_sound => silence(6 * second) + speech(rng.between(3000, 9000))
  }

  after = speech(if place is :at_end { rng.between(1, 40) } else { 6000 }, 2)
  recording = before + (if period == 1 { silence(length) } else { tone(length, period) }) + after
  hole = before.size + rng.below(length)
  holes = List.filled(Int(seed % 2), Stretch { first: hole, last: hole + rng.below(20) })
  mistakes = [0, rng.between(1, 2)].map(attempt => Mistake {
    attempt,
    at: before.size + rng.between(0, length - turns * period),
    dropped: turns * period,
  })

  // If the third read dropped more, nothing shows that the other two dropped any.
  retries = if rng.below(2) == 0 { 16 } else { 1 }
  other = Mistake { attempt: 3 - mistakes[1].attempt, at: before.size, dropped: 300 }
  outcome = first_pass(
    recording,
    Faults { seed, holes },
    retries,
    mistakes + List.filled(rng.below(2), other),
  )

  // With no jitter, even shifted sound is in its place.
  var expected = copy recording
  for span in outcome.spans.filter(span => span.doubt != :shifted) {
    expected[span.start..span.end].copy_from(outcome.sound[span.start..span.end])
  }

  expect outcome.sound.common_prefix(expected).size == recording.size
  expect_bounded(recording, outcome, retries)
  if retries == 16 and holes.is_empty() {
    expect outcome.spans.all(span => span.doubt != :unconfirmed)
  }
}

test "wherever a pause lies, two reads that shorten it alike don't move what follows" {
  set_time_limit(120s)
  expect_any_pause_is_kept(each(Place.all), u64(each(0..60)))
}

test "a sample that two reads agreed on is doubted again when later reads contradict it" {
  start = each(0, second, 7 * second)  // The last is in shifted sound.
  recording = (if start > second { silence(start) } else { speech(start, 2) }) + speech(12_000)
  at = start + 9000
  mistakes = [0, 1].map(attempt => Mistake { attempt, at, flipped: 1 })
  holes = [Stretch { first: at + 500, last: at + 500 }]  // This is what calls for more reads.
  outcome = first_pass(recording, Faults { holes }, 16, mistakes)
  expect_honest(recording, outcome)
  expect outcome.spans.filter(span => span.doubt == :unconfirmed).map(span => span.start)
    == [at + 492]
}

type Answer = right | shared_mistake | own_mistake

fn is_enough(given: [Sample], sample: Sample) -> Bool {
  agreeing = given.count(other => other == sample)
  agreeing >= 3 or (agreeing == 2 and given.size <= 3)
}

// The reads give these answers for sample 3000. The first `spoiled` of them each misread a sample
// soon after it too, so that reading goes on even if they agree on this one.
fn expect_answers_are_weighed(answers: [Answer], spoiled: Size, distance: Size) {
  recording = speech(6000)
  flips = List.filled_by(answers.size, attempt => match answers[attempt] {
    :right => u32(0)
    :shared_mistake => 1
    :own_mistake => u32(2 + attempt)
  })

  mistakes = List.filled_by(flips.size, attempt => Mistake {
    attempt,
    at: 3000,
    flipped: flips[attempt],
  })
    + List.filled_by(spoiled, attempt => Mistake {
      attempt,
      at: 3000 + distance,
      flipped: u32(1 + attempt),
    })

  outcome = first_pass(recording, Faults {}, answers.size - 2, mistakes)
  given = flips[..outcome.reads[0].size].map(flip => recording[3000] ^ flip)
  if outcome.spans.any(span => span.start <= 3000 < span.end) {
    expect given.size == answers.size and not given.any(sample => is_enough(given, sample))
  } else {
    expect is_enough(given, outcome.sound[3000])
  }
}

test "whatever the reads give for a sample, it's verified just when enough of them agree" {
  set_time_limit(120s)
  answers = List.filled_by(each(3..=5), _ => each(Answer.all))
  expect_answers_are_weighed(answers, each(0, 2, answers.size), 500)
}

type Answers = List<Answer> where 3 <= it.size <= 18
type Distance = Int where 100 <= it <= 1100

test "with many retries too, a sample is verified just when enough reads agree" (
  answers: Answers,
  spoiled: u8,
  distance: Distance,
) {
  expect_answers_are_weighed(answers, spoiled % 19, distance)
}

// Every answer seems to take no time, as one from memory does.
type StoppedClock {}

StoppedClock is Drive {
  forward length, read

  fn clock(self) -> Duration { 0s }
}

test "answers from memory verify nothing, however well they agree" {
  with Drive = drive_with(speech(1000), Faults {}) {
    var recovery = Recovery.start(2)
    progress = with Drive = StoppedClock {} { recovery.next_second() }
    expect progress?.sound == silence(1000)
    expect progress?.spans == [Span { start: 0, end: 1000, doubt: :unconfirmed }]
  }
}

// The claims only count the lists that they name. This limit covers any other, and the drive too.
test "a disc of 20 MB is recovered in 4 MB of memory" {
  length = 120 * second
  io.save("disc", drive.to_bytes(speech(length)))
  samples = tasks.isolated(limits: tasks.Limits { memory: 4 << 20 }, () => {
    with Drive = Simulator(disc.open("disc"), unsteady(1)) {
      var recovery = Recovery.start(16), count = 0
      while recovery.next_second() is some(progress) { count += progress.sound.size }
      count
    }
  })

  expect samples == length
}

fn expect_any_disc_is_honest(seed: u64) {
  var rng = random.new(seed)
  recording = any_recording(edit rng)
  retries = rng.between(1, 20)
  faults = Faults {
    seed,
    memory: rng.below(120),
    jitter: rng.between(0, 256),
    drops: rng.below(16),
    errors: rng.below(200),
    scratches: any_damage(edit rng, recording.size),
    holes: any_damage(edit rng, recording.size),
  }

  outcome = first_pass(recording, faults, retries)
  expect_honest(recording, outcome)
  expect_bounded(recording, outcome, retries)
}

// The seeds are fixed, since a drive that's random will once in a great while make the same mistake
// twice, and no program could tell.
test "on any disc, every sample that's wrong is listed, and the reads are bounded" {
  set_time_limit(120s)
  expect_any_disc_is_honest(u64(each(0..300)))
}

test "a drop just before starting again doesn't add to the shift" {
  expect_any_disc_is_honest(11_292)
}

test "however bad the drive, the whole length comes out within the bounds" (
  seed: u64,
  jitter: Jitter,
  drops: Rate,
  errors: Rate,
) {
  set_time_limit(120s)
  var rng = random.new(seed)
  recording = any_recording(edit rng)
  retries = rng.between(1, 6)
  holes = any_damage(edit rng, recording.size)
  outcome = first_pass(recording, Faults { seed, jitter, drops, errors, holes }, retries)
  expect outcome.sound.size == recording.size
  expect_bounded(recording, outcome, retries)
}

fn anchor_in(sound: [Sample], position: Int) -> Anchor {
  Anchor.at(sound, 0, position) else panic("speech doesn't repeat")
}

test "a recovery takes up from an anchor, in the place that the anchor has" {
  recording = speech(3 * second)
  late = silence(20) + recording
  (footing, expected, doubt) = each<(Footing, List<Sample>, Doubt?)>(
    (:exact(anchor_in(recording, second)), recording, none),
    (:shifted(anchor_in(late, second)), late, :shifted),
  )
  with Drive = drive_with(recording, Faults { jitter: 256 }) {
    var recovery = Recovery.start(16), reads = Reads(2 * second)
    recovery.resume(footing)
    found = recovery.finish_second(edit reads)
    expect found.start == second + 32 and found.end() >= 2 * second
    expect found.sound == expected[found.start..found.end()]
    expect found.doubts.all(each_doubt => each_doubt == doubt)
    expect recovery.reader.reads == 2
  }
}

test "going over a second again uses the same reads, and the same limit" {
  recording = speech(3 * second)
  holes = [Stretch { first: second, last: second + 99 }]
  with Drive = drive_with(recording, Faults { jitter: 256, holes }) {
    var recovery = Recovery.start(3), reads = Reads(2 * second)
    recovery.resume(:exact(anchor_in(recording, second)))
    expect recovery.finish_second(edit reads).doubts.all(doubt => doubt == :unconfirmed)

    recovery.resume(:exact(anchor_in(recording, second + 100)))
    found = recovery.finish_second(edit reads)
    expect found.doubts.all(doubt => doubt is none)
    expect found.sound == recording[second + 132..found.end()]
    expect recovery.reader.reads == 5
  }
}
