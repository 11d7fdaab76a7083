// Which discs a second pass takes for the right one: by verified samples, by a telling piece, and
// by the `shifted` seconds that it replaces.
import random
import system { FakeDisk }
import ./bench { Mistake }
import ./drive { Sample }
import ./ledger { Span }
import ./outcomes {
  Outcome, drive_faults, expect_honest, expect_perfect, first_pass, improved, lost_spans, onset,
  recovery_of, second, span,
}
import ./recognition { Unrecognized }
import ./simulator { Faults, Stretch }
import ./sounds { hiss, silence, sparse, speech, tone }
import ./window { Mismatch }

with Fs, Disk, FileInfo, FileControl = FakeDisk.new()

test "a verified sample that differs is refused only in a second that's reread" {
  recording = speech(4 * second)
  var before = recovery_of(recording, [span(60_000, 60_100), span(100_000, 100_100)])
  position = each(0, second - 1, second, 2 * second - 1, 2 * second, 3 * second - 1, 3 * second)
  before.sound[position] ^= 1
  if second <= position < 3 * second {
    expect improved(recording, before) fails Mismatch { position }
  } else {
    expect improved(recording, before).spans == []
  }
}

test "another disc is refused, even if it has the same silence or tone" {
  shared = if each(true, false) { silence(2 * second) } else { tone(2 * second, 441) }
  spans = each<List<Span>>([], [span(500, 600)], [span(6 * second, 6 * second + 100)])
  (recording, other) = (shared + speech(5 * second), shared + speech(5 * second, 2))
  expect improved(other, recovery_of(recording, spans), retries: 2) fails Unrecognized {}

  // Where a `shifted` second would be replaced, that's found out sooner.
  lost = [span(second, 2 * second + 100, :unanchored), span(2 * second + 100, 7 * second, :shifted)]
  expect improved(other, recovery_of(recording, lost), retries: 2) fails OtherSound {
    start: 3 * second,
  }

  // Where the disc's start is within reach, the reads line up by that, and contradict it.
  expect improved(
    other,
    recovery_of(recording, [span(3 * second, 3 * second + 100)]),
    retries: 2,
  ) fails Mismatch { position: 3 * second + 100 }
}

test "a disc that has the same sound in another place is refused" {
  recording = speech(2 * second)
  expect improved(
    silence(1000) + recording[..2 * second - 1000],
    recovery_of(recording, []),
  ) fails Unrecognized {}
}

test "with no telling piece to go by, no disc is recognized" {
  (recording, spans) = each<(List<Sample>, List<Span>)>(
    ([], []),
    (silence(9000), []),
    (hiss(9000, 1), []),
    (speech(9000), [span(0, 9000)]),
  )
  expect improved(recording, recovery_of(recording, spans)) fails Unrecognized {}
}

test "a disc is recognized by its first, middle or last second, and no others are read" {
  recording = speech(10 * second)
  readable = each(0..10)
  holes = List
    .filled_by(10, at => Stretch { first: at * second, last: (at + 1) * second - 1 })
    .filter(hole => hole.first != readable * second)
  before = recovery_of(recording, [])
  if [0, 5, 9].find(readable) is some(failures) {
    expect improved(recording, before, drive_faults(holes), 1).closing_reads.size
      == 3 * failures + 1
  } else {
    expect improved(recording, before, drive_faults(holes), 1) fails Unrecognized {}
  }
}

test "shifted sound is enough to recognize a disc, and so is a short stretch among doubts" {
  recording = silence(7 * second) + speech(9000)
  spans = [
    span(5 * second, 7 * second + 7, :unanchored),
    span(7 * second + 7, 7 * second + 9000, :shifted),
  ]
  expect improved(recording, recovery_of(recording, spans)).spans == spans

  expect_perfect(
    speech(9000),
    improved(speech(9000), recovery_of(speech(9000), [span(0, 4001), span(4033, 9000)])),
  )
}

test "a reread second's speech is read too, if its gap lies in the quiet sound that follows" {
  recording = silence(onset) + hiss(second + 9000, 1) + speech(100) + hiss(2 * second - 9100, 2)
  before = recovery_of(recording, lost_spans([span(9 * second - 5000, 9 * second - 4900)]))

  // Either the gap takes all the retries, or the speech needs one.
  hole = Stretch { first: 9 * second - 5000, last: 9 * second - 4901 }
  spoiled =
    [10, 40, 70, 90].map(at => Mistake { attempt: 0, at: 8 * second + 9000 + at, flipped: 1 })
  (holes, mistakes) = each<(List<Stretch>, List<Mistake>)>(([hole], []), ([], spoiled))
  outcome = improved(recording, before, Faults { holes }, 2, mistakes)
  expect outcome.read_counts()[8..] == [if holes.is_empty() { 3 } else { 4 }, 0]
  expect outcome.closing_reads == []
}

// Two interviews that have the very same sparse sound, and each its own speech at one place in it.
// The hole comes after that speech, or else loses the position before it, so that it's `shifted`.
test "sparse sound never passes one disc for another, nor hides the right one's speech" {
  set_time_limit(120s)
  var rng = random.new(u64(each(0..40)))
  lost = rng.below(2) * 6 * second
  before = sparse(lost + rng.between(5000, 2 * second), rng.between(2, 15), edit rng)
  after = sparse(rng.between(20_000, second), rng.between(2, 15), edit rng)
  spoken = rng.between(100, 5000)
  (recording, other) = (before + speech(spoken) + after, before + speech(spoken, 2) + after)

  gap = before.size + spoken + rng.between(10_000, after.size - 1000)
  var holes = [Stretch { first: gap, last: gap + 99 }].list()
  if lost > 0 { holes.push(Stretch { first: 0, last: lost }) }
  recovered = first_pass(recording, drive_faults(holes, rng.next()), 1)

  faults = drive_faults(if rng.below(2) == 0 { holes } else { [] }, rng.next())
  expect improved(other, recovered, faults, 1) fails _
  expect_honest(recording, improved(recording, recovered, faults, 1))
}

// An announcement that's verified, a gap, and then `shifted` sound to the end.
fn shifted_after_opening(recording: [Sample], late: Int) -> Outcome {
  recovery_of(recording, [span(3000, 9000), span(9000, recording.size, :shifted)], late)
}

// The speech is put where it's hardest to find: at a second's edge, so that its true place may be
// in another, which may be the last and very short. The rest is quiet, and is the same on both
// discs.
test "shifted speech is replaced only from a disc that has it, however far off it was" {
  set_time_limit(120s)
  var rng = random.new(u64(each(0..60)))
  late = rng.between(-588, 588)
  spoken = if rng.below(2) == 0 { rng.between(32, 100) } else { rng.between(100, 3000) }
  edge = rng.between(2, 3) * second
  shifted_start = if rng.below(2) == 0 { edge } else { edge - spoken }
  before = speech(5000) + hiss(shifted_start - late - 5000, 1)
  after = hiss(max(late, 0) + [0, 20, 5000, second][rng.below(4)], 2)
  recording = before + speech(spoken, 2) + after

  recovered = shifted_after_opening(recording, late)
  faults = drive_faults(seed: rng.next())
  expect_perfect(recording, improved(recording, recovered, faults))
  expect improved(before + speech(spoken, 3) + after, recovered, faults) fails OtherSound {
    start: shifted_start / second * second,
  }
}

test "a shifted second has to be found within 588 samples" {
  recording = speech(3 * second)
  late = each(-589, -588, 588, 589)
  before = shifted_after_opening(recording, late)
  if late.abs() <= 588 {
    expect_perfect(recording, improved(recording, before, Faults {}))
  } else {
    expect improved(recording, before, Faults {}) fails OtherSound { start: second }
  }
}

test "one telling piece of a shifted second is enough to replace it, wherever that begins" {
  recording = speech(second) + speech(2000, 2)
  (at, shared) = (second + each(1, 16, 31), each(31, 32))
  var other = speech(second) + speech(2000, 3)
  other[at..at + shared].copy_from(recording[at..at + shared])
  before = shifted_after_opening(recording, 0)
  if shared == 32 {
    expect_perfect(other, improved(other, before))
  } else {
    expect improved(other, before) fails OtherSound { start: second }
  }
}

test "a shifted second is replaced even if it's hum, or runs on past the end of the disc" {
  (recording, late) = each(
    (speech(second - 2000) + tone(second + 2500, 735) + speech(3000, 2), 250),
    (speech(second + 120), -100),
  )
  expect_perfect(recording, improved(recording, shifted_after_opening(recording, late)))
}

test "a shifted second's only speech may lie in the next, and take that one's retries to read" {
  recording = speech(5000) + hiss(2 * second - 5000, 1) + speech(9000, 2)
  before = shifted_after_opening(recording, -40)
  mistakes = [0, 1].map(attempt => Mistake { attempt, at: 2 * second + 10, flipped: 1 << attempt })
  outcome = improved(recording, before, Faults {}, 16, mistakes)
  expect_perfect(recording, outcome)
  expect outcome.reads[1].size == 2
}
