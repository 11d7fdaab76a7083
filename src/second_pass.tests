import io
import random
import system { FakeDisk }
import tasks
import ./bench { Mistake, any_damage }
import ./disc
import ./drive { Drive, Sample }
import ./ledger { Doubt }
import ./outcomes {
  Outcome, drive_faults, expect_honest, expect_perfect, first_pass, improved, recovery_of, second,
  span,
}
import ./recognition { Unrecognized }
import ./replacement { OtherSound }
import ./report
import ./simulator { Faults, Simulator, Stretch }
import ./sounds { any_length, any_recording, hiss, silence, sparse, speech, tone }
import ./window { Mismatch }

with Fs, Disk, FileInfo, FileControl = FakeDisk.new()

test "only the seconds with a listed sample are reread, and twice is enough" {
  recording = speech(4 * second + 10)
  (start, end, counts) = each<(Size, Size, List<Int>)>(
    (0, 1, [2, 0, 0, 0, 0]),
    (second - 1, second, [2, 0, 0, 0, 0]),
    (2 * second, 2 * second + 1, [0, 0, 2, 0, 0]),
    (2 * second - 9, 3 * second, [0, 2, 2, 0, 0]),
    (4 * second + 9, 4 * second + 10, [0, 0, 0, 0, 2]),
  )
  outcome = improved(recording, recovery_of(recording, [span(start, end)]))
  expect_perfect(recording, outcome)
  expect outcome.read_counts() == counts and outcome.closing_reads == []
}

test "a span shrinks and splits around what still can't be read" {
  recording = speech(3 * second)
  holes = [Stretch { first: 50_000, last: 50_099 }, Stretch { first: 88_000, last: 88_999 }]
  before = recovery_of(recording, [span(40_000, 100_000, :unanchored)])
  outcome = improved(recording, before, drive_faults(holes))
  expect outcome.spans == [span(49_992, 50_136, :unanchored), span(87_992, 89_032, :unanchored)]
}

test "a guess doesn't count as a read, even if it's right" {
  recording = speech(9000)
  before = Outcome { sound: recording, spans: [span(3000, 3001)] }
  mistakes = [1, 2].map(attempt => Mistake { attempt, at: 3000, flipped: u32(attempt) })
  expect improved(recording, before, Faults {}, 1, mistakes).spans == before.spans
}

test "two reads don't carry the position across a pause in verified sound" {
  recording = speech(2 * second - 3000) + silence(3500) + speech(second, 2)
  before = recovery_of(recording, [span(2 * second + 500, 3 * second + 500)])
  mistakes = [0, 1].map(attempt => Mistake { attempt, at: 2 * second - 1000, dropped: 50 })
  expect_perfect(recording, improved(recording, before, Faults {}, 16, mistakes))
}

test "reads are lined up across seconds of silence that aren't reread" {
  recording = speech(second) + silence(4 * second) + speech(second, 2)
  before = recovery_of(recording, [span(20_000, second), span(5 * second, 6 * second)])
  outcome = improved(recording, before)
  expect_perfect(recording, outcome)
  expect outcome.read_counts()[1..] == [0, 0, 0, 0, 3] and outcome.closing_reads == []
}

test "once a long hole can be read, the shifted sound after it is verified in its true place" {
  recording = speech(9 * second)
  spans = [span(5000, 7 * second), span(7 * second, 9 * second, :shifted)]
  expect_perfect(recording, improved(recording, recovery_of(recording, spans, each(-200, 0, 20))))
}

test "while a long hole can't be read, the shifted sound after it is kept, and isn't reread" {
  recording = speech(9 * second)
  before = recovery_of(recording, [span(5000, 7 * second), span(7 * second, 9 * second, :shifted)])
  holes = [Stretch { first: 5000, last: 7 * second - 1 }]
  outcome = improved(recording, before, drive_faults(holes), 1)
  expect outcome.spans == before.spans
  expect outcome.read_counts()[7..9] == [0, 0]
}

test "a verified sample that differs is refused only in a second that's reread" {
  recording = speech(4 * second)
  var before = recovery_of(recording, [span(60_000, 60_100), span(100_000, 100_100)])
  position = each(0, second - 1, second, 2 * second - 1, 2 * second, 3 * second - 1, 3 * second)
  before.sound[position] ^= 1
  if second <= position < 3 * second {
    expect improved(recording, before) fails Mismatch { position }
  } else {
    expect improved(recording, before).spans == []
  }
}

test "another disc is refused, even if it has the same silence or tone" {
  shared = if each(true, false) { silence(2 * second) } else { tone(2 * second, 441) }
  spans = each<List<Span>>([], [span(500, 600)], [span(6 * second, 6 * second + 100)])
  (recording, other) = (shared + speech(5 * second), shared + speech(5 * second, 2))
  expect improved(other, recovery_of(recording, spans), retries: 2) fails Unrecognized {}

  // Where a `shifted` second would be replaced, that's found out sooner.
  lost = [span(second, 2 * second + 100, :unanchored), span(2 * second + 100, 7 * second, :shifted)]
  expect improved(other, recovery_of(recording, lost), retries: 2) fails OtherSound {
    start: 3 * second,
  }

  // Where the disc's start is within reach, the reads line up by that, and contradict it.
  expect improved(
    other,
    recovery_of(recording, [span(3 * second, 3 * second + 100)]),
    retries: 2,
  ) fails Mismatch { position: 3 * second + 100 }
}

test "a disc that has the same sound in another place is refused" {
  recording = speech(2 * second)
  expect improved(
    silence(1000) + recording[..2 * second - 1000],
    recovery_of(recording, []),
  ) fails Unrecognized {}
}

test "with no telling piece to go by, no disc is recognized" {
  (recording, spans) = each<(List<Sample>, List<Span>)>(
    ([], []),
    (silence(9000), []),
    (hiss(9000, 1), []),
    (speech(9000), [span(0, 9000)]),
  )
  expect improved(recording, recovery_of(recording, spans)) fails Unrecognized {}
}

test "a disc is recognized by its first, middle or last second, and no others are read" {
  recording = speech(10 * second)
  readable = each(0..10)
  holes = List
    .filled_by(10, at => Stretch { first: at * second, last: (at + 1) * second - 1 })
    .filter(hole => hole.first != readable * second)
  before = recovery_of(recording, [])
  if [0, 5, 9].find(readable) is some(failures) {
    expect improved(recording, before, drive_faults(holes), 1).closing_reads.size
      == 3 * failures + 1
  } else {
    expect improved(recording, before, drive_faults(holes), 1) fails Unrecognized {}
  }
}

test "shifted sound is enough to recognize a disc, and so is a short stretch among doubts" {
  recording = silence(7 * second) + speech(9000)
  spans = [
    span(5 * second, 7 * second + 7, :unanchored),
    span(7 * second + 7, 7 * second + 9000, :shifted),
  ]
  expect improved(recording, recovery_of(recording, spans)).spans == spans

  expect_perfect(
    speech(9000),
    improved(speech(9000), recovery_of(speech(9000), [span(0, 4001), span(4033, 9000)])),
  )
}

test "a reread second's speech is read too, if its gap lies in the quiet sound that follows" {
  recording = silence(onset) + hiss(second + 9000, 1) + speech(100) + hiss(2 * second - 9100, 2)
  before = recovery_of(recording, lost_spans([span(9 * second - 5000, 9 * second - 4900)]))

  // Either the gap takes all the retries, or the speech needs one.
  hole = Stretch { first: 9 * second - 5000, last: 9 * second - 4901 }
  spoiled =
    [10, 40, 70, 90].map(at => Mistake { attempt: 0, at: 8 * second + 9000 + at, flipped: 1 })
  (holes, mistakes) = each<(List<Stretch>, List<Mistake>)>(([hole], []), ([], spoiled))
  outcome = improved(recording, before, Faults { holes }, 2, mistakes)
  expect outcome.read_counts()[8..] == [if holes.is_empty() { 3 } else { 4 }, 0]
  expect outcome.closing_reads == []
}

test "new damage in the verified sound before a span doesn't keep it from being verified" {
  recording = speech(8 * second)
  start = 6 * second
  before = recovery_of(recording, [span(start + 9000, start + 9500)])
  hole = Stretch { first: each(0, 3 * second, start - 2000, start), last: start + each(0, 5000) }
  expect_perfect(recording, improved(recording, before, drive_faults([hole]), each(1, 16)))
}

test "damage that now reaches into a span is crossed from the sound before it" {
  recording = speech(8 * second)
  start = each(second, 6 * second)
  before = recovery_of(recording, [span(start + 100, start + 9000)])
  hole = Stretch { first: max(start - each(700, 3 * second), 0), last: start + 999 }
  outcome = improved(recording, before, drive_faults([hole]), 3)
  [left] = outcome.spans else panic("there should be one span: {outcome.spans}")
  expect left.start == start + 100 and left.end <= start + 1040
  expect outcome.sound[left.end..] == recording[left.end..]
}

test "verified sound gives the position back after it's lost" {
  recording = speech(8 * second)
  lost = span(5000, 7 * second + 100)
  before = recovery_of(recording, [
    lost,
    span(7 * second + 9000, 8 * second, each(:unconfirmed, :shifted)),
  ])
  holes = [Stretch { first: lost.start, last: lost.end - 1 }]
  outcome = improved(recording, before, drive_faults(holes), 1)
  expect outcome.spans == [lost]
  expect outcome.sound[lost.end..] == recording[lost.end..]
}

// The position is lost in its opening silence, and there are three seconds of speech from `onset`.
const onset = 7 * second

fn after_silence() -> List<Sample> { silence(onset) + speech(3 * second) }

// What a first pass lists for that recording, with these gaps in its shifted sound.
fn lost_spans(gaps: [Span]) -> List<Span> {
  var spans: List<Span> = [span(5 * second, onset + 50, :unanchored)], from = onset + 50
  for gap in gaps {
    if from < gap.start { spans.push(span(from, gap.start, :shifted)) }
    spans.push(gap)
    from = gap.end
  }

  spans + [span(from, onset + 3 * second, :shifted)]
}

fn is_late_by(outcome: Outcome, late: Int, start: Size, end: Size) -> Bool {
  outcome.sound[start..end] == (after_silence() + silence(588))[start - late..end - late]
}

test "a gap in shifted sound is filled in line with it, and no other shifted second is reread" {
  (start, end, reread) = each<(Size, Size, List<Int>)>(
    (onset + 5000, onset + 5100, []),
    (8 * second, 8 * second + 1, [8]),
    (8 * second + 5000, 9 * second, [8]),
    (8 * second - 5000, 9 * second + 5000, [8, 9]),
  )
  before = recovery_of(after_silence(), lost_spans([span(start, end)]))
  outcome = improved(after_silence(), before, drive_faults(seed: u64(each(0..3))))
  expect outcome.spans == lost_spans([])
  expect is_late_by(outcome, 20, onset + 50, 10 * second)
  expect [8, 9].filter(at => outcome.reads[at].size > 0) == reread
  expect outcome.closing_reads == []
}

test "where the shifted sound on either side doesn't join, a seam keeps its reason" {
  gap = span(8 * second + 5000, 8 * second + 6000, each(:unconfirmed, :unanchored))
  (late, seam) = each((-30, 32), (70, 32 + 50))
  var before =
    recovery_of(after_silence(), lost_spans([gap, span(9 * second - 5000, 9 * second - 4000)]))
  before.sound[gap.end..].copy_from(
    recovery_of(after_silence(), before.spans, late).sound[gap.end..]
  )
  outcome = improved(after_silence(), before)
  expect outcome.spans == lost_spans([span(gap.end - seam, gap.end, gap.doubt)])
  expect is_late_by(outcome, 20, onset + 50, gap.end - seam)
  expect is_late_by(outcome, late, gap.end, 10 * second)
}

test "damage before shifted sound becomes shifted, though nothing lines it up" {
  gap = span(onset + 50, 9 * second + 100)
  before = recovery_of(after_silence(), lost_spans([gap]))
  outcome = improved(after_silence(), before, Faults {})
  expect outcome.spans[1..] == [
    span(onset + 16, gap.end - 52, :shifted),
    span(gap.end - 52, gap.end),
    span(gap.end, 10 * second, :shifted),
  ]
  expect is_late_by(outcome, 0, onset + 16, gap.end - 52)
}

test "a gap in shifted sound is retried, too, while the position is within reach but can't cross" {
  recording = speech(3 * second)
  spans = [
    span(5000, 9000),
    span(9000, 20_000, :shifted),
    span(20_000, 20_100),
    span(20_100, 3 * second, :shifted),
  ]
  mistakes = [0, 1, 2].map(attempt => Mistake { attempt, at: 6000, dropped: 10 * attempt })
  holes = [Stretch { first: 5000, last: 8999 }]
  outcome = improved(recording, recovery_of(recording, spans), Faults { holes }, 1, mistakes)
  expect outcome.record().is_all(:shifted, 9000, second)
  expect outcome.sound[9000..second] == recording[8980..second - 20]
}

test "even a short stretch of shifted sound lines up the gap after it" {
  gap_start = each(8 * second - 500, 8 * second, 8 * second + 9000)
  spans =
    lost_spans([span(onset + 50, gap_start - each(100, 1500)), span(gap_start, gap_start + 3000)])
  before = recovery_of(after_silence(), spans)
  outcome = improved(after_silence(), before, drive_faults(seed: u64(each(0..3))))
  expect outcome.record().is_all(:shifted, spans[2].start, 10 * second)
  expect is_late_by(outcome, 20, spans[2].start, 10 * second)
}

// Some of the last drive's damage is still there, some has shrunk, and some is new.
fn next_damage(edit rng: random.Rng, last: [Stretch], length: Size) -> List<Stretch> {
  var damage = if rng.below(2) == 0 { any_damage(edit rng, length) } else { [] }
  for stretch in last {
    first = rng.between(stretch.first, stretch.last)
    match rng.below(3) {
      0 => damage.push(stretch)
      1 => damage.push(Stretch { first, last: rng.between(first, stretch.last) })
      else => {}
    }
  }

  damage
}

// Two discs in three lose their position, by a long silence or a long hole.
fn expect_passes_are_honest(seed: u64) {
  var rng = random.new(seed), recording = speech(3000, 3) + any_recording(edit rng)
  var holes = List<Stretch>(), scratches = List<Stretch>()
  long = rng.between(4 * second, 7 * second)
  match seed % 3 {
    0 => recording.extend(silence(long))
    1 => {
      holes.push(Stretch { first: recording.size, last: recording.size + long })
      recording.extend(speech(long, 4))
    }
    else => {}
  }

  tail = recording.size
  recording.extend(speech(any_length(edit rng), 5) + any_recording(edit rng))
  for stretch in any_damage(edit rng, recording.size - tail) {
    holes.push(Stretch { first: tail + stretch.first, last: tail + stretch.last })
  }

  var outcome = Outcome {}
  for pass in 0..3 {
    faults = Faults {
      seed: rng.next(),
      jitter: rng.between(0, 256),
      drops: rng.below(16),
      errors: rng.below(200),
      holes,
      scratches,
    }

    retries = rng.between(1, 8)
    outcome = if pass == 0 {
      first_pass(recording, faults, retries)
    } else {
      improved(recording, outcome, faults, retries)
    }

    expect_honest(recording, outcome)

    // The disc's opening is left readable, so that it has to be recognized.
    holes = next_damage(edit rng, holes, recording.size).filter(hole => hole.first >= 3000)
    scratches = next_damage(edit rng, scratches, recording.size)
  }

  // If nothing but damage stood in the way, a faultless drive finishes the job.
  if first_pass(recording, Faults {}, 1).spans.is_empty() {
    expect_perfect(recording, improved(recording, outcome, Faults {}, 1))
  }
}

// The seeds are fixed, since a drive that's random will once in a great while make the same mistake
// twice, and no program could tell.
test "on any disc, pass after pass is honest, bounded and no worse than the last" {
  set_time_limit(120s)
  expect_passes_are_honest(u64(each(0..90)))
}

test "a disc of 20 MB with 50,000 spans is improved in 12 MB of memory" {
  set_time_limit(120s)
  length = 120 * second
  io.save("disc", drive.to_bytes(speech(length)))
  io.save("list", List.filled_by(50_000, at => report.line(span(100 * at, 100 * at + 10))).join(""))
  count = tasks.isolated(limits: tasks.Limits { memory: 12 << 20 }, () => {
    with Drive = Simulator(disc.open("disc"), drive_faults()) {
      var pass = SecondPass.start(earlier.open("disc", "list", length), 16)
      while pass.next_second() is not none {}
      pass.newly_verified
    }
  })

  expect count == 500_000
}

test "with damage in a long silence, a second pass verifies all that a first one would" {
  recording = speech(each(5000, 5010, 5020)) + silence(3 * second - 4000) + speech(second, 2)
  faults = drive_faults([Stretch { first: 20_000, last: 20_099 }])
  before = recovery_of(recording, [span(10_000, recording.size)])
  expect improved(recording, before, faults, 1).spans == first_pass(recording, faults, 1).spans
}

// Two interviews that have the very same sparse sound, and each its own speech at one place in it.
// The hole comes after that speech, or else loses the position before it, so that it's `shifted`.
test "sparse sound never passes one disc for another, nor hides the right one's speech" {
  set_time_limit(120s)
  var rng = random.new(u64(each(0..40)))
  lost = rng.below(2) * 6 * second
  before = sparse(lost + rng.between(5000, 2 * second), rng.between(2, 15), edit rng)
  after = sparse(rng.between(20_000, second), rng.between(2, 15), edit rng)
  spoken = rng.between(100, 5000)
  (recording, other) = (before + speech(spoken) + after, before + speech(spoken, 2) + after)

  gap = before.size + spoken + rng.between(10_000, after.size - 1000)
  var holes = [Stretch { first: gap, last: gap + 99 }].list()
  if lost > 0 { holes.push(Stretch { first: 0, last: lost }) }
  recovered = first_pass(recording, drive_faults(holes, rng.next()), 1)

  faults = drive_faults(if rng.below(2) == 0 { holes } else { [] }, rng.next())
  expect improved(other, recovered, faults, 1) fails _
  expect_honest(recording, improved(recording, recovered, faults, 1))
}

// An announcement that's verified, a gap, and then `shifted` sound to the end.
fn shifted_after_opening(recording: [Sample], late: Int) -> Outcome {
  recovery_of(recording, [span(3000, 9000), span(9000, recording.size, :shifted)], late)
}

// The speech is put where it's hardest to find: at a second's edge, so that its true place may be
// in another, which may be the last and very short. The rest is quiet, and is the same on both
// discs.
test "shifted speech is replaced only from a disc that has it, however far off it was" {
  set_time_limit(120s)
  var rng = random.new(u64(each(0..60)))
  late = rng.between(-588, 588)
  spoken = if rng.below(2) == 0 { rng.between(32, 100) } else { rng.between(100, 3000) }
  edge = rng.between(2, 3) * second
  shifted_start = if rng.below(2) == 0 { edge } else { edge - spoken }
  before = speech(5000) + hiss(shifted_start - late - 5000, 1)
  after = hiss(max(late, 0) + [0, 20, 5000, second][rng.below(4)], 2)
  recording = before + speech(spoken, 2) + after

  recovered = shifted_after_opening(recording, late)
  faults = drive_faults(seed: rng.next())
  expect_perfect(recording, improved(recording, recovered, faults))
  expect improved(before + speech(spoken, 3) + after, recovered, faults) fails OtherSound {
    start: shifted_start / second * second,
  }
}

test "a shifted second has to be found within 588 samples" {
  recording = speech(3 * second)
  late = each(-589, -588, 588, 589)
  before = shifted_after_opening(recording, late)
  if late.abs() <= 588 {
    expect_perfect(recording, improved(recording, before, Faults {}))
  } else {
    expect improved(recording, before, Faults {}) fails OtherSound { start: second }
  }
}

test "one telling piece of a shifted second is enough to replace it, wherever that begins" {
  recording = speech(second) + speech(2000, 2)
  (at, shared) = (second + each(1, 16, 31), each(31, 32))
  var other = speech(second) + speech(2000, 3)
  other[at..at + shared].copy_from(recording[at..at + shared])
  before = shifted_after_opening(recording, 0)
  if shared == 32 {
    expect_perfect(other, improved(other, before))
  } else {
    expect improved(other, before) fails OtherSound { start: second }
  }
}

test "a shifted second is replaced even if it's hum, or runs on past the end of the disc" {
  (recording, late) = each(
    (speech(second - 2000) + tone(second + 2500, 735) + speech(3000, 2), 250),
    (speech(second + 120), -100),
  )
  expect_perfect(recording, improved(recording, shifted_after_opening(recording, late)))
}

test "a shifted second's only speech may lie in the next, and take that one's retries to read" {
  recording = speech(5000) + hiss(2 * second - 5000, 1) + speech(9000, 2)
  before = shifted_after_opening(recording, -40)
  mistakes = [0, 1].map(attempt => Mistake { attempt, at: 2 * second + 10, flipped: 1 << attempt })
  outcome = improved(recording, before, Faults {}, 16, mistakes)
  expect_perfect(recording, outcome)
  expect outcome.reads[1].size == 2
}
