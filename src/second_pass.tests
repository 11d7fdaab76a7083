// What a second pass improves: from an exact position, then in `shifted` sound, and then on any
// disc.
import io
import random
import system { FakeDisk }
import tasks
import ./bench { Mistake, any_damage }
import ./disc
import ./drive { Drive }
import ./outcomes {
  Outcome, after_silence, drive_faults, expect_honest, expect_perfect, first_pass, improved,
  lost_spans, onset, recovery_of, second, span,
}
import ./report
import ./simulator { Faults, Simulator, Stretch }
import ./sounds { any_length, any_recording, silence, speech }

with Fs, Disk, FileInfo, FileControl = FakeDisk.new()

test "only the seconds with a listed sample are reread, and twice is enough" {
  recording = speech(4 * second + 10)
  (start, end, counts) = each<(Size, Size, List<Int>)>(
    (0, 1, [2, 0, 0, 0, 0]),
    (second - 1, second, [2, 0, 0, 0, 0]),
    (2 * second, 2 * second + 1, [0, 0, 2, 0, 0]),
    (2 * second - 9, 3 * second, [0, 2, 2, 0, 0]),
    (4 * second + 9, 4 * second + 10, [0, 0, 0, 0, 2]),
  )
  outcome = improved(recording, recovery_of(recording, [span(start, end)]))
  expect_perfect(recording, outcome)
  expect outcome.read_counts() == counts and outcome.closing_reads == []
}

test "a span shrinks and splits around what still can't be read" {
  recording = speech(3 * second)
  holes = [Stretch { first: 50_000, last: 50_099 }, Stretch { first: 88_000, last: 88_999 }]
  before = recovery_of(recording, [span(40_000, 100_000, :unanchored)])
  outcome = improved(recording, before, drive_faults(holes))
  expect outcome.spans == [span(49_992, 50_136, :unanchored), span(87_992, 89_032, :unanchored)]
}

test "a guess doesn't count as a read, even if it's right" {
  recording = speech(9000)
  before = Outcome { sound: recording, spans: [span(3000, 3001)] }
  mistakes = [1, 2].map(attempt => Mistake { attempt, at: 3000, flipped: u32(attempt) })
  expect improved(recording, before, Faults {}, 1, mistakes).spans == before.spans
}

test "two reads don't carry the position across a pause in verified sound" {
  recording = speech(2 * second - 3000) + silence(3500) + speech(second, 2)
  before = recovery_of(recording, [span(2 * second + 500, 3 * second + 500)])
  mistakes = [0, 1].map(attempt => Mistake { attempt, at: 2 * second - 1000, dropped: 50 })
  expect_perfect(recording, improved(recording, before, Faults {}, 16, mistakes))
}

test "reads are lined up across seconds of silence that aren't reread" {
  recording = speech(second) + silence(4 * second) + speech(second, 2)
  before = recovery_of(recording, [span(20_000, second), span(5 * second, 6 * second)])
  outcome = improved(recording, before)
  expect_perfect(recording, outcome)
  expect outcome.read_counts()[1..] == [0, 0, 0, 0, 3] and outcome.closing_reads == []
}

test "once a long hole can be read, the shifted sound after it is verified in its true place" {
  recording = speech(9 * second)
  spans = [span(5000, 7 * second), span(7 * second, 9 * second, :shifted)]
  expect_perfect(recording, improved(recording, recovery_of(recording, spans, each(-200, 0, 20))))
}

test "while a long hole can't be read, the shifted sound after it is kept, and isn't reread" {
  recording = speech(9 * second)
  before = recovery_of(recording, [span(5000, 7 * second), span(7 * second, 9 * second, :shifted)])
  holes = [Stretch { first: 5000, last: 7 * second - 1 }]
  outcome = improved(recording, before, drive_faults(holes), 1)
  expect outcome.spans == before.spans
  expect outcome.read_counts()[7..9] == [0, 0]
}

test "new damage in the verified sound before a span doesn't keep it from being verified" {
  recording = speech(8 * second)
  start = 6 * second
  before = recovery_of(recording, [span(start + 9000, start + 9500)])
  hole = Stretch { first: each(0, 3 * second, start - 2000, start), last: start + each(0, 5000) }
  expect_perfect(recording, improved(recording, before, drive_faults([hole]), each(1, 16)))
}

test "damage that now reaches into a span is crossed from the sound before it" {
  recording = speech(8 * second)
  start = each(second, 6 * second)
  before = recovery_of(recording, [span(start + 100, start + 9000)])
  hole = Stretch { first: max(start - each(700, 3 * second), 0), last: start + 999 }
  outcome = improved(recording, before, drive_faults([hole]), 3)
  [left] = outcome.spans else panic("there should be one span: {outcome.spans}")
  expect left.start == start + 100 and left.end <= start + 1040
  expect outcome.sound[left.end..] == recording[left.end..]
}

test "verified sound gives the position back after it's lost" {
  recording = speech(8 * second)
  lost = span(5000, 7 * second + 100)
  before = recovery_of(recording, [
    lost,
    span(7 * second + 9000, 8 * second, each(:unconfirmed, :shifted)),
  ])
  holes = [Stretch { first: lost.start, last: lost.end - 1 }]
  outcome = improved(recording, before, drive_faults(holes), 1)
  expect outcome.spans == [lost]
  expect outcome.sound[lost.end..] == recording[lost.end..]
}

test "with damage in a long silence, a second pass verifies all that a first one would" {
  recording = speech(each(5000, 5010, 5020)) + silence(3 * second - 4000) + speech(second, 2)
  faults = drive_faults([Stretch { first: 20_000, last: 20_099 }])
  before = recovery_of(recording, [span(10_000, recording.size)])
  expect improved(recording, before, faults, 1).spans == first_pass(recording, faults, 1).spans
}

fn is_late_by(outcome: Outcome, late: Int, start: Size, end: Size) -> Bool {
  outcome.sound[start..end] == (after_silence() + silence(588))[start - late..end - late]
}

test "a gap in shifted sound is filled in line with it, and no other shifted second is reread" {
  (start, end, reread) = each<(Size, Size, List<Int>)>(
    (onset + 5000, onset + 5100, []),
    (8 * second, 8 * second + 1, [8]),
    (8 * second + 5000, 9 * second, [8]),
    (8 * second - 5000, 9 * second + 5000, [8, 9]),
  )
  before = recovery_of(after_silence(), lost_spans([span(start, end)]))
  outcome = improved(after_silence(), before, drive_faults(seed: u64(each(0..3))))
  expect outcome.spans == lost_spans([])
  expect is_late_by(outcome, 20, onset + 50, 10 * second)
  expect [8, 9].filter(at => outcome.reads[at].size > 0) == reread
  expect outcome.closing_reads == []
}

test "where the shifted sound on either side doesn't join, a seam keeps its reason" {
  gap = span(8 * second + 5000, 8 * second + 6000, each(:unconfirmed, :unanchored))
  (late, seam) = each((-30, 32), (70, 32 + 50))
  var before =
    recovery_of(after_silence(), lost_spans([gap, span(9 * second - 5000, 9 * second - 4000)]))
  before.sound[gap.end..].copy_from(
    recovery_of(after_silence(), before.spans, late).sound[gap.end..]
  )
  outcome = improved(after_silence(), before)
  expect outcome.spans == lost_spans([span(gap.end - seam, gap.end, gap.doubt)])
  expect is_late_by(outcome, 20, onset + 50, gap.end - seam)
  expect is_late_by(outcome, late, gap.end, 10 * second)
}

test "damage before shifted sound becomes shifted, though nothing lines it up" {
  gap = span(onset + 50, 9 * second + 100)
  before = recovery_of(after_silence(), lost_spans([gap]))
  outcome = improved(after_silence(), before, Faults {})
  expect outcome.spans[1..] == [
    span(onset + 16, gap.end - 52, :shifted),
    span(gap.end - 52, gap.end),
    span(gap.end, 10 * second, :shifted),
  ]
  expect is_late_by(outcome, 0, onset + 16, gap.end - 52)
}

test "a gap in shifted sound is retried, too, while the position is within reach but can't cross" {
  recording = speech(3 * second)
  spans = [
    span(5000, 9000),
    span(9000, 20_000, :shifted),
    span(20_000, 20_100),
    span(20_100, 3 * second, :shifted),
  ]
  mistakes = [0, 1, 2].map(attempt => Mistake { attempt, at: 6000, dropped: 10 * attempt })
  holes = [Stretch { first: 5000, last: 8999 }]
  outcome = improved(recording, recovery_of(recording, spans), Faults { holes }, 1, mistakes)
  expect outcome.record().is_all(:shifted, 9000, second)
  expect outcome.sound[9000..second] == recording[8980..second - 20]
}

test "even a short stretch of shifted sound lines up the gap after it" {
  gap_start = each(8 * second - 500, 8 * second, 8 * second + 9000)
  spans =
    lost_spans([span(onset + 50, gap_start - each(100, 1500)), span(gap_start, gap_start + 3000)])
  before = recovery_of(after_silence(), spans)
  outcome = improved(after_silence(), before, drive_faults(seed: u64(each(0..3))))
  expect outcome.record().is_all(:shifted, spans[2].start, 10 * second)
  expect is_late_by(outcome, 20, spans[2].start, 10 * second)
}

// Some of the last drive's damage is still there, some has shrunk, and some is new.
fn next_damage(edit rng: random.Rng, last: [Stretch], length: Size) -> List<Stretch> {
  var damage = if rng.below(2) == 0 { any_damage(edit rng, length) } else { [] }
  for stretch in last {
    first = rng.between(stretch.first, stretch.last)
    match rng.below(3) {
      0 => damage.push(stretch)
      1 => damage.push(Stretch { first, last: rng.between(first, stretch.last) })
      else => {}
    }
  }

  damage
}

// Two discs in three lose their position, by a long silence or a long hole.
fn expect_passes_are_honest(seed: u64) {
  var rng = random.new(seed), recording = speech(3000, 3) + any_recording(edit rng)
  var holes = List<Stretch>(), scratches = List<Stretch>()
  long = rng.between(4 * second, 7 * second)
  match seed % 3 {
    0 => recording.extend(silence(long))
    1 => {
      holes.push(Stretch { first: recording.size, last: recording.size + long })
      recording.extend(speech(long, 4))
    }
    else => {}
  }

  tail = recording.size
  recording.extend(speech(any_length(edit rng), 5) + any_recording(edit rng))
  for stretch in any_damage(edit rng, recording.size - tail) {
    holes.push(Stretch { first: tail + stretch.first, last: tail + stretch.last })
  }

  var outcome = Outcome {}
  for pass in 0..3 {
    faults = Faults {
      seed: rng.next(),
      jitter: rng.between(0, 256),
      drops: rng.below(16),
      errors: rng.below(200),
      holes,
      scratches,
    }

    retries = rng.between(1, 8)
    outcome = if pass == 0 {
      first_pass(recording, faults, retries)
    } else {
      improved(recording, outcome, faults, retries)
    }

    expect_honest(recording, outcome)

    // The disc's opening is left readable, so that it has to be recognized.
    holes = next_damage(edit rng, holes, recording.size).filter(hole => hole.first >= 3000)
    scratches = next_damage(edit rng, scratches, recording.size)
  }

  // If nothing but damage stood in the way, a faultless drive finishes the job.
  if first_pass(recording, Faults {}, 1).spans.is_empty() {
    expect_perfect(recording, improved(recording, outcome, Faults {}, 1))
  }
}

// The seeds are fixed, since a drive that's random will once in a great while make the same mistake
// twice, and no program could tell.
test "on any disc, pass after pass is honest, bounded and no worse than the last" {
  set_time_limit(120s)
  expect_passes_are_honest(u64(each(0..90)))
}

test "a disc of 20 MB with 50,000 spans is improved in 12 MB of memory" {
  set_time_limit(120s)
  length = 120 * second
  io.save("disc", drive.to_bytes(speech(length)))
  io.save("list", List.filled_by(50_000, at => report.line(span(100 * at, 100 * at + 10))).join(""))
  count = tasks.isolated(limits: tasks.Limits { memory: 12 << 20 }, () => {
    with Drive = Simulator(disc.open("disc"), drive_faults()) {
      var pass = SecondPass.start(earlier.open("disc", "list", length), 16)
      while pass.next_second() is not none {}
      pass.newly_verified
    }
  })

  expect count == 500_000
}
