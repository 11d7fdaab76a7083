// Runs either pass over a recording, and checks what comes out. The test has to provide a fake
// disk.
import io
import ./bench { Mistake, Request, Spy, drive_with }
import ./drive { Drive, Sample }
import ./earlier { Earlier }
import ./ledger { Doubt, Span }
import ./record { Record }
import ./recovery { Progress, Recovery, Retries }
import ./report
import ./second_pass { SecondPass }
import ./simulator { Faults, Stretch }
import ./sounds { silence, speech }

pub const second = 44_100

pub data Outcome {
  sound: List<Sample> = [],
  spans: List<Span> = [],
  reads: List<List<Request>> = [],    // The requests that were made for each second.
  closing_reads: List<Request> = [],  // Those that were made after them all.
}

pub fn Outcome.record(self) -> Record { Record(0, @sound, @spans) }

pub fn Outcome.read_counts(self) -> List<Int> { @reads.map(requests => requests.size) }

// Adds a step of a pass, and the requests that it made. Returns false if it was the last.
fn Outcome.add(edit self, step: Progress?, edit spy: Spy) -> Bool {
  requests = replace(edit spy.requests, [])
  progress = step else {
    @closing_reads = requests
    return false
  }

  @sound.extend(progress.sound)
  @spans.extend(progress.spans)
  @reads.push(requests)
  true
}

pub fn first_pass(
  recording: [Sample],
  faults: Faults,
  retries: Retries = 16,
  mistakes: [Mistake] = [],
) -> Outcome {
  var outcome = Outcome {}, spy = Spy { mistakes }
  with Drive = drive_with(recording, faults) {
    var recovery = Recovery.start(retries)
    loop {
      step = with Drive = edit spy { recovery.next_second() }
      if not outcome.add(step, edit spy) { break }
    }
  }

  expect outcome.closing_reads == []
  outcome
}

// Runs a second pass, and checks what has to hold of every one.
pub fn improved(
  recording: [Sample],
  before: Outcome,
  faults: Faults = drive_faults(),
  retries: Retries = 16,
  mistakes: [Mistake] = [],
) -> Outcome {
  var outcome = Outcome {}, spy = Spy { mistakes }
  with Drive = drive_with(recording, faults) {
    var pass = SecondPass.start(opened(before), retries)
    loop {
      step = with Drive = edit spy { pass.next_second() }
      if not outcome.add(step, edit spy) { break }
    }

    expect pass.newly_verified == listed_count(before) - listed_count(outcome)
  }

  expect_no_worse(before, outcome)
  expect_only_doubts_are_read(before, outcome)
  expect_bounded(recording, outcome, retries)
  outcome
}

pub fn span(start: Size, end: Size, doubt: Doubt = :unconfirmed) -> Span {
  Span { start, end, doubt }
}

// An earlier recovery whose shifted sound is `late`, and whose other listed samples are all wrong.
pub fn recovery_of(recording: [Sample], spans: [Span], late: Int = 20) -> Outcome {
  var sound = copy recording
  for listed in spans {
    for at in listed.start..listed.end {
      sound[at] = if listed.doubt == :shifted {
        recording.get(at - late) else 0
      } else {
        ~recording[at]
      }
    }
  }

  Outcome { sound, spans }
}

fn opened(before: Outcome) -> Earlier {
  io.save("sound", drive.to_bytes(before.sound))
  io.save("list", before.spans.map(listed => report.line(listed)).join(""))
  earlier.open("sound", "list", before.sound.size)
}

pub fn drive_faults(holes: [Stretch] = [], seed: u64 = 0) -> Faults {
  Faults { seed, memory: 100, jitter: 256, holes }
}

// In this recording, the position is lost in the opening silence, and there are three seconds of
// speech from `onset`.
pub const onset = 7 * second

pub fn after_silence() -> List<Sample> { silence(onset) + speech(3 * second) }

// What a first pass lists for that recording, with these gaps in its shifted sound.
pub fn lost_spans(gaps: [Span]) -> List<Span> {
  var spans: List<Span> = [span(5 * second, onset + 50, :unanchored)], from = onset + 50
  for gap in gaps {
    if from < gap.start { spans.push(span(from, gap.start, :shifted)) }
    spans.push(gap)
    from = gap.end
  }

  spans + [span(from, onset + 3 * second, :shifted)]
}

pub fn expect_perfect(recording: [Sample], outcome: Outcome) {
  expect outcome.spans == []
  expect outcome.sound.size == recording.size
  expect outcome.sound.common_prefix(recording).size == recording.size
}

// The harm that must never happen: a sample that's wrong or out of place and isn't listed, or a
// shifted span that isn't one unbroken stretch of the disc.
pub fn expect_honest(recording: [Sample], outcome: Outcome) {
  expect outcome.sound.size == recording.size
  var from = 0
  for listed in outcome.spans {
    expect from <= listed.start < listed.end
    expect outcome.sound[from..listed.start].common_prefix(recording[from..]).size
      == listed.start - from
    if listed.doubt == :shifted { expect shift_of(recording, outcome, listed) is not none }

    from = listed.end
  }

  expect outcome.sound[from..].common_prefix(recording[from..]).size == recording.size - from
}

// Returns how much later than on the disc the span's samples are, if they're all there unchanged,
// and no further off than a read can land.
pub fn shift_of(recording: [Sample], outcome: Outcome, listed: Span) -> Int? {
  padded = silence(588) + recording + silence(588)
  for shift in -256..=256 {
    if padded[588 + listed.start - shift..].starts_with(outcome.sound[listed.start..listed.end]) {
      return shift
    }
  }

  none
}

pub fn expect_bounded(recording: [Sample], outcome: Outcome, retries: Retries) {
  expect outcome.reads.size <= recording.size.ceil_div(second)
  for requests in outcome.reads {
    expect requests.size <= retries + 2
    expect requests.all(request => request.sectors <= 6 * 75 + 10)
  }
}

// Apart from the seconds with doubts, only three seconds may be read, to recognize the disc.
fn expect_only_doubts_are_read(before: Outcome, after: Outcome) {
  for at, requests in after.reads {
    expect requests.is_empty()
      or before.spans.any(listed => listed.start < (at + 1) * second and listed.end > at * second)
  }

  expect Set.of(after.closing_reads.map(request => request.first_sector)).size <= 3
}

fn listed_count(outcome: Outcome) -> Int { outcome.spans.sum(listed => listed.end - listed.start) }

fn expect_no_worse(before: Outcome, after: Outcome) {
  expect after.sound.size == before.sound.size
  for at in 1..after.spans.size {
    (one, next) = (after.spans[at - 1], after.spans[at])
    expect one.end < next.start or (one.end == next.start and one.doubt != next.doubt)
  }

  (was, now) = (before.record(), after.record())
  for at in 0..was.end() {
    if now.doubts[at] == was.doubts[at] {
      expect now.sound[at] == was.sound[at]
    } else {
      expect was.doubts[at] is not none and now.doubts[at] is none | some(:shifted)
    }
  }
}
