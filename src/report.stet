// The text of the list of doubts, and of the summary.
import ./drive { samples_per_second }
import ./fresh { Reader }
import ./ledger { Span }
import ./recovery { Progress }

pub type Tally { pub readonly samples: Size = 0, doubtful: Size = 0, pub readonly spans: Size = 0 }

pub fn Tally.new() -> Tally { Tally {} }

pub fn Tally.add(edit self, progress: Progress) {
  @samples += progress.sound.size
  @doubtful += progress.spans.sum(span => span.end - span.start)
  @spans += progress.spans.size
}

// Gives the first and last samples, the reason, and where to listen.
pub fn line(span: Span) -> Text {
  start_time = span.start * 1s / samples_per_second
  "{span.start}-{span.end - 1} {span.doubt} {minutes_and_seconds(start_time)}\n"
}

pub fn summary(tally: Tally, reader: Reader, drive_time: Duration) -> Text {
  """
    drive memory: {reader.memory.with_noun("sector", "sectors")}
    reads: {reader.reads}, in {minutes_and_seconds(drive_time)} of the drive's time
    verified: {tally.samples - tally.doubtful} of {tally.samples} samples
    doubtful: {tally.doubtful}, in {tally.spans.with_noun("span", "spans")}
    """
}

fn minutes_and_seconds(time: Duration) -> Text {
  "{time.seconds() / 60}:{(time.seconds() % 60).zero_pad(2)}.{(time.ms() % 1000).zero_pad(3)}"
}

expect line(Span { start: 0, end: 1, doubt: :unconfirmed }) == "0-0 unconfirmed 0:00.000\n"

expect line(Span { start: 211_658_000, end: 211_680_000, doubt: :shifted })
  == "211658000-211679999 shifted 79:59.501\n"
