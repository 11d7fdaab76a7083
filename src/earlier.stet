// Reads a finished recovery from its folder, a stretch at a time. Its files are only ever read.
import io
import ./drive { sample_bytes }
import ./ledger { Doubt, Span }
import ./record { Record }

// Far more than any line needs, so that a file with no line breaks isn't held whole.
const max_line_bytes = 4096

pub type Earlier {
  pub readonly length: Size,
  pub readonly done: Size = 0,  // How many samples have been handed out.
  sound: io.File,
  list_file: io.File,  // This has to stay open for `list`.
  list: SpanList,
  span: Span?,  // The first that doesn't end before `done`.
}

pub type OtherLength {}
pub data BadLine { number: Size, fault: LineFault }

pub table LineFault | message: LogLine {
  malformed         | "is malformed"
  out_of_order      | "is out of order, or overlaps the one before"
  past_the_end      | "runs past the end of the sound"
}

// Checks the whole list first, so that a bad line is refused before the disc is read.
pub fn open(sound_path: Path, list_path: Path, length: Size) -> Earlier {
  sound = open_regular(sound_path)
  list_file = open_regular(list_path)
  if sound.size() != length * sample_bytes { fail OtherLength {} }

  var trial = SpanList { lines: list_file.reader(), length }
  while trial.next() is not none {}

  var list = SpanList { lines: list_file.reader(), length }
  span = list.next()
  Earlier { length, sound, list_file, list, span }
}

fn open_regular(path: Path) -> io.File {
  file = io.open(path)
  if file.stat().kind is not :file { fail file.error(:not_file) }
  file
}

// Returns the samples from where the last call ended, up to `end`.
pub fn Earlier.read_until(edit self, end: Size) -> Record {
  require @done <= end <= @length

  bytes = @sound.read_exact(@done * sample_bytes, (end - @done) * sample_bytes)
    else fail @sound.error(:changed)
  var spans = List<Span>()
  while @span is some(span) and span.start < end {
    spans.push(span)
    if span.end > end { break }
    @span = @list.next()
  }

  Record(replace(edit @done, end), bytes.load_le32s(sample => sample), spans)
}

// `number` and `end` are those of the last line that was read.
type SpanList { lines: io.Reader, length: Size, number: Size = 0, end: Size = 0 }

fn SpanList.next(edit self) -> Span? {
  claim if succeeds and result is some(span) {
    old @end <= span.start < span.end <= @length and @end == span.end
  }

  number = @number + 1
  line = try (@lines.read_line(max_line_bytes) catch io.Error { reason: :too_large, .. } {
    fail BadLine { number, fault: :malformed }
  })

  span = parse(line) else fail BadLine { number, fault: :malformed }
  if span.start < @end { fail BadLine { number, fault: :out_of_order } }
  if span.end > @length { fail BadLine { number, fault: :past_the_end } }
  @number = number
  @end = span.end
  span
}

// Reads a line such as "2992-3139 unconfirmed 0:00.067". The time is only there for a listener.
fn parse(line: [u8]) -> Span? {
  [range, reason, time] = (try line.utf8()).split(' ').list() else return none
  (first, last) = range.cut('-')
  start = try Size.of(try first.parse_digits(10))
  end = try Size.of(try Size.of(try (try last).parse_digits(10)) + 1)
  if start >= end or not is_time(time) { return none }
  Span { start, end, doubt: try Doubt.from_name(reason) }
}

fn is_time(text: Str) -> Bool {
  (minutes, some(rest)) = text.cut(':') else return false
  (seconds, some(thousandths)) = rest.cut('.') else return false
  seconds.size == 2
    and thousandths.size == 3
    and [minutes, seconds, thousandths].all(digits => digits.parse_digits(10) is not none)
}
