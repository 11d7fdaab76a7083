import system { FakeDisk }
import ./bench { drive_with }
import ./drive { Drive }
import ./fresh { Reader }
import ./simulator { Faults, Stretch }
import ./sounds { silence, speech }

with Fs, Disk, FileInfo, FileControl = FakeDisk.new()

// Two reads of a sector whose samples from 500 on are unreadable.
fn two_reads() -> List<Aligned> {
  with Drive = drive_with(speech(588), Faults { holes: [Stretch { first: 500, last: 587 }] }) {
    var reader = Reader.measure()
    List.filled_by(2, _ => Aligned { reading: reader.read(0, 1, 1) else panic("fresh"), start: 0 })
  }
}

test "only what both reads hold is confirmed" {
  reads = two_reads()
  var ledger = Ledger()
  ledger.confirm(reads[0], reads[1], 100)
  expect ledger.done == 100
  ledger.confirm(reads[0], reads[1], 588)
  expect ledger.take_sound() == speech(500)
  expect ledger.take_spans(true) == []
}

test "a span is kept back until it can't grow, and neighbors of one kind are joined" {
  reads = two_reads()
  var ledger = Ledger()
  ledger.guess(silence(5), :unconfirmed)
  expect ledger.take_spans(false) == []
  ledger.guess(silence(2), :unconfirmed)
  ledger.confirm(reads[0], reads[1], 20)
  expect ledger.take_spans(false) == [Span { start: 0, end: 7, doubt: :unconfirmed }]

  ledger.lose_position()
  ledger.guess(silence(1), :unanchored)
  ledger.guess([], :unconfirmed)
  ledger.confirm(reads[0], reads[1], 30)
  expect ledger.take_spans(false) == [Span { start: 20, end: 21, doubt: :unanchored }]
  expect ledger.take_spans(true) == [Span { start: 21, end: 30, doubt: :shifted }]
}

test "retracted samples leave both the sound and the list" {
  reads = two_reads()
  var ledger = Ledger()
  ledger.lose_position()
  ledger.guess(speech(10), :unanchored)
  ledger.confirm(reads[0], reads[1], 30)
  position = each(10, 11, 30)
  ledger.retract(position)
  expect ledger.take_sound() == speech(position)
  expect ledger.take_spans(true).map(span => span.end)
    == if position == 10 { [10][..] } else { [10, position][..] }
}
