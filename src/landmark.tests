import system { FakeDisk }
import ./bench { new_reader, reading_of }
import ./ledger { Span }
import ./sounds { silence, speech, tone }

with Fs, Disk, FileInfo, FileControl = FakeDisk.new()

const length = 12 * 588

// Only the samples in `3000..3100` are verified. The rest are guesses that repeat nothing.
fn with_island(sound: [Sample]) -> Record {
  Record(0, speech(3000, 7) + sound[3000..3100] + speech(length - 3100, 8), [
    Span { start: 0, end: 3000, doubt: :unconfirmed },
    Span { start: 3100, end: length, doubt: :unconfirmed },
  ])
}

fn first_with(record: Record, sound: [Sample], count: Size) -> Anchor? {
  var reader = new_reader()
  readings = List.filled_by(count, _ => reading_of(edit reader, sound))
  Search { record, doubt: none, readings, holders: count }.first_in(0, length)
}

test "among guesses, a piece is an anchor only if two reads agree on the sound around it" {
  sound = speech(length)
  expect first_with(with_island(sound), sound, each(0, 1)) is none
  expect first_with(with_island(sound), sound, 2)?.position == 3008
}

test "guesses that hide its repeats don't make a piece an anchor" {
  sound = each(silence(length), tone(length, 441), tone(length, 1100))
  expect first_with(with_island(sound), sound, each(0..3)) is none
}

test "shifted sound isn't taken for verified sound, nor the other way around" {
  sound = speech(length)
  shifted = Record(0, sound, [Span { start: 0, end: length, doubt: :shifted }])
  expect first_with(shifted, sound, 2) is none
  expect Search { record: Record(0, sound), doubt: :shifted }.last_in(0, length) is none
  expect Search { record: shifted, doubt: :shifted }.last_in(0, 3000)?.position == 3000
}
