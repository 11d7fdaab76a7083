import ./ledger { Span }
import ./sounds { hiss, silence, speech }

// Looks for all of a verified recording in one other sound.
fn found(purpose: Purpose, recording: [Sample], other: [Sample]) -> Found {
  find(purpose, Record(0, recording), 0, recording.size, [Sound { samples: other, start: 0 }])
}

test "a piece is found up to 588 samples from its place, whatever it's for" {
  purpose = each(Purpose.all)
  expect found(purpose, speech(2000), silence(588) + speech(2000)) == :once(588)
  expect found(purpose, speech(2000), speech(2000)[588..]) == :once(-588)
  expect found(purpose, speech(2000), silence(589) + speech(2000)) == :nowhere
}

test "a guess is never looked for" {
  record = Record(0, speech(2000), [Span { start: 0, end: 2000, doubt: :unconfirmed }])
  expect find(each(Purpose.all), record, 0, 2000, [Sound { samples: record.sound, start: 0 }])
    == :nowhere
}

test "quiet sound counts only for a join" {
  purpose = each(Purpose.all)
  expect found(purpose, hiss(2000, 1), hiss(2000, 1))
    == if purpose is :joining { :once(0) } else { :nowhere }
}

test "only the search for a replaced second tries every piece" {
  (purpose, shared) = (each(Purpose.all), each(32, 63))
  other = silence(1) + speech(2000)[1..1 + shared]
  expect found(purpose, speech(2000), other)
    == if purpose is :replacing or shared == 63 { :once(0) } else { :nowhere }
}

test "a piece that's found twice counts only for a replaced second" {
  purpose = each(Purpose.all)
  expect found(purpose, speech(100), speech(100) + speech(100))
    == if purpose is :replacing { :repeatedly } else { :nowhere }
}
