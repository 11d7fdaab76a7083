import ./ledger { Span }

fn window_of(sound: [Sample], spans: [Span]) -> Window {
  var window = Window()
  window.slide(0, Record(0, sound, spans))
  window
}

fn unconfirmed(start: Size, end: Size) -> Span { Span { start, end, doubt: :unconfirmed } }

test "only listed samples that were found verified are changed" {
  var window = window_of([0, 1, 2, 3, 4, 5], [Span { start: 1, end: 5, doubt: :unanchored }])
  window.verify(Record(1, [11, 12, 13, 14, 15], [unconfirmed(3, 4)]), 2)
  expect window.best.sound == [0, 1, 12, 3, 14, 5]
  expect window.best.doubts == [none, :unanchored, none, :unanchored, none, none]
  expect window.newly_verified(0, 6) == 2

  window.slide(3, Record(6, [6]))
  expect window.best.between(3, 7) == [3, 14, 5, 6]
  expect window.earlier.between(3, 7) == [3, 4, 5, 6]
}

test "a mismatch is the first sample that both have verified differently" {
  window = window_of([0, 1, 2, 3, 4, 5], [unconfirmed(1, 2)])
  found = Record(0, [10, 11, 12, 3, 14, 15], [unconfirmed(2, 3)])
  expect window.check(found, 0, 6) fails Mismatch { position: 0 }
  expect window.check(found, 1, 6) fails Mismatch { position: 4 }
  window.check(found, 1, 4)
}

test "shifted sound fills only gaps, and only within the bounds" {
  var window = window_of([0, 1, 0, 0, 0, 5], [unconfirmed(2, 5)])
  window.shift(Record(0, [0, 1, 2, 3, 4, 5], [Span { start: 0, end: 6, doubt: :shifted }]), 0, 4)
  expect window.best.sound == [0, 1, 2, 3, 0, 5]
  expect window.best.doubts == [none, none, :shifted, :shifted, :unconfirmed, none]
  expect window.newly_verified(0, 6) == 0
}
