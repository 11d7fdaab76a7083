import ./sounds { silence, speech, tone }

test "an anchor tells where a read landed" {
  sound = speech(5000)
  anchor = try Anchor.at(sound, 70_000, 72_000)
  error = each(-588, -1, 0, 1, 588)
  expect anchor.align(sound[1000 + error..], 71_000) == 71_000 + error
  expect anchor.align(sound[1000 + 589..], 71_000) is none
}

test "silence and repeating sound give no anchor" {
  expect Anchor.last_in(silence(9000), 0, 0) is none
  expect Anchor.last_in(tone(9000, each(1, 2, 31, 32, 100, 1176)), 0, 0) is none
}

test "a long loop gives an anchor, but only for a read that doesn't hold an earlier turn" {
  looped = tone(9000, 1177)
  anchor = try Anchor.last_in(looped, 0, 0)
  from = anchor.position - 1176
  expect anchor.align(looped[from..], from) == from
  expect anchor.align(looped[from - 1..], from) is none
}

test "the last anchor before a silence is at the very end of the sound" {
  anchor = try Anchor.last_in(speech(3000) + silence(9000), 100, 0)
  expect 3100 - anchor_samples <= anchor.position < 3100
  expect Anchor.last_in(speech(3000) + silence(9000), 100, 3100) is none
}

test "a read that holds the piece twice, or not at all, isn't aligned" {
  var sound = speech(5000)
  anchor = try Anchor.at(sound, 0, 2000)
  expect anchor.align(sound[..2100] + anchor.piece, 0) is none
  sound.swap(2003, 2004)  // This leaves the checksum as it was.
  expect anchor.align(sound, 0) is none
}

// Single clicks in silence make many pieces with the same checksum.
test "the rolling search matches a plain one" (clicks: List<u8>, from: u8, near: u8, radius: u8) {
  var sound = silence(256 + anchor_samples)
  for at in clicks { sound[at] = 1 }
  piece = sound[from..Int(from) + anchor_samples]
  places = List
    .filled_by(257, at => at)
    .filter(at => (at - near).abs() <= radius and sound[at..at + anchor_samples] == piece)
  expect find_near(piece, sound, near, radius) == match places {
    [] => :nowhere
    [only] => :once(only)
    else => :repeatedly
  }
}
